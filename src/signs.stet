// One written sign, such as BIRD@a~b/shape=5/600, and what it asks of the hands.
import ./dictionary { Dictionary, Entry, Kind, OtherHand }
import ./lengths { Length, parse_length }
import ./locations { Locations }
import ./phases { Phases }
import ./score { Detail, Hands, Origin, Posture, Role, Sign, from_dictionary, written }
import ./source
import ./source { Problem, Word }

// A shape or a place as it was written. A phase that was left empty is none.
pub type Given = Phases<Detail?>

// A sign's entry in the dictionary, and whatever was written after its gloss.
pub data Request {
  gloss: Word,
  entry: read Entry,
  shape: Given?,
  place: Given?,
  move: Text?,
  length: Length?,
  lead: Role,
  other_hand: OtherHand?,
}

// `usual_lead` leads the sign, unless that says /nd.
pub fn parse(
  word: Word,
  usual_lead: Role,
  lexicon: Dictionary,
  edit locations: Locations,
) -> Request {
  from lexicon
  claim if succeeds { result.gloss.position == word.position }
  claim locations.keeps(old locations)

  parts = word.split('/')
  (gloss, location) = parts[0].cut('@')

  // This comes first, so that a name that's given here isn't lost to a mistake in the gloss.
  place = location.map(given => parse_phases(given, part => {
    invariant locations.keeps(old locations)

    locations.resolve(part, lexicon)
  }))

  entry = lexicon.entry(gloss)

  lengths = parts[1..].filter(is_number)
  if lengths.size > 1 { fail lengths[1].problem("the length is given twice") }
  options = source.options(parts[1..].filter(part => not is_number(part)), [
    "shape=", "move=", "nd", "1h", "2h",
  ])
  if options.has("1h") and options.has("2h") { fail word.problem("a sign can't be both 1h and 2h") }

  shape = options.get("shape=")
    .map(given => parse_phases(given, part => written(lexicon.listed(:shape, part))))
  if place is some(given) {
    check_inheritance(gloss, :place, given, entry.form.place.size)
  }

  if shape is some(given) {
    check_inheritance(gloss, :shape, given, entry.form.shape.size)
  }

  Request {
    gloss,
    entry,
    shape,
    place,
    move: lexicon.option(:move, options.get("move=")),
    length: lengths.first().map(length => parse_length(length)),
    lead: if options.has("nd") { usual_lead.other() } else { usual_lead },
    other_hand: if options.has("1h") {
      :unused
    } else if options.has("2h") {
      :mirror
    } else {
      none
    },
  }
}

// Fails with the first mistake, but reads on past it, since a later phase may name a location.
fn parse_phases(word: Word, parse_phase: fn(Word) -> Detail fails Problem) -> Given {
  // An empty word is a missing name, as in GIVE@, and not a phase to inherit.
  if not word.text.has('~') { return [parse_phase(word)] }

  var given = List<Detail?>(), problems = List<Problem>()
  for part in word.split('~') {
    if part.text.is_empty() {
      given.push(none)
    } else {
      given.push(parse_phase(part)) catch problem { problems.push(problem) }
    }
  }

  if problems.first() is some(problem) { fail problem }
  given
}

// An empty phase takes the dictionary's of the same number, so the two have to line up.
fn check_inheritance(gloss: Word, kind: Kind, given: Given, usual_count: Int) {
  claim succeeds
    == (given.all(phase => phase is not none)
      or (given.size == usual_count and given.any(phase => phase is not none)))

  if not given.has(none) { return }
  if given.all(phase => phase is none) {
    fail gloss.problem(
      "{gloss.text} can't inherit every phase of its {kind.name}: write at least one"
    )
  }

  if given.size != usual_count {
    counts = "it has {given.size} phases here, and {usual_count} in the dictionary"
    fail gloss.problem("{gloss.text} can't inherit a phase of its {kind.name}: {counts}")
  }
}

fn is_number(word: Word) -> Bool {
  not word.text.is_empty() and word.text.chars.all(c => c.is_digit())
}

pub fn Request.sign(self, lexicon: Dictionary) -> Sign {
  // The leading hand has every detail and phase that was written, and the dictionary's otherwise.
  claim result.postures.of(@lead) is some(posture)
    and @is_filled(:shape, posture.shape, @shape, @entry.form.shape, lexicon)
    and @is_filled(:place, posture.place, @place, @entry.form.place, lexicon)
    and (if @move is some(move) { posture.move == written(move) })

  // Neither hand has a detail that's marked as written and wasn't.
  claim every role: Role {
    if result.postures.of(role) is some(posture) {
      are_honest(posture.shape, @shape)
        and are_honest(posture.place, @place)
        and is_honest(posture.move, @move)
    }
  }

  // The second hand's gloss is marked as written just when /2h called for that hand.
  claim if result.postures.of(@lead.other()) is some(posture) {
    posture.gloss.origin == if @other_hand is none { :dictionary } else { :written }
  }

  // A message about the sign points at its gloss.
  claim result.position == @gloss.position and result.gloss == @gloss.text

  lead = @leading_posture(lexicon)
  other = @other_posture(lead, lexicon)
  postures: Hands<Posture?> = match @lead {
    :dominant => Hands { dominant: lead, non_dominant: other }
    :non_dominant => Hands { dominant: other, non_dominant: lead }
  }

  Sign { gloss: @gloss.text, position: @gloss.position, postures }
}

spec fn Request.is_filled(
  self,
  kind: Kind,
  shown: [Detail],
  given: Given?,
  usual: [Text],
  lexicon: Dictionary,
) -> Bool {
  shown.size == (given?.size else usual.size) and every k, phase in shown {
    if given_phase(given, k) is some(detail) {
      phase == detail
    } else {
      phase.origin == :dictionary
        and usual.get(k) is some(name)
        and if kind == :place and @lead == :non_dominant {
          lexicon.reflects(kind, name, phase.value)
        } else {
          phase.value == name
        }
    }
  }
}

spec fn given_phase(given: Given?, index: Int) -> Detail? { try (try given).get(index) }

spec fn are_honest(shown: [Detail], given: Given?) -> Bool {
  every k, phase in shown { is_honest(phase, given_phase(given, k)?.value) }
}

spec fn is_honest(shown: Detail?, given: Text?) -> Bool {
  if shown is some(detail) and detail.origin == :written { given == detail.value } else { true }
}

fn Request.leading_posture(self, lexicon: Dictionary) -> Posture {
  form = @entry.form
  Posture {
    gloss: written(@gloss.text),
    shape: @fill(:shape, @shape, form.shape, lexicon),
    place: @fill(:place, @place, form.place, lexicon),
    move: @move.map(written) else form.move.map(move => @inherit(:move, move, lexicon)),
  }
}

fn Request.other_posture(self, lead: Posture, lexicon: Dictionary) -> Posture? {
  // The gloss's origin says who called for a second hand.
  origin: Origin = if @other_hand is none { :dictionary } else { :written }
  gloss = Detail { value: @gloss.text, origin }

  match @other_hand else @entry.other_hand {
    :unused => none
    :mirror => Posture {
      gloss,
      shape: lead.shape.map(shape => mirrored(shape.value)),
      place: lead.place.map(place => mirrored(lexicon.mirror_image(:place, place.value))),
      move: lead.move.map(move => mirrored(lexicon.mirror_image(:move, move.value))),
    }
    :base(base) => Posture {
      gloss,
      shape: base.shape.map(from_dictionary),
      place: base.place.map(places => @fill(:place, none, places, lexicon)) else lead.place,
      move: base.move.map(move => @inherit(:move, move, lexicon)),
    }
  }
}

// The phases that were written, with the dictionary's for those that were left empty or out.
fn Request.fill(
  self,
  kind: Kind,
  given: Given?,
  usual: Phases<Text>,
  lexicon: Dictionary,
) -> Phases<Detail> {
  typed = given else return usual.map(name => @inherit(kind, name, lexicon))
  List.filled_by(typed.size, k => typed[k] else @inherit(kind, usual[k], lexicon))
}

// The dictionary describes a sign as the dominant hand leads it. Led by the other, its places and
// movements are reflected.
fn Request.inherit(self, kind: Kind, name: Str, lexicon: Dictionary) -> Detail {
  if @lead == :dominant or kind == :shape { return from_dictionary(name) }
  from_dictionary(lexicon.mirror_image(kind, name))
}

fn mirrored(value: Str) -> Detail { Detail { value, origin: :mirrored } }
