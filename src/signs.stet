// One written sign, such as BIRD@a/shape=5/600, and what it asks of the hands.
import ./dictionary
import ./dictionary { Dictionary, Entry, Kind, Length, OtherHand }
import ./locations { Locations }
import ./phases { Phases }
import ./score { Detail, Hands, Origin, Posture, Role, Sign, from_dictionary, written }
import ./source
import ./source { Word }

// A sign's entry in the dictionary, and whatever was written after its gloss.
pub data Request {
  gloss: Word,
  entry: Entry,
  shape: Text?,
  place: Detail?,
  move: Text?,
  length: Length?,
  lead: Role,
  other_hand: OtherHand?,
}

// `usual_lead` leads the sign, unless that says /nd.
pub fn parse(
  word: Word,
  usual_lead: Role,
  lexicon: Dictionary,
  edit locations: Locations,
) -> Request {
  claim if succeeds { result.gloss.position == word.position }

  parts = word.split('/')
  (gloss, location) = parts[0].cut('@')

  // This comes first, so that a name that's given here isn't lost to a mistake in the gloss.
  place = location.map(given => locations.resolve(given, lexicon))
  entry = lexicon.entry(gloss)

  lengths = parts[1..].filter(is_number)
  if lengths.size > 1 { fail lengths[1].problem("the length is given twice") }
  options = source.options(parts[1..].filter(part => not is_number(part)), [
    "shape=", "move=", "nd", "1h", "2h",
  ])
  if options.has("1h") and options.has("2h") { fail word.problem("a sign can't be both 1h and 2h") }

  Request {
    gloss,
    entry,
    shape: lexicon.option(:shape, options.get("shape=")),
    place,
    move: lexicon.option(:move, options.get("move=")),
    length: lengths.first().map(length => dictionary.parse_length(length)),
    lead: if options.has("nd") { usual_lead.other() } else { usual_lead },
    other_hand: if options.has("1h") {
      :unused
    } else if options.has("2h") {
      :mirror
    } else {
      none
    },
  }
}

fn is_number(word: Word) -> Bool {
  not word.text.is_empty() and word.text.chars.all(c => c.is_digit())
}

pub fn Request.sign(self, lexicon: Dictionary) -> Sign {
  // The leading hand has every detail that was written, and the dictionary's shape if none was.
  claim result.postures.of(@lead) is some(posture)
    and (if @shape is none { posture.shape.map(phase => phase.value) == @entry.form.shape })
    and (if @shape is some(shape) { posture.shape == [written(shape)] })
    and (if @place is some(place) { posture.place == [place] })
    and (if @move is some(move) { posture.move == written(move) })

  // Neither hand has a detail that's marked as written and wasn't.
  claim every role: Role {
    if result.postures.of(role) is some(posture) {
      posture.shape.all(phase => is_honest(phase, @shape))
        and posture.place.all(phase => is_honest(phase, @place?.value))
        and is_honest(posture.move, @move)
    }
  }

  // The second hand's gloss is marked as written just when /2h called for that hand.
  claim if result.postures.of(@lead.other()) is some(posture) {
    posture.gloss.origin == if @other_hand is none { :dictionary } else { :written }
  }

  // A message about the sign points at its gloss.
  claim result.position == @gloss.position and result.gloss == @gloss.text

  lead = @leading_posture(lexicon)
  other = @other_posture(lead, lexicon)
  postures: Hands<Posture?> = match @lead {
    :dominant => Hands { dominant: lead, non_dominant: other }
    :non_dominant => Hands { dominant: other, non_dominant: lead }
  }

  Sign { gloss: @gloss.text, position: @gloss.position, postures }
}

spec fn is_honest(shown: Detail?, given: Text?) -> Bool {
  if shown is some(detail) and detail.origin == :written { given == detail.value } else { true }
}

fn Request.leading_posture(self, lexicon: Dictionary) -> Posture {
  form = @entry.form
  Posture {
    gloss: written(@gloss.text),
    shape: if @shape is some(shape) { [written(shape)] } else { form.shape.map(from_dictionary) },
    place: if @place is some(place) { [place] } else { @inherit_places(form.place, lexicon) },
    move: @move.map(written) else form.move.map(move => @inherit(:move, move, lexicon)),
  }
}

fn Request.other_posture(self, lead: Posture, lexicon: Dictionary) -> Posture? {
  // The gloss's origin says who called for a second hand.
  origin: Origin = if @other_hand is none { :dictionary } else { :written }
  gloss = Detail { value: @gloss.text, origin }

  match @other_hand else @entry.other_hand {
    :unused => none
    :mirror => Posture {
      gloss,
      shape: lead.shape.map(shape => mirrored(shape.value)),
      place: lead.place.map(place => mirrored(lexicon.mirror_image(:place, place.value))),
      move: lead.move.map(move => mirrored(lexicon.mirror_image(:move, move.value))),
    }
    :base(base) => Posture {
      gloss,
      shape: base.shape.map(from_dictionary),
      place: base.place.map(places => @inherit_places(places, lexicon)) else lead.place,
      move: base.move.map(move => @inherit(:move, move, lexicon)),
    }
  }
}

// The dictionary describes a sign as the dominant hand leads it. Led by the other, it's reflected.
fn Request.inherit(self, kind: Kind, name: Str, lexicon: Dictionary) -> Detail {
  match @lead {
    :dominant => from_dictionary(name)
    :non_dominant => from_dictionary(lexicon.mirror_image(kind, name))
  }
}

fn Request.inherit_places(self, places: Phases<Text>, lexicon: Dictionary) -> Phases<Detail> {
  places.map(place => @inherit(:place, place, lexicon))
}

fn mirrored(value: Str) -> Detail { Detail { value, origin: :mirrored } }
