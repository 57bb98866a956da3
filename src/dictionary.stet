// The group's dictionary: the names that it uses, and how each sign is made.
import unicode
import ./lengths { Length, parse_length }
import ./phases { Phases }
import ./source { Mistakes, Problem, Word }

// The kinds of name that a dictionary lists, each on lines that begin with its keyword.
pub table Kind | keyword: Str {
  shape        | "shapes"
  place        | "places"
  move         | "moves"
  face         | "faces"
}

// What an example has in place of a gloss, for a pause.
pub const pause = "_"

// What the leading hand does in a sign.
pub data Form { shape: Phases<Text>, place: Phases<Text>, move: Text? }

// The hand that doesn't lead a sign.
pub type OtherHand = unused | mirror | base(Base)

// A hand with a shape of its own, such as the page in READ. With no place, it goes where the sign
// does.
pub data Base { shape: Phases<Text>, place: Phases<Text>?, move: Text? }

pub data Entry { form: Form, other_hand: OtherHand, face: Text?, length: Length }

pub type Dictionary {
  // Each name has its mirror image, which is itself unless it was listed in a pair.
  names: Map<(Kind, Text), Text> = Map(),
  entries: Map<Text, Entry> = Map(),
  glosses_by_loose_spelling: Map<Text, Text> = Map(),
  has_default_line: Bool = false,
  pub readonly defaults: Defaults = Defaults {},
}

pub data Defaults { length: Length? = none, face: Text? = none, gaze: Text? = none }

// The lines of a file may come in any order. They're read in this one, since each stage uses what
// the earlier ones gave.
type Stage = names | defaults | signs

table stage_of(keyword: Str) -> Stage {
  "sign"    => :signs
  "default" => :defaults
  else      => :names
}

pub fn parse(text: Str) -> Dictionary {
  var lines = List<List<Word>>()
  for index, line in source.lines(text) { lines.push(source.words(line, index + 1)) }

  invisible = lines.flat_map(line => source.find_invisible(line))
  if not invisible.is_empty() { fail Mistakes { problems: invisible } }

  var dictionary = Dictionary {}
  for stage in Stage.all {
    var problems = List<Problem>()
    for line in lines {
      keyword = line.first() else continue
      if stage_of(keyword.text) != stage { continue }
      dictionary.add_line(keyword, line[1..]) catch problem { problems.push(problem) }
    }

    // Later stages would only repeat these mistakes, once for each sign that they affect.
    if not problems.is_empty() { fail Mistakes { problems } }
  }

  dictionary
}

fn Dictionary.add_line(edit self, keyword: Word, rest: [Word]) {
  match stage_of(keyword.text) {
    :names => @add_names(keyword, rest)
    :defaults => @set_defaults(keyword, rest)
    :signs => @add_sign(keyword, rest)
  }
}

fn Dictionary.add_names(edit self, keyword: Word, names: [Word]) {
  kind = Kind.all.first_where(each_kind => each_kind.keyword == keyword.text) else {
    keywords = Kind.all.map(each_kind => each_kind.keyword).join(", ")
    fail keyword.problem("expected one of {keywords}, default, sign but found '{keyword.text}'")
  }

  for word in names {
    (name, opposite) = if kind is :place | :move { word.cut('/') } else { (word, none) }
    @add_name(kind, name, opposite?.text else name.text)
    if opposite is some(other) { @add_name(kind, other, name.text) }
  }
}

fn Dictionary.add_name(edit self, kind: Kind, word: Word, mirror_image: Str) {
  key = (kind, word.name())
  if @names.has(key) {
    fail word.problem("the {kind.name} '{word.text}' is listed twice")
  }

  @names[key] = mirror_image
}

fn Dictionary.set_defaults(edit self, keyword: Word, settings: [Word]) {
  if @has_default_line { fail keyword.problem("there's already a default line") }
  @has_default_line = true

  options = source.options(settings, ["ms=", "face=", "gaze="])
  @defaults = Defaults {
    length: options.get("ms=").map(word => parse_length(word)),
    face: @option(:face, options.get("face=")),
    gaze: @option(:place, options.get("gaze=")),
  }
}

fn Dictionary.add_sign(edit self, keyword: Word, rest: [Word]) {
  word = rest.first() else fail keyword.problem("expected a gloss after 'sign'")
  gloss = word.name()
  if gloss == pause {
    fail word.problem("{pause} is a pause, and can't be a gloss")
  }

  if @entries.has(gloss) { fail word.problem("{gloss} is already in the dictionary") }

  options = source.options(rest[1..], [
    "shape=", "place=", "move=", "face=", "ms=", "mirror", "base-shape=", "base-place=",
    "base-move=",
  ])
  form = Form {
    shape: @phases(:shape, options.get("shape=")) else fail word.problem("{gloss} needs shape="),
    place: @phases(:place, options.get("place=")) else fail word.problem("{gloss} needs place="),
    move: @option(:move, options.get("move=")),
  }

  length = options.get("ms=").map(value => parse_length(value))
    else @defaults.length
    else fail word.problem("{gloss} needs ms=, since there's no default")

  @glosses_by_loose_spelling[loose_spelling(gloss)] = gloss
  @entries[gloss] = Entry {
    form,
    other_hand: @other_hand(options),
    face: @option(:face, options.get("face=")),
    length,
  }
}

fn Dictionary.other_hand(self, options: Map<Text, Word>) -> OtherHand {
  shape = @phases(:shape, options.get("base-shape=")) else {
    if (options.get("base-place=") else options.get("base-move=")) is some(word) {
      fail word.problem("a base hand needs base-shape=")
    }

    return if options.has("mirror") { :mirror } else { :unused }
  }

  if options.get("mirror") is some(word) {
    fail word.problem("the other hand can't be both a mirror and a base")
  }

  :base(Base {
    shape,
    place: @phases(:place, options.get("base-place=")),
    move: @option(:move, options.get("base-move=")),
  })
}

pub fn Dictionary.has(self, kind: Kind, name: Str) -> Bool { @names.has((kind, copy name)) }

// Fails unless the dictionary lists the word as a name of that kind.
pub fn Dictionary.listed(self, kind: Kind, word: Word) -> Text {
  name = word.name()
  if not @has(kind, name) {
    fail word.problem("'{name}' isn't among the dictionary's {kind.keyword}")
  }

  name
}

// The same, for a name that may have been left out.
pub fn Dictionary.option(self, kind: Kind, value: read Word?) -> Text? { @listed(kind, try value) }

// The same, for any number of names that are joined by ~.
fn Dictionary.phases(self, kind: Kind, value: read Word?) -> Phases<Text>? {
  word = try value

  // This is only for speed. Most words have one phase, and splitting would copy them.
  if not word.text.has('~') { return [@listed(kind, word)] }
  word.split('~').map(part => @listed(kind, part))
}

// What a listed place or movement is called when the opposite hand makes it.
pub fn Dictionary.mirror_image(self, kind: Kind, name: Str) -> Text {
  @names.get((kind, copy name)) else panic("only listed names get into a sign")
}

pub spec fn Dictionary.reflects(self, kind: Kind, name: Text, image: Text) -> Bool {
  @names.get((kind, name)) == image
}

pub fn Dictionary.entry(self, word: Word) -> read Entry {
  from self

  gloss = word.name()
  if @entries.get(gloss) is some(entry) { return entry }

  similar = @glosses_by_loose_spelling.get(loose_spelling(gloss))
  hint = similar.map(other => " (did you mean {other}?)") else ""
  fail word.problem("{gloss} isn't in the dictionary{hint}")
}

// Drops case and accents. This is only for hints, since PAPA and PAPÁ are different signs.
fn loose_spelling(gloss: Str) -> Text {
  var plain = ""
  for c in unicode.nfd(unicode.lower(gloss)).chars {
    if c is not '\u{300}'..='\u{36f}' { plain.push_char(c) }
  }

  plain
}
