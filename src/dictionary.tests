import ./helpers

const names = "shapes B 5\nplaces chest side\nmoves tap\n"

fn word(text: Str) -> Word { source.words(text, 1)[0] }

// The mistakes in a dictionary that has these lines, and then `names`.
fn mistakes(lines: Str) -> Text {
  _ = parse("{lines}\n{names}") catch found { return helpers.listing(found.problems) }

  ""
}

test "a sign has a form and a length, and lines may come in any order" {
  dictionary = parse(
    "sign YO shape=B place=chest move=tap ms=200 # me\n\nsign X shape=5 place=side\ndefault ms=400\n{names}"
  )
  expect dictionary.entry(word("YO")).form == Form { shape: ["B"], place: ["chest"], move: "tap" }
  expect dictionary.entry(word("YO")).length == 200
  expect dictionary.entry(word("X")).form == Form { shape: ["5"], place: ["side"], move: none }
  expect dictionary.entry(word("X")).length == 400
}

test "a gloss with other accents or capitals is suggested, and not accepted" {
  dictionary = parse("{names}sign PAPÁ shape=B place=chest ms=1")
  expect dictionary.entry(word("papa")) fails Problem {
    message: "papa isn't in the dictionary (did you mean PAPÁ?)",
    ..,
  }

  expect dictionary.entry(word("YO")) fails Problem { message: "YO isn't in the dictionary", .. }
}

test "each sign that has a mistake is reported" {
  expect mistakes("sign A place=chest ms=1\nsign C shape=B ms=1\nsign")
    == "1:6 A needs shape=\n2:6 C needs place=\n3:1 expected a gloss after 'sign'"
  expect mistakes("sign A shape=B place=chest") == "1:6 A needs ms=, since there's no default"
  expect mistakes("sign _") == "1:6 _ is a pause, and can't be a gloss"
  expect mistakes("sign A shape=tap") == "1:14 'tap' isn't among the dictionary's shapes"
}

test "nothing may be given twice" {
  expect mistakes("shapes G G") == "1:10 the shape 'G' is listed twice"
  expect mistakes("default ms=1\ndefault ms=2") == "2:1 there's already a default line"
  expect mistakes("default ms=1\nsign A shape=B place=side\nsign A shape=5 place=side")
    == "3:6 A is already in the dictionary"
}

test "a default line with no settings still counts, in either order" {
  expect mistakes(each("default ms=1\ndefault", "default\ndefault ms=1"))
    == "2:1 there's already a default line"
}

const varied_lines: List<Text> = [
  "default",
  "default ms=1",
  "default face=sad gaze=side",
  "shapes",
  "shapes G",
  "faces sad",
  "places near/far",
  "places far",
  "moves far",
  "sign A shape=B place=side",
  "sign A shape=G place=far ms=2",
  "sign A shape=5 place=side ms=3 face=sad",
  "# note",
]

// What this dictionary says, or none if it's refused.
fn meaning(lines: [Text]) -> (Defaults, Map<(Kind, Text), Text>, Map<Text, Entry>)? {
  dictionary = parse(names + lines.join("\n")) catch Mistakes(_) { return none }
  (dictionary.defaults, dictionary.names, dictionary.entries)
}

test "the order of its lines changes neither a dictionary, nor whether it's refused" {
  var lines = List<Text>()
  for _ in 0..3 { lines.push(each(varied_lines)) }
  expect meaning(lines) == meaning(lines.sorted())
}

test "a length is a whole number above zero" {
  length = each("0", "-1", "1.5", "", "9223372036854775808")
  expect mistakes("default ms={length}").starts_with("1:12 '{length}' isn't a length")
}

test "an unknown keyword is reported" {
  expect mistakes("sing A").ends_with("default, sign but found 'sing'")
}

test "a pair of places or movements are each other's mirror images" {
  dictionary = parse("places near/far chest\nmoves near")
  expect ["near", "far", "chest"].map(name => dictionary.mirror_image(:place, name))
    == ["far", "near", "chest"]
  expect dictionary.mirror_image(:move, "near") == "near"
  expect mistakes("shapes G/H") == "1:8 a name can't contain '/'"
  expect mistakes("places x/y/z") == "1:10 a name can't contain '/'"
  expect mistakes("places x/x") == "1:10 the place 'x' is listed twice"
}

test "the other hand has one job" {
  expect mistakes("sign A shape=B place=side ms=1 mirror base-shape=5")
    == "1:32 the other hand can't be both a mirror and a base"
  expect mistakes("sign A shape=B place=side ms=1 base-move=tap")
    == "1:42 a base hand needs base-shape="
}

test "a phase that's wrong or empty is reported at its own column" {
  expect mistakes("sign A shape=B~Z") == "1:16 'Z' isn't among the dictionary's shapes"
  expect mistakes("sign A shape=~B") == "1:14 a name is missing here"
  expect mistakes("sign A shape=B place=side~") == "1:27 a name is missing here"
  expect mistakes("sign A shape=B place=side ms=1 base-shape=B~~5") == "1:45 a name is missing here"
}

test "only a sign's shapes and places have phases" {
  line = each(
    "places x~y",
    "default gaze=side~chest",
    "sign A~B",
    "sign A shape=B place=side move=tap~tap",
    "faces sad\nsign A shape=B place=side ms=1 face=sad~sad",
  )
  expect mistakes(line).ends_with(" a name can't contain '~'")
}
