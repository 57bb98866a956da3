fn columns(found: [Word]) -> Text {
  found.map(word => "{word.text}:{word.position.column}").join(" ")
}

fn word(text: Str) -> Word { Word { text, position: Position { line: 1, column: 1 } } }

test "blank lines are kept, and a byte-order mark isn't" {
  expect lines("\u{feff}A\r\rB\r\r\n\r\nC\r") == ["A", "", "B", "", "C"]
}

test "brackets are words of their own, and columns count characters" {
  expect columns(words("[q  TÚ\tIR@a]", 1)) == "[:1 q:2 TÚ:5 IR@a:8 ]:12"
}

test "only a # that stands alone starts a comment" {
  expect columns(words("#BANCO # YO", 1)) == "#BANCO:1"
}

test "an accent is the same however it was typed, and so is a space" {
  expect columns(words("A\u{301}RBOL\u{a0}YO", 1)) == "ÁRBOL:1 YO:7"
}

test "the parts of a word know their columns" {
  expect columns(word("TÚ//nd").split('/')) == "TÚ:1 :4 nd:5"
  expect word("TÚ@a@b").cut('@').1
    == Word { text: "a@b", position: Position { line: 1, column: 4 } }
}

test "a name has no reserved or control characters" {
  expect word("¿CL:3++?").name() == "¿CL:3++?"
  expect word("").name() fails Problem { message: "a name is missing here", .. }
  expect word("a|b").name() fails Problem { message: "a name can't contain '|'", .. }
  expect word("a\u{1b}").name() fails Problem { message: "a name can't contain U+001b", .. }
}

test "options have to be known, and given once" {
  allowed = ["shape=", "mirror"]
  found = options(words("mirror shape=B", 1), allowed)
  expect found.keys() == ["mirror", "shape="] and found.get("shape=")?.text == "B"
  expect options(words("shape", 1), allowed) fails Problem {
    message: "expected one of shape=, mirror but found 'shape'",
    ..,
  }

  expect options(words("shape=B shape=5", 1), allowed) fails Problem {
    message: "'shape' is given twice",
    ..,
  }
}
