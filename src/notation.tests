import ./helpers

fn beats(text: Str) -> List<Beat> {
  resolve(phrasing.parse(source.words(text, 1)), helpers.lexicon()).beats
}

fn mistakes(text: Str) -> Text {
  _ = beats(text) catch Mistakes(found) { return helpers.listing(found.problems) }
  ""
}

test "a bare gloss inherits everything from the dictionary" {
  [first] = beats("ME") else panic("there's one sign")
  expect (first.length, first.length_origin) == (200, :dictionary)
  expect first.sign.posture.gloss == written("ME")
  expect first.sign.posture.shape == inherited("1")
  expect first.sign.posture.place == inherited("chest")
  expect first.sign.posture.move == inherited("tap")
}

test "every unknown gloss is reported" {
  expect mistakes("CAT ME me")
    == "1:1 CAT isn't in the dictionary\n1:8 me isn't in the dictionary (did you mean ME?)"
}
