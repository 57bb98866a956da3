import ./helpers

fn request(text: Str) -> Request { parse(source.words(text, 1)[0], helpers.lexicon()) }

fn describe(posture: Posture) -> Text {
  var details: List<Detail> = [posture.shape, posture.place]
  if posture.move is some(move) { details.push(move) }
  details.map(detail => "{detail.value}:{detail.origin}").join(" ")
}

fn dominant(text: Str) -> Text { describe(request(text).sign().posture) }

fn mistake(text: Str) -> Text {
  _ = request(text) catch source.Problem(problem) { return helpers.listing([problem]) }
  ""
}

test "a bare gloss inherits everything from the dictionary" {
  expect dominant("ME") == "1:dictionary chest:dictionary tap:dictionary"
}

test "what's written wins, and the rest is still inherited" {
  expect dominant("ME@a") == "1:dictionary a:written tap:dictionary"
  expect dominant("ME/move=flap/shape=B") == "B:written chest:dictionary flap:written"
  expect dominant("TREE/move=tap") == "5:dictionary front:dictionary tap:written"
}

test "a detail is written even if the dictionary has the same one" {
  expect dominant("ME@chest") == "1:dictionary chest:written tap:dictionary"
}

test "a wrong detail is reported at its own column" {
  expect mistake("ME@moon") == "1:4 'moon' isn't among the dictionary's places"
  expect mistake("ME@") == "1:4 a name is missing here"
  expect mistake("@a") == "1:1 a name is missing here"
  expect mistake("ME/50/shape=Z") == "1:13 'Z' isn't among the dictionary's shapes"
  expect mistake("ME/50/60") == "1:7 the length is given twice"
  expect mistake("ME/0").starts_with("1:4 '0' isn't a length")
  expect mistake("ME/fast").ends_with("but found 'fast'")
}
