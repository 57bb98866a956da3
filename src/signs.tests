import ./helpers

fn request(text: Str, lexicon: Dictionary) -> Request {
  var named = Locations.new()
  parse(source.words(text, 1)[0], :dominant, lexicon, edit named)
}

fn describe(hand: Posture?) -> Text {
  posture = hand else return "unused"
  var details: List<List<Detail>> = [posture.shape, posture.place]
  if posture.move is some(move) { details.push([move]) }
  details.map(detail => detail.map(phase => "{phase.value}:{phase.origin}").join("~")).join(" ")
}

fn postures(text: Str) -> Hands<Posture?> {
  lexicon = helpers.lexicon()
  request(text, lexicon).sign(lexicon).postures
}

fn dominant(text: Str) -> Text { describe(postures(text).dominant) }
fn non_dominant(text: Str) -> Text { describe(postures(text).non_dominant) }

fn mistake(text: Str) -> Text {
  _ = request(text, helpers.lexicon()) catch source.Problem(problem) {
    return helpers.listing([problem])
  }

  ""
}

test "a bare gloss inherits everything from the dictionary" {
  expect dominant("ME") == "1:dictionary chest:dictionary tap:dictionary"
}

test "what's written wins, and the rest is still inherited" {
  expect dominant("ME@a") == "1:dictionary a:written tap:dictionary"
  expect dominant("ME/move=flap/shape=B") == "B:written chest:dictionary flap:written"
  expect dominant("TREE/move=tap") == "5:dictionary front:dictionary tap:written"
}

test "a detail is written even if the dictionary has the same one" {
  expect dominant("ME@chest") == "1:dictionary chest:written tap:dictionary"
}

test "a mirroring hand copies what the leading one really does" {
  expect non_dominant("ME") == "unused"
  expect non_dominant("HOUSE") == "B:mirrored front:mirrored away:mirrored"
  expect non_dominant("HOUSE@a/shape=5") == "5:mirrored a:mirrored away:mirrored"
  expect non_dominant("THINK/2h") == "1:mirrored contra:mirrored away:mirrored"
}

test "the other hand's gloss says who called for it" {
  expect postures("HOUSE").non_dominant?.gloss == from_dictionary("HOUSE")
  expect postures("ME/2h").non_dominant?.gloss == written("ME")
}

test "a base hand keeps its shape, and follows the sign unless it has a place of its own" {
  expect non_dominant("READ/shape=G") == "B:dictionary front:dictionary"
  expect non_dominant("READ@a") == "B:dictionary a:written"
  expect non_dominant("LEARN@a") == "B:dictionary contra:dictionary away:dictionary"
}

test "1h and 2h overrule the dictionary" {
  expect non_dominant(each("HOUSE/1h", "READ/1h")) == "unused"
  expect non_dominant("READ/2h") == "1:mirrored front:mirrored tap:mirrored"
  expect mistake("ME/1h/2h") == "1:1 a sign can't be both 1h and 2h"
}

test "the non-dominant hand leads a reflection of the dictionary's sign" {
  expect dominant("THINK/nd") == "unused"
  expect non_dominant("THINK/nd") == "1:dictionary contra:dictionary away:dictionary"
  expect non_dominant("THINK@ipsi/nd") == "1:dictionary ipsi:written away:dictionary"
  expect dominant("THINK/nd/2h") == "1:mirrored ipsi:mirrored toward:mirrored"
  expect dominant("LEARN/nd") == "B:dictionary ipsi:dictionary toward:dictionary"
}

test "a wrong detail is reported at its own column" {
  expect mistake("ME@moon")
    == "1:4 'moon' isn't among the dictionary's places, and hasn't been named in this example"
  expect mistake("ME@") == "1:4 a name is missing here"
  expect mistake("@a") == "1:1 a name is missing here"
  expect mistake("ME/50/shape=Z") == "1:13 'Z' isn't among the dictionary's shapes"
  expect mistake("ME/50/60") == "1:7 the length is given twice"
  expect mistake("ME/0").starts_with("1:4 '0' isn't a length")
  expect mistake("ME/fast").ends_with("but found 'fast'")
}

test "each of the dictionary's phases is reflected, mirrored or followed" {
  expect dominant("GIVE") == "G:dictionary~5:dictionary chest:dictionary~ipsi:dictionary"
  expect non_dominant("GIVE/nd") == "G:dictionary~5:dictionary chest:dictionary~contra:dictionary"
  expect non_dominant("GIVE/2h") == "G:mirrored~5:mirrored chest:mirrored~contra:mirrored"
  expect non_dominant("CARRY") == "B:dictionary~G:dictionary~B:dictionary a:dictionary~b:dictionary"
  expect dominant("SLIDE/nd") == "B:dictionary contra:dictionary~ipsi:dictionary"
}

test "what's written replaces all of the dictionary's phases, for that detail alone" {
  expect dominant("GIVE@a") == "G:dictionary~5:dictionary a:written"
  expect dominant("GIVE/shape=1~1~B")
    == "1:written~1:written~B:written chest:dictionary~ipsi:dictionary"
}

test "an empty phase takes the dictionary's, and only that one is reflected" {
  expect dominant("GIVE@~b/shape=B~") == "B:written~5:dictionary chest:dictionary~b:written"
  expect non_dominant("GIVE@ipsi~/nd/shape=B") == "B:written ipsi:written~contra:dictionary"
  expect non_dominant("CARRY@~chest").ends_with(" a:dictionary~chest:written")
}

test "to inherit takes as many phases as the dictionary has, and one that's written" {
  expect mistake("GIVE@a~~b")
    == "1:1 GIVE can't inherit a phase of its place: it has 3 phases here, and 2 in the dictionary"
  expect mistake("CARRY/shape=B~")
    == "1:1 CARRY can't inherit a phase of its shape: it has 2 phases here, and 1 in the dictionary"
  expect mistake("GIVE@~") == "1:1 GIVE can't inherit every phase of its place: write at least one"
  expect mistake("GIVE/shape=") == "1:12 a name is missing here"
}

test "a wrong phase is reported at its own column" {
  expect mistake("ME@a~moon~sun").starts_with("1:6 'moon' isn't among")
  expect mistake("ME@a~ana=~b") == "1:10 a name is missing here"
  expect mistake("GIVE/shape=~Z") == "1:13 'Z' isn't among the dictionary's shapes"
}
