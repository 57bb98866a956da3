import ./dictionary
import ./helpers
import ./notation
import ./phrasing
import ./source

// The new lengths, or else why there are none.
fn lengths(text: Str, length: Length) -> Text {
  lexicon =
    dictionary.parse("{helpers.dictionary_text}\nsign AGES shape=1 place=a ms={Int.max_value()}")
  beats = notation.resolve(phrasing.parse(source.words(text, 1)).steps, lexicon)
  total = Total { length, position: Position { line: 9, column: 9 } }
  fitted = fit(beats, total) catch problem {
    expect problem.position == total.position
    return problem.message.trim_prefix("can't fit this example to {length} ms: ")
  }

  fitted.map(beat => "{beat.length}").join(" ")
}

test "each start is scaled and rounded down, and the last beat ends at the total" {
  expect lengths("ME ME ME", 1000) == "333 333 334"
  expect lengths("ME ME ME ME", 6) == "1 2 1 2"
  expect lengths("ME & TREE/nd _ ME", 100) == "40 40 20"
  expect lengths("_", 1) == "1"
}

test "every sign and pause needs some time" {
  expect lengths("ME ME", 2) == "1 1"
  expect lengths("ME ME ME", 2) == "ME would get no time"
  expect lengths("HOUSE ME & BIRD/nd HOUSE", 3) == "ME & BIRD would get no time"
  expect lengths("_ ME", 1) == "a pause would get no time"
}

test "so does every phase of either hand, even in a sign that wouldn't be made" {
  expect lengths("CARRY", 3) == "3"
  expect lengths("CARRY", 2) == "2 ms is too short for the 3 phases of CARRY"
  expect lengths(`TREE {d GIVE}`, 2) == "1 ms is too short for the 2 phases of GIVE"
}

test "a written length is never changed" {
  expect lengths("ME/300 TREE", 1000) == "ME would last 428 ms, but is written as 300"
  expect lengths("ME _/200", 200) == "a pause would last 100 ms, but is written as 200"
  expect lengths("ME & TREE/nd/50", 51) == "ME & TREE would last 51 ms, but is written as 50"
  expect lengths("ME/300 TREE", 700) == "300 400"
  expect lengths("ME/300 TREE", 702) == "300 402"
}

test "the greatest lengths are fitted exactly" {
  expect lengths("AGES AGES AGES", 1000) == "333 333 334"
  expect lengths(each("ME ME", "AGES AGES"), Int.max_value())
    == "4611686018427387903 4611686018427387904"
}
