import ./fitting
import ./helpers
import ./phrasing
import ./source { Mistakes }

fn beats(text: Str, entries: Str = helpers.english) -> List<Beat> {
  steps = phrasing.parse(source.words(text, 1)).steps
  fitting.keep_lengths(resolve(steps, dictionary.parse(entries)))
}

fn mistakes(text: Str) -> Text {
  _ = beats(text) catch Mistakes(found) { return helpers.listing(found.problems) }
  ""
}

test "a length is written or inherited, for a sign or a pause" {
  expect beats("ME ME/50 _ _/70").map(beat => (beat.length, beat.length_origin))
    == [(200, :dictionary), (50, :written), (400, :dictionary), (70, :written)]
}

test "joined signs share a length" {
  expect beats("ME & TREE/nd ME/50 & TREE/nd ME/50 & TREE/50")
      .map(beat => (beat.length, beat.length_origin))
    == [(400, :dictionary), (50, :written), (50, :written)]
  expect mistakes("ME/50 & TREE/60")
    == "1:9 signs that are joined by & can't have different lengths"
  expect mistakes("ME & _") == "1:6 a pause can't be joined to anything"
}

test "a pause needs a length from somewhere" {
  expect mistakes("_/nd").starts_with("1:3 'nd' isn't a length")
  expect beats("_", entries: "") fails Mistakes { .. }
}

test "every unknown gloss is reported" {
  expect mistakes("CAT ME me")
    == "1:1 CAT isn't in the dictionary\n1:8 me isn't in the dictionary (did you mean ME?)"
}

test "a span's unknown name is reported once" {
  expect mistakes("[angry ME ME] <moon ME ME>")
    == "1:2 'angry' isn't among the dictionary's faces\n1:16 'moon' isn't among the dictionary's places, and hasn't been named in this example"
}

test "with no defaults, the face and the gaze are left blank" {
  only = beats("X", entries: "shapes B\nplaces a\nsign X shape=B place=a ms=1")[0]
  expect only.faces.is_empty() and only.gaze is none
}

test "a name stands for one place, from where it's given" {
  expect mistakes("<ana=a ME@ana ME@ana=a>") == ""
  expect mistakes("ME@ana=a ME@ana=b") == "1:13 'ana' already names a in this example"
  expect mistakes("ME@a=b") == "1:4 'a' is already a place in the dictionary"
  expect mistakes("ME@ana=moon") == "1:8 'moon' isn't among the dictionary's places"
  expect mistakes("ME@ana ME@ana=a").starts_with("1:4 'ana' isn't among")
  expect mistakes("CAT@ana=a ME@ana") == "1:1 CAT isn't in the dictionary"
}

test "a name isn't lost to a mistake earlier in its step" {
  expect mistakes("CAT & ME@ana=a ME@ana") == "1:1 CAT isn't in the dictionary"
  expect mistakes("_ & ME@ana=a ME@ana") == "1:1 a pause can't be joined to anything"
  expect mistakes("<x=moon ME@ana=a> ME@ana") == "1:4 'moon' isn't among the dictionary's places"
}

test "each phase of either hand needs a millisecond" {
  expect mistakes("GIVE/2 CARRY/3 CARRY/2/1h CARRY/2/2h GIVE@a/shape=B/1") == ""
  expect mistakes("ME GIVE/1") == "1:4 1 ms is too short for the 2 phases of GIVE"
  expect mistakes("CARRY/2") == "1:1 2 ms is too short for the 3 phases of CARRY"
  expect mistakes("CARRY/1") == "1:1 1 ms is too short for the 3 phases of CARRY"
  expect mistakes("SLIDE/nd/1") == "1:1 1 ms is too short for the 2 phases of SLIDE"
}

test "a shared length can be too short, even for a sign that wouldn't be made" {
  expect mistakes("ME/1 & GIVE") == "1:8 1 ms is too short for the 2 phases of GIVE"
  expect mistakes(`ME {d GIVE/1}`) == "1:7 1 ms is too short for the 2 phases of GIVE"
}

test "phases give names from left to right, even after one that's wrong" {
  expect mistakes("ME@ana=a~b~ana <ana ME>") == ""
  expect mistakes("ME@ana~ana=a").starts_with("1:4 'ana' isn't among")
  expect mistakes("ME@ana=a~ana=b") == "1:10 'ana' already names a in this example"
  expect mistakes("ME@x=moon~ana=a ME@ana") == "1:6 'moon' isn't among the dictionary's places"
}

test "only a sign's shape and place have phases" {
  example = each("ME~ME", "ME/move=tap~flap", "<a~b ME>", "<x~y=a ME>", "[sad~question ME]")
  expect mistakes(example).ends_with(" a name can't contain '~'")
}
