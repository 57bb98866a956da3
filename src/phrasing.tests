fn phrase(text: Str) -> Phrase { parse(source.words(text, 7)) }

fn mistake(text: Str) -> Text {
  _ = phrase(text) catch problem { return "{problem.position.column}: {problem.message}" }
  ""
}

test "an example is known by its label, or else by its line" {
  expect phrase("(Ana 12/3) YO").label == "Ana 12/3"
  expect phrase("(YO) IR CASA").label == "YO"
  expect phrase("YO").label == "line 7"
}

test "a label is whole, and has signs after it" {
  expect mistake("(1a YO") == "1: this label has no closing ')'"
  expect mistake("() YO") == "1: this label is empty"
  expect mistake("(\u{1b}) YO") == "1: a label can't contain a control character"
  expect mistake("(1a)") == "1: this example has no signs"
}

test "an example may begin by naming its dominant hand" {
  expect phrase("(1) /left YO").dominant == :left
  expect phrase("/right YO").dominant == :right
  expect phrase("YO").dominant is none
  expect mistake("YO /left YO") == "4: /left only goes at the start; later on, write /swap"
}

test "an example may give its total once, on either side of its dominant hand" {
  fitted = phrase(each("(1) /left /total=90 YO", "/total=090 /left YO"))
  expect fitted.total?.length == 90 and fitted.dominant == :left and fitted.steps.size == 1
  expect phrase(each("YO", "(/total=90) YO")).total is none
  expect mistake("/total=90 /left /total=90 YO") == "17: /total= is given twice"
  expect mistake("/left /total=90 /right YO").starts_with("17: /right only goes at the start")
  expect mistake("/total=90") == "1: this example has no signs"
}

test "a total is read like any other length" {
  number = each("", "0", "-5", "+5", "2.4", "5=5", "5/left", "9223372036854775808")
  expect mistake("/total={number} YO").starts_with("8: '{number}' isn't a length")
}

test "a total that comes later is reported, wherever it stands" {
  before = each("ÁRBOL ", "/swap ", "[neg  ", "YO  & ", "YO   [", "PÁJARO", "YO   _", "/right")
  expect mistake("{before}/total=90 YO") == "7: /total= only goes at the start, as a word by itself"
}

test "a total isn't blamed for a misspelled hand before it" {
  expect mistake("/rigth /total=90 YO") == "1: expected a sign but found '/rigth'"
}

test "/swap changes the lead until the next one, and isn't a step" {
  expect phrase("A /swap B C /swap D").steps.map(step => step.lead)
    == [:dominant, :non_dominant, :non_dominant, :dominant]
}

test "& joins signs into one step" {
  expect phrase("A B&C & D E").steps.map(step => step.signs.size) == [1, 3, 1]
  expect mistake(each("A &", "A & & B", "A & /swap B")) == "3: expected a sign after '&'"
  expect mistake("& A") == "1: expected a sign but found '&'"
  expect mistake("A /nd") == "3: expected a sign but found '/nd'"
}

test "a hold names a free hand, covers something and is released" {
  expect mistake(`A {nd B`) == `3: this '{' is never closed`
  expect mistake(`A }`) == `3: this '}' has nothing to close`
  expect mistake(`A {nd}`) == "3: these brackets have no sign or pause after 'nd'"
  expect mistake(each(`A {`, `A {}`)) == `3: expected a name after '{'`
  expect mistake(`A {B C}`) == "4: expected the hand to hold, d or nd, but found 'B'"
  expect mistake(each(`A {nd /swap {d B}}`, `A {nd B C D {nd E}}`))
    == "13: this hand is already held"
}

test "the face's and the gaze's brackets are matched" {
  expect mistake("[q A") == "1: this '[' is never closed"
  expect mistake("A <a B") == "3: this '<' is never closed"
  expect mistake("[q A>") == "5: this '>' has nothing to close"
  expect mistake("[q [q A]]") == "4: the face already has 'q' here"
  expect mistake("<a <b A>>") == "4: the gaze is still on 'a'; end that with '>' first"
}
