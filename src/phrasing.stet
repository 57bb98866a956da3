// The structure of an example: its label, its settings, and which words make up each of its steps.
// Nothing here looks at the dictionary.
import ./lengths { Total, parse_length }
import ./score
import ./score { Hands, Role, Side }
import ./source { Position, Problem, Word }

// What is written for one stretch of time. `lead` is the hand that's dominant by now.
pub data Step {
  signs: List<Word>,
  lead: Role,
  holds: Hands<Position?>,
  faces: List<Word>,
  gaze: Word?,
}

// `dominant` and `total` are none unless the example gives them.
pub data Phrase { label: Text, dominant: Side?, total: Total?, steps: List<Step> }

pub fn parse(words: [Word]) -> Phrase fails Problem {
  require not words.is_empty()

  (label, rest) = split_label(words)
  (dominant, total, body) = split_settings(rest)

  var reader = Reader {}, at = 0
  while at < body.size { at += reader.read(body[at..]) }

  unclosed =
    reader.holds.first().map(((_, span)) => span) else reader.faces.first() else reader.gaze
  if unclosed is some(span) {
    fail span.bracket.problem("this '{span.bracket.text}' is never closed")
  }

  if reader.steps.is_empty() { fail words[0].problem("this example has no signs") }
  Phrase { label, dominant, total, steps: reader.steps }
}

// A pair of brackets that's still open. `first_step` is the index of the first step that it covers.
data Span { bracket: Word, name: Word, first_step: Int }

// Each kind of bracket is matched by itself, so spans of different kinds may overlap freely.
type Reader {
  steps: List<Step> = [],
  lead: Role = :dominant,
  holds: List<(Role, Span)> = [],
  faces: List<Span> = [],
  gaze: Span? = none,
}

// Reads one step or one mark from the start of `words`, and returns how many words that took.
fn Reader.read(edit self, words: [Word]) -> Int {
  require not words.is_empty()

  word = words[0]
  match word.text {
    "/swap" => @lead = @lead.other()
    "/left" | "/right" =>
      fail word.problem("{word.text} only goes at the start; later on, write /swap")
    "\{" => @open_hold(@span(words))
    "[" => @open_face(@span(words))
    "<" => @open_gaze(@span(words))
    "}" => @close(word, @holds.pop().map(((_, span)) => span))
    "]" => @close(word, @faces.pop())
    ">" => @close(word, @gaze.take())
    else => return @read_step(words)
  }

  if word.text is "\{" | "[" | "<" { 2 } else { 1 }
}

// Reads an opening bracket, and the name after it.
fn Reader.span(self, words: [Word]) -> Span {
  require not words.is_empty()

  bracket = words[0]
  if words.get(1) is some(name) and not name.is_punctuation() {
    check_no_total(name)
    return Span { bracket, name, first_step: @steps.size }
  }

  fail bracket.problem("expected a name after '{bracket.text}'")
}

fn Reader.close(self, bracket: Word, latest: Span?) {
  span = latest else fail bracket.problem("this '{bracket.text}' has nothing to close")
  if span.first_step == @steps.size {
    fail span.bracket.problem("these brackets have no sign or pause after '{span.name.text}'")
  }
}

// A hold stays with the hand that it began on, even across a /swap.
fn Reader.open_hold(edit self, take span: Span) {
  hand = match span.name.text {
    "d" => @lead
    "nd" => @lead.other()
    else =>
      fail span.name.problem("expected the hand to hold, d or nd, but found '{span.name.text}'")
  }

  if @holds.any(((held, _)) => held == hand) {
    fail span.bracket.problem("this hand is already held")
  }

  @holds.push((hand, span))
}

fn Reader.open_face(edit self, take span: Span) {
  if @faces.any(open => open.name.text == span.name.text) {
    fail span.bracket.problem("the face already has '{span.name.text}' here")
  }

  @faces.push(span)
}

fn Reader.open_gaze(edit self, take span: Span) {
  if @gaze is some(open) {
    fail span.bracket.problem("the gaze is still on '{open.name.text}'; end that with '>' first")
  }

  @gaze = span
}

// Reads a sign, or several that are joined by &.
fn Reader.read_step(edit self, words: [Word]) -> Int {
  require not words.is_empty()

  check_no_total(words[0])
  if not is_sign(words[0]) {
    fail words[0].problem("expected a sign but found '{words[0].text}'")
  }

  var signs: List<Word> = [words[0]], at = 1
  while words.get(at) is some(join) and join.text == "&" {
    next = words.get(at + 1)
    if next is some(word) { check_no_total(word) }
    if next is some(sign) and is_sign(sign) {
      signs.push(sign)
    } else {
      fail join.problem("expected a sign after '&'")
    }

    at += 2
  }

  var holds = score.neither_hand<Position>()
  for (hand, span) in @holds { holds.of(hand) = span.bracket.position }
  @steps.push(Step {
    signs,
    lead: @lead,
    holds,
    faces: @faces.map(span => span.name),
    gaze: @gaze?.name,
  })

  at
}

fn is_sign(word: Word) -> Bool { not word.is_punctuation() and not word.text.starts_with("/") }

const total_key = "/total="

// After any label, an example may give its dominant hand and its total, in either order.
fn split_settings(words: [Word]) -> (Side?, Total?, [Word]) {
  var dominant: Side? = none, total: Total? = none
  for at, word in words {
    if word.text.starts_with(total_key) and word.cut('=').1 is some(number) {
      if total is not none { fail word.problem("{total_key} is given twice") }
      total = Total { length: parse_length(number), position: word.position }
    } else if dominant is none and side_of(word) is some(side) {
      dominant = side
    } else {
      return (dominant, total, words[at..])
    }
  }

  (dominant, total, [])
}

fn side_of(word: Word) -> Side? { Side.from_name(try word.text.strip_prefix("/")) }

// A late total would otherwise be taken for a wrong ending, sign or name, by where it stands.
fn check_no_total(word: Word) {
  (before, some(_)) = word.text.cut_text(total_key) else return
  fail Problem {
    position: Position { ..word.position, column: word.position.column + before.char_count() },
    message: "{total_key} only goes at the start, as a word by itself",
  }
}

// An example may begin with a label such as (1a). If it doesn't, it's known by its line.
pub fn split_label(words: [Word]) -> (Text, [Word]) {
  require not words.is_empty()

  first = words[0]
  if first.text != "(" { return ("line {first.position.line}", words) }
  close = words.find_where(word => word.text == ")")
    else fail first.problem("this label has no closing ')'")
  label = source.rejoin(words[1..close])
  if label.is_empty() { fail first.problem("this label is empty") }
  if label.has('(') {
    fail first.problem("this label has no ')' before the next '('")
  }

  if label.chars.any(c => c.is_unsafe_to_print()) {
    fail first.problem("a label can't contain a control character")
  }

  (label, words[close + 1..])
}
