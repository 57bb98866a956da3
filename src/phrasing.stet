// The structure of the notation: where each example begins, and which words make up each of its
// steps. Nothing here looks at the dictionary.
import ./score { Role, Side }
import ./source { Problem, Word }

// What is written for one stretch of time. `lead` is the hand that's dominant by now.
pub data Step { sign: Word, lead: Role }

// `dominant` is none unless the example says which hand it is.
pub data Phrase { label: Text, dominant: Side?, steps: List<Step> }

// Returns the words of each example. An example is one line, unless that ends with a backslash.
pub fn split_examples(text: Str) -> List<List<Word>> {
  var examples = List<List<Word>>(), is_continued = false
  for index, line in text.lines() {
    var words = source.words(line, index + 1)
    if words.is_empty() { continue }
    if not is_continued { examples.push([]) }
    is_continued = words.last()?.text == "\\"
    if is_continued { _ = words.pop() }
    examples[examples.size - 1].append(words)
  }

  examples.filter(words => not words.is_empty())
}

pub fn parse(words: [Word]) -> Phrase fails Problem {
  require not words.is_empty()

  (label, rest) = split_label(words)
  (dominant, body) = split_side(rest)

  var steps = List<Step>(), lead: Role = :dominant
  for word in body {
    match word.text {
      "/swap" => lead = lead.other()
      "/left" | "/right" =>
        fail word.problem("{word.text} only goes at the start; later on, write /swap")
      else => steps.push(Step { sign: word, lead })
    }
  }

  if steps.is_empty() { fail words[0].problem("this example has no signs") }
  Phrase { label, dominant, steps }
}

fn split_side(words: [Word]) -> (Side?, [Word]) {
  first = words.first() else return (none, words)
  side =
    Side.all.first_where(each_side => first.text == "/{each_side.name}") else return (none, words)
  (side, words[1..])
}

// An example may begin with a label such as (1a). If it doesn't, it's known by its line.
fn split_label(words: [Word]) -> (Text, [Word]) {
  require not words.is_empty()

  first = words[0]
  if first.text != "(" { return ("line {first.position.line}", words) }
  close = words.find_where(word => word.text == ")")
    else fail first.problem("this label has no closing ')'")
  label = words[1..close].map(word => word.text).join(" ")
  if label.is_empty() { fail first.problem("this label is empty") }
  if label.chars.any(c => c.is_unsafe_to_print()) {
    fail first.problem("a label can't contain a control character")
  }

  (label, words[close + 1..])
}
