// Splits a file into examples, and decides which of them are skipped without being read.
import ./phrasing
import ./source
import ./source { Position, Problem, Word }

pub type Example = readable(List<Word>) | skipped(Skip)

// The label counts as used. It's none if it was mistyped, which gets no message of its own.
pub data Skip { reason: Reason, label: Text? }

// An example gets the first of these that applies, and no other message. A "cut" is a comment that
// ends in a backslash just above a new example. That continues nothing, though its author may think
// so, and so the examples on both sides of it are probably halves of one.
pub type Reason =
  | starts_after_cut(backslash: Position)
  | ends_at_cut
  | nothing_follows(backslash: Position)
  | invisible_character(Problem)

pub fn Reason.problem(self) -> Problem? {
  match self {
    :starts_after_cut(position) => Problem {
      position,
      message: "this comment ends in '\\', but the next line starts a new example",
    }
    :ends_at_cut => none  // The cut is reported once, with the example after it.
    :nothing_follows(position) => Problem {
      position,
      message: "this '\\' continues the example, but nothing follows",
    }
    :invisible_character(problem) => problem
  }
}

// An example is one line, unless that ends with a backslash.
pub fn split(text: Str) -> List<Example> {
  var examples = List<Example>(), is_continued = false, latest_comment = List<Word>()

  // These are of the example that's being gathered.
  var words = List<Word>(), cut_above: Position? = none
  for index, line in source.lines(text) {
    (line_words, comment) = source.words_and_comment(line, index + 1)
    comment_above = replace(edit latest_comment, comment)

    // Otherwise a stray backslash would join two examples that are far apart.
    if line.chars.all(c => c.is_space()) { is_continued = false }
    if line_words.is_empty() { continue }
    if is_continued {
      _ = words.pop()  // This is the backslash that joins the two lines.
      words.append(line_words)
    } else {
      cut = final_backslash(comment_above)
      if not words.is_empty() { examples.push(classify(words, cut_above, next_cut: cut)) }
      words = line_words
      cut_above = cut
    }

    is_continued = final_backslash(words) is not none
  }

  if not words.is_empty() { examples.push(classify(words, cut_above, next_cut: none)) }
  examples
}

fn classify(take words: List<Word>, cut_above: Position?, next_cut: Position?) -> Example {
  reason = reason_to_skip(words, cut_above, next_cut) else return :readable(words)
  :skipped(Skip { reason, label: intended_label(words) })
}

// `next_cut` is the one just above the next example, which may be some lines below this one's end.
fn reason_to_skip(words: [Word], cut_above: Position?, next_cut: Position?) -> Reason? {
  if cut_above is some(backslash) { return :starts_after_cut(backslash) }
  if next_cut is some(cut) and words.last()?.position.line == cut.line { return :ends_at_cut }
  if final_backslash(words) is some(backslash) { return :nothing_follows(backslash) }
  :invisible_character(try source.find_invisible(words).first())
}

fn intended_label(words: [Word]) -> Text? {
  // To its author, a label that follows only invisible characters is still at the start.
  start = words.find_where(word => not word.is_invisible()) else 0
  (label, _) = phrasing.split_label(words[start..]) catch Problem(_) { return none }
  label
}

fn final_backslash(words: [Word]) -> Position? {
  last = try words.last()
  if last.text == "\\" { last.position } else { none }
}
