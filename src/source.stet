// The words of a dictionary or of an example, each with its place in the file.
import unicode

// Both count from 1, and columns count characters.
pub data Position { line: Int, column: Int }

pub data Word { text: Text, position: Position }

// Something to tell the author of a file.
pub data Problem { position: Position, message: Text }

// The failure of a reader that goes on after a mistake.
pub data Mistakes { problems: List<Problem> }

// Each of these is a word by itself, with or without spaces around it.
fn is_punctuation(c: Char) -> Bool {
  c is '[' | ']' | '<' | '>' | '{' | '}' | '(' | ')' | '&' | '\\'
}

// These mean something in the notation or in the printed chart.
fn is_reserved(c: Char) -> Bool { is_punctuation(c) or c is '@' | '/' | '=' | '~' | '|' }

fn is_line_break(c: Char) -> Bool { c is '\n'..='\r' | '\u{85}' | '\u{2028}' | '\u{2029}' }

// Pasted text may have these. They'd make two names that look alike different.
fn is_invisible(c: Char) -> Bool {
  c is '\u{ad}' | '\u{200b}'..='\u{200f}' | '\u{2060}'..='\u{2064}' | '\u{feff}'
}

// Splits a file at each of Unicode's line breaks. Those just before an LF are part of its ending,
// since the CR CR LF that some programs write doesn't mean a blank line.
pub fn lines(text: Str) -> List<Str> {
  text.lines().flat_map(line => {
    (content, _) = unicode.split_suffix_where(line, is_line_break)
    unicode.split_where(content, is_line_break)
  })
}

// Splits a line into words, up to its comment.
pub fn words(line: Str, line_number: Int) -> List<Word> { words_and_comment(line, line_number).0 }

// Returns the words before a line's comment, and those of the comment. A # only starts one if it
// stands alone, because glosses such as #BANCO are common.
pub fn words_and_comment(line: Str, line_number: Int) -> (List<Word>, List<Word>) {
  var found = List<Word>(), column = 0, is_in_word = false

  // Keyboards differ in whether Á is one character or two.
  for c in unicode.nfc(line).chars {
    column += 1
    if c.is_space() {
      is_in_word = false
      continue
    }

    if not is_in_word or is_punctuation(c) {
      found.push(Word { text: "", position: Position { line: line_number, column } })
    }

    found[found.size - 1].text.push_char(c)
    is_in_word = not is_punctuation(c)
  }

  start = found.find_where(word => word.text == "#") else return (found, [])
  comment = found.split_off(start)
  (found, comment)
}

// Puts words back together, with one space wherever they were apart.
pub fn rejoin(parts: [Word]) -> Text {
  var text = "", end: Position? = none
  for word in parts {
    if end is not none and end != word.position { text.add(" ") }
    text.add(word.text)
    end = Position { ..word.position, column: word.position.column + word.text.char_count() }
  }

  text
}

// Returns a problem for each invisible character, in order.
pub fn find_invisible(given: [Word]) -> List<Problem> {
  var problems = List<Problem>()
  for word in given {
    if word.text.is_ascii() { continue }
    var position = word.position
    for c in word.text.chars {
      if is_invisible(c) {
        message = "there's an invisible character here, U+{Int(c).hex(4).upper_ascii()}"
        problems.push(Problem { position, message })
      }

      position.column += 1
    }
  }

  problems
}

pub fn Word.is_invisible(self) -> Bool { @text.chars.all(is_invisible) }

pub fn Word.is_punctuation(self) -> Bool { @text.chars.any(is_punctuation) }

pub fn Word.problem(self, take message: Text) -> Problem {
  Problem { position: @position, message }
}

// Splits the word at each separator. There's always at least one part, and parts may be empty.
pub fn Word.split(self, separator: Char) -> List<Word> {
  var parts: List<Word> = [Word { text: "", position: @position }], position = @position
  for c in @text.chars {
    position.column += 1
    if c == separator {
      parts.push(Word { text: "", position })
    } else {
      parts[parts.size - 1].text.push_char(c)
    }
  }

  parts
}

// Splits the word at the first separator, if it has one.
pub fn Word.cut(self, separator: Ascii) -> (Word, Word?) {
  (before, some(after)) = @text.cut(separator) else return (self, none)
  position = Position { ..@position, column: @position.column + before.char_count() + 1 }
  (Word { text: before, position: @position }, Word { text: after, position })
}

// Fails unless the word can be the name of something.
pub fn Word.name(self) -> Text {
  if @text.is_empty() { fail @problem("a name is missing here") }
  for c in @text.chars {
    if c.is_unsafe_to_print() { fail @problem("a name can't contain U+{Int(c).hex(4)}") }
    if is_reserved(c) { fail @problem("a name can't contain '{c}'") }
  }

  @text
}

// Reads words such as `shape=B` and `mirror`. Their keys are "shape=" and "mirror", and have to be
// among those allowed. Each key gives the word after its =, or else the whole word.
pub fn options(given: [Word], allowed: [Str]) -> Map<Text, Word> {
  var found = Map<Text, Word>()
  for word in given {
    (name, value) = word.cut('=')
    key = if value is none { name.text } else { "{name.text}=" }
    if not allowed.any(each_key => each_key == key) {
      fail word.problem("expected one of {allowed.join(", ")} but found '{word.text}'")
    }

    if found.has(key) { fail word.problem("'{name.text}' is given twice") }
    found[key] = value else word
  }

  found
}
