// Damages the model's examples and dictionaries, and checks that each mistake is reported where it
// is, that nothing is guessed in its place, and that the other examples are unchanged.
import unicode
import server/scenarios { CommandResult }
import ./helpers { run_csv }
import ./model { Dictionary, Example, Model, position_after }

// Three examples in a row. The middle one gets damaged.
data Draft { dictionary: Dictionary, examples: [Example; 3] }
data File { dictionary: Text, above: Model, middle: Model, below: Model }

// `added_lines` is how many the damage adds to the middle example.
fn Draft.file(self, added_lines: Int = 0) -> File {
  above = Model(@examples[0], @dictionary, :right, 1)
  middle = Model(@examples[1], @dictionary, :right, above.next_line())
  below = Model(@examples[2], @dictionary, :right, middle.next_line() + added_lines + 1)
  File { dictionary: @dictionary.text(), above, middle, below }
}

// Runs the file with this text in the middle, and returns the intervals and messages that are due
// to it. The blank line keeps a stray backslash from joining it to the next example.
fn File.run_with(self, damaged: Str) -> (Text, List<Text>) {
  output = run_csv("{@above.text}{damaged}\n{@below.text}", @dictionary)
  expect output.exit_code == if output.stderr.is_empty() { 0 } else { 1 }

  intervals = between(output.stdout.cut('\n').1 else "", @above.csv(), @below.csv())
  messages = between(output.stderr, @above.messages, @below.messages)
  (intervals, messages.lines().map(line => "{line.trim_prefix("<stdin>:")}"))
}

fn between(text: Str, first: Str, last: Str) -> Text {
  expect text.starts_with(first) and text[first.size..].ends_with(last)
  text[first.size..text.size - last.size]
}

fn File.position(self, at: Int) -> Text { position_after(@middle.text[..at], @middle.first_line) }

// A name, a keyword or a number, and the text on each side of it.
data Token { before: Text, text: Text, after: Text }

fn Token.replaced(self, typo: Str) -> Text { "{@before}{typo}{@after}" }

const token_bytes = ascii_set_where(c => c is 'a'..='z' | 'A'..='Z' | '0'..='9' | '-' | '#')

// Leaves out a label and a comment's #, which can't be misspelled.
fn tokens(text: Str) -> List<Token> {
  var found = List<Token>(), at = text.find(')') else 0
  while at < text.size {
    end = text.bytes.skip(at, token_bytes)
    if end > at and text[at..end] != "#" {
      found.push(Token { before: text[..at], text: text[at..end], after: text[end..] })
    }

    at = end + 1
  }

  found
}

fn choose<T: Copy>(items: [T], choice: u16) -> T? {
  if items.is_empty() { none } else { items[Int(choice) % items.size] }
}

// None of these is a gloss, a listed name, a keyword or a length.
table Typo  | text: Str             | is_name: Bool {
  unknown   | "ñu"                  | true
  zero      | "0"                   | true
  too_large | "9223372036854775808" | true
  reserved  | "a|b"                 | false
  control   | "a\u{1b}"             | false
}

test "a misspelling is reported where it is" (draft: Draft, choice: u16, typo: Typo)
    with scenarios {
  file = draft.file()
  token = choose(tokens(file.middle.text), choice) else return
  expect_reported(file, token, typo)
}

test "a misspelled phase is reported where it is, and costs no other phase its name" (
  draft: Draft,
  choice: u16,
  typo: Typo,
) with scenarios {
  file = draft.file()
  phases = tokens(file.middle.text)
    .filter(token => token.before.ends_with("~") or token.after.starts_with("~"))
  token = choose(phases, choice) else return
  expect_reported(file, token, typo)
}

fn expect_reported(file: File, token: Token, typo: Typo) {
  // A location may be given any name.
  if typo.is_name and token.names_location(token.text) { return }

  (intervals, messages) = file.run_with(token.replaced(typo.text))
  at = token.before.size
    - if token.text is "swap" | "left" | "right" | "total" { "/".size } else { 0 }
  elsewhere = messages.filter(message => not message.starts_with("{file.position(at)}: "))
  expect intervals == ""
  expect messages.size == elsewhere.size + 1

  // Nothing else is reported, except the uses of a name that this word should have given.
  for message in elsewhere {
    expect message.ends_with("hasn't been named in this example")
    expect message.split('\'').get(1) is some(name) and token.names_location(name)
  }
}

// The token is on one side or the other of name=place.
fn Token.names_location(self, name: Str) -> Bool {
  name is "home" | "school"
    and ((@text == name and @after.starts_with("=")) or @before.ends_with("{name}="))
}

// None of these can come just before a sign or a pause that starts a step.
table Stray     | text: Str {
  parenthesis   | ")"
  backslash     | "\\"
  ending        | "/nd"
  empty_face    | "[x]"
  nameless_gaze | "<>"
  nameless_hold | `{}`
}

test "a stray mark is reported where it is" (draft: Draft, choice: u16, stray: Stray)
    with scenarios {
  file = draft.file()
  glosses = tokens(file.middle.text)
    .filter(token => token.text is "ME" | "HOUSE" | "#BANK" and not token.before.ends_with("& "))
  gloss = choose(glosses, choice) else return

  (intervals, messages) = file.run_with(gloss.replaced("{stray.text} {gloss.text}"))
  expect intervals == ""
  expect messages.size == 1 and messages[0].starts_with("{file.position(gloss.before.size)}: ")
}

table Bracket | opening: Ascii | closing: Ascii {
  hold        | '{'            | '}'
  face        | '['            | ']'
  gaze        | '<'            | '>'
}

test "a bracket that's left open is reported where it opened" (draft: Draft, bracket: Bracket)
    with scenarios {
  file = draft.file()
  text = file.middle.text
  closing = text.find_last(bracket.closing) else return

  var opening = closing, depth = 1
  while depth > 0 {
    opening -= 1
    if text[opening] == bracket.closing { depth += 1 }
    if text[opening] == bracket.opening { depth -= 1 }
  }

  (intervals, messages) = file.run_with(text[..closing] + text[closing + 1..])
  expect intervals == ""
  expect messages == ["{file.position(opening)}: this '{Char(bracket.opening)}' is never closed"]
}

test "a label that's left open is reported, whatever example follows it" (draft: Draft)
    with scenarios {
  file = draft.file()
  (intervals, messages) = file.run_with("(open ME {file.middle.text}")
  expect intervals == ""
  expect messages.size == 1 and messages[0].starts_with("{file.position(0)}: this label ")
}

// None of these has a word that could continue an example.
table Filler | text: Str {
  nothing    | ""
  spaces     | " \t"
  line_end   | "\r\n"
  blank_line | "\n\u{a0}\t\n"
  comments   | "# ME\n # ME \\"
}

test "an example that stops at a backslash is reported there, whatever it had so far" (
  draft: Draft,
  choice: u16,
  filler: Filler,
) with scenarios {
  text = draft.file().middle.text
  cuts = tokens(text).flat_map(token => [token.before, token.before + token.text])
  kept = choose(cuts + ["", "("], choice) else panic("there are cuts")
  damaged = "{kept}\\{filler.text}"
  file = draft.file(damaged.count("\n") + 1 - text.count("\n"))

  (intervals, messages) = file.run_with("{damaged}\n")
  expect intervals == ""
  expect messages.size == 1 and messages[0].contains("nothing follows")
  expect messages[0].starts_with("{position_after(kept, file.middle.first_line)}: ")

  // The file's end does just what a blank line does.
  output = run_csv(file.above.text + damaged, file.dictionary)
  expect output.exit_code == 1 and output.stdout.cut('\n').1 == file.above.csv()
  expect output.stderr == "{file.above.messages}<stdin>:{messages[0]}\n"
}

const invisible_chars = "\u{ad}\u{200b}\u{200c}\u{200d}\u{200e}\u{200f}"
  + "\u{2060}\u{2061}\u{2062}\u{2063}\u{2064}\u{feff}"

fn invisible_message(c: Char) -> Text {
  "there's an invisible character here, U+{Int(c).hex(4).upper_ascii()}"
}

// Cuts the text anywhere that a new letter wouldn't be in a comment, or change how a line ends.
fn cut_among_words(text: Str, choice: u16) -> (Str, Str) {
  places = unicode.char_indices(text).map(((at, _)) => at).filter(at => {
    line = text[..at].cut_last('\n').1 else text[..at]
    is_in_comment = line.contains("# ") or line.ends_with("#") or text[at..].starts_with("# ")
    not is_in_comment and not line.has('\\') and not line.has('\r')
  })

  at = choose(places, choice) else panic("the text has words")
  (text[..at], text[at..])
}

test "an invisible character is its example's only message, wherever it is" (
  draft: Draft,
  choice: u16,
) with scenarios {
  file = draft.file()
  (before, after) = cut_among_words(file.middle.text, choice)
  for c in invisible_chars.chars {
    (intervals, messages) = file.run_with("{before}{c}{after}")
    expect intervals == ""
    expect messages == ["{file.position(before.size)}: {invisible_message(c)}"]
  }
}

test "the characters next to the invisible ones may be in a label or a name" with scenarios {
  c = each("\u{ac}\u{ae}\u{2010}\u{2065}\u{fefe}\u{ff00}".char_list())
  output = run_csv("(1{c}) A{c}@x{c}=a", "shapes B\nplaces a\nsign A{c} shape=B place=a ms=1")
  expect output.exit_code == 0
  expect output.stdout.ends_with("\n1{c},right,right place,0,1,a,written,x{c}\n")
}

const keys = "[]<>\{}()&\\@/=~|#_ 09dé\u{301}\t\r\","

// A slip of one key may leave a good example, so this can't say which message is due.
test "a slip of one key stays inside its example" (
  draft: Draft,
  choice: u16,
  is_deleted: Bool,
  key: u16?,
) with scenarios {
  file = draft.file()
  chars = file.middle.text.char_list()
  at = Int(choice) % chars.size

  var damaged = ""
  for i, c in chars {
    if i == at and key is some(pressed) and choose(keys.char_list(), pressed) is some(extra) {
      damaged.push_char(extra)
    }

    if i != at or not is_deleted or c == '\n' { damaged.push_char(c) }
  }

  // A CR starts a new line, unless it's just before a line's ending.
  added_lines = damaged.replace("\r\r\n", "\n").replace("\r\n", "\n").count("\r")
  (intervals, messages) = draft.file(added_lines).run_with(damaged)

  // It's printed or reported, unless the slip erased its only word, or made it a comment.
  rest = damaged.trim_start()
  is_gone = rest == "" or (rest.starts_with("#") and not rest.starts_with("#BANK"))
  expect intervals != "" or not messages.is_empty() or is_gone
  for message in messages {
    expect message.cut(':').0.to_int() is some(line)
      and file.middle.first_line <= line < file.middle.next_line() + added_lines
  }
}

// The dictionary has to stop the run, with one message, about what comes after `before`.
fn expect_refusal(damaged: Str, before: Str) {
  output = run_csv("ME", damaged)
  expect output.exit_code == 2 and output.stdout == ""
  expect output.stderr.lines().size == 1
  expect output.stderr.starts_with("dict:{position_after(before, 1)}: ")
}

test "a misspelling in the dictionary is reported where it is" (
  dictionary: Dictionary,
  choice: u16,
  typo: Typo,
) with scenarios {
  token = choose(tokens(dictionary.text()), choice) else panic("a dictionary has words")

  // A gloss or a listed name may be spelled in any way.
  line = token.before.cut_last('\n').1 else token.before
  is_new_name = line == "sign " or line.cut(' ').0 is "shapes" | "places" | "moves" | "faces"
  if typo.is_name and is_new_name { return }

  expect_refusal(token.replaced(typo.text), token.before)
}

test "an invisible character in the dictionary is reported, wherever it is" (
  dictionary: Dictionary,
  choice: u16,
) with scenarios {
  text = dictionary.text()
  (before, after) = cut_among_words(text, choice)
  for c in invisible_chars.chars {
    stderr = "dict:{position_after(before, 1)}: {invisible_message(c)}\n"
    expect run_csv("ME", "\u{feff}{before}{c}{after}") == CommandResult { exit_code: 2, stderr }
  }
}

test "a line that's repeated in the dictionary is reported" (dictionary: Dictionary, choice: u16)
    with scenarios {
  text = dictionary.text()
  line = choose(text.lines(), choice) else panic("a dictionary has lines")
  keyword = line.cut(' ').0
  expect_refusal(text + line, if keyword == "default" { text } else { "{text}{keyword} " })
}

test "a setting that's repeated in the dictionary is reported" (dictionary: Dictionary, choice: u16)
    with scenarios {
  values = tokens(dictionary.text()).filter(token => token.before.ends_with("="))
  value = choose(values, choice) else panic("a sign has a shape")
  key = value.before.cut_last(' ').1 else panic("a setting comes after a keyword")
  expect_refusal(value.replaced("{value.text} {key}{value.text}"), "{value.before}{value.text} ")
}
