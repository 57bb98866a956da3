// Draws files a line at a time, and checks what a backslash at the end of a comment changes. Each
// file is compared with the same one without those backslashes.
import server/scenarios { run_command }
import ./helpers { english, with_tool }

// N stands for the line's number, so the lengths in the CSV tell which lines were printed.
table Signs | text: Str {
  plain     | "ME/N"
  labeled   | "(1) ME/N"
  unknown   | "ÁRBOL"
  not_made  | "ME/N & ME"
}

table Comment | text: Str     | ends_in_backslash: Bool {
  note        | "# ¿ \\ ?"    | false
  backslash   | "# ME \\ # ¿" | true
  bare        | "#"           | true
}

data Line { signs: Signs?, goes_on: Bool, comment: Comment?, has_final_spaces: Bool }

fn Line.has_words(self) -> Bool { @signs is not none or @goes_on }

fn Line.comment_has_backslash(self) -> Bool { @comment?.ends_in_backslash == true }

// The line, as far as the backslash that may end its comment.
fn Line.start(self, number: Int) -> Text {
  signs = (@signs?.text else "").replace("N", "{number}")
  "{signs} {if @goes_on { "\\" } else { "" }}{@comment?.text else ""}"
}

fn file_text(lines: [Line], backslash: Str) -> Text {
  var text = ""
  for i, line in lines {
    text.add(line.start(i + 1))
    if line.comment_has_backslash() { text.add(backslash) }
    text.add(if line.has_final_spaces { " \t\u{a0}\r\n" } else { "\n" })
  }

  text
}

fn starts_example(lines: [Line], i: Int) -> Bool {
  line = lines.get(i) else return false
  above = lines[..i].last_where(other => other.has_words() or other.comment is none)
  line.has_words() and above?.goes_on != true
}

// The index of the line that starts this one's example, if it's part of one.
fn example_of(lines: [Line], i: Int) -> Int? {
  if not lines[i].has_words() { return none }
  List.filled_by(i + 1, k => starts_example(lines, k)).find_last_where(starts => starts)
}

fn line_index(number: Str) -> Int { (number.to_int() else panic("a line's number")) - 1 }

fn printed_lines(csv: Str) -> List<Int> {
  csv.lines()
    .map(row => row.split(',').list())
    .filter(fields => fields[2] == "length")
    .map(fields => line_index(fields[5]))
}

fn reported_line(message: Str) -> Int { line_index(message.split(':').list()[1]) }

test "a comment's backslash costs just the examples that it cuts, and is their only message" (
  lines: List<Line>,
) with scenarios {
  var messages = List<Text>(), skipped = List<Int?>()
  for i, line in lines {
    if not line.comment_has_backslash() or not starts_example(lines, i + 1) { continue }
    position = "{i + 1}:{line.start(i + 1).char_count() + 1}"
    messages.push(
      "<stdin>:{position}: this comment ends in '\\', but the next line starts a new example"
    )
    skipped.append([example_of(lines, i), example_of(lines, i + 1)])
  }

  with_tool(english, () => {
    uncut = run_command("dict --format csv", input: file_text(lines, ""))
    for message in uncut.stderr.lines() {
      if not skipped.has(example_of(lines, reported_line(message))) { messages.push(message) }
    }

    output = run_command("dict --format csv", input: file_text(lines, "\\"))
    expect printed_lines(output.stdout)
      == printed_lines(uncut.stdout).filter(i => not skipped.has(example_of(lines, i)))
    expect output.stderr.lines().join("\n") == messages.sorted_by(reported_line).join("\n")
    expect output.exit_code == if messages.is_empty() { 0 } else { 1 }
  })
}
