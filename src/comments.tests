// Comments, and the backslashes in and around them.
import server/scenarios { CommandResult, run_command }
import ./export
import ./helpers {
  comment_ends, english, nothing_follows, run_csv, spanish, spanish_with_default_face, with_tool,
}

test "comments may come after a backslash, but words have to follow them" with scenarios {
  expected = """
    example,dominant,tier,start_ms,end_ms,value,origin,named
    1,right,gloss,0,200,YO,written,
    1,right,gloss,200,600,IR,written,
    1,right,length,0,200,200,dictionary,
    1,right,length,200,600,400,dictionary,
    1,right,right sign,0,200,YO,written,
    1,right,right sign,200,600,IR,written,
    1,right,right shape,0,200,1,dictionary,
    1,right,right shape,200,600,1,dictionary,
    1,right,right place,0,200,pecho,dictionary,
    1,right,right place,200,600,centro,dictionary,
    1,right,right move,200,600,arco,dictionary,
    1,right,face,0,600,neutra,dictionary,

    """
  expect run_csv("(1) YO \\\n# a note\nIR\n(2) YO \\\n# the end\n", spanish_with_default_face)
    == CommandResult { exit_code: 1, stdout: expected, stderr: nothing_follows("4:8") }
}

test "an example that a comment cuts in two is reported, and not printed" with scenarios {
  expect run_csv("(1) /left YO # note \\\nIR\n(2) YO\n", spanish)
    == CommandResult { ..run_csv("(2) YO", spanish), exit_code: 1, stderr: comment_ends("1:21") }
}

test "an example whose first line is commented out is reported, and not printed" with scenarios {
  expect run_csv("(1) YO\n# (2) /left YO \\  \n    IR \\\n    YO\n(3) IR\n", spanish)
    == CommandResult {
      ..run_csv("(1) YO\n(3) IR", spanish),
      exit_code: 1,
      stderr: comment_ends("2:16"),
    }
}

test "both halves of a cut example use their labels" with scenarios {
  stderr = comment_ends("1:15")
    + "<stdin>:3:1: the label (1) is already used\n"
    + "<stdin>:4:1: the label (2) is already used\n"
  expect run_csv("(1) YO # note \\\n(2) IR\n(1) IR\n(2) YO\n(3) YO\n", spanish)
    == CommandResult { ..run_csv("(3) YO", spanish), exit_code: 1, stderr }
}

test "each cut is reported, and nothing else about the pieces" with scenarios {
  stderr = comment_ends("1:13") + comment_ends("2:8")
  expect run_csv("(1) A\u{301}RBOL # \\\n(1) ] #\\\nYO \\\n", spanish)
    == CommandResult { exit_code: 1, stdout: export.header, stderr }
}

test "every line of an example may be commented out, or just a middle one" with scenarios {
  expect run_csv(
    "# (1) YO \\\n#    IR\n(2) YO \\\n# IR \\\nYO\n(3) IR # note \\\n\n(4) YO\n",
    spanish,
  ) == CommandResult { stdout: run_csv("(2) YO YO\n(3) IR\n(4) YO", spanish).stdout }
}

// The rest of this file is a model, which is kept apart from the code that it checks. It draws
// files a line at a time, and compares each with the same one without its comments' backslashes.

// N stands for the line's number, so the lengths in the CSV tell which lines were printed.
table Signs | text: Str {
  plain     | "ME/N"
  labeled   | "(1) ME/N"
  unknown   | "ÁRBOL"
  not_made  | "ME/N & ME"
}

table Comment | text: Str     | ends_in_backslash: Bool {
  note        | "# ¿ \\ ?"    | false
  backslash   | "# ME \\ # ¿" | true
  bare        | "#"           | true
}

data Line { signs: Signs?, goes_on: Bool, comment: Comment?, has_final_spaces: Bool }

fn Line.has_words(self) -> Bool { @signs is not none or @goes_on }

fn Line.comment_has_backslash(self) -> Bool { @comment?.ends_in_backslash == true }

// The line, as far as the backslash that may end its comment.
fn Line.start(self, number: Int) -> Text {
  signs = (@signs?.text else "").replace("N", "{number}")
  "{signs} {if @goes_on { "\\" } else { "" }}{@comment?.text else ""}"
}

fn file_text(lines: [Line], backslash: Str) -> Text {
  var text = ""
  for i, line in lines {
    text.add(line.start(i + 1))
    if line.comment_has_backslash() { text.add(backslash) }
    text.add(if line.has_final_spaces { " \t\u{a0}\r\n" } else { "\n" })
  }

  text
}

fn starts_example(lines: [Line], i: Int) -> Bool {
  line = lines.get(i) else return false
  above = lines[..i].last_where(other => other.has_words() or other.comment is none)
  line.has_words() and above?.goes_on != true
}

// The index of the line that starts this one's example, if it's part of one.
fn example_of(lines: [Line], i: Int) -> Int? {
  if not lines[i].has_words() { return none }
  List.filled_by(i + 1, k => starts_example(lines, k)).find_last_where(starts => starts)
}

fn line_index(number: Str) -> Int { (number.to_int() else panic("a line's number")) - 1 }

fn printed_lines(csv: Str) -> List<Int> {
  csv.lines()
    .map(row => row.split(',').list())
    .filter(fields => fields[2] == "length")
    .map(fields => line_index(fields[5]))
}

fn reported_line(message: Str) -> Int { line_index(message.split(':').list()[1]) }

test "a comment's backslash costs just the examples that it cuts, and is their only message" (
  lines: List<Line>,
) with scenarios {
  var messages = List<Text>(), skipped = List<Int?>()
  for i, line in lines {
    if not line.comment_has_backslash() or not starts_example(lines, i + 1) { continue }
    position = "{i + 1}:{line.start(i + 1).char_count() + 1}"
    messages.push(
      "<stdin>:{position}: this comment ends in '\\', but the next line starts a new example"
    )
    skipped.append([example_of(lines, i), example_of(lines, i + 1)])
  }

  with_tool(english, () => {
    uncut = run_command("dict --format csv", input: file_text(lines, ""))
    for message in uncut.stderr.lines() {
      if not skipped.has(example_of(lines, reported_line(message))) { messages.push(message) }
    }

    output = run_command("dict --format csv", input: file_text(lines, "\\"))
    expect printed_lines(output.stdout)
      == printed_lines(uncut.stdout).filter(i => not skipped.has(example_of(lines, i)))
    expect output.stderr.lines().join("\n") == messages.sorted_by(reported_line).join("\n")
    expect output.exit_code == if messages.is_empty() { 0 } else { 1 }
  })
}
