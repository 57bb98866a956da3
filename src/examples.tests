import server/scenarios { CommandResult }
import ./export
import ./helpers {
  comment_ends, english, invisible_character, nothing_follows, run_csv, spanish,
  spanish_with_default_face, tier_lines,
}

fn describe(example: Example) -> Text {
  match example {
    :readable(words) => words.map(word => word.text).join(" ")
    :skipped(skip) => "skipped {skip.label else "with no label"}"
  }
}

test "an example is a line, or several that end with a backslash" {
  found = split("A B\r\n\n# note\nC\\ # more\n  # note\n D\n E\n\\")
  expect found.map(describe) == ["A B", "C D", "E", "skipped line 8"]
  expect found[3] is :skipped(skip)
    and skip.reason == :nothing_follows(Position { line: 8, column: 1 })
}

test "a blank line ends an example, even after a backslash" {
  expect split("A \\\n \nB").map(describe) == ["skipped line 1", "B"]
}

test "a line with no words, or only a comment, isn't an example" with scenarios {
  expect run_csv(each(" \r\n", "#(1) ME\n")) == CommandResult { stdout: export.header }
}

test "a backslash before a blank line is reported, and a new example follows" with scenarios {
  expected = """
    example,dominant,tier,start_ms,end_ms,value,origin,named
    line 3,right,gloss,0,400,IR,written,
    line 3,right,length,0,400,400,dictionary,
    line 3,right,right sign,0,400,IR,written,
    line 3,right,right shape,0,400,1,dictionary,
    line 3,right,right place,0,400,centro,dictionary,
    line 3,right,right move,0,400,arco,dictionary,
    line 3,right,face,0,400,neutra,dictionary,

    """
  expect run_csv("(1) /left YO \\\n\nIR\n", spanish_with_default_face)
    == CommandResult { exit_code: 1, stdout: expected, stderr: nothing_follows("1:14") }
}

test "a backslash alone on its line has to lead somewhere too" with scenarios {
  expect run_csv(each(" \\", " \\\n"))
    == CommandResult { exit_code: 1, stdout: export.header, stderr: nothing_follows("1:2") }
  expect run_csv("ME \\\n\\\n\n").stderr == nothing_follows("2:1")
  expect run_csv("\\\nME \\\n\\\nME") == run_csv("\nME ME")
}

test "an example that's cut off uses its label, and gets no other message" with scenarios {
  output = run_csv("(1) CAT ] \\\n\n(1) ME\n(1) ME \\\n\n(2 \\")
  expect output.stdout == export.header
  expect output.stderr
    == nothing_follows("1:11")
      + "<stdin>:3:1: the label (1) is already used\n"
      + nothing_follows("4:8")
      + nothing_follows("6:4")
}

test "only a message about a backslash replaces one about an invisible character" with scenarios {
  expect run_csv("(1) YO\n(1) ] \\\n\u{200e} \u{200b}", spanish).stderr
    == invisible_character("<stdin>:3:1", "200E")
  expect run_csv("YO\u{200b} \\", spanish).stderr == nothing_follows("1:5")
  expect run_csv("YO\u{200b} # \\\n\u{200b}", spanish).stderr == comment_ends("1:7")
}

test "an example with two reasons to be skipped gets one message, and uses its label"
    with scenarios {
  stderr = nothing_follows("1:9") + "<stdin>:3:1: the label (1) is already used\n"
  expect run_csv("(1) YO\u{200b} \\\n\n(1) IR\n(2) YO\n", spanish)
    == CommandResult { ..run_csv("(2) YO", spanish), exit_code: 1, stderr }
}

test "a skipped example with no label uses the name of its line" with scenarios {
  output = run_csv("{each("\\", "ME \\", "\u{200b}")}\n\n(line 1) ME")
  expect output.stdout == export.header
  expect output.stderr.ends_with("\n<stdin>:3:1: the label (line 1) is already used\n")
}

test "a CR by itself ends a comment, an example and a line of the dictionary" with scenarios {
  expected = run_csv("# Ana\nME\nBIRD\n")
  expect tier_lines(expected, "gloss") == "0,200,ME,written 0,300,BIRD,written"
  expect run_csv("# Ana\rME\rBIRD\r") == expected

  entries = english.replace("\n", "\r")
  expect run_csv("\rME\rBIRD", entries) == expected
}
