// These tests run the real main on a simulated machine.
import server/scenarios { CommandResult, run_command, start_command, write_file }
import ./helpers {
  english, run_chart, run_csv, run_with, spanish, spanish_with_default_face, with_tool,
}

// The start, end, value, origin and any name of each detail in one tier of the output.
fn tier(output: CommandResult, name: Str) -> Text {
  output.stdout.lines()
    .filter_map(line => line.cut_text(",{name},").1)
    .map(rest => rest.trim_suffix(","))
    .join(" ")
}

test "the usual output is a chart" with scenarios {
  expected = """
    (line 1) right hand dominant
    ms           0        200       700
    gloss        |ME      |HOUSE    |
    length       |(200)   |(500)    |
    right sign   |ME      |HOUSE    |
    right shape  |(1)     |(B)      |
    right place  |(chest) |(front)  |
    right move   |(tap)   |(toward) |
    left sign             |(HOUSE)  |
    left shape            |(~B)     |
    left place            |(~front) |
    left move             |(~away)  |
    face         |(neutral) --------|
    gaze         |(front) ----------|
    """
  expect run_with("", "ME HOUSE") == CommandResult { stdout: "{chart.legend}\n{expected}\n\n" }
  expect run_with("--width 30", "ME HOUSE").stdout.count("\nms ") == 2
}

test "CSV has a line for each detail" with scenarios {
  expected = """
    example,dominant,tier,start_ms,end_ms,value,origin,named
    "1,a",right,gloss,0,400,TREE,written,
    "1,a",right,length,0,400,400,dictionary,
    "1,a",right,right sign,0,400,TREE,written,
    "1,a",right,right shape,0,400,5,dictionary,
    "1,a",right,right place,0,400,front,dictionary,
    "1,a",right,face,0,400,neutral,dictionary,
    "1,a",right,gaze,0,400,front,dictionary,

    """
  expect run_csv("(1,a) TREE") == CommandResult { stdout: expected }
}

test "signs follow each other, and a repeated sign has an interval of its own" with scenarios {
  expect tier(run_csv("ME ME BIRD"), "right shape")
    == "0,200,1,dictionary 200,400,1,dictionary 400,700,G,dictionary"
}

test "changing the dominant hand swaps the hands, and no times" with scenarios {
  (first, second) = ("0,200,ME,written", "200,600,TREE,written")
  for output in [
    run_with("--format csv --dominant left", "ME TREE/nd"),
    run_csv("/left ME TREE/nd"),
    run_csv("/swap ME TREE/nd"),
    run_csv("/left ME /swap TREE"),
  ] {
    expect (tier(output, "left sign"), tier(output, "right sign")) == (first, second)
  }
}

test "an example's own dominant hand wins over the option" with scenarios {
  expect run_with("--format csv --dominant left", "/right ME") == run_csv("ME")
}

test "ipsi stays on the side that was dominant at the start" with scenarios {
  expect tier(run_csv("/left THINK"), "left place") == "0,400,ipsi,dictionary"
  expect tier(run_csv("/swap THINK"), "left place") == "0,400,contra,dictionary"
}

test "each hand can make a sign at the same time" with scenarios {
  output = run_csv("BIRD & TREE/nd")
  expect output.exit_code == 0
  expect tier(output, "right shape") == "0,400,G,dictionary"
  expect tier(output, "left shape") == "0,400,5,dictionary"
}

test "a sign that needs a busy hand is reported, and neither hand makes it" with scenarios {
  output = run_csv("/left BIRD & HOUSE ME")
  expect output.exit_code == 1
  expect output.stderr == "<stdin>:1:14: HOUSE needs the left hand, which is making BIRD\n"
  expect tier(output, "left shape") == "0,500,G,dictionary 500,700,1,dictionary"
  expect tier(output, "right shape") == ""
  expect tier(output, "not made") == "0,500,HOUSE,written"
}

test "a pause takes time, and leaves the hand at rest" with scenarios {
  expect tier(run_csv("ME@a/50 _/25 ME"), "right place") == "0,50,a,written 75,275,chest,dictionary"
}

test "an example that's too long to time is reported" with scenarios {
  expect run_csv("ME/9223372036854775806 ME/1").exit_code == 0
  expect run_csv("ME/9223372036854775807 ME/1").stderr
    == "<stdin>:1:1: this example lasts more than 9223372036854775807 ms\n"
}

test "an example with a mistake is reported, and the others are printed" with scenarios {
  output = run_csv("(1) ME CAT\n(2) BIRD\n(2) ME\n(3")
  expect output.exit_code == 1
  expect tier(output, "gloss") == "0,300,BIRD,written"
  expect output.stderr.lines() == [
    "<stdin>:1:8: CAT isn't in the dictionary",
    "<stdin>:3:1: the label (2) is already used",
    "<stdin>:4:1: this label has no closing ')'",
  ]
}

test "a message names its file, and has no control characters" with scenarios {
  with_tool(english, () => {
    write_file("in", "ME /\u{1b}c")
    expect run_command("dict in").stderr == "in:1:4: expected a sign but found '/\u{fffd}c'\n"
  })
}

test "an example with a mistake doesn't lose its label to a later one" with scenarios {
  output = run_csv("(1) ME {each("CAT", "]")}\n(1) BIRD")
  expect output.stderr.ends_with("<stdin>:2:1: the label (1) is already used\n")
  expect tier(output, "gloss") == ""
}

test "a label that's left open doesn't swallow the signs up to the next label" with scenarios {
  output = run_csv("(1 ME \\\n(2) BIRD")
  expect output.stdout == export.header and output.exit_code == 1
  expect output.stderr == "<stdin>:1:1: this label has no ')' before the next '('\n"
}

test "a label keeps its punctuation as it was typed" with scenarios {
  expect run_csv("(Ana&Luis[2]) ME").stdout.lines()[1]
    == "Ana&Luis[2],right,gloss,0,200,ME,written,"
}

test "the CSV has no guard against formulas" with scenarios {
  expect run_csv("(=1+1) ME").stdout.lines()[1] == "=1+1,right,gloss,0,200,ME,written,"
}

const label_keys = "aÑ手1 []<>\{}&\\@/=~|_-,\""

test "any label is printed as it was typed, but for extra spaces" (presses: List<u8>)
    with scenarios {
  keys = label_keys.char_list()
  typed = presses.map(press => "{keys[Int(press) % keys.size]}").join("")
  label = typed.words().list().join(" ")
  if label.is_empty() { return }

  field = if label.has(',') or label.has('"') {
    `"` + label.replace(`"`, `""`) + `"`
  } else {
    label
  }

  expect run_csv("({typed}) ME").stdout.lines()[1] == "{field},right,gloss,0,200,ME,written,"
  expect run_chart("({typed}) ME").stdout.lines()[2] == "({label}) right hand dominant"
}

test "a line with no words, or only a comment, isn't an example" with scenarios {
  expect run_csv(each(" \r\n", "#(1) ME\n")) == CommandResult { stdout: export.header }
}

fn nothing_follows(position: Str) -> Text {
  "<stdin>:{position}: this '\\' continues the example, but nothing follows\n"
}

test "a backslash before a blank line is reported, and a new example follows" with scenarios {
  expected = """
    example,dominant,tier,start_ms,end_ms,value,origin,named
    line 3,right,gloss,0,400,IR,written,
    line 3,right,length,0,400,400,dictionary,
    line 3,right,right sign,0,400,IR,written,
    line 3,right,right shape,0,400,1,dictionary,
    line 3,right,right place,0,400,centro,dictionary,
    line 3,right,right move,0,400,arco,dictionary,
    line 3,right,face,0,400,neutra,dictionary,

    """
  expect run_csv("(1) /left YO \\\n\nIR\n", spanish_with_default_face)
    == CommandResult { exit_code: 1, stdout: expected, stderr: nothing_follows("1:14") }
}

test "comments may come after a backslash, but words have to follow them" with scenarios {
  expected = """
    example,dominant,tier,start_ms,end_ms,value,origin,named
    1,right,gloss,0,200,YO,written,
    1,right,gloss,200,600,IR,written,
    1,right,length,0,200,200,dictionary,
    1,right,length,200,600,400,dictionary,
    1,right,right sign,0,200,YO,written,
    1,right,right sign,200,600,IR,written,
    1,right,right shape,0,200,1,dictionary,
    1,right,right shape,200,600,1,dictionary,
    1,right,right place,0,200,pecho,dictionary,
    1,right,right place,200,600,centro,dictionary,
    1,right,right move,200,600,arco,dictionary,
    1,right,face,0,600,neutra,dictionary,

    """
  expect run_csv("(1) YO \\\n# a note\nIR\n(2) YO \\\n# the end\n", spanish_with_default_face)
    == CommandResult { exit_code: 1, stdout: expected, stderr: nothing_follows("4:8") }
}

test "a backslash alone on its line has to lead somewhere too" with scenarios {
  expect run_csv(each(" \\", " \\\n"))
    == CommandResult { exit_code: 1, stdout: export.header, stderr: nothing_follows("1:2") }
  expect run_csv("ME \\\n\\\n\n").stderr == nothing_follows("2:1")
  expect run_csv("\\\nME \\\n\\\nME") == run_csv("\nME ME")
}

test "an example that's cut off uses its label, and gets no other message" with scenarios {
  output = run_csv("(1) CAT ] \\\n\n(1) ME\n(1) ME \\\n\n(2 \\")
  expect output.stdout == export.header
  expect output.stderr
    == nothing_follows("1:11")
      + "<stdin>:3:1: the label (1) is already used\n"
      + nothing_follows("4:8")
      + nothing_follows("6:4")
}

fn comment_ends(position: Str) -> Text {
  "<stdin>:{position}: this comment ends in '\\', but the next line starts a new example\n"
}

test "an example that a comment cuts in two is reported, and not printed" with scenarios {
  expect run_csv("(1) /left YO # note \\\nIR\n(2) YO\n", spanish)
    == CommandResult { ..run_csv("(2) YO", spanish), exit_code: 1, stderr: comment_ends("1:21") }
}

test "so is the rest of an example whose first line is commented out" with scenarios {
  expect run_csv("(1) YO\n# (2) /left YO \\  \n    IR \\\n    YO\n(3) IR\n", spanish)
    == CommandResult {
      ..run_csv("(1) YO\n(3) IR", spanish),
      exit_code: 1,
      stderr: comment_ends("2:16"),
    }
}

test "both halves of a cut example use their labels" with scenarios {
  stderr = comment_ends("1:15")
    + "<stdin>:3:1: the label (1) is already used\n"
    + "<stdin>:4:1: the label (2) is already used\n"
  expect run_csv("(1) YO # note \\\n(2) IR\n(1) IR\n(2) YO\n(3) YO\n", spanish)
    == CommandResult { ..run_csv("(3) YO", spanish), exit_code: 1, stderr }
}

test "each cut is reported, and nothing else about the pieces" with scenarios {
  stderr = comment_ends("1:13") + comment_ends("2:8")
  expect run_csv("(1) A\u{301}RBOL # \\\n(1) ] #\\\nYO \\\n", spanish)
    == CommandResult { exit_code: 1, stdout: export.header, stderr }
}

test "every line of an example may be commented out, or just a middle one" with scenarios {
  expect run_csv(
    "# (1) YO \\\n#    IR\n(2) YO \\\n# IR \\\nYO\n(3) IR # note \\\n\n(4) YO\n",
    spanish,
  ) == CommandResult { stdout: run_csv("(2) YO YO\n(3) IR\n(4) YO", spanish).stdout }
}

fn invisible(place: Str, code: Str) -> Text {
  "{place}: there's an invisible character here, U+{code}\n"
}

test "an invisible character can't make a second label that looks like the first" with scenarios {
  stderr = invisible("<stdin>:1:3", "200B")
  expect run_csv("(1\u{200b}) YO\n(1) IR\n", spanish)
    == CommandResult { ..run_csv("(1) IR", spanish), exit_code: 1, stderr }
}

test "nor can it make a name seem to move" with scenarios {
  stderr = invisible("<stdin>:1:20", "00AD")
  expect run_csv("(1) YO@casa=a IR@ca\u{ad}sa=centro\n(2) YO\n", spanish)
    == CommandResult { ..run_csv("(2) YO", spanish), exit_code: 1, stderr }
}

test "each invisible character in the dictionary is reported, and stops the run" with scenarios {
  entries = "{spanish}\nsign YO\u{2060}\u{200d} shape=B place=a"
  line = spanish.lines().size + 1
  stderr = invisible("dict:{line}:8", "2060") + invisible("dict:{line}:9", "200D")
  expect run_csv("YO", entries) == CommandResult { exit_code: 2, stderr }
}

test "an example uses its label if the invisible character is outside it" with scenarios {
  (example, column) = each(("(1) YO\u{feff}", 7), ("\u{feff}(1) YO", 1))
  stderr = invisible("<stdin>:2:{column}", "FEFF") + "<stdin>:3:1: the label (1) is already used\n"
  expect run_csv("\n{example}\n(1) IR", spanish)
    == CommandResult { exit_code: 1, stdout: export.header, stderr }
}

test "only a message about a backslash replaces one about an invisible character" with scenarios {
  expect run_csv("(1) YO\n(1) ] \\\n\u{200e} \u{200b}", spanish).stderr
    == invisible("<stdin>:3:1", "200E")
  expect run_csv("YO\u{200b} \\", spanish).stderr == nothing_follows("1:5")
  expect run_csv("YO\u{200b} # \\\n\u{200b}", spanish).stderr == comment_ends("1:7")
}

test "an example with two reasons to be skipped gets one message, and uses its label"
    with scenarios {
  stderr = nothing_follows("1:9") + "<stdin>:3:1: the label (1) is already used\n"
  expect run_csv("(1) YO\u{200b} \\\n\n(1) IR\n(2) YO\n", spanish)
    == CommandResult { ..run_csv("(2) YO", spanish), exit_code: 1, stderr }
}

test "a byte order mark between two joined files costs just the example after it" with scenarios {
  stderr = invisible("<stdin>:2:1", "FEFF") + "<stdin>:3:1: the label (2) is already used\n"
  expect run_csv("(1) YO\n\u{feff}(2) IR\n(2) YO\n", spanish)
    == CommandResult { ..run_csv("(1) YO", spanish), exit_code: 1, stderr }
}

test "a skipped example with no label uses the name of its line" with scenarios {
  output = run_csv("{each("\\", "ME \\", "\u{200b}")}\n\n(line 1) ME")
  expect output.stdout == export.header
  expect output.stderr.ends_with("\n<stdin>:3:1: the label (line 1) is already used\n")
}

test "a comment may have invisible characters, and a file one byte order mark" with scenarios {
  expected = CommandResult { stdout: run_csv("YO", spanish).stdout }
  entries = "\u{feff}# pasted\u{200b} \\\n{spanish}"
  expect run_csv("\u{feff}YO # pasted\u{200b}", entries) == expected
  expect run_csv("\u{feff}\u{feff}YO", entries).stderr == invisible("<stdin>:1:1", "FEFF")
}

test "a CR by itself ends a comment, an example and a line of the dictionary" with scenarios {
  expected = run_csv("# Ana\nME\nBIRD\n")
  expect tier(expected, "gloss") == "0,200,ME,written 0,300,BIRD,written"
  expect run_csv("# Ana\rME\rBIRD\r") == expected

  entries = english.replace("\n", "\r")
  expect run_csv("\rME\rBIRD", entries) == expected
}

test "input that can't be used stops the run" with scenarios {
  with_tool(english, () => {
    write_file("bad", "sign ME")
    write_file("latin1", [u8(0xc1)])
    expect run_command("bad")
      == CommandResult { exit_code: 2, stderr: "bad:1:6: ME needs shape=\n" }
    expect run_command("dict x")
      == CommandResult { exit_code: 2, stderr: "tiers: \"x\": no such file or folder\n" }
    expect run_command("latin1").exit_code == 2
    expect run_command("dict latin1").exit_code == 2
    expect run_command("").exit_code == 2
  })
}

test "a reader that goes away ends the tool with 141" with scenarios {
  with_tool(english, () => {
    write_file("in", "ME")
    process = start_command("dict in")
    process.close_output()
    expect process.wait_for_exit(1m) == 141
  })
}

test "a held hand keeps its shape and place until it's released" with scenarios {
  output = run_csv(`HOUSE@a {nd BIRD _/100 ME} ME`)
  expect output.exit_code == 0
  expect tier(output, "left shape") == "0,500,B,mirrored 500,1100,B,held"
  expect tier(output, "left place") == "0,500,a,mirrored 500,1100,a,held"
  expect tier(output, "left move") == "0,500,away,mirrored"
}

test "a sign that needs a held hand is reported, and the hand doesn't change" with scenarios {
  output = run_csv(`TREE/nd {nd HOUSE HOUSE/1h} HOUSE`)
  expect output.exit_code == 1
  expect output.stderr == "<stdin>:1:13: HOUSE needs the left hand, which is still holding TREE\n"
  expect tier(output, "left shape") == "0,400,5,dictionary 400,1400,5,held 1400,1900,B,mirrored"
  expect tier(output, "right shape") == "900,1400,B,dictionary 1400,1900,B,dictionary"
}

test "a sign that isn't made leaves its other hand free" with scenarios {
  output = run_csv(`TREE/nd {nd HOUSE & BIRD}`)
  expect output.stderr == "<stdin>:1:13: HOUSE needs the left hand, which is still holding TREE\n"
  expect tier(output, "right sign") == "400,900,BIRD,written"
  expect tier(output, "not made") == "400,900,HOUSE,written"
}

test "a hold stays on its hand when dominance is swapped" with scenarios {
  output = run_csv(`TREE {d /swap BIRD}`)
  expect tier(output, "right sign") == "0,400,TREE,written 400,700,TREE,held"
  expect tier(output, "left sign") == "400,700,BIRD,written"
}

test "holds on the two hands can end in either order" with scenarios {
  output = run_csv(`READ {nd {d _}} {d ME/nd}`)
  expect tier(output, "right shape") == "0,400,1,dictionary 400,1000,1,held"
  expect tier(output, "left shape") == "0,400,B,dictionary 400,800,B,held 800,1000,1,dictionary"
}

test "holding a hand that's at rest is reported once" with scenarios {
  expect run_csv(`TREE/nd ME {nd ME ME/nd}`).stderr.lines() == [
    "<stdin>:1:12: the left hand is at rest here, so it has no shape to hold",
    "<stdin>:1:19: ME needs the left hand, which is held at rest",
  ]
}

test "both hands are at rest before an example, however the last one ended" with scenarios {
  output = run_csv("HOUSE\n\{nd ME}")
  expect output.stderr == "<stdin>:2:1: the left hand is at rest here, so it has no shape to hold\n"
  expect tier(output, "left shape") == "0,500,B,mirrored"
}

test "an expression spans several signs as one interval" with scenarios {
  expect tier(run_csv("ME ME [question ME _ ME] [question ME]"), "face")
    == "0,400,neutral,dictionary 400,1200,question,written 1200,1400,question,written"
}

test "expressions are layered, with each other and with a sign's own" with scenarios {
  expect tier(run_csv("[question [negation ME] SAD]"), "face")
    == "0,600,question,written 0,200,negation,written 200,600,sad,dictionary"
  expect tier(run_csv("SAD [sad SAD]"), "face") == "0,400,sad,dictionary 400,800,sad,written"
}

test "a question is one line of the CSV, though a sign inside it has an expression" with scenarios {
  expected = """
    example,dominant,tier,start_ms,end_ms,value,origin,named
    1,right,gloss,0,200,YO,written,
    1,right,gloss,200,600,TRISTE,written,
    1,right,gloss,600,800,YO,written,
    1,right,length,0,200,200,dictionary,
    1,right,length,200,600,400,dictionary,
    1,right,length,600,800,200,dictionary,
    1,right,right sign,0,200,YO,written,
    1,right,right sign,200,600,TRISTE,written,
    1,right,right sign,600,800,YO,written,
    1,right,right shape,0,200,1,dictionary,
    1,right,right shape,200,600,5,dictionary,
    1,right,right shape,600,800,1,dictionary,
    1,right,right place,0,200,pecho,dictionary,
    1,right,right place,200,600,pecho,dictionary,
    1,right,right place,600,800,pecho,dictionary,
    1,right,face,0,800,pregunta,written,
    1,right,face,200,600,triste,dictionary,

    """
  expect run_csv("(1) [pregunta YO TRISTE YO]\n", spanish_with_default_face)
    == CommandResult { stdout: expected }
}

test "the chart's face has a new cell whenever an expression starts or ends" with scenarios {
  expected = """
    (1) right hand dominant
    ms           0         200                  600       800
    gloss        |YO       |TRISTE              |YO       |
    length       |(200)    |(400)               |(200)    |
    right sign   |YO       |TRISTE              |YO       |
    right shape  |(1)      |(5)                 |(1)      |
    right place  |(pecho)  |(pecho)             |(pecho)  |
    right move
    left sign
    left shape
    left place
    left move
    face         |pregunta |pregunta & (triste) |pregunta |
    gaze
    """
  expect run_chart("(1) [pregunta YO TRISTE YO]\n", spanish_with_default_face)
    == CommandResult { stdout: "{chart.legend}\n{expected}\n\n" }
}

fn face_lines(example: Str) -> List<Text> {
  output = run_csv(example, spanish_with_default_face)
  expect output.exit_code == 0
  tier(output, "face").words().map(line => "{line}")
}

test "each pair of brackets is one line, inside another or beside it" with scenarios {
  expect face_lines("(2) YO [pregunta YO [negación IR] _/100] [pregunta YO] IR\n") == [
    "0,200,neutra,dictionary",
    "200,900,pregunta,written",
    "400,800,negación,written",
    "900,1100,pregunta,written",
    "1100,1500,neutra,dictionary",
  ]
}

test "two expressions can't cross, and the way round counts one twice" with scenarios {
  expect face_lines("[pregunta YO [negación IR] YO]")
    == ["0,800,pregunta,written", "200,600,negación,written"]
  expect face_lines("[pregunta YO [negación IR]] [negación YO]")
    == ["0,600,pregunta,written", "200,600,negación,written", "600,800,negación,written"]
}

test "expressions that start together go from the outermost to the signs' own" with scenarios {
  expect face_lines("(3) /left [pregunta [negación TRISTE & FELIZ/nd YO] TRISTE]\n") == [
    "0,1000,pregunta,written",
    "0,600,negación,written",
    "0,400,triste,dictionary",
    "0,400,alegre,dictionary",
    "600,1000,triste,dictionary",
  ]
}

test "a sign's own expression has no line where it's also written" with scenarios {
  expect face_lines("(4) [triste TRISTE FELIZ TRISTE] TRISTE\n")
    == ["0,1100,triste,written", "400,700,alegre,dictionary", "1100,1500,triste,dictionary"]
}

test "the gaze has spans of its own, which may cross the face's" with scenarios {
  output = run_csv("[question ME <a ME] ME> ME")
  expect tier(output, "face") == "0,400,question,written 400,800,neutral,dictionary"
  expect tier(output, "gaze") == "0,200,front,dictionary 200,600,a,written 600,800,front,dictionary"
}

test "a named location serves the signs and the gaze after it, in its own example" with scenarios {
  example = "READ@school=a ME <school ME@school>"
  output = run_csv(example)
  expect tier(output, "right place")
    == "0,400,a,written,school 400,600,chest,dictionary 600,800,a,written,school"
  expect tier(output, "gaze") == "0,600,front,dictionary 600,800,a,written,school"
  expect run_chart(example).stdout.contains("left place   |school=a |")
  expect run_csv("{example}\nME@school").stderr.starts_with("<stdin>:2:4: 'school' isn't")
}

test "the dictionary's phases share a sign's length, and a hold keeps the last" with scenarios {
  output = run_csv(`GIVE/5 GIVE/5 {d _/1 _/1}`)
  expect tier(output, "right sign") == "0,5,GIVE,written 5,10,GIVE,written 10,12,GIVE,held"
  expect tier(output, "right shape")
    == "0,2,G,dictionary 2,5,5,dictionary 5,7,G,dictionary 7,10,5,dictionary 10,12,5,held"
}

test "the longest sign is divided exactly" with scenarios {
  expect tier(run_csv("CARRY/9223372036854775807"), "left shape").words().list() == [
    "0,3074457345618258602,B,dictionary",
    "3074457345618258602,6148914691236517204,G,dictionary",
    "6148914691236517204,9223372036854775807,B,dictionary",
  ]
}

const sample_dictionary: [u8] = embed "../sample/dictionary.txt"
const sample_examples: [u8] = embed "../sample/examples.txt"
const readme: [u8] = embed "../README.md"

test "the samples have no mistakes, and the README shows their real chart" with scenarios {
  with_tool(english, () => {
    write_file("dict", sample_dictionary)
    write_file("in", sample_examples)
    output = run_command("dict in")
    expect output.exit_code == 0
    expect readme.contains(output.stdout.cut_text("\n(2)").0)
    charts = output.stdout.split_text("\n(").list()[1..]
    expect charts.size == 4 and charts[2..].all(shown => readme.contains(shown.trim()))
  })
}
