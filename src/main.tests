// These tests run the real main on a simulated machine.
import server/scenarios { CommandResult, run_command, start_command, write_file }
import ./helpers {
  english, run_chart, run_csv, run_with, spanish_with_default_face, tier_lines, with_tool,
}

test "the usual output is a chart" with scenarios {
  expected = """
    (line 1) right hand dominant
    ms           0        200       700
    gloss        |ME      |HOUSE    |
    length       |(200)   |(500)    |
    right sign   |ME      |HOUSE    |
    right shape  |(1)     |(B)      |
    right place  |(chest) |(front)  |
    right move   |(tap)   |(toward) |
    left sign             |(HOUSE)  |
    left shape            |(~B)     |
    left place            |(~front) |
    left move             |(~away)  |
    face         |(neutral) --------|
    gaze         |(front) ----------|
    """
  expect run_with("", "ME HOUSE") == CommandResult { stdout: "{chart.legend}\n{expected}\n\n" }
  expect run_with("--width 30", "ME HOUSE").stdout.count("\nms ") == 2
}

test "CSV has a line for each detail" with scenarios {
  expected = """
    example,dominant,tier,start_ms,end_ms,value,origin,named
    "1,a",right,gloss,0,400,TREE,written,
    "1,a",right,length,0,400,400,dictionary,
    "1,a",right,right sign,0,400,TREE,written,
    "1,a",right,right shape,0,400,5,dictionary,
    "1,a",right,right place,0,400,front,dictionary,
    "1,a",right,face,0,400,neutral,dictionary,
    "1,a",right,gaze,0,400,front,dictionary,

    """
  expect run_csv("(1,a) TREE") == CommandResult { stdout: expected }
}

test "an example's own dominant hand wins over the option" with scenarios {
  expect run_with("--format csv --dominant left", "/right ME") == run_csv("ME")
}

test "an example with a mistake is reported, and the others are printed" with scenarios {
  output = run_csv("(1) ME CAT\n(2) BIRD\n(2) ME\n(3")
  expect output.exit_code == 1
  expect tier_lines(output, "gloss") == "0,300,BIRD,written"
  expect output.stderr.lines() == [
    "<stdin>:1:8: CAT isn't in the dictionary",
    "<stdin>:3:1: the label (2) is already used",
    "<stdin>:4:1: this label has no closing ')'",
  ]
}

test "a message names its file, and has no control characters" with scenarios {
  with_tool(english, () => {
    write_file("in", "ME /\u{1b}c")
    expect run_command("dict in").stderr == "in:1:4: expected a sign but found '/\u{fffd}c'\n"
  })
}

test "the CSV has no guard against formulas" with scenarios {
  expect run_csv("(=1+1) ME").stdout.lines()[1] == "=1+1,right,gloss,0,200,ME,written,"
}

test "input that can't be used stops the run" with scenarios {
  with_tool(english, () => {
    write_file("bad", "sign ME")
    write_file("latin1", [u8(0xc1)])
    expect run_command("bad")
      == CommandResult { exit_code: 2, stderr: "bad:1:6: ME needs shape=\n" }
    expect run_command("dict x")
      == CommandResult { exit_code: 2, stderr: "tiers: \"x\": no such file or folder\n" }
    expect run_command("latin1").exit_code == 2
    expect run_command("dict latin1").exit_code == 2
    expect run_command("").exit_code == 2
  })
}

test "a reader that goes away ends the tool with 141" with scenarios {
  with_tool(english, () => {
    write_file("in", "ME")
    process = start_command("dict in")
    process.close_output()
    expect process.wait_for_exit(1m) == 141
  })
}

test "an expression spans several signs as one interval" with scenarios {
  expect tier_lines(run_csv("ME ME [question ME _ ME] [question ME]"), "face")
    == "0,400,neutral,dictionary 400,1200,question,written 1200,1400,question,written"
}

test "expressions are layered, with each other and with a sign's own" with scenarios {
  expect tier_lines(run_csv("[question [negation ME] SAD]"), "face")
    == "0,600,question,written 0,200,negation,written 200,600,sad,dictionary"
  expect tier_lines(run_csv("SAD [sad SAD]"), "face") == "0,400,sad,dictionary 400,800,sad,written"
}

test "a question is one line of the CSV, though a sign inside it has an expression" with scenarios {
  expected = """
    example,dominant,tier,start_ms,end_ms,value,origin,named
    1,right,gloss,0,200,YO,written,
    1,right,gloss,200,600,TRISTE,written,
    1,right,gloss,600,800,YO,written,
    1,right,length,0,200,200,dictionary,
    1,right,length,200,600,400,dictionary,
    1,right,length,600,800,200,dictionary,
    1,right,right sign,0,200,YO,written,
    1,right,right sign,200,600,TRISTE,written,
    1,right,right sign,600,800,YO,written,
    1,right,right shape,0,200,1,dictionary,
    1,right,right shape,200,600,5,dictionary,
    1,right,right shape,600,800,1,dictionary,
    1,right,right place,0,200,pecho,dictionary,
    1,right,right place,200,600,pecho,dictionary,
    1,right,right place,600,800,pecho,dictionary,
    1,right,face,0,800,pregunta,written,
    1,right,face,200,600,triste,dictionary,

    """
  expect run_csv("(1) [pregunta YO TRISTE YO]\n", spanish_with_default_face)
    == CommandResult { stdout: expected }
}

test "the chart's face has a new cell whenever an expression starts or ends" with scenarios {
  expected = """
    (1) right hand dominant
    ms           0         200                  600       800
    gloss        |YO       |TRISTE              |YO       |
    length       |(200)    |(400)               |(200)    |
    right sign   |YO       |TRISTE              |YO       |
    right shape  |(1)      |(5)                 |(1)      |
    right place  |(pecho)  |(pecho)             |(pecho)  |
    right move
    left sign
    left shape
    left place
    left move
    face         |pregunta |pregunta & (triste) |pregunta |
    gaze
    """
  expect run_chart("(1) [pregunta YO TRISTE YO]\n", spanish_with_default_face)
    == CommandResult { stdout: "{chart.legend}\n{expected}\n\n" }
}

fn face_lines(example: Str) -> List<Text> {
  output = run_csv(example, spanish_with_default_face)
  expect output.exit_code == 0
  tier_lines(output, "face").words().map(line => "{line}")
}

test "each pair of brackets is one line, inside another or beside it" with scenarios {
  expect face_lines("(2) YO [pregunta YO [negación IR] _/100] [pregunta YO] IR\n") == [
    "0,200,neutra,dictionary",
    "200,900,pregunta,written",
    "400,800,negación,written",
    "900,1100,pregunta,written",
    "1100,1500,neutra,dictionary",
  ]
}

test "two expressions can't cross, and the way round counts one twice" with scenarios {
  expect face_lines("[pregunta YO [negación IR] YO]")
    == ["0,800,pregunta,written", "200,600,negación,written"]
  expect face_lines("[pregunta YO [negación IR]] [negación YO]")
    == ["0,600,pregunta,written", "200,600,negación,written", "600,800,negación,written"]
}

test "expressions that start together go from the outermost to the signs' own" with scenarios {
  expect face_lines("(3) /left [pregunta [negación TRISTE & FELIZ/nd YO] TRISTE]\n") == [
    "0,1000,pregunta,written",
    "0,600,negación,written",
    "0,400,triste,dictionary",
    "0,400,alegre,dictionary",
    "600,1000,triste,dictionary",
  ]
}

test "a sign's own expression has no line where it's also written" with scenarios {
  expect face_lines("(4) [triste TRISTE FELIZ TRISTE] TRISTE\n")
    == ["0,1100,triste,written", "400,700,alegre,dictionary", "1100,1500,triste,dictionary"]
}

test "the gaze has spans of its own, which may cross the face's" with scenarios {
  output = run_csv("[question ME <a ME] ME> ME")
  expect tier_lines(output, "face") == "0,400,question,written 400,800,neutral,dictionary"
  expect tier_lines(output, "gaze")
    == "0,200,front,dictionary 200,600,a,written 600,800,front,dictionary"
}

test "a named location serves the signs and the gaze after it, in its own example" with scenarios {
  example = "READ@school=a ME <school ME@school>"
  output = run_csv(example)
  expect tier_lines(output, "right place")
    == "0,400,a,written,school 400,600,chest,dictionary 600,800,a,written,school"
  expect tier_lines(output, "gaze") == "0,600,front,dictionary 600,800,a,written,school"
  expect run_chart(example).stdout.contains("left place   |school=a |")
  expect run_csv("{example}\nME@school").stderr.starts_with("<stdin>:2:4: 'school' isn't")
}

test "the dictionary's phases share a sign's length, and a hold keeps the last" with scenarios {
  output = run_csv(`GIVE/5 GIVE/5 {d _/1 _/1}`)
  expect tier_lines(output, "right sign") == "0,5,GIVE,written 5,10,GIVE,written 10,12,GIVE,held"
  expect tier_lines(output, "right shape")
    == "0,2,G,dictionary 2,5,5,dictionary 5,7,G,dictionary 7,10,5,dictionary 10,12,5,held"
}

test "the longest sign is divided exactly" with scenarios {
  expect tier_lines(run_csv("CARRY/9223372036854775807"), "left shape").words().list() == [
    "0,3074457345618258602,B,dictionary",
    "3074457345618258602,6148914691236517204,G,dictionary",
    "6148914691236517204,9223372036854775807,B,dictionary",
  ]
}

const sample_dictionary: [u8] = embed "../sample/dictionary.txt"
const sample_examples: [u8] = embed "../sample/examples.txt"
const readme: [u8] = embed "../README.md"

test "the samples have no mistakes, and the README shows their real chart" with scenarios {
  with_tool(english, () => {
    write_file("dict", sample_dictionary)
    write_file("in", sample_examples)
    output = run_command("dict in")
    expect output.exit_code == 0
    expect readme.contains(output.stdout.cut_text("\n(2)").0)
    charts = output.stdout.split_text("\n(").list()[1..]
    expect charts.size == 4 and charts[2..].all(shown => readme.contains(shown.trim()))
  })
}
