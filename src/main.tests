// The command itself: its options, its files, its exit codes, and what the README shows of it.
import server/scenarios { CommandResult, run_command, start_command, write_file }
import ./helpers { english, run_csv, run_with, spanish, tier_lines, with_tool }

test "the usual output is a chart" with scenarios {
  expected = """
    (line 1) right hand dominant
    ms           0        200       700
    gloss        |ME      |HOUSE    |
    length       |(200)   |(500)    |
    right sign   |ME      |HOUSE    |
    right shape  |(1)     |(B)      |
    right place  |(chest) |(front)  |
    right move   |(tap)   |(toward) |
    left sign             |(HOUSE)  |
    left shape            |(~B)     |
    left place            |(~front) |
    left move             |(~away)  |
    face         |(neutral) --------|
    gaze         |(front) ----------|
    """
  expect run_with("", "ME HOUSE") == CommandResult { stdout: "{chart.legend}\n{expected}\n\n" }
  expect run_with("--width 30", "ME HOUSE").stdout.count("\nms ") == 2
}

test "an example's own dominant hand wins over the option" with scenarios {
  expect run_with("--format csv --dominant left", "/right ME") == run_csv("ME")
}

test "a file of examples is read with the options that follow its name" with scenarios {
  expected = """
    example,dominant,tier,start_ms,end_ms,value,origin,named
    "Ana, 1",left,gloss,0,400,SABER,written,
    "Ana, 1",left,gloss,400,800,SABER,written,
    "Ana, 1",left,length,0,400,400,dictionary,
    "Ana, 1",left,length,400,800,400,dictionary,
    "Ana, 1",left,right sign,400,800,SABER,written,
    "Ana, 1",left,right shape,400,800,B,dictionary,
    "Ana, 1",left,right place,400,800,contra,dictionary,
    "Ana, 1",left,right move,400,800,dentro,dictionary,
    "Ana, 1",left,left sign,0,400,SABER,written,
    "Ana, 1",left,left shape,0,400,B,dictionary,
    "Ana, 1",left,left place,0,400,ipsi,dictionary,
    "Ana, 1",left,left move,0,400,fuera,dictionary,
    line 2,right,gloss,0,200,YO,written,
    line 2,right,length,0,200,200,dictionary,
    line 2,right,right sign,0,200,YO,written,
    line 2,right,right shape,0,200,1,dictionary,
    line 2,right,right place,0,200,pecho,dictionary,

    """
  with_tool(spanish, () => {
    write_file("in", "( Ana,  1 ) SABER /swap SABER\r\n/right YO\r\n")
    expect run_command("dict in --dominant left --format csv") == CommandResult { stdout: expected }
  })
}

test "--width wraps a chart, even inside a hold and an expression" with scenarios {
  expected = """
    Written: x   Inherited: (x) from the dictionary, (~x) mirrored, (=x) held

    (1) right hand dominant
    ms           0          500        700
    gloss        |CASA      |YO        |
    length       |(500)     |(200)     |
    right sign   |CASA      |YO        |
    right shape  |(B)       |(1)       |
    right place  |(centro)  |(pecho)   |
    right move
    left sign    |(CASA)    |(=CASA) -->
    left shape   |(~B)      |(=B) ----->
    left place   |(~centro) |(=centro) >
    left move
    face                    |pregunta ->
    gaze

    ms           700        1100
    gloss        |IR        |
    length       |(400)     |
    right sign   |IR        |
    right shape  |(1)       |
    right place  |(centro)  |
    right move   |(arco)    |
    left sign    >(=CASA) --|
    left shape   >(=B) -----|
    left place   >(=centro) |
    left move
    face         >pregunta -|
    gaze


    """
  expect run_with("--width 40", "(1) CASA \{nd [pregunta YO IR]}\n", spanish)
    == CommandResult { stdout: expected }
}

test "an example with a mistake is reported, and the others are printed" with scenarios {
  output = run_csv("(1) ME CAT\n(2) BIRD\n(2) ME\n(3")
  expect output.exit_code == 1
  expect tier_lines(output, "gloss") == "0,300,BIRD,written"
  expect output.stderr.lines() == [
    "<stdin>:1:8: CAT isn't in the dictionary",
    "<stdin>:3:1: the label (2) is already used",
    "<stdin>:4:1: this label has no closing ')'",
  ]
}

test "a message names its file, and has no control characters" with scenarios {
  with_tool(english, () => {
    write_file("in", "ME /\u{1b}c")
    expect run_command("dict in").stderr == "in:1:4: expected a sign but found '/\u{fffd}c'\n"
  })
}

test "input that can't be used stops the run" with scenarios {
  with_tool(english, () => {
    write_file("bad", "sign ME")
    write_file("latin1", [u8(0xc1)])
    expect run_command("bad")
      == CommandResult { exit_code: 2, stderr: "bad:1:6: ME needs shape=\n" }
    expect run_command("dict x")
      == CommandResult { exit_code: 2, stderr: "tiers: \"x\": no such file or folder\n" }
    expect run_command("latin1").exit_code == 2
    expect run_command("dict latin1").exit_code == 2
    expect run_command("").exit_code == 2
  })
}

test "a reader that goes away ends the tool with 141" with scenarios {
  with_tool(english, () => {
    write_file("in", "ME")
    process = start_command("dict in")
    process.close_output()
    expect process.wait_for_exit(1m) == 141
  })
}

const sample_dictionary: [u8] = embed "../sample/dictionary.txt"
const sample_examples: [u8] = embed "../sample/examples.txt"
const readme: [u8] = embed "../README.md"

test "the samples have no mistakes, and the README shows their real chart" with scenarios {
  with_tool(english, () => {
    write_file("dict", sample_dictionary)
    write_file("in", sample_examples)
    output = run_command("dict in")
    expect output.exit_code == 0
    expect readme.contains(output.stdout.cut_text("\n(2)").0)
    charts = output.stdout.split_text("\n(").list()[1..]
    expect charts.size == 4 and charts[2..].all(shown => readme.contains(shown.trim()))
  })
}

test "the README's first example prints just what it shows" with scenarios {
  output = run_with("", "YO IR CASA\n", sample_dictionary.utf8_lossy())
  expect output.exit_code == 0 and output.stderr == ""

  command = "echo 'YO IR CASA' | ./tiers sample/dictionary.txt"
  expect readme.contains("{command}\n\n```\n{output.stdout.trim_end()}\n```\n")
}
