// These tests run the real main on signs that have phases.
import server/scenarios { CommandResult }
import ./helpers { run_chart, run_csv, spanish, tier_lines }

test "a sign travels between places, which it may name on the way" with scenarios {
  expected = """
    example,dominant,tier,start_ms,end_ms,value,origin,named
    1,right,gloss,0,500,IR,written,
    1,right,length,0,500,500,written,
    1,right,right sign,0,500,IR,written,
    1,right,right shape,0,500,1,dictionary,
    1,right,right place,0,166,a,written,casa
    1,right,right place,166,333,b,written,
    1,right,right place,333,500,a,written,casa
    1,right,right move,0,500,arco,dictionary,
    1,right,face,0,500,pregunta,written,

    """
  expect run_csv("(1) [pregunta IR@casa=a~b~casa/500]\n", spanish)
    == CommandResult { stdout: expected }
}

test "an empty phase is inherited, and keeps the dictionary's mark" with scenarios {
  expected = """
    example,dominant,tier,start_ms,end_ms,value,origin,named
    2,right,gloss,0,400,DAR,written,
    2,right,gloss,400,800,DAR,written,
    2,right,length,0,400,400,dictionary,
    2,right,length,400,800,400,dictionary,
    2,right,right sign,0,400,DAR,written,
    2,right,right sign,400,800,DAR,written,
    2,right,right shape,0,200,O,dictionary,
    2,right,right shape,200,400,5,dictionary,
    2,right,right shape,400,600,O,dictionary,
    2,right,right shape,600,800,B,written,
    2,right,right place,0,200,pecho,dictionary,
    2,right,right place,200,400,b,written,
    2,right,right place,400,800,a,written,

    """
  expect run_csv("(2) DAR@~b DAR@a/shape=~B\n", spanish) == CommandResult { stdout: expected }
}

test "a mirroring hand mirrors each phase, and is held in the last" with scenarios {
  expected = """
    example,dominant,tier,start_ms,end_ms,value,origin,named
    3,left,gloss,0,400,ABRIR,written,
    3,left,gloss,400,800,DAR,written,
    3,left,length,0,400,400,dictionary,
    3,left,length,400,800,400,dictionary,
    3,left,right sign,0,400,ABRIR,dictionary,
    3,left,right sign,400,800,ABRIR,held,
    3,left,right shape,0,200,O,mirrored,
    3,left,right shape,200,400,B,mirrored,
    3,left,right shape,400,800,B,held,
    3,left,right place,0,200,centro,mirrored,
    3,left,right place,200,400,contra,mirrored,
    3,left,right place,400,800,contra,held,
    3,left,left sign,0,400,ABRIR,written,
    3,left,left sign,400,800,DAR,written,
    3,left,left shape,0,200,O,dictionary,
    3,left,left shape,200,400,B,dictionary,
    3,left,left shape,400,600,O,dictionary,
    3,left,left shape,600,800,5,dictionary,
    3,left,left place,0,200,centro,dictionary,
    3,left,left place,200,400,ipsi,dictionary,
    3,left,left place,400,600,a,written,
    3,left,left place,600,800,ipsi,dictionary,

    """
  expect run_csv("(3) /left ABRIR \{nd DAR@a~}\n", spanish) == CommandResult { stdout: expected }
}

test "each hand's shape and place are divided separately" with scenarios {
  expected = """
    example,dominant,tier,start_ms,end_ms,value,origin,named
    4,right,gloss,0,300,DAR,written,
    4,right,gloss,0,300,IR,written,
    4,right,gloss,300,700,LLEVAR,written,
    4,right,length,0,300,300,written,
    4,right,length,300,700,400,dictionary,
    4,right,right sign,0,300,IR,written,
    4,right,right sign,300,700,LLEVAR,written,
    4,right,right shape,0,300,1,dictionary,
    4,right,right shape,300,700,1,dictionary,
    4,right,right place,0,100,a,written,
    4,right,right place,100,200,a,written,
    4,right,right place,200,300,b,written,
    4,right,right place,300,500,a,written,
    4,right,right place,500,700,b,written,casa
    4,right,right move,0,300,arco,dictionary,
    4,right,left sign,0,300,DAR,written,
    4,right,left sign,300,700,LLEVAR,dictionary,
    4,right,left shape,0,150,O,dictionary,
    4,right,left shape,150,300,5,dictionary,
    4,right,left shape,300,500,B,dictionary,
    4,right,left shape,500,700,O,dictionary,
    4,right,left place,0,150,contra,written,
    4,right,left place,150,300,contra,dictionary,
    4,right,left place,300,500,a,written,
    4,right,left place,500,700,b,written,casa

    """
  expect run_csv("(4) DAR@contra~/nd & IR@a~a~b/300 LLEVAR@a~casa=b\n", spanish)
    == CommandResult { stdout: expected }
}

test "the chart has a column for each phase" with scenarios {
  expected = """
    Written: x   Inherited: (x) from the dictionary, (~x) mirrored, (=x) held

    (5) right hand dominant
    ms           0      100 150 200 300      500
    gloss        |DAR --------------|YO      |
    length       |300 --------------|(200)   |
    right sign   |DAR --------------|(=DAR)  |
    right shape  |(O) ------|(5) ---|(=5)    |
    right place  |pecho |centro |b  |(=b)    |
    right move
    left sign                       |YO      |
    left shape                      |(1)     |
    left place                      |(pecho) |
    left move
    face
    gaze


    """
  expect run_chart("(5) DAR@pecho~centro~b/300 \{d YO/nd}\n", spanish)
    == CommandResult { stdout: expected }
}

test "a sign that's too short for its phases is reported, and its example is skipped"
    with scenarios {
  expected = """
    example,dominant,tier,start_ms,end_ms,value,origin,named
    7,right,gloss,0,2,IR,written,
    7,right,length,0,2,2,written,
    7,right,right sign,0,2,IR,written,
    7,right,right shape,0,2,1,dictionary,
    7,right,right place,0,1,a,written,
    7,right,right place,1,2,b,written,
    7,right,right move,0,2,arco,dictionary,

    """
  expect run_csv("(6) YO IR@a~b~a/2\n(7) IR@a~b/2\n", spanish) == CommandResult {
    exit_code: 1,
    stdout: expected,
    stderr: "<stdin>:1:8: 2 ms is too short for the 3 phases of IR\n",
  }
}

test "a phase that can't be inherited is reported, and its example is skipped" with scenarios {
  expected = """
    example,dominant,tier,start_ms,end_ms,value,origin,named
    9,right,gloss,0,200,YO,written,
    9,right,length,0,200,200,dictionary,
    9,right,right sign,0,200,YO,written,
    9,right,right shape,0,200,1,dictionary,
    9,right,right place,0,200,pecho,dictionary,

    """
  expect run_csv("(8) DAR@a~~b\n(9) YO\n", spanish) == CommandResult {
    exit_code: 1,
    stdout: expected,
    stderr: "<stdin>:1:5: DAR can't inherit a phase of its place: it has 3 phases here, and 2 in the dictionary\n",
  }
}

test "a misspelled phase in the dictionary stops the run" with scenarios {
  line = spanish.lines().size + 1
  expect run_csv("YO\n", "{spanish}\nsign VER shape=1 place=pecho~cenrto\n") == CommandResult {
    exit_code: 2,
    stderr: "dict:{line}:30: 'cenrto' isn't among the dictionary's places\n",
  }
}

fn without_shapes_and_places(output: CommandResult) -> List<Text> {
  expect output.exit_code == 0
  output.stdout.lines()
    .filter(line => not line.contains(" shape,") and not line.contains(" place,"))
    .map(line => "{line}")
}

test "phases change no other tier, so no time and no count of signs" with scenarios {
  (places, shapes) = ("~b".repeat(each(0, 1, 6)), "~5".repeat(each(0, 2, 6)))
  (before, after) = (`YO/nd {nd [pregunta <a`, `/7> YO]}`)
  expect without_shapes_and_places(run_csv("{before} IR@a{places}/shape=O{shapes}{after}", spanish))
    == without_shapes_and_places(run_csv("{before} IR@a/shape=O{after}", spanish))
}

test "a sign that isn't made shows no phases, and adds no column" with scenarios {
  output = run_chart(`YO {d DAR}`, spanish)
  expect output.stderr == "<stdin>:1:7: DAR needs the right hand, which is still holding YO\n"
  expect output.stdout.lines()[3].words().list() == ["ms", "0", "200", "600"]
}

test "the dictionary's phases share a sign's length, and a hold keeps the last" with scenarios {
  output = run_csv(`GIVE/5 GIVE/5 {d _/1 _/1}`)
  expect tier_lines(output, "right sign") == "0,5,GIVE,written 5,10,GIVE,written 10,12,GIVE,held"
  expect tier_lines(output, "right shape")
    == "0,2,G,dictionary 2,5,5,dictionary 5,7,G,dictionary 7,10,5,dictionary 10,12,5,held"
}

test "the longest sign is divided exactly" with scenarios {
  expect tier_lines(run_csv("CARRY/9223372036854775807"), "left shape").words().list() == [
    "0,3074457345618258602,B,dictionary",
    "3074457345618258602,6148914691236517204,G,dictionary",
    "6148914691236517204,9223372036854775807,B,dictionary",
  ]
}
