import server/scenarios { CommandResult }
import ./dictionary
import ./helpers { english, run_chart, run_csv, spanish }
import ./lengths { Length }
import ./notation
import ./phrasing
import ./source { Position }

// The new lengths, or else why there are none.
fn lengths(text: Str, length: Length) -> Text {
  lexicon = dictionary.parse("{english}\nsign AGES shape=1 place=a ms={Int.max_value()}")
  beats = all_beats(notation.resolve(phrasing.parse(source.words(text, 1)).steps, lexicon))
  total = Total { length, position: Position { line: 9, column: 9 } }
  fitted = fit(beats, total) catch problem {
    expect problem.position == total.position
    return problem.message.trim_prefix("can't fit this example to {length} ms: ")
  }

  fitted.map(beat => "{beat.length}").join(" ")
}

test "each start is scaled and rounded down, and the last beat ends at the total" {
  expect lengths("ME ME ME", 1000) == "333 333 334"
  expect lengths("ME ME ME ME", 6) == "1 2 1 2"
  expect lengths("ME & TREE/nd _ ME", 100) == "40 40 20"
  expect lengths("_", 1) == "1"
}

test "every sign and pause needs some time" {
  expect lengths("ME ME", 2) == "1 1"
  expect lengths("ME ME ME", 2) == "ME would get no time"
  expect lengths("HOUSE ME & BIRD/nd HOUSE", 3) == "ME & BIRD would get no time"
  expect lengths("_ ME", 1) == "a pause would get no time"
}

test "every fitted phase of either hand needs some time, even in a sign that wouldn't be made" {
  expect lengths("CARRY", 3) == "3"
  expect lengths("CARRY", 2) == "2 ms is too short for the 3 phases of CARRY"
  expect lengths(`TREE {d GIVE}`, 2) == "1 ms is too short for the 2 phases of GIVE"
}

test "a written length is never changed" {
  expect lengths("ME/300 TREE", 1000) == "ME would last 428 ms, but is written as 300"
  expect lengths("ME _/200", 200) == "a pause would last 100 ms, but is written as 200"
  expect lengths("ME & TREE/nd/50", 51) == "ME & TREE would last 51 ms, but is written as 50"
  expect lengths("ME/300 TREE", 700) == "300 400"
  expect lengths("ME/300 TREE", 702) == "300 402"
}

test "the greatest lengths are fitted exactly" {
  expect lengths("AGES AGES AGES", 1000) == "333 333 334"
  expect lengths(each("ME ME", "AGES AGES"), Int.max_value())
    == "4611686018427387903 4611686018427387904"
}

// The remaining tests run the real main.
test "a total is shared among the signs of its own example" with scenarios {
  expected = """
    example,dominant,tier,start_ms,end_ms,value,origin,named
    1,right,gloss,0,333,YO,written,
    1,right,gloss,333,666,YO,written,
    1,right,gloss,666,1000,YO,written,
    1,right,length,0,333,333,dictionary,
    1,right,length,333,666,333,dictionary,
    1,right,length,666,1000,334,dictionary,
    1,right,right sign,0,333,YO,written,
    1,right,right sign,333,666,YO,written,
    1,right,right sign,666,1000,YO,written,
    1,right,right shape,0,333,1,dictionary,
    1,right,right shape,333,666,1,dictionary,
    1,right,right shape,666,1000,1,dictionary,
    1,right,right place,0,333,pecho,dictionary,
    1,right,right place,333,666,pecho,dictionary,
    1,right,right place,666,1000,pecho,dictionary,
    2,right,gloss,0,200,YO,written,
    2,right,length,0,200,200,dictionary,
    2,right,right sign,0,200,YO,written,
    2,right,right shape,0,200,1,dictionary,
    2,right,right place,0,200,pecho,dictionary,

    """
  expect run_csv("(1) /total=1000 YO YO YO\n(2) YO\n", spanish)
    == CommandResult { stdout: expected }
}

test "holds, expressions and the gaze cover the same signs as before" with scenarios {
  expected = """
    Written: x   Inherited: (x) from the dictionary, (~x) mirrored, (=x) held

    (1) right hand dominant
    ms           0          1090     1527      2400
    gloss        |CASA      |YO      |IR       |
    length       |(1090)    |(437)   |(873)    |
    right sign   |CASA      |YO      |IR       |
    right shape  |(B)       |(1)     |(1)      |
    right place  |(centro)  |(pecho) |(centro) |
    right move                       |(arco)   |
    left sign    |(CASA)    |(=CASA) ----------|
    left shape   |(~B)      |(=B) -------------|
    left place   |(~centro) |(=centro) --------|
    left move
    face                             |pregunta |
    gaze                             |a        |


    """
  expect run_chart("(1) /total=2400 CASA \{nd YO [pregunta <a IR>]}\n", spanish)
    == CommandResult { stdout: expected }
}

test "joined signs share a new length, and phases divide theirs" with scenarios {
  expected = """
    example,dominant,tier,start_ms,end_ms,value,origin,named
    1,left,gloss,0,285,YO,written,
    1,left,gloss,0,285,IR,written,
    1,left,gloss,571,1000,DAR,written,
    1,left,length,0,285,285,dictionary,
    1,left,length,285,571,286,dictionary,
    1,left,length,571,1000,429,dictionary,
    1,left,right sign,0,285,YO,written,
    1,left,right shape,0,285,1,dictionary,
    1,left,right place,0,285,pecho,dictionary,
    1,left,left sign,0,285,IR,written,
    1,left,left sign,571,1000,DAR,written,
    1,left,left shape,0,285,1,dictionary,
    1,left,left shape,571,785,O,dictionary,
    1,left,left shape,785,1000,5,dictionary,
    1,left,left place,0,285,centro,dictionary,
    1,left,left place,571,785,pecho,dictionary,
    1,left,left place,785,1000,ipsi,dictionary,
    1,left,left move,0,285,arco,dictionary,
    2,left,gloss,0,50,YO,written,
    2,left,length,0,50,50,dictionary,
    2,left,left sign,0,50,YO,written,
    2,left,left shape,0,50,1,dictionary,
    2,left,left place,0,50,pecho,dictionary,

    """
  slower = spanish.replace("sign DAR ", "sign DAR ms=600 ")
  expect run_csv("(1) /left /total=1000 YO/nd & IR _ DAR\n(2) /total=50 /left YO\n", slower)
    == CommandResult { stdout: expected }
}

test "a sign that isn't made still takes its share" with scenarios {
  expected = """
    Written: x   Inherited: (x) from the dictionary, (~x) mirrored, (=x) held

    (1) right hand dominant
    ms           0        300    1050     1350
    gloss        |YO      |CASA  |YO      |
    length       |(300)   |(750) |(300)   |
    right sign                   |YO      |
    right shape                  |(1)     |
    right place                  |(pecho) |
    right move
    left sign    |YO      |(=YO) ---------|
    left shape   |(1)     |(=1) ----------|
    left place   |(pecho) |(=pecho) ------|
    left move
    face
    gaze
    not made              |CASA  |


    """
  expect run_chart("(1) /total=1350 YO/nd \{nd CASA YO}\n", spanish) == CommandResult {
    exit_code: 1,
    stdout: expected,
    stderr: "<stdin>:1:27: CASA needs the left hand, which is still holding YO\n",
  }
}

test "an example that can't be fitted is reported at its total, and skipped" with scenarios {
  expected = """
    example,dominant,tier,start_ms,end_ms,value,origin,named
    2,right,gloss,0,1,YO,written,
    2,right,gloss,1,2,YO,written,
    2,right,length,0,1,1,dictionary,
    2,right,length,1,2,1,dictionary,
    2,right,right sign,0,1,YO,written,
    2,right,right sign,1,2,YO,written,
    2,right,right shape,0,1,1,dictionary,
    2,right,right shape,1,2,1,dictionary,
    2,right,right place,0,1,pecho,dictionary,
    2,right,right place,1,2,pecho,dictionary,

    """
  expect run_csv("(1) /total=2 YO YO YO\n(2) /total=2 YO YO\n", spanish) == CommandResult {
    exit_code: 1,
    stdout: expected,
    stderr: "<stdin>:1:5: can't fit this example to 2 ms: YO would get no time\n",
  }
}

test "a total that isn't a length is reported, and its example is skipped" with scenarios {
  expected = """
    example,dominant,tier,start_ms,end_ms,value,origin,named
    3,right,gloss,0,300,YO,written,
    3,right,length,0,300,300,dictionary,
    3,right,right sign,0,300,YO,written,
    3,right,right shape,0,300,1,dictionary,
    3,right,right place,0,300,pecho,dictionary,

    """
  messages = """
    <stdin>:1:12: '0' isn't a length: expected a whole number of ms, from 1 to {Int.max_value()}
    <stdin>:2:12: '2.4' isn't a length: expected a whole number of ms, from 1 to {Int.max_value()}

    """
  expect run_csv("(1) /total=0 YO\n(2) /total=2.4 YO\n(3) /total=300 YO\n", spanish)
    == CommandResult { exit_code: 1, stdout: expected, stderr: messages }
}

test "a late or second total is reported" with scenarios {
  expected = """
    example,dominant,tier,start_ms,end_ms,value,origin,named

    """
  messages = """
    <stdin>:1:8: /total= only goes at the start, as a word by itself
    <stdin>:2:16: /total= is given twice

    """
  expect run_csv("(1) YO /total=500 YO\n(2) /total=500 /total=500 YO\n", spanish)
    == CommandResult { exit_code: 1, stdout: expected, stderr: messages }
}

test "stretching makes room for phases that the dictionary's length has no time for"
    with scenarios {
  sign = "YO@a{"~b".repeat(200)}"
  expect run_csv(sign, spanish).stderr
    == "<stdin>:1:1: 200 ms is too short for the 201 phases of YO\n"
  expect run_csv("/total=200 {sign}", spanish).stderr
    == "<stdin>:1:1: can't fit this example to 200 ms: 200 ms is too short for the 201 phases of YO\n"

  stretched = run_csv("/total=201 {sign}", spanish)
  expect stretched.exit_code == 0 and stretched.stdout.count(",right place,") == 201
}

test "an example that can't be read isn't fitted" with scenarios {
  expect run_csv("/total=1 YO GATO YO", spanish).stderr
    == "<stdin>:1:13: GATO isn't in the dictionary\n"
}

test "a sign that the dictionary makes too short can be stretched" with scenarios {
  expected = """
    example,dominant,tier,start_ms,end_ms,value,origin,named
    1,right,gloss,0,10,VIBRAR,written,
    1,right,length,0,10,10,dictionary,
    1,right,right sign,0,10,VIBRAR,written,
    1,right,right shape,0,3,1,dictionary,
    1,right,right shape,3,6,5,dictionary,
    1,right,right shape,6,10,1,dictionary,
    1,right,right place,0,10,centro,dictionary,

    """
  expect run_csv("(1) /total=10 VIBRAR\n(2) /total=2 VIBRAR\n", spanish) == CommandResult {
    exit_code: 1,
    stdout: expected,
    stderr: "<stdin>:2:5: can't fit this example to 2 ms: 2 ms is too short for the 3 phases of VIBRAR\n",
  }
}

test "a sign that's too short is reported in order among the other mistakes" with scenarios {
  (unknown, too_short) =
    ("GATO isn't in the dictionary", "2 ms is too short for the 3 phases of VIBRAR")
  expect run_csv("(1) GATO VIBRAR\n(2) YO\n", spanish) == CommandResult {
    ..run_csv("(2) YO", spanish),
    exit_code: 1,
    stderr: "<stdin>:1:5: {unknown}\n<stdin>:1:10: {too_short}\n",
  }

  expect run_csv("VIBRAR GATO", spanish).stderr
    == "<stdin>:1:1: {too_short}\n<stdin>:1:8: {unknown}\n"
}

test "a sign that's too short is its step's one message, even under an unknown expression"
    with scenarios {
  too_short = "<stdin>:1:6: 2 ms is too short for the 3 phases of VIBRAR\n"
  unknown = "'mal' isn't among the dictionary's faces\n"
  expect run_csv("[mal VIBRAR]", spanish).stderr == too_short
  expect run_csv("[mal VIBRAR YO]", spanish).stderr == "{too_short}<stdin>:1:2: {unknown}"
  expect run_csv("/total=2 [mal VIBRAR]", spanish).stderr == "<stdin>:1:11: {unknown}"
}
