// Facial expressions and the gaze, in the chart and in the CSV.
import server/scenarios { CommandResult }
import ./chart
import ./helpers { run_chart, run_csv, spanish, spanish_with_default_face, tier_lines }

test "an expression spans several signs as one interval" with scenarios {
  expect tier_lines(run_csv("ME ME [question ME _ ME] [question ME]"), "face")
    == "0,400,neutral,dictionary 400,1200,question,written 1200,1400,question,written"
}

test "expressions are layered, with each other and with a sign's own" with scenarios {
  expect tier_lines(run_csv("[question [negation ME] SAD]"), "face")
    == "0,600,question,written 0,200,negation,written 200,600,sad,dictionary"
  expect tier_lines(run_csv("SAD [sad SAD]"), "face") == "0,400,sad,dictionary 400,800,sad,written"
}

test "a question is one line of the CSV, though a sign inside it has an expression" with scenarios {
  expected = """
    example,dominant,tier,start_ms,end_ms,value,origin,named
    1,right,gloss,0,200,YO,written,
    1,right,gloss,200,600,TRISTE,written,
    1,right,gloss,600,800,YO,written,
    1,right,length,0,200,200,dictionary,
    1,right,length,200,600,400,dictionary,
    1,right,length,600,800,200,dictionary,
    1,right,right sign,0,200,YO,written,
    1,right,right sign,200,600,TRISTE,written,
    1,right,right sign,600,800,YO,written,
    1,right,right shape,0,200,1,dictionary,
    1,right,right shape,200,600,5,dictionary,
    1,right,right shape,600,800,1,dictionary,
    1,right,right place,0,200,pecho,dictionary,
    1,right,right place,200,600,pecho,dictionary,
    1,right,right place,600,800,pecho,dictionary,
    1,right,face,0,800,pregunta,written,
    1,right,face,200,600,triste,dictionary,

    """
  expect run_csv("(1) [pregunta YO TRISTE YO]\n", spanish_with_default_face)
    == CommandResult { stdout: expected }
}

test "the chart's face has a new cell whenever an expression starts or ends" with scenarios {
  expected = """
    (1) right hand dominant
    ms           0         200                  600       800
    gloss        |YO       |TRISTE              |YO       |
    length       |(200)    |(400)               |(200)    |
    right sign   |YO       |TRISTE              |YO       |
    right shape  |(1)      |(5)                 |(1)      |
    right place  |(pecho)  |(pecho)             |(pecho)  |
    right move
    left sign
    left shape
    left place
    left move
    face         |pregunta |pregunta & (triste) |pregunta |
    gaze
    """
  expect run_chart("(1) [pregunta YO TRISTE YO]\n", spanish_with_default_face)
    == CommandResult { stdout: "{chart.legend}\n{expected}\n\n" }
}

fn face_lines(example: Str) -> List<Text> {
  output = run_csv(example, spanish_with_default_face)
  expect output.exit_code == 0
  tier_lines(output, "face").words().map(line => "{line}")
}

test "each pair of brackets is one line, inside another or beside it" with scenarios {
  expect face_lines("(2) YO [pregunta YO [negación IR] _/100] [pregunta YO] IR\n") == [
    "0,200,neutra,dictionary",
    "200,900,pregunta,written",
    "400,800,negación,written",
    "900,1100,pregunta,written",
    "1100,1500,neutra,dictionary",
  ]
}

test "two expressions can't cross, and the way round counts one twice" with scenarios {
  expect face_lines("[pregunta YO [negación IR] YO]")
    == ["0,800,pregunta,written", "200,600,negación,written"]
  expect face_lines("[pregunta YO [negación IR]] [negación YO]")
    == ["0,600,pregunta,written", "200,600,negación,written", "600,800,negación,written"]
}

test "expressions that start together go from the outermost to the signs' own" with scenarios {
  expect face_lines("(3) /left [pregunta [negación TRISTE & FELIZ/nd YO] TRISTE]\n") == [
    "0,1000,pregunta,written",
    "0,600,negación,written",
    "0,400,triste,dictionary",
    "0,400,alegre,dictionary",
    "600,1000,triste,dictionary",
  ]
}

test "a sign's own expression has no line where it's also written" with scenarios {
  expect face_lines("(4) [triste TRISTE FELIZ TRISTE] TRISTE\n")
    == ["0,1100,triste,written", "400,700,alegre,dictionary", "1100,1500,triste,dictionary"]
}

test "the gaze has spans of its own, which may cross the face's" with scenarios {
  output = run_csv("[question ME <a ME] ME> ME")
  expect tier_lines(output, "face") == "0,400,question,written 400,800,neutral,dictionary"
  expect tier_lines(output, "gaze")
    == "0,200,front,dictionary 200,600,a,written 600,800,front,dictionary"
}

test "a sign that isn't made keeps its expression, inside spans that cross" with scenarios {
  expected = """
    example,dominant,tier,start_ms,end_ms,value,origin,named
    1,right,gloss,0,200,YO,written,
    1,right,gloss,200,600,IR,written,
    1,right,gloss,200,600,TRISTE,written,
    1,right,gloss,600,800,YO,written,
    1,right,length,0,200,200,dictionary,
    1,right,length,200,600,400,dictionary,
    1,right,length,600,800,200,dictionary,
    1,right,right sign,0,200,YO,written,
    1,right,right sign,200,600,IR,written,
    1,right,right sign,600,800,YO,written,
    1,right,right shape,0,200,1,dictionary,
    1,right,right shape,200,600,1,dictionary,
    1,right,right shape,600,800,1,dictionary,
    1,right,right place,0,200,pecho,dictionary,
    1,right,right place,200,600,centro,dictionary,
    1,right,right place,600,800,pecho,dictionary,
    1,right,right move,200,600,arco,dictionary,
    1,right,face,0,600,pregunta,written,
    1,right,face,200,600,triste,dictionary,
    1,right,gaze,200,800,a,written,
    1,right,not made,200,600,TRISTE,written,

    """
  expect run_csv("(1) [pregunta YO <a IR & TRISTE] YO>\n", spanish) == CommandResult {
    exit_code: 1,
    stdout: expected,
    stderr: "<stdin>:1:26: TRISTE needs the right hand, which is making IR\n",
  }
}
