// Which hand makes a sign, and what a hold does.
import server/scenarios { CommandResult }
import ./helpers { run_csv, run_with, spanish, tier_lines }

test "changing the dominant hand swaps the hands, and no times" with scenarios {
  (first, second) = ("0,200,ME,written", "200,600,TREE,written")
  for output in [
    run_with("--format csv --dominant left", "ME TREE/nd"),
    run_csv("/left ME TREE/nd"),
    run_csv("/swap ME TREE/nd"),
    run_csv("/left ME /swap TREE"),
  ] {
    expect (tier_lines(output, "left sign"), tier_lines(output, "right sign")) == (first, second)
  }
}

test "ipsi stays on the side that was dominant at the start" with scenarios {
  expect tier_lines(run_csv("/left THINK"), "left place") == "0,400,ipsi,dictionary"
  expect tier_lines(run_csv("/swap THINK"), "left place") == "0,400,contra,dictionary"
}

test "/nd, /1h and /2h say which hands make a two-handed sign" with scenarios {
  expected = """
    example,dominant,tier,start_ms,end_ms,value,origin,named
    1,right,gloss,0,400,LEER,written,
    1,right,gloss,400,900,CASA,written,
    1,right,gloss,900,1300,LEER,written,
    1,right,length,0,400,400,dictionary,
    1,right,length,400,900,500,dictionary,
    1,right,length,900,1300,400,dictionary,
    1,right,right sign,0,400,LEER,dictionary,
    1,right,right sign,400,900,CASA,written,
    1,right,right sign,900,1300,LEER,written,
    1,right,right shape,0,400,B,dictionary,
    1,right,right shape,400,900,B,dictionary,
    1,right,right shape,900,1300,V,dictionary,
    1,right,right place,0,400,ipsi,dictionary,
    1,right,right place,400,900,centro,dictionary,
    1,right,right place,900,1300,centro,dictionary,
    1,right,right move,0,400,fuera,dictionary,
    1,right,right move,900,1300,fuera,written,
    1,right,left sign,0,400,LEER,written,
    1,right,left sign,900,1300,LEER,written,
    1,right,left shape,0,400,V,dictionary,
    1,right,left shape,900,1300,V,mirrored,
    1,right,left place,0,400,a,written,
    1,right,left place,900,1300,centro,mirrored,
    1,right,left move,900,1300,dentro,mirrored,

    """
  expect run_csv("(1) LEER@a/nd CASA/1h LEER/2h/move=fuera\n", spanish)
    == CommandResult { stdout: expected }
}

test "each hand can make a sign at the same time" with scenarios {
  output = run_csv("BIRD & TREE/nd")
  expect output.exit_code == 0
  expect tier_lines(output, "right shape") == "0,400,G,dictionary"
  expect tier_lines(output, "left shape") == "0,400,5,dictionary"
}

test "a sign that needs a busy hand is reported, and neither hand makes it" with scenarios {
  output = run_csv("/left BIRD & HOUSE ME")
  expect output.exit_code == 1
  expect output.stderr == "<stdin>:1:14: HOUSE needs the left hand, which is making BIRD\n"
  expect tier_lines(output, "left shape") == "0,500,G,dictionary 500,700,1,dictionary"
  expect tier_lines(output, "right shape") == ""
  expect tier_lines(output, "not made") == "0,500,HOUSE,written"
}

test "a held hand keeps its shape and place until it's released" with scenarios {
  output = run_csv(`HOUSE@a {nd BIRD _/100 ME} ME`)
  expect output.exit_code == 0
  expect tier_lines(output, "left shape") == "0,500,B,mirrored 500,1100,B,held"
  expect tier_lines(output, "left place") == "0,500,a,mirrored 500,1100,a,held"
  expect tier_lines(output, "left move") == "0,500,away,mirrored"
}

test "a sign that needs a held hand is reported, and the hand doesn't change" with scenarios {
  output = run_csv(`TREE/nd {nd HOUSE HOUSE/1h} HOUSE`)
  expect output.exit_code == 1
  expect output.stderr == "<stdin>:1:13: HOUSE needs the left hand, which is still holding TREE\n"
  expect tier_lines(output, "left shape")
    == "0,400,5,dictionary 400,1400,5,held 1400,1900,B,mirrored"
  expect tier_lines(output, "right shape") == "900,1400,B,dictionary 1400,1900,B,dictionary"
}

test "a sign that isn't made leaves its other hand free" with scenarios {
  output = run_csv(`TREE/nd {nd HOUSE & BIRD}`)
  expect output.stderr == "<stdin>:1:13: HOUSE needs the left hand, which is still holding TREE\n"
  expect tier_lines(output, "right sign") == "400,900,BIRD,written"
  expect tier_lines(output, "not made") == "400,900,HOUSE,written"
}

test "a hold stays on its hand when dominance is swapped" with scenarios {
  output = run_csv(`TREE {d /swap BIRD}`)
  expect tier_lines(output, "right sign") == "0,400,TREE,written 400,700,TREE,held"
  expect tier_lines(output, "left sign") == "400,700,BIRD,written"
}

test "holds on the two hands can end in either order" with scenarios {
  output = run_csv(`READ {nd {d _}} {d ME/nd}`)
  expect tier_lines(output, "right shape") == "0,400,1,dictionary 400,1000,1,held"
  expect tier_lines(output, "left shape")
    == "0,400,B,dictionary 400,800,B,held 800,1000,1,dictionary"
}

test "holding a hand that's at rest is reported once" with scenarios {
  expect run_csv(`TREE/nd ME {nd ME ME/nd}`).stderr.lines() == [
    "<stdin>:1:12: the left hand is at rest here, so it has no shape to hold",
    "<stdin>:1:19: ME needs the left hand, which is held at rest",
  ]
}

test "both hands are at rest before an example, however the last one ended" with scenarios {
  output = run_csv("HOUSE\n\{nd ME}")
  expect output.stderr == "<stdin>:2:1: the left hand is at rest here, so it has no shape to hold\n"
  expect tier_lines(output, "left shape") == "0,500,B,mirrored"
}
