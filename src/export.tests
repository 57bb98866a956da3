import server/scenarios { CommandResult }
import ./helpers { run_csv }

test "CSV has a line for each detail" with scenarios {
  expected = """
    example,dominant,tier,start_ms,end_ms,value,origin,named
    "1,a",right,gloss,0,400,TREE,written,
    "1,a",right,length,0,400,400,dictionary,
    "1,a",right,right sign,0,400,TREE,written,
    "1,a",right,right shape,0,400,5,dictionary,
    "1,a",right,right place,0,400,front,dictionary,
    "1,a",right,face,0,400,neutral,dictionary,
    "1,a",right,gaze,0,400,front,dictionary,

    """
  expect run_csv("(1,a) TREE") == CommandResult { stdout: expected }
}

test "the CSV has no guard against formulas" with scenarios {
  expect run_csv("(=1+1) ME").stdout.lines()[1] == "=1+1,right,gloss,0,200,ME,written,"
}
