import server/scenarios
import ./helpers { run_csv, tier_lines }

test "signs follow each other, and a repeated sign has an interval of its own" with scenarios {
  expect tier_lines(run_csv("ME ME BIRD"), "right shape")
    == "0,200,1,dictionary 200,400,1,dictionary 400,700,G,dictionary"
}

test "a pause takes time, and leaves the hand at rest" with scenarios {
  expect tier_lines(run_csv("ME@a/50 _/25 ME"), "right place")
    == "0,50,a,written 75,275,chest,dictionary"
}

test "an example that's too long to time is reported" with scenarios {
  expect run_csv("ME/9223372036854775806 ME/1").exit_code == 0
  expect run_csv("ME/9223372036854775807 ME/1").stderr
    == "<stdin>:1:1: this example lasts more than 9223372036854775807 ms\n"
}
