import server/scenarios
import ./helpers { run_chart, run_csv, tier_lines }

test "a named location serves the signs and the gaze after it, in its own example" with scenarios {
  example = "READ@school=a ME <school ME@school>"
  output = run_csv(example)
  expect tier_lines(output, "right place")
    == "0,400,a,written,school 400,600,chest,dictionary 600,800,a,written,school"
  expect tier_lines(output, "gaze") == "0,600,front,dictionary 600,800,a,written,school"
  expect run_chart(example).stdout.contains("left place   |school=a |")
  expect run_csv("{example}\nME@school").stderr.starts_with("<stdin>:2:4: 'school' isn't")
}
