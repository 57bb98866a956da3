// Labels: how they're printed, and that each is used once.
import server/scenarios
import ./export
import ./helpers { run_chart, run_csv, tier_lines }

test "an example with a mistake doesn't lose its label to a later one" with scenarios {
  output = run_csv("(1) ME {each("CAT", "]")}\n(1) BIRD")
  expect output.stderr.ends_with("<stdin>:2:1: the label (1) is already used\n")
  expect tier_lines(output, "gloss") == ""
}

test "a label that's left open doesn't swallow the signs up to the next label" with scenarios {
  output = run_csv("(1 ME \\\n(2) BIRD")
  expect output.stdout == export.header and output.exit_code == 1
  expect output.stderr == "<stdin>:1:1: this label has no ')' before the next '('\n"
}

test "a label keeps its punctuation as it was typed" with scenarios {
  expect run_csv("(Ana&Luis[2]) ME").stdout.lines()[1]
    == "Ana&Luis[2],right,gloss,0,200,ME,written,"
}

const label_keys = "aÑ手1 []<>\{}&\\@/=~|_-,\""

test "any label is printed as it was typed, but for extra spaces" (presses: List<u8>)
    with scenarios {
  keys = label_keys.char_list()
  typed = presses.map(press => "{keys[Int(press) % keys.size]}").join("")
  label = typed.words().list().join(" ")
  if label.is_empty() { return }

  field = if label.has(',') or label.has('"') {
    `"` + label.replace(`"`, `""`) + `"`
  } else {
    label
  }

  expect run_csv("({typed}) ME").stdout.lines()[1] == "{field},right,gloss,0,200,ME,written,"
  expect run_chart("({typed}) ME").stdout.lines()[2] == "({label}) right hand dominant"
}
