fn describe(example: Example) -> Text {
  match example {
    :readable(words) => words.map(word => word.text).join(" ")
    :skipped(skip) => "skipped {skip.label else "with no label"}"
  }
}

test "an example is a line, or several that end with a backslash" {
  found = split("A B\r\n\n# note\nC\\ # more\n  # note\n D\n E\n\\")
  expect found.map(describe) == ["A B", "C D", "E", "skipped line 8"]
  expect found[3] is :skipped(skip)
    and skip.reason == :nothing_follows(Position { line: 8, column: 1 })
}

test "a blank line ends an example, even after a backslash" {
  expect split("A \\\n \nB").map(describe) == ["skipped line 1", "B"]
}
