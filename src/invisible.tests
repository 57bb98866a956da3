// Characters that can't be seen, in examples and in the dictionary.
import server/scenarios { CommandResult }
import ./export
import ./helpers { invisible_character, run_csv, spanish }

test "an invisible character can't make a second label that looks like the first" with scenarios {
  stderr = invisible_character("<stdin>:1:3", "200B")
  expect run_csv("(1\u{200b}) YO\n(1) IR\n", spanish)
    == CommandResult { ..run_csv("(1) IR", spanish), exit_code: 1, stderr }
}

test "an invisible character can't make a location's name seem to move" with scenarios {
  stderr = invisible_character("<stdin>:1:20", "00AD")
  expect run_csv("(1) YO@casa=a IR@ca\u{ad}sa=centro\n(2) YO\n", spanish)
    == CommandResult { ..run_csv("(2) YO", spanish), exit_code: 1, stderr }
}

test "each invisible character in the dictionary is reported, and stops the run" with scenarios {
  entries = "{spanish}\nsign YO\u{2060}\u{200d} shape=B place=a"
  line = spanish.lines().size + 1
  stderr =
    invisible_character("dict:{line}:8", "2060") + invisible_character("dict:{line}:9", "200D")
  expect run_csv("YO", entries) == CommandResult { exit_code: 2, stderr }
}

test "an example uses its label if the invisible character is outside it" with scenarios {
  (example, column) = each(("(1) YO\u{feff}", 7), ("\u{feff}(1) YO", 1))
  stderr = invisible_character("<stdin>:2:{column}", "FEFF")
    + "<stdin>:3:1: the label (1) is already used\n"
  expect run_csv("\n{example}\n(1) IR", spanish)
    == CommandResult { exit_code: 1, stdout: export.header, stderr }
}

test "a byte order mark between two joined files costs just the example after it" with scenarios {
  stderr =
    invisible_character("<stdin>:2:1", "FEFF") + "<stdin>:3:1: the label (2) is already used\n"
  expect run_csv("(1) YO\n\u{feff}(2) IR\n(2) YO\n", spanish)
    == CommandResult { ..run_csv("(1) YO", spanish), exit_code: 1, stderr }
}

test "a comment may have invisible characters, and a file one byte order mark" with scenarios {
  expected = CommandResult { stdout: run_csv("YO", spanish).stdout }
  entries = "\u{feff}# pasted\u{200b} \\\n{spanish}"
  expect run_csv("\u{feff}YO # pasted\u{200b}", entries) == expected
  expect run_csv("\u{feff}\u{feff}YO", entries).stderr == invisible_character("<stdin>:1:1", "FEFF")
}
