// tiers DICTIONARY [EXAMPLES]
//
// Only this module reads and prints. README.md describes the notation.
import cli
import io
import printf
import ./chart
import ./dictionary
import ./export
import ./layout
import ./score { Side }
import ./source { Mistakes, Problem }
import ./translate

// Expands signing notation into timelines for each hand, the face and the gaze.
data Options {
  dictionary: cli.File,     // the group's signs, and the names that they use
  examples: cli.File?,      // one example on each line (standard input, if left out)
  dominant: Side = :right,  // the dominant hand, in examples that don't name one
  format: Format = :chart,  // a chart to read, or CSV for other programs
  width: Width = 100,       // wrap a chart at N columns
}

type Format = chart | csv
type Width = Int where it > 0

Options is cli.Cli {
  dictionary as "DICTIONARY",
  examples as "EXAMPLES",
  dominant as "--dominant",
  format as "--format",
  width as "--width"
}

const examples_have_problems: u8 = 1
const cannot_start: u8 = 2
const output_was_lost: u8 = 3

fn read_examples(file: cli.File?) -> Text {
  if file is some(named) { return io.read_text(named.path()) }
  io.read_stdin().into_text() else fail io.error("standard input", :not_utf8)
}

fn print_examples(
  text: Str,
  lexicon: dictionary.Dictionary,
  options: Options,
  add: fn([u8]) fails io.Error,
) -> List<Problem> {
  add(match options.format {
    :chart => "{chart.legend}\n"
    :csv => export.header
  })

  translate.each_example(text, lexicon, options.dominant, sheet => add(match options.format {
    :chart => chart.draw(sheet, options.width)
    :csv => export.lines(sheet)
  }))
}

fn report(file_name: Str, problems: [Problem]) {
  // Each problem gets a line.
  claim io.print_error.calls.size == problems.size

  for problem in problems {
    line = "{file_name}:{problem.position.line}:{problem.position.column}: {problem.message}"
    io.print_error(printf.replace_control_chars(line))
  }
}

fn main() -> u8 {
  // A run in which a sign or a hold had a problem never exits with 0.
  claim every layout.lay_out(_, _, _) returned translation {
    translation.problems.is_empty() or result != 0
  }

  // Unless the output was lost, the examples' problems are all reported.
  claim if result != output_was_lost {
    after print_examples(_, _, _, _) returned problems { report(_, problems) called }
  }

  options = cli.read<Options>("tiers") catch e { return cli.report(e) }
  lexicon = dictionary.parse(io.read_text(options.dictionary.path())) catch e {
    match e {
      io.Error(reason) => return io.report(cannot_start, "tiers: {reason}")
      Mistakes(found) => report(options.dictionary.text(), found.problems)
    }

    return cannot_start
  }

  text = read_examples(options.examples) catch e { return io.report(cannot_start, "tiers: {e}") }

  var problems = List<Problem>()
  io.with_stdout(add => { problems = print_examples(text, lexicon, options, add) }) catch e {
    return io.report(output_was_lost, "tiers: the output is incomplete: {e}")
  }

  // These come last, where a long chart won't scroll them out of sight.
  report(options.examples?.text() else "<stdin>", problems)
  if problems.is_empty() { 0 } else { examples_have_problems }
}
