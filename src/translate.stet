// Takes a file of examples through every stage, from its words to the rows that are printed.
import ./dictionary { Dictionary }
import ./examples
import ./fitting
import ./layout { lay_out }
import ./notation
import ./phrasing
import ./phrasing { Phrase }
import ./rows { Sheet }
import ./score { Side }
import ./source { Mistakes, Problem, Word }
import ./timeline

// Passes each example that can be read to `show`, and returns the problems of all of them.
// `usual_side` is dominant in those that don't name a hand.
pub fn each_example<E>(
  text: Str,
  lexicon: Dictionary,
  usual_side: Side,
  show: fn(Sheet) fails E,
) -> List<Problem> {
  // No example's messages are dropped on the way out.
  claim if succeeds {
    every lay_out(_, _, _) returned translation {
      translation.problems.all(problem => result.has(problem))
    }
  }

  // No example is laid out with a phase that would have no time.
  claim before lay_out(_, beats, _) { beats.all(beat => beat.is_long_enough()) }

  // An example with a total ends at exactly that time.
  claim before lay_out(_, beats, _) {
    last parse_with_new_label(_, _) returned phrase
      and if phrase.total is some(total) { fitting.duration(beats) == total.length }
  }

  var problems = List<Problem>(), labels = Set<Text>()
  for example in examples.split(text) {
    words = match example {
      :readable(readable) => readable
      :skipped(skip) => {
        if skip.reason.problem() is some(problem) { problems.push(problem) }
        if skip.label is some(label) { labels.add(label) }
        continue
      }
    }

    phrase = parse_with_new_label(words, edit labels) catch problem {
      problems.push(problem)
      continue
    }

    readings = notation.resolve(phrase.steps, lexicon)
    beats = match phrase.total {
      some(total) => fitting.fit_to_total(readings, total)
      none => fitting.keep_lengths(readings)
    } catch Mistakes(found) {
      problems.extend(found.problems)
      continue
    }

    dominant = phrase.dominant else usual_side
    translation = lay_out(phrase.label, beats, dominant) catch timeline.TooLong {} {
      problems.push(words[0].problem("this example lasts more than {Int.max_value()} ms"))
      continue
    }

    problems.extend(translation.problems)
    show(translation.sheet)
  }

  problems
}

// Only its label tells one example's intervals from another's. An example keeps its label even if
// it has a mistake, or a later one would be printed in its place.
fn parse_with_new_label(words: [Word], edit labels: Set<Text>) -> Phrase {
  (label, _) = phrasing.split_label(words)
  is_new = labels.add(label)
  if not is_new { fail words[0].problem("the label ({label}) is already used") }
  phrasing.parse(words)
}
