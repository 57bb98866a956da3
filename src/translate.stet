// Takes a file of examples through every stage, from its words to the rows that are printed.
import ./dictionary { Dictionary }
import ./hands { Outcome }
import ./notation
import ./phrasing
import ./rows
import ./rows { Sheet }
import ./score { Beat, Side }
import ./source { Mistakes, Problem }
import ./timeline

// Passes each example that can be read to `show`, and returns the problems of all of them.
// `usual_side` is dominant in those that don't name a hand.
pub fn each_example<E>(
  text: Str,
  lexicon: Dictionary,
  usual_side: Side,
  show: fn(Sheet) fails E,
) -> List<Problem> {
  var problems = List<Problem>(), labels = Set<Text>()
  for words in phrasing.split_examples(text) {
    phrase = phrasing.parse(words) catch problem {
      problems.push(problem)
      continue
    }

    // Only its label tells one example's intervals from another's.
    if labels.has(phrase.label) {
      problems.push(words[0].problem("the label ({phrase.label}) is already used"))
      continue
    }

    labels.add(phrase.label)
    beats = notation.resolve(phrase.steps, lexicon) catch Mistakes(found) {
      problems.extend(found.problems)
      continue
    }

    expanded = timeline.expand(beats) catch timeline.TooLong {} {
      problems.push(words[0].problem("this example lasts more than {Int.max_value()} ms"))
      continue
    }

    dominant = phrase.dominant else usual_side
    for i, outcome in expanded.outcomes { problems.append(conflicts(beats[i], outcome, dominant)) }
    show(Sheet {
      label: phrase.label,
      dominant,
      times: expanded.times,
      rows: rows.of(beats, expanded, dominant),
    })
  }

  problems
}

fn conflicts(beat: Beat, outcome: Outcome, dominant: Side) -> List<Problem> {
  outcome.conflicts.map(conflict => {
    sign = beat.signs[conflict.sign]
    other = outcome.postures.of(conflict.hand) else panic("a busy hand has a posture")
    message = "{sign.gloss} needs the {conflict.hand.side(dominant)} hand, which is making {other.gloss.value}"
    Problem { position: sign.position, message }
  })
}
