// Takes a file of examples through every stage, from its words to the rows that are printed.
import ./dictionary { Dictionary }
import ./hands { Conflict, Outcome }
import ./notation
import ./phrasing
import ./rows
import ./rows { Sheet }
import ./score { Beat, Role, Side }
import ./source { Mistakes, Problem }
import ./timeline

// Passes each example that can be read to `show`, and returns the problems of all of them.
// `usual_side` is dominant in those that don't name a hand.
pub fn each_example<E>(
  text: Str,
  lexicon: Dictionary,
  usual_side: Side,
  show: fn(Sheet) fails E,
) -> List<Problem> {
  var problems = List<Problem>(), labels = Set<Text>()
  for words in phrasing.split_examples(text) {
    phrase = phrasing.parse(words) catch problem {
      problems.push(problem)
      continue
    }

    // Only its label tells one example's intervals from another's.
    if labels.has(phrase.label) {
      problems.push(words[0].problem("the label ({phrase.label}) is already used"))
      continue
    }

    labels.add(phrase.label)
    beats = notation.resolve(phrase.steps, lexicon) catch Mistakes(found) {
      problems.extend(found.problems)
      continue
    }

    expanded = timeline.expand(beats) catch timeline.TooLong {} {
      problems.push(words[0].problem("this example lasts more than {Int.max_value()} ms"))
      continue
    }

    dominant = phrase.dominant else usual_side
    problems.append(hand_problems(beats, expanded.outcomes, dominant))
    show(Sheet {
      label: phrase.label,
      dominant,
      times: expanded.times,
      rows: rows.of(beats, expanded, dominant),
    })
  }

  problems
}

fn hand_problems(beats: [Beat], outcomes: [Outcome], dominant: Side) -> List<Problem> {
  var problems = List<Problem>()
  for i, beat in beats {
    for hand in Role.all {
      position = beat.holds.of(hand) else continue
      is_new = i == 0 or beats[i - 1].holds.of(hand) != position
      if is_new and outcomes[i].postures.of(hand) is none {
        message = "the {hand.side(dominant)} hand is at rest here, so it has no shape to hold"
        problems.push(Problem { position, message })
      }
    }

    for conflict in outcomes[i].conflicts {
      problems.push(explain(conflict, beat, outcomes[i], dominant))
    }
  }

  problems.sorted_by(problem => (problem.position.line, problem.position.column))
}

fn explain(conflict: Conflict, beat: Beat, outcome: Outcome, dominant: Side) -> Problem {
  sign = beat.signs[conflict.sign]
  obstacle = match outcome.postures.of(conflict.hand) {
    some(other) if beat.is_held(conflict.hand) => "still holding {other.gloss.value}"
    some(other) => "making {other.gloss.value}"
    none => "held at rest"
  }

  message = "{sign.gloss} needs the {conflict.hand.side(dominant)} hand, which is {obstacle}"
  Problem { position: sign.position, message }
}
