// Takes a file of examples through every stage, from its words to the rows that are printed.
import ./dictionary { Dictionary }
import ./hands { Conflict, Outcome, is_reported }
import ./notation
import ./phrasing
import ./phrasing { Phrase }
import ./rows
import ./rows { Sheet, shown, shows_hand }
import ./score
import ./score { Beat, Detail, Hands, Role, Side, Sign }
import ./source { Mistakes, Position, Problem, Word }
import ./timeline
import ./timeline { are_outcomes, is_timed }

// Passes each example that can be read to `show`, and returns the problems of all of them.
// `usual_side` is dominant in those that don't name a hand.
pub fn each_example<E>(
  text: Str,
  lexicon: Dictionary,
  usual_side: Side,
  show: fn(Sheet) fails E,
) -> List<Problem> {
  // No example's messages are dropped on the way out.
  claim if succeeds {
    every lay_out(_, _, _) returned translation {
      translation.problems.all(problem => result.has(problem))
    }
  }

  var problems = List<Problem>(), labels = Set<Text>()
  for words in phrasing.split_examples(text) {
    phrase = parse_with_new_label(words, edit labels) catch problem {
      problems.push(problem)
      continue
    }

    beats = notation.resolve(phrase.steps, lexicon) catch Mistakes(found) {
      problems.extend(found.problems)
      continue
    }

    translation = lay_out(
      phrase.label,
      beats,
      phrase.dominant else usual_side,
    ) catch timeline.TooLong {} {
      problems.push(words[0].problem("this example lasts more than {Int.max_value()} ms"))
      continue
    }

    problems.extend(translation.problems)
    show(translation.sheet)
  }

  problems
}

// Only its label tells one example's intervals from another's. An example keeps its label even if
// it has a mistake, or a later one would be printed in its place.
fn parse_with_new_label(words: [Word], edit labels: Set<Text>) -> Phrase {
  (label, _) = phrasing.split_label(words)
  if labels.has(label) { fail words[0].problem("the label ({label}) is already used") }
  labels.add(label)
  phrasing.parse(words)
}

// All that its author is told about an example that could be read.
data Translation { sheet: Sheet, problems: List<Problem> }

// These claims are the rules of SPEC.md, stated for the named rows and the messages.
fn lay_out(label: Str, beats: [Beat], dominant: Side) -> Translation {
  claim fails == (beats.sum(beat => beat.length) > Int.max_value())
  claim if succeeds {
    result.sheet.dominant == dominant and is_timed(beats, result.sheet.times)
  }

  // A hand never has two shapes.
  claim if succeeds {
    every side: Side {
      every moment: Int { shown(result.sheet.rows, "{side} shape", moment).size <= 1 }
    }
  }

  // A held hand is shown as it was a millisecond before the beat.
  claim if succeeds {
    every i, beat in beats {
      every side: Side {
        every moment in result.sheet.times[i]..result.sheet.times[i + 1] {
          if beat.is_held(role_of(side, dominant)) {
            shows_no_change(result.sheet, side, result.sheet.times[i] - 1, moment)
          }
        }
      }
    }
  }

  // No sign is lost in silence. It's shown for its whole beat, or has a message at its position.
  claim if succeeds {
    every i, beat in beats {
      every sign in beat.signs {
        has_problem_at(result.problems, sign.position)
          or every moment in result.sheet.times[i]..result.sheet.times[i + 1] {
            shows_sign(result.sheet, moment, sign)
          }
      }
    }
  }

  // A sign that needs a held hand has a message at its position.
  claim if succeeds {
    every beat in beats {
      every sign in beat.signs {
        if any hand: Role { sign.needs(hand) and beat.is_held(hand) } {
          has_problem_at(result.problems, sign.position)
        }
      }
    }
  }

  // Signs that come one at a time, with no hand held, are never reported.
  claim if succeeds
      and beats.all(beat => beat.signs.size <= 1 and not any hand: Role { beat.is_held(hand) }) {
    result.problems.is_empty()
  }

  // A hand that isn't held, and that no sign needs, is shown at rest.
  claim if succeeds {
    every i, beat in beats {
      every side: Side {
        every moment in result.sheet.times[i]..result.sheet.times[i + 1] {
          is_wanted(beat, role_of(side, dominant))
            or shows_hand(result.sheet.rows, side, moment, none)
        }
      }
    }
  }

  expanded = timeline.expand(beats)
  named_rows = rows.of(beats, expanded, dominant)

  // This carries what's known of the tiers over to the rows.
  prove every side: Side {
    every moment: Int {
      shows_hand(named_rows, side, moment, expanded.hands.of(role_of(side, dominant)).at(moment))
    }
  }

  Translation {
    sheet: Sheet { label, dominant, times: expanded.times, rows: named_rows },
    problems: hand_problems(beats, expanded.outcomes, dominant),
  }
}

spec fn role_of(side: Side, dominant: Side) -> Role {
  if side == dominant { :dominant } else { :non_dominant }
}

spec fn is_wanted(beat: Beat, hand: Role) -> Bool {
  beat.is_held(hand) or beat.signs.any(sign => sign.needs(hand))
}

spec fn shows_no_change(sheet: Sheet, side: Side, before: Int, now: Int) -> Bool {
  is_held_over(shown(sheet.rows, "{side} shape", before), shown(sheet.rows, "{side} shape", now))
    and is_held_over(
      shown(sheet.rows, "{side} place", before),
      shown(sheet.rows, "{side} place", now),
    )
    and shown(sheet.rows, "{side} move", now).is_empty()
}

spec fn is_held_over(before: [Detail], now: [Detail]) -> Bool {
  now.size == before.size
    and every i, detail in now { detail.value == before[i].value and detail.origin == :held }
}

spec fn shows_sign(sheet: Sheet, moment: Int, sign: Sign) -> Bool {
  every side: Side {
    if sign.postures.of(role_of(side, sheet.dominant)) is some(posture) {
      shows_hand(sheet.rows, side, moment, posture)
    }
  }
}

spec fn has_problem_at(problems: [Problem], position: Position) -> Bool {
  problems.any(problem => problem.position == position)
}

fn hand_problems(beats: [Beat], outcomes: [Outcome], dominant: Side) -> List<Problem> {
  proved require are_outcomes(beats, outcomes)

  // Each conflict has a message at its sign, and each hold on a resting hand has one at its
  // bracket.
  claim every i, beat in beats { is_explained(beat, outcomes[i], result) }

  // There's no message anywhere else.
  claim every problem in result {
    any i, beat in beats { has_fault_at(beat, outcomes[i], problem.position) }
  }

  var problems = List<Problem>()
  for i, beat in beats {
    invariant every done in 0..i { is_explained(beats[done], outcomes[done], problems) }
    invariant every problem in problems {
      any done in 0..i { has_fault_at(beats[done], outcomes[done], problem.position) }
    }

    holds_before = beats.get(i - 1)?.holds else score.neither_hand()
    problems.append(beat_problems(beat, outcomes[i], holds_before, dominant))
  }

  problems.sorted_by(problem => (problem.position.line, problem.position.column))
}

// A hold is only reported in its first beat.
fn beat_problems(
  beat: Beat,
  outcome: Outcome,
  holds_before: Hands<Position?>,
  dominant: Side,
) -> List<Problem> {
  claim every conflict in outcome.conflicts {
    has_problem_at(result, beat.signs[conflict.sign].position)
  }

  claim every hand: Role {
    if empty_hold(beat, outcome, hand) is some(position) {
      holds_before.of(hand) == position or has_problem_at(result, position)
    }
  }

  claim every problem in result { has_fault_at(beat, outcome, problem.position) }

  var problems = outcome.conflicts.map(conflict => explain(conflict, beat, outcome, dominant))
  for hand in Role.all {
    position = beat.holds.of(hand) else continue
    if holds_before.of(hand) != position and outcome.postures.of(hand) is none {
      message = "the {hand.side(dominant)} hand is at rest here, so it has no shape to hold"
      problems.push(Problem { position, message })
    }
  }

  problems
}

spec fn is_explained(beat: Beat, outcome: Outcome, problems: [Problem]) -> Bool {
  (every i, sign in beat.signs {
    if is_reported(outcome.conflicts, i) { has_problem_at(problems, sign.position) }
  })
    and every hand: Role {
      if empty_hold(beat, outcome, hand) is some(position) { has_problem_at(problems, position) }
    }
}

spec fn has_fault_at(beat: Beat, outcome: Outcome, position: Position) -> Bool {
  outcome.conflicts.any(conflict => beat.signs.get(conflict.sign)?.position == position)
    or any hand: Role { empty_hold(beat, outcome, hand) == position }
}

// Where the hold on this hand was written, if it's held with no shape.
spec fn empty_hold(beat: Beat, outcome: Outcome, hand: Role) -> Position? {
  if outcome.postures.of(hand) is none { beat.holds.of(hand) } else { none }
}

fn explain(conflict: Conflict, beat: Beat, outcome: Outcome, dominant: Side) -> Problem {
  sign = beat.signs[conflict.sign]
  obstacle = match outcome.postures.of(conflict.hand) {
    some(other) if beat.is_held(conflict.hand) => "still holding {other.gloss.value}"
    some(other) => "making {other.gloss.value}"
    none => "held at rest"
  }

  message = "{sign.gloss} needs the {conflict.hand.side(dominant)} hand, which is {obstacle}"
  Problem { position: sign.position, message }
}
