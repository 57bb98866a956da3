// Tells an example's author about each sign that can't be made, and each hold with nothing to hold.
import ./hands { Conflict, Outcome, is_reported }
import ./score
import ./score { Beat, Hands, Role, Side }
import ./source { Position, Problem }
import ./timeline { are_outcomes }

pub spec fn has_problem_at(problems: [Problem], position: Position) -> Bool {
  problems.any(problem => problem.position == position)
}

// The beat has no hold, and no signs that are joined.
pub spec fn is_plain(beat: Beat) -> Bool {
  beat.signs.size <= 1 and not beat.is_held(:dominant) and not beat.is_held(:non_dominant)
}

pub fn hand_problems(beats: [Beat], outcomes: [Outcome], dominant: Side) -> List<Problem> {
  proved require are_outcomes(beats, outcomes)

  // Each conflict has a message at its sign, and each hold on a resting hand has one at its
  // bracket.
  claim every i, beat in beats { is_explained(beat, outcomes[i], result) }

  // There's no message anywhere else.
  claim every problem in result {
    any i, beat in beats { has_fault_at(beat, outcomes[i], problem.position) }
  }

  claim if beats.all(beat => is_plain(beat)) { result.is_empty() }

  var problems = List<Problem>()
  for i, beat in beats {
    holds_before = beats.get(i - 1)?.holds else score.neither_hand()
    problems.append(beat_problems(beat, outcomes[i], holds_before, dominant))
  }

  problems.sorted_by(problem => (problem.position.line, problem.position.column))
}

// A hold is only reported in its first beat.
fn beat_problems(
  beat: Beat,
  outcome: Outcome,
  holds_before: Hands<Position?>,
  dominant: Side,
) -> List<Problem> {
  claim every conflict in outcome.conflicts {
    has_problem_at(result, beat.signs[conflict.sign].position)
  }

  claim every hand: Role {
    if empty_hold(beat, outcome, hand) is some(position) {
      holds_before.of(hand) == position or has_problem_at(result, position)
    }
  }

  claim every problem in result { has_fault_at(beat, outcome, problem.position) }

  var problems = outcome.conflicts.map(conflict => explain(conflict, beat, outcome, dominant))
  for hand in Role.all {
    position = beat.holds.of(hand) else continue
    if holds_before.of(hand) != position and outcome.postures.of(hand) is none {
      message = "the {hand.side(dominant)} hand is at rest here, so it has no shape to hold"
      problems.push(Problem { position, message })
    }
  }

  problems
}

spec fn is_explained(beat: Beat, outcome: Outcome, problems: [Problem]) -> Bool {
  (every i, sign in beat.signs {
    if is_reported(outcome.conflicts, i) { has_problem_at(problems, sign.position) }
  })
    and every hand: Role {
      if empty_hold(beat, outcome, hand) is some(position) { has_problem_at(problems, position) }
    }
}

spec fn has_fault_at(beat: Beat, outcome: Outcome, position: Position) -> Bool {
  outcome.conflicts.any(conflict => beat.signs.get(conflict.sign)?.position == position)
    or any hand: Role { empty_hold(beat, outcome, hand) == position }
}

// Where the hold on this hand was written, if it's held with no shape.
spec fn empty_hold(beat: Beat, outcome: Outcome, hand: Role) -> Position? {
  if outcome.postures.of(hand) is none { beat.holds.of(hand) } else { none }
}

fn explain(conflict: Conflict, beat: Beat, outcome: Outcome, dominant: Side) -> Problem {
  sign = beat.signs[conflict.sign]
  obstacle = match outcome.postures.of(conflict.hand) {
    some(other) if beat.is_held(conflict.hand) => "still holding {other.gloss.value}"
    some(other) => "making {other.gloss.value}"
    none => "held at rest"
  }

  message = "{sign.gloss} needs the {conflict.hand.side(dominant)} hand, which is {obstacle}"
  Problem { position: sign.position, message }
}
