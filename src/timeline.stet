// Lays an example's beats end to end, and makes a tier for each part of the body.
import ./hands
import ./hands { Outcome, accounts_for_signs, is_unchanged }
import ./score
import ./score { Beat, Cue, Hands, Posture, Role }
import ./tier
import ./tier { Tier, is_rising }

// `beat` tells a sign from its repetition, so that each has its own interval to share among its
// phases. A hold has none, and is one interval for as long as it lasts.
pub data Activity { posture: Posture, beat: Int? }

// Beat i lasts from `times[i]` to `times[i + 1]`, and has `outcomes[i]`.
pub data Timeline {
  times: List<Int>,
  outcomes: List<Outcome>,
  hands: Hands<Tier<Activity>>,
  face: Tier<List<Cue>>,
  gaze: Tier<Cue>,
}

// The timeline has a time and an outcome for each of these beats.
pub spec fn Timeline.covers(self, beats: [Beat]) -> Bool {
  @times.size == beats.size + 1 and is_rising(@times) and are_outcomes(beats, @outcomes)
}

// The example's end doesn't fit in an Int.
pub data TooLong {}

pub fn expand(beats: [Beat]) -> Timeline {
  claim if succeeds { is_timed(beats, result.times) and result.covers(beats) }
  claim if succeeds { result.times.last() == beats.sum(beat => beat.length) }
  claim fails == (beats.sum(beat => beat.length) > Int.max_value())

  // At every moment of a hold, the hand is as it was a millisecond before that beat. Before the
  // first beat, it was at rest.
  claim if succeeds {
    every hand: Role {
      every i, beat in beats {
        every moment in result.times[i]..result.times[i + 1] {
          if beat.is_held(hand) {
            is_unchanged(
              result.hands.of(hand).at(result.times[i] - 1)?.posture,
              result.hands.of(hand).at(moment)?.posture,
            )
          }
        }
      }
    }
  }

  // Each sign is made or reported, and the tiers show that for the whole of its beat.
  claim if succeeds {
    result.outcomes.size == beats.size and every i, beat in beats {
      accounts_for_signs(beat, result.outcomes[i])
        and every moment in result.times[i]..result.times[i + 1] {
          result.hands.dominant.at(moment)?.posture == result.outcomes[i].postures.dominant
            and result.hands.non_dominant.at(moment)?.posture
              == result.outcomes[i].postures.non_dominant
        }
    }
  }

  // A sign's interval is just its own beat, so that's the time that its phases share.
  claim if succeeds {
    every hand: Role {
      every i, beat in beats {
        every moment in result.times[i]..result.times[i + 1] {
          if not beat.is_held(hand)
              and result.hands.of(hand).interval_at(moment) is some(interval) {
            interval.start == result.times[i] and interval.end == result.times[i + 1]
          }
        }
      }
    }
  }

  // The face and the gaze have what each beat has, for the whole of it.
  claim if succeeds {
    every i, beat in beats {
      every moment in result.times[i]..result.times[i + 1] {
        (result.face.at(moment) else []) == beat.faces and result.gaze.at(moment) == beat.gaze
      }
    }
  }

  // The face has nothing before the first beat, or after the last.
  claim if succeeds {
    every moment: Int {
      result.face.at(moment) is none or result.times[0] <= moment < result.times[beats.size]
    }
  }

  times = boundaries(beats)
  outcomes = perform_all(beats)
  tiers = Hands {
    dominant: tier.of(times, activities(beats, outcomes, :dominant)),
    non_dominant: tier.of(times, activities(beats, outcomes, :non_dominant)),
  }

  face =
    tier.of(times, beats.map(beat => if beat.faces.is_empty() { none } else { some(beat.faces) }))
  gaze = tier.of(times, beats.map(beat => beat.gaze))
  Timeline { times, outcomes, hands: tiers, face, gaze }
}

fn activities(beats: [Beat], outcomes: [Outcome], hand: Role) -> List<Activity?> {
  List.filled_by(beats.size, i => outcomes[i].postures.of(hand)
    .map(posture => Activity { posture, beat: if beats[i].is_held(hand) { none } else { i } }))
}

// The first beat starts at 0, and each lasts for its length and ends where the next one starts.
pub spec fn is_timed(beats: [Beat], times: [Int]) -> Bool {
  times.size == beats.size + 1
    and times[0] == 0
    and every i in 0..beats.size { times[i + 1] == times[i] + beats[i].length }
}

fn boundaries(beats: [Beat]) -> List<Int> {
  claim if succeeds { is_timed(beats, result) and is_rising(result) }
  claim if succeeds { result.last() == beats.sum(beat => beat.length) }
  claim fails == (beats.sum(beat => beat.length) > Int.max_value())

  var times: List<Int> = [0], now = 0
  for index, beat in beats {
    invariant is_timed(beats[..index], times) and is_rising(times) and now == times[index]

    now = now.checked_add(beat.length) else fail TooLong {}
    times.push(now)
  }

  times
}

pub spec fn are_outcomes(beats: [Beat], outcomes: [Outcome]) -> Bool {
  outcomes.size == beats.size
    and (every i, beat in beats { accounts_for_signs(beat, outcomes[i]) })
    and every i, beat in beats {
      every hand: Role {
        if beat.is_held(hand) {
          is_unchanged(outcomes.get(i - 1)?.postures.of(hand), outcomes[i].postures.of(hand))
        }
      }
    }
}

fn perform_all(beats: [Beat]) -> List<Outcome> {
  claim are_outcomes(beats, result)

  var outcomes = List<Outcome>()
  for beat in beats {
    outcomes.push(hands.perform(beat, outcomes.last()?.postures else score.neither_hand()))
  }

  outcomes
}
