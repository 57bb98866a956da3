// Takes one example from its beats to the named rows and the messages that its author sees.
import ./hands { is_unchanged }
import ./phases
import ./messages { hand_problems, has_problem_at, is_plain }
import ./rows
import ./rows { Row, Sheet, is_just, listed_faces, shown, shows_hand, shows_posture, shows_rest }
import ./score { Beat, Cue, Detail, Role, Side, Sign }
import ./source { Problem }
import ./tier
import ./tier { Interval, Tier, are_whole, has_at, is_rising, lists_once }
import ./timeline
import ./timeline { Activity, is_timed }

// All that its author is told about an example that could be read.
pub data Translation { sheet: Sheet, problems: List<Problem> }

// These claims are the rules about the hands and the face, stated for what the author sees.
pub fn lay_out(label: Str, beats: [Beat], dominant: Side) -> Translation {
  claim fails == (beats.sum(beat => beat.length) > Int.max_value())
  claim if succeeds {
    result.sheet.dominant == dominant and is_timed(beats, result.sheet.times)
  }

  // The sheet ends at the sum of its beats' lengths.
  claim if succeeds { result.sheet.times.last() == beats.sum(beat => beat.length) }

  // A hand never has two shapes.
  claim if succeeds {
    every side: Side {
      every moment: Int { shown(result.sheet.rows, "{side} shape", moment).size <= 1 }
    }
  }

  // A held hand is shown as it was a millisecond before the beat.
  claim if succeeds {
    every i, beat in beats {
      every side: Side {
        every moment in result.sheet.times[i]..result.sheet.times[i + 1] {
          if beat.is_held(role_of(side, dominant)) {
            shows_no_change(result.sheet.rows, side, result.sheet.times[i] - 1, moment)
          }
        }
      }
    }
  }

  // No sign is lost in silence. It's shown for its whole beat, or has a message at its position.
  claim if succeeds {
    every i, beat in beats {
      every sign in beat.signs {
        has_problem_at(result.problems, sign.position)
          or every moment in result.sheet.times[i]..result.sheet.times[i + 1] {
            shows_sign(result.sheet, moment, sign, result.sheet.times[i], result.sheet.times[i + 1])
          }
      }
    }
  }

  // A sign that needs a held hand has a message at its position.
  claim if succeeds {
    every beat in beats {
      every sign in beat.signs {
        if any hand: Role { sign.needs(hand) and beat.is_held(hand) } {
          has_problem_at(result.problems, sign.position)
        }
      }
    }
  }

  // Signs that come one at a time, with no hand held, are never reported.
  claim if succeeds and beats.all(beat => is_plain(beat)) { result.problems.is_empty() }

  // A hand that isn't held, and that no sign needs, is shown at rest.
  claim if succeeds {
    every i, beat in beats {
      every side: Side {
        every moment in result.sheet.times[i]..result.sheet.times[i + 1] {
          is_wanted(beat, role_of(side, dominant)) or shows_rest(result.sheet.rows, side, moment)
        }
      }
    }
  }

  // At every moment, the face's cells and its list have the same expressions, with the same marks.
  claim if succeeds {
    every detail: Detail {
      every moment: Int {
        shown(result.sheet.rows, "face", moment).has(detail) == listed_faces(result.sheet.rows)
          .any(span => span.value.detail == detail and span.start <= moment < span.end)
      }
    }
  }

  // The expressions are in order of their start, and none is counted twice or cut short.
  claim if succeeds {
    are_whole(listed_faces(result.sheet.rows))
      and lists_runs_once(beats, result.sheet.times, listed_faces(result.sheet.rows))
  }

  expanded = timeline.expand(beats)
  named_rows = rows.of(beats, expanded, dominant)

  // This carries what's known of the tiers over to the rows.
  prove every side: Side {
    every moment: Int {
      shows_hand(named_rows, side, moment, expanded.hands.of(role_of(side, dominant)))
    }
  }

  spec times = expanded.times
  prove every i, beat in beats {
    every side: Side {
      every moment in times[i]..times[i + 1] {
        if beat.is_held(role_of(side, dominant)) {
          shows_no_change(named_rows, side, times[i] - 1, moment)
        }
      }
    }
  } by {
    hold_is_shown(
      named_rows,
      side,
      expanded.hands.of(role_of(side, dominant)),
      times[i] - 1,
      moment,
    )
  }

  prove every i, beat in beats {
    every side: Side {
      every moment in times[i]..times[i + 1] {
        beat.is_held(role_of(side, dominant))
          or match expanded.outcomes[i].postures.of(role_of(side, dominant)) {
            some(posture) =>
              shows_posture(named_rows, side, moment, posture, times[i], times[i + 1])
            none => shows_rest(named_rows, side, moment)
          }
      }
    }
  } by {
    interval_is_shown(named_rows, side, expanded.hands.of(role_of(side, dominant)), moment)
  }

  proof runs_are_listed_once(beats, expanded.times, listed_faces(named_rows))
  Translation {
    sheet: Sheet { label, dominant, times: expanded.times, rows: named_rows },
    problems: hand_problems(beats, expanded.outcomes, dominant),
  }
}

spec fn role_of(side: Side, dominant: Side) -> Role {
  if side == dominant { :dominant } else { :non_dominant }
}

spec fn is_wanted(beat: Beat, hand: Role) -> Bool {
  beat.is_held(hand) or beat.signs.any(sign => sign.needs(hand))
}

spec fn shows_no_change(named_rows: [Row], side: Side, before: Int, now: Int) -> Bool {
  opaque

  is_held_over(shown(named_rows, "{side} shape", before), shown(named_rows, "{side} shape", now))
    and is_held_over(
      shown(named_rows, "{side} place", before),
      shown(named_rows, "{side} place", now),
    )
    and shown(named_rows, "{side} move", now).is_empty()
}

proof fn interval_is_shown(named_rows: [Row], side: Side, hand: Tier<Activity>, moment: Int) {
  require shows_hand(named_rows, side, moment, hand)
  claim match hand.interval_at(moment) {
    some(interval) =>
      shows_posture(named_rows, side, moment, interval.value.posture, interval.start, interval.end)
    none => shows_rest(named_rows, side, moment)
  }
}

// A hold keeps the last phases. Those are what's shown in a sign's last millisecond, and all
// through an earlier hold.
proof fn hold_is_shown(named_rows: [Row], side: Side, hand: Tier<Activity>, before: Int, now: Int) {
  require shows_hand(named_rows, side, before, hand), shows_hand(named_rows, side, now, hand)
  require is_unchanged(hand.at(before)?.posture, hand.at(now)?.posture)
  require if hand.interval_at(before) is some(earlier) {
    earlier.end == before + 1
      or (earlier.value.posture.shape.size == 1 and earlier.value.posture.place.size == 1)
  }

  claim shows_no_change(named_rows, side, before, now)
}

spec fn is_held_over(before: [Detail], now: [Detail]) -> Bool {
  now.size == before.size
    and every i, detail in now { detail.value == before[i].value and detail.origin == :held }
}

spec fn shows_sign(sheet: Sheet, moment: Int, sign: Sign, start: Int, end: Int) -> Bool {
  every side: Side {
    if sign.postures.of(role_of(side, sheet.dominant)) is some(posture) {
      shows_posture(sheet.rows, side, moment, posture, start, end)
    }
  }
}

// `lay_out` shows each sign that has no message. If the sign has time for its phases, that means
// that all of them appear.
pub proof fn all_phases_appear(sheet: Sheet, sign: Sign, side: Side, start: Int, end: Int) {
  require start < end, sign.has_time_for_phases(end - start)
  require every moment in start..end { shows_sign(sheet, moment, sign, start, end) }
  claim if sign.postures.of(role_of(side, sheet.dominant)) is some(posture) {
    shows_in_turn(sheet.rows, "{side} shape", posture.shape, start, end)
      and shows_in_turn(sheet.rows, "{side} place", posture.place, start, end)
  }

  if sign.postures.of(role_of(side, sheet.dominant)) is some(posture) {
    // The shape and the place are divided separately.
    phases_take_turns(sheet.rows, "{side} shape", posture.shape, start, end)
    phases_take_turns(sheet.rows, "{side} place", posture.place, start, end)
  }
}

// The row has each phase alone, for a millisecond or more, until the next one starts. The first
// starts with the sign, and the last ends with it.
spec fn shows_in_turn(
  named_rows: [Row],
  name: Str,
  details: [Detail],
  start: Int,
  end: Int,
) -> Bool {
  every k, phase in details {
    from = start + phases.start_of(k, details.size, end - start)
    to = start + phases.start_of(k + 1, details.size, end - start)
    from < to
      and (if k == 0 { from == start })
      and (if k == details.size - 1 { to == end })
      and every moment in from..to { shown(named_rows, name, moment) == [phase] }
  }
}

proof fn phases_take_turns(named_rows: [Row], name: Str, details: [Detail], start: Int, end: Int) {
  require details.size <= end - start
  require every moment in start..end {
    is_just(shown(named_rows, name, moment), phases.at(details, end - start, moment - start))
  }

  claim shows_in_turn(named_rows, name, details, start, end)
}

// An expression that covers one run of beats is listed just once, with that run's start and end.
spec fn lists_runs_once(beats: [Beat], times: [Int], expressions: [Interval<Cue>]) -> Bool {
  times.size == beats.size + 1 and every cue: Cue {
    every first in 0..beats.size {
      every last in first..beats.size {
        if covers_just(cue, beats, first, last) {
          lists_once(expressions, cue, times[first], times[last + 1])
        }
      }
    }
  }
}

spec fn covers_just(cue: Cue, beats: [Beat], first: Int, last: Int) -> Bool {
  every i, beat in beats { beat.faces.has(cue) == (first <= i <= last) }
}

proof fn runs_are_listed_once(beats: [Beat], times: [Int], expressions: [Interval<Cue>]) {
  require times.size == beats.size + 1, is_rising(times), are_whole(expressions)
  require every cue: Cue {
    every moment: Int {
      if has_at(expressions, cue, moment) { times[0] <= moment < times[beats.size] }
    }
  }

  require every cue: Cue {
    every i, beat in beats {
      every moment in times[i]..times[i + 1] {
        has_at(expressions, cue, moment) == beat.faces.has(cue)
      }
    }
  }

  claim lists_runs_once(beats, times, expressions)

  prove every cue: Cue {
    every first in 0..beats.size {
      every last in first..beats.size {
        if covers_just(cue, beats, first, last) {
          lists_once(expressions, cue, times[first], times[last + 1])
        }
      }
    }
  } by {
    tier.one_stretch_is_one_interval(expressions, cue, times[first], times[last + 1])
  }
}
