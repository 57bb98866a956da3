// Gives an example's beats their final lengths, which are the ones that were read unless it has a
// /total=. Phases divide the final length, so this is also where they're checked for time.
import ./lengths { Length, Total }
import ./score { Beat, Posture, Reading, Sign }
import ./source { Mistakes, Problem }

// For an example with no total. A sign that's too short is a mistake in its step, like any other.
pub fn keep_lengths(take readings: List<Reading>) -> List<Beat> fails Mistakes {
  claim if succeeds { are_beats_of(old readings, result) }
  claim if succeeds { result.all(beat => beat.is_long_enough()) }

  for index, edit reading in readings {
    invariant every checked in readings[..index] {
      if checked is :understood(beat) { beat.is_long_enough() }
    }

    // A step gets one message, and a sign that's too short comes before a wrong expression.
    shortage = match reading {
      :understood(beat) => first_too_short(beat.signs, beat.length)
      :wrong_face(step) => first_too_short(step.signs, step.length)
      :mistaken(_) => none
    }

    if shortage is some(problem) { reading = :mistaken(problem) }
  }

  all_beats(readings)
}

// For an example with a total. Fitting needs every length, so any other mistake comes first.
pub fn fit_to_total(take readings: List<Reading>, total: Total) -> List<Beat> fails Mistakes {
  claim if succeeds {
    result.size == (old readings).size and (old readings).all(reading => reading is :understood(_))
  }

  claim if succeeds { result.all(beat => beat.is_long_enough()) }
  claim if succeeds { duration(result) == total.length }

  beats = all_beats(readings)
  fit(beats, total) catch problem { fail Mistakes { problems: [problem] } }
}

spec fn are_beats_of(readings: [Reading], beats: [Beat]) -> Bool {
  beats.size == readings.size
    and every i, reading in readings { reading is :understood(beat) and beat == beats[i] }
}

// Fails unless every step was understood. A mistake in a span's name is reported once, however many
// steps the span covers.
fn all_beats(take readings: List<Reading>) -> List<Beat> fails Mistakes {
  claim if succeeds { are_beats_of(old readings, result) }

  var beats = List<Beat>(), problems = Set<Problem>()
  beats.reserve(readings.size)
  for reading in take readings {
    match take reading {
      :understood(beat) => beats.push(beat)
      :wrong_face(step) => problems.add(step.problem)
      :mistaken(problem) => problems.add(problem)
    }
  }

  if not problems.is_empty() { fail Mistakes { problems: problems.keys() } }
  beats
}

// Each phase needs a millisecond of its own.
fn first_too_short(signs: [Sign], length: Length) -> Problem? {
  claim (result is none) == signs.all(sign => sign.has_time_for_phases(length))

  for sign in signs {
    count = max(most_phases(sign.postures.dominant), most_phases(sign.postures.non_dominant))
    if count > length {
      message = "{length} ms is too short for the {count} phases of {sign.gloss}"
      return Problem { position: sign.position, message }
    }
  }

  none
}

fn most_phases(hand: read Posture?) -> Int {
  posture = hand else return 0
  max(posture.shape.size, posture.place.size)
}

pub spec fn duration(beats: [Beat]) -> Int { beats.sum(beat => beat.length) }

// When the beat at this index starts, once they're fitted. That of `beats.size` is their end.
spec fn new_start(beats: [Beat], index: Int, total: Int) -> Int {
  if 0 <= index <= beats.size and duration(beats) > 0 {
    duration(beats[..index]) * total / duration(beats)
  } else {
    0
  }
}

spec fn new_length(beats: [Beat], index: Int, total: Int) -> Int {
  new_start(beats, index + 1, total) - new_start(beats, index, total)
}

spec fn can_last(beat: Beat, length: Int) -> Bool {
  length > 0
    and beat.signs.all(sign => sign.has_time_for_phases(length))
    and (beat.length_origin != :written or length == beat.length)
}

// Stretches or shrinks the beats in proportion.
fn fit(beats: [Beat], total: Total) -> List<Beat> fails Problem {
  require not beats.is_empty()

  // Each beat starts in proportion, and the last ends at the total.
  claim if succeeds {
    result.size == beats.size
      and every i in 0..beats.size { duration(result[..i]) == new_start(beats, i, total.length) }
  }

  claim if succeeds { duration(result) == total.length }

  // Only the lengths change, and never one that was written. No phase is squeezed out.
  claim if succeeds {
    every i, beat in beats {
      result[i] == Beat { ..beat, length: result[i].length }
        and (if beat.length_origin == :written { result[i].length == beat.length })
    }
  }

  claim if succeeds { result.all(beat => beat.is_long_enough()) }

  // Nothing is refused for any other reason.
  claim succeeds == every i, beat in beats { can_last(beat, new_length(beats, i, total.length)) }

  // Until it's fitted, an example may last longer than an Int can say.
  whole = beats.sum(beat => i128(beat.length))

  var fitted = List<Beat>(), elapsed = i128(0), start = 0
  for index, beat in beats {
    invariant elapsed == duration(beats[..index]) and start == new_start(beats, index, total.length)
    invariant fitted.size == index and start == duration(fitted)
    invariant every i in 0..index { duration(fitted[..i]) == new_start(beats, i, total.length) }

    // Times are rounded, and not lengths, so that the errors don't add up.
    elapsed += beat.length
    end = Int(i128(total.length).mul_div(elapsed, whole, :floor) else panic("a beat takes time"))
    check_new_length(beat, end - start, total)
    fitted.push(Beat { ..beat, length: end - start })
    start = end
  }

  fitted
}

fn check_new_length(beat: Beat, length: Int, total: Total) {
  claim succeeds == can_last(beat, length)

  if length <= 0 { fail cannot_fit(total, "{name(beat)} would get no time") }

  // It would be marked as written, though nobody wrote it.
  if beat.length_origin == :written and length != beat.length {
    fail cannot_fit(total, "{name(beat)} would last {length} ms, but is written as {beat.length}")
  }

  if first_too_short(beat.signs, length) is some(problem) {
    fail cannot_fit(total, problem.message)
  }
}

fn name(beat: Beat) -> Text {
  if beat.signs.is_empty() { "a pause" } else { beat.signs.map(sign => sign.gloss).join(" & ") }
}

fn cannot_fit(total: Total, reason: Str) -> Problem {
  message = "can't fit this example to {total.length} ms: {reason}"
  Problem { position: total.position, message }
}
