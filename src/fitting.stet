// Stretches or shrinks an example's beats in proportion, to the length that its /total= gives.
import ./lengths { Total }
import ./score { Beat, check_time_for_phases }
import ./source { Problem }

pub spec fn duration(beats: [Beat]) -> Int { beats.sum(beat => beat.length) }

// When the beat at this index starts, once they're fitted. That of `beats.size` is their end.
spec fn new_start(beats: [Beat], index: Int, total: Int) -> Int {
  if 0 <= index <= beats.size and duration(beats) > 0 {
    duration(beats[..index]) * total / duration(beats)
  } else {
    0
  }
}

spec fn new_length(beats: [Beat], index: Int, total: Int) -> Int {
  new_start(beats, index + 1, total) - new_start(beats, index, total)
}

spec fn can_last(beat: Beat, length: Int) -> Bool {
  length > 0
    and beat.signs.all(sign => sign.has_time_for_phases(length))
    and (beat.length_origin != :written or length == beat.length)
}

pub fn fit(beats: [Beat], total: Total) -> List<Beat> fails Problem {
  require not beats.is_empty()

  // Each beat starts in proportion, and the last ends at the total.
  claim if succeeds {
    result.size == beats.size
      and every i in 0..beats.size { duration(result[..i]) == new_start(beats, i, total.length) }
  }

  claim if succeeds { duration(result) == total.length }

  // Only the lengths change, and never one that was written. No phase is squeezed out.
  claim if succeeds {
    every i, beat in beats {
      result[i] == Beat { ..beat, length: result[i].length }
        and (if beat.length_origin == :written { result[i].length == beat.length })
    }
  }

  claim if succeeds { result.all(beat => beat.is_long_enough()) }

  // Nothing is refused for any other reason.
  claim succeeds == every i, beat in beats { can_last(beat, new_length(beats, i, total.length)) }

  // Until it's fitted, an example may last longer than an Int can say.
  whole = beats.sum(beat => i128(beat.length))

  var fitted = List<Beat>(), elapsed = i128(0), start = 0
  for index, beat in beats {
    invariant elapsed == duration(beats[..index]) and start == new_start(beats, index, total.length)
    invariant fitted.size == index and start == duration(fitted)
    invariant every i in 0..index { duration(fitted[..i]) == new_start(beats, i, total.length) }

    // Times are rounded, and not lengths, so that the errors don't add up.
    elapsed += beat.length
    end = Int(i128(total.length).mul_div(elapsed, whole, :floor) else panic("a beat takes time"))
    check_new_length(beat, end - start, total)
    fitted.push(Beat { ..beat, length: end - start })
    start = end
  }

  fitted
}

fn check_new_length(beat: Beat, length: Int, total: Total) {
  claim succeeds == can_last(beat, length)

  if length <= 0 { fail cannot_fit(total, "{name(beat)} would get no time") }

  // It would be marked as written, though nobody wrote it.
  if beat.length_origin == :written and length != beat.length {
    fail cannot_fit(total, "{name(beat)} would last {length} ms, but is written as {beat.length}")
  }

  for sign in beat.signs {
    check_time_for_phases(sign, length) catch too_short {
      fail cannot_fit(total, too_short.message)
    }
  }
}

fn name(beat: Beat) -> Text {
  if beat.signs.is_empty() { "a pause" } else { beat.signs.map(sign => sign.gloss).join(" & ") }
}

fn cannot_fit(total: Total, reason: Str) -> Problem {
  message = "can't fit this example to {total.length} ms: {reason}"
  Problem { position: total.position, message }
}
