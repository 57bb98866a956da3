// Stretches or shrinks an example's beats in proportion, to the length that its /total= gives.
import ./dictionary { Length }
import ./score { Beat, check_length }
import ./source { Position, Problem }

// How long an example has to last, and where that was written.
pub data Total { length: Length, position: Position }

pub fn fit(beats: [Beat], total: Total) -> List<Beat> fails Problem {
  // Until it's fitted, an example may last longer than an Int can say.
  whole = beats.sum(beat => i128(beat.length))

  var fitted = List<Beat>(), elapsed = i128(0), start = 0
  for beat in beats {
    // Times are rounded, and not lengths, so that the errors don't add up.
    elapsed += beat.length
    end = Int(i128(total.length).mul_div(elapsed, whole, :floor) else panic("a beat takes time"))
    check_new_length(beat, end - start, total)
    fitted.push(Beat { ..beat, length: end - start })
    start = end
  }

  fitted
}

fn check_new_length(beat: Beat, length: Int, total: Total) {
  if length <= 0 { fail total.problem("{name(beat)} would get no time") }

  // It would be marked as written, though nobody wrote it.
  if beat.length_origin == :written and length != beat.length {
    fail total.problem("{name(beat)} would last {length} ms, but is written as {beat.length}")
  }

  for sign in beat.signs {
    check_length(sign, length) catch too_short { fail total.problem(too_short.message) }
  }
}

fn name(beat: Beat) -> Text {
  if beat.signs.is_empty() { "a pause" } else { beat.signs.map(sign => sign.gloss).join(" & ") }
}

fn Total.problem(self, reason: Str) -> Problem {
  Problem { position: @position, message: "can't fit this example to {@length} ms: {reason}" }
}
