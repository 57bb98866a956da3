// A tier is the timeline of one part of the body. Times are milliseconds from an example's start.

// An interval includes its start, but not its end.
pub data Interval<T> { start: Int, end: Int, value: T }

pub type Tier<T: Equal + Copy> { pub readonly intervals: List<Interval<T>> }
  claim every interval in @intervals { interval.start < interval.end }

  // The intervals are in order, and no two of them overlap.
  claim every later in 0..@intervals.size {
    every earlier in 0..later { @intervals[earlier].end <= @intervals[later].start }
  }

pub spec fn is_rising(times: [Int]) -> Bool {
  every later in 0..times.size {
    every earlier in 0..later { times[earlier] < times[later] }
  }
}

// Lays `values[i]` over the time from `times[i]` to `times[i + 1]`. A none leaves a gap, and equal
// neighbors become one interval.
pub fn of<T: Equal + Copy>(times: [Int], values: [T?]) -> Tier<T> {
  require times.size == values.size + 1
  proved require is_rising(times)

  // An interval holds what was given for each stretch of time that it touches, and covers all of
  // it.
  claim every interval in result.intervals {
    every i in 0..values.size {
      if interval.start < times[i + 1] and times[i] < interval.end {
        values[i] == interval.value and interval.start <= times[i] and times[i + 1] <= interval.end
      }
    }
  }

  // Every interval starts and ends at one of the times.
  claim result.intervals.all(interval => times.has(interval.start) and times.has(interval.end))

  // No value is lost.
  claim every i in 0..values.size {
    if values[i] is not none {
      any interval in result.intervals { interval.start <= times[i] < interval.end }
    }
  }

  var intervals = List<Interval<T>>()
  for index, given in values {
    invariant every interval in intervals { interval.start < interval.end <= times[index] }
    invariant every later in 0..intervals.size {
      every earlier in 0..later { intervals[earlier].end <= intervals[later].start }
    }

    invariant every interval in intervals {
      every i in 0..values.size {
        if interval.start < times[i + 1] and times[i] < interval.end {
          values[i] == interval.value
            and interval.start <= times[i]
            and times[i + 1] <= interval.end
        }
      }
    }

    invariant every i in 0..index {
      if values[i] is not none {
        any interval in intervals { interval.start <= times[i] < interval.end }
      }
    }

    value = given else continue
    if edit intervals.last() is some(last) and last.end == times[index] and last.value == value {
      last.end = times[index + 1]
    } else {
      intervals.push(Interval { start: times[index], end: times[index + 1], value })
    }
  }

  Tier { intervals }
}
