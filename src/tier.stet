// A tier is the timeline of one part of the body. Times are milliseconds from an example's start.

// An interval includes its start, but not its end.
pub data Interval<T> { start: Int, end: Int, value: T }

pub type Tier<T: Equal + Copy> { pub readonly intervals: List<Interval<T>> }
  claim every interval in @intervals { interval.start < interval.end }

  // The intervals are in order, and no two of them overlap.
  claim every later in 0..@intervals.size {
    every earlier in 0..later { @intervals[earlier].end <= @intervals[later].start }
  }

// No tier has two values at one moment, so no hand has two shapes.
pub proof fn one_value_at_a_time<T: Equal + Copy>(tier: Tier<T>, moment: Int) {
  claim every i, a in tier.intervals {
    every j, b in tier.intervals {
      if a.start <= moment < a.end and b.start <= moment < b.end { i == j }
    }
  }
}

// What the tier has at this moment.
pub spec fn Tier.at(self, moment: Int) -> T? {
  @intervals.first_where(interval => interval.start <= moment < interval.end)?.value
}

pub spec fn is_rising(times: [Int]) -> Bool {
  every later in 0..times.size {
    every earlier in 0..later { times[earlier] < times[later] }
  }
}

// Lays `values[i]` over the time from `times[i]` to `times[i + 1]`. A none leaves a gap, and equal
// neighbors become one interval.
pub fn of<T: Equal + Copy>(times: [Int], values: [T?]) -> Tier<T> {
  require times.size == values.size + 1
  proved require is_rising(times)

  // At each moment, the tier has just what was given for it.
  claim every i in 0..values.size {
    every moment in times[i]..times[i + 1] { result.at(moment) == values[i] }
  }

  // It has nothing before the first time, or from the last one on.
  claim result.intervals.all(
    interval => times[0] <= interval.start and interval.end <= times[values.size]
  )

  // A value that goes on isn't cut in two.
  claim every i in 1..result.intervals.size {
    result.intervals[i - 1].end < result.intervals[i].start
      or result.intervals[i - 1].value != result.intervals[i].value
  }

  // Every interval starts and ends at one of the times.
  claim result.intervals.all(interval => times.has(interval.start) and times.has(interval.end))

  var intervals = List<Interval<T>>()
  for index, given in values {
    value = given else continue
    if edit intervals.last() is some(last) and last.end == times[index] and last.value == value {
      last.end = times[index + 1]
    } else {
      intervals.push(Interval { start: times[index], end: times[index + 1], value })
    }
  }

  Tier { intervals }
}

// Takes apart a tier that has several items at a time. Each item gets one interval for as long as
// it goes on, whatever comes and goes beside it. Those that start together keep their order.
pub fn separate<T: Key + Copy>(tier: Tier<List<T>>) -> List<Interval<T>> {
  var spans = List<Interval<T>>(), latest = Map<T, Int>()
  for interval in tier.intervals {
    for item in interval.value {
      if latest.get(item) is some(index) and spans[index].end >= interval.start {
        spans[index].end = interval.end
      } else {
        latest[item] = spans.size
        spans.push(Interval { start: interval.start, end: interval.end, value: item })
      }
    }
  }

  spans
}
