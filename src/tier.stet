// A tier is the timeline of one part of the body. Times are milliseconds from an example's start.

// An interval includes its start, but not its end.
pub data Interval<T> { start: Int, end: Int, value: T }

pub type Tier<T: Equal + Copy> { pub readonly intervals: List<Interval<T>> }
  claim every interval in @intervals { interval.start < interval.end }

  // The intervals are in order, and no two of them overlap.
  claim every later in 0..@intervals.size {
    every earlier in 0..later { @intervals[earlier].end <= @intervals[later].start }
  }

// No tier has two values at one moment, so no hand has two shapes.
pub proof fn one_value_at_a_time<T: Equal + Copy>(tier: Tier<T>, moment: Int) {
  claim every i, a in tier.intervals {
    every j, b in tier.intervals {
      if a.start <= moment < a.end and b.start <= moment < b.end { i == j }
    }
  }
}

// What the tier has at this moment.
pub spec fn Tier.at(self, moment: Int) -> T? { @interval_at(moment)?.value }

pub spec fn Tier.interval_at(self, moment: Int) -> Interval<T>? {
  @intervals.first_where(interval => interval.start <= moment < interval.end)
}

pub spec fn is_rising(times: [Int]) -> Bool {
  every later in 0..times.size {
    every earlier in 0..later { times[earlier] < times[later] }
  }
}

// Lays `values[i]` over the time from `times[i]` to `times[i + 1]`. A none leaves a gap, and equal
// neighbors become one interval.
pub fn of<T: Equal + Copy>(times: [Int], take values: List<T?>) -> Tier<T> {
  require times.size == values.size + 1
  proved require is_rising(times)

  // At each moment, the tier has just what was given for it.
  claim every i in 0..values.size {
    every moment in times[i]..times[i + 1] { result.at(moment) == values[i] }
  }

  // It has nothing before the first time, or from the last one on.
  claim result.intervals.all(
    interval => times[0] <= interval.start and interval.end <= times[values.size]
  )

  // A value that goes on isn't cut in two.
  claim every i in 1..result.intervals.size {
    result.intervals[i - 1].end < result.intervals[i].start
      or result.intervals[i - 1].value != result.intervals[i].value
  }

  // A value that differs from its neighbors has an interval to itself.
  claim every i in 0..values.size {
    every moment in times[i]..times[i + 1] {
      if result.interval_at(moment) is some(interval) {
        (interval.start == times[i] or (i > 0 and values[i - 1] == values[i]))
          and (interval.end == times[i + 1] or (i + 1 < values.size and values[i + 1] == values[i]))
      }
    }
  }

  // Every interval starts and ends at one of the times.
  claim result.intervals.all(interval => times.has(interval.start) and times.has(interval.end))

  var intervals = List<Interval<T>>()
  for index, given in take values {
    value = take given else continue
    if edit intervals.last() is some(last) and last.end == times[index] and last.value == value {
      last.end = times[index + 1]
    } else {
      intervals.push(Interval { start: times[index], end: times[index + 1], value })
    }
  }

  Tier { intervals }
}

// One of the intervals has this item at this moment.
pub spec fn has_at<T: Equal + Copy>(spans: [Interval<T>], item: T, moment: Int) -> Bool {
  spans.any(span => span.value == item and span.start <= moment < span.end)
}

// The intervals are in order of their start, none is empty, and no two of one item overlap or
// touch.
pub spec fn are_whole<T: Equal + Copy>(spans: [Interval<T>]) -> Bool {
  spans.all(span => span.start < span.end) and every later in 0..spans.size {
    every earlier in 0..later {
      spans[earlier].start <= spans[later].start
        and (spans[earlier].value != spans[later].value or spans[earlier].end < spans[later].start)
    }
  }
}

// Takes apart a tier that has several items at a time. Each item gets one interval for as long as
// it goes on, whatever comes and goes beside it. Those that start together keep their order.
pub fn separate<T: Key + Copy>(tier: Tier<List<T>>) -> List<Interval<T>> {
  claim are_whole(result)
  claim every item: T {
    every moment: Int {
      has_at(result, item, moment) == (tier.at(moment) else []).has(item)
    }
  }

  var spans = List<Interval<T>>(), latest = Map<T, Int>()
  for i, interval in tier.intervals {
    invariant are_whole(spans) and finds_latest(latest, spans)
    invariant every other: T {
      every moment: Int {
        has_at(spans, other, moment)
          == (i > 0 and moment < tier.intervals[i - 1].end and (tier.at(moment) else []).has(other))
      }
    }

    for j, item in interval.value {
      invariant are_whole(spans) and finds_latest(latest, spans)
      invariant spans.all(span => span.start <= interval.start and span.end <= interval.end)
      invariant every other: T {
        every moment: Int {
          has_at(spans, other, moment)
            == if moment < interval.start {
              (tier.at(moment) else []).has(other)
            } else {
              moment < interval.end and interval.value[..j].has(other)
            }
        }
      }

      if latest.get(item) is some(index) and spans[index].end >= interval.start {
        spans[index].end = interval.end
      } else {
        latest[item] = spans.size
        spans.push(Interval { start: interval.start, end: interval.end, value: item })
      }
    }
  }

  spans
}

// The map has the index of each item's last interval.
spec fn finds_latest<T: Key + Copy>(latest: Map<T, Int>, spans: [Interval<T>]) -> Bool {
  (every item, index in latest { 0 <= index < spans.size and spans[index].value == item })
    and every i, span in spans { latest.get(span.value) is some(index) and i <= index }
}

// The item has exactly one interval, which has this start and this end.
pub spec fn lists_once<T: Equal + Copy>(
  spans: [Interval<T>],
  item: T,
  start: Int,
  end: Int,
) -> Bool {
  any i, span in spans {
    span.start == start
      and span.end == end
      and every j, other in spans { (other.value == item) == (j == i) }
  }
}

// An item that's there for one stretch of time has one interval.
pub proof fn one_stretch_is_one_interval<T: Equal + Copy>(
  spans: [Interval<T>],
  item: T,
  start: Int,
  end: Int,
) {
  require are_whole(spans), start < end
  require every moment: Int { has_at(spans, item, moment) == (start <= moment < end) }
  claim lists_once(spans, item, start, end)

  prove has_at(spans, item, start)
  prove every span in spans {
    has_at(spans, span.value, span.start) and has_at(spans, span.value, span.end - 1)
  }

  prove every span in spans {
    not has_at(spans, span.value, span.start - 1) and not has_at(spans, span.value, span.end)
  }
}
