fn spans(times: [Int], values: [Char?]) -> List<(Int, Int, Char)> {
  of(times, values).intervals.map(interval => (interval.start, interval.end, interval.value))
}

test "equal neighbors become one interval" {
  expect spans([0, 10, 30, 35], ['a', 'a', 'b']) == [(0, 30, 'a'), (30, 35, 'b')]
}

test "a gap keeps equal values apart" {
  expect spans([0, 10, 30, 35], ['a', none, 'a']) == [(0, 10, 'a'), (30, 35, 'a')]
}

test "a tier may be empty" {
  expect spans([0], []).is_empty()
  expect spans([0, 10], [none]).is_empty()
}

test "each item is separated out for as long as it goes on" {
  layered = of<List<Char>>([0, 1, 2, 3, 4, 5], [['b', 'a'], ['c', 'a'], ['a', 'b'], none, ['a']])
  expect separate(layered).map(span => (span.start, span.end, span.value))
    == [(0, 1, 'b'), (0, 3, 'a'), (1, 2, 'c'), (2, 3, 'b'), (4, 5, 'a')]
}
