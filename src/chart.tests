fn cell(start: Int, end: Int, value: Str) -> Cell {
  Cell { start, end, value: [Detail { value, origin: :written }] }
}

fn sample() -> Sheet {
  Sheet {
    label: "1",
    dominant: :left,
    times: [0, 100, 20000, 20001],
    rows: [
      Row {
        name: "gloss",
        cells: [cell(0, 100, "TÚ"), cell(100, 20000, "手"), cell(20000, 20001, "A")],
      },
      Row { name: "gap", cells: [cell(0, 100, "a"), cell(20000, 20001, "b")] },
      Row { name: "span", cells: [cell(100, 20001, "question")] },
      Row { name: "none", cells: [] },
    ],
  }
}

test "equal times are in the same column, however wide the characters are" {
  expected = """
    (1) left hand dominant
    ms     0   100 20000 20001
    gloss  |TÚ |手 |A    |
    gap    |a  |   |b    |
    span       |question |
    none
    """
  expect draw(sample(), 26) == "{expected}\n\n"
}

test "an example that's too wide goes on below" {
  expected = """
    (1) left hand dominant
    ms     0   100
    gloss  |TÚ |
    gap    |a  |
    span
    none

    ms     100       20000
    gloss  |手       |
    gap
    span   |question >
    none

    ms     20000     20001
    gloss  |A        |
    gap    |b        |
    span   >question |
    none
    """
  expect draw(sample(), each(1, 21)) == "{expected}\n\n"
  expect draw(sample(), 22).contains("\nms     100 20000 20001\n")
}

test "a cell that starts inside a beat gets a column, where the chart may wrap" {
  sheet = Sheet {
    ..sample(),
    times: [0, 6],
    rows: [
      Row { name: "gloss", cells: [cell(0, 6, "GO")] },
      Row { name: "shape", cells: [cell(0, 3, "O"), cell(3, 6, "5")] },
      Row { name: "place", cells: [cell(0, 2, "a"), cell(2, 4, "b"), cell(4, 6, "c")] },
    ],
  }

  expected = """
    (1) left hand dominant
    ms     0  2  3
    gloss  |GO -->
    shape  |O ---|
    place  |a |b >

    ms     3  4  6
    gloss  >GO --|
    shape  |5 ---|
    place  >b |c |
    """
  expect draw(sheet, 14) == "{expected}\n\n"
}
