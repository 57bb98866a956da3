fn cell(start: Int, end: Int, value: Str) -> Cell {
  Cell { start, end, value: [Detail { value, origin: :written }] }
}

fn sample() -> Sheet {
  Sheet {
    label: "1",
    dominant: :left,
    times: [0, 100, 20000, 20001],
    rows: [
      Row {
        name: "gloss",
        cells: [cell(0, 100, "TÚ"), cell(100, 20000, "手"), cell(20000, 20001, "A")],
      },
      Row { name: "gap", cells: [cell(0, 100, "a"), cell(20000, 20001, "b")] },
      Row { name: "span", cells: [cell(100, 20001, "question")] },
      Row { name: "none", cells: [] },
    ],
    expressions: [],
  }
}

test "equal times are in the same column, however wide the characters are" {
  expected = """
    (1) left hand dominant
    ms     0   100 20000 20001
    gloss  |TÚ |手 |A    |
    gap    |a  |   |b    |
    span       |question |
    none
    """
  expect draw(sample(), 26) == "{expected}\n\n"
}

test "an example that's too wide goes on below" {
  expected = """
    (1) left hand dominant
    ms     0   100
    gloss  |TÚ |
    gap    |a  |
    span
    none

    ms     100       20000
    gloss  |手       |
    gap
    span   |question >
    none

    ms     20000     20001
    gloss  |A        |
    gap    |b        |
    span   >question |
    none
    """
  expect draw(sample(), each(1, 21)) == "{expected}\n\n"
  expect draw(sample(), 22).contains("\nms     100 20000 20001\n")
}
