// Draws an example's rows one above another, so that equal times are in the same column. Columns
// are as wide as their text needs, and aren't to scale.
import unicode
import ./rows { Cell, Row, Sheet }
import ./score { Detail }

pub const legend = "Written: x   Inherited: (x) from the dictionary, (~x) mirrored, (=x) held\n"

fn marked(detail: Detail) -> Text {
  text = detail.alias.map(name => "{name}={detail.value}") else detail.value
  match detail.origin {
    :written => text
    :dictionary => "({text})"
    :mirrored => "(~{text})"
    :held => "(={text})"
  }
}

fn caption(cell: Cell) -> Text { cell.value.map(marked).join(" & ") }

// The stretches of time that are drawn side by side. `edges[i]` is the column at which `times[i]`
// is drawn.
data Block { times: [Int], edges: List<Int> }

// An example that's wider than `width` goes on in another block. It's only cut at a time on the
// ruler, so a stretch that's too wide by itself sticks out.
pub fn draw(sheet: Sheet, width: Int) -> Text {
  times = ruler_times(sheet)
  margin = (sheet.rows.map(row => row.name.size).max() else 0) + 2
  var text = "({sheet.label}) {sheet.dominant} hand dominant\n", first = 0
  while first < times.size - 1 {
    block = next_block(sheet.rows, times[first..], margin, width)
    text.add("{ruler(block)}\n")
    for row in sheet.rows { text.add("{row_line(row, block)}\n") }
    text.add("\n")
    first += block.times.size - 1
  }

  text
}

// The times of the beats, and any others at which a cell starts.
fn ruler_times(sheet: Sheet) -> List<Int> {
  var times = copy sheet.times
  for row in sheet.rows {
    // Most cells start with a beat, and it would be slow to sort those too.
    var beat = 0
    for cell in row.cells {
      while sheet.times[beat] < cell.start { beat += 1 }
      if sheet.times[beat] != cell.start { times.push(cell.start) }
    }
  }

  times.sort()
  times.dedup()
  times
}

// Takes as many stretches as fit from the start of `times`, and at least one.
fn next_block(all_rows: [Row], times: [Int], margin: Int, width: Int) -> Block {
  var edges: List<Int> = [margin], closing_edge = margin
  for next in 1..times.size {
    (start, end) = (times[next - 1], times[next])

    // A cell that goes on past this stretch only needs all its room here if the block ends here.
    var edge = edges[next - 1] + "{start} ".size
    var edge_if_last = edge
    for row in all_rows {
      for cell in cells_between(row, start, end) {
        opening = edges[times.partition_point(time => time < cell.start)]
        needed = opening + unicode.display_width("|{caption(cell)} ")
        edge_if_last = max(edge_if_last, needed)
        if cell.end == end { edge = max(edge, needed) }
      }
    }

    if next > 1 and edge_if_last + "{end}".size > width { break }
    edges.push(edge)
    closing_edge = edge_if_last
  }

  edges[edges.size - 1] = closing_edge
  Block { times: times[..edges.size], edges }
}

fn cells_between(row: Row, start: Int, end: Int) -> [Cell] {
  first = row.cells.partition_point(cell => cell.end <= start)
  row.cells[first..row.cells.partition_point(cell => cell.start < end)]
}

fn ruler(block: Block) -> Text {
  var line = "ms"
  for i, time in block.times { line.add(" ".repeat(block.edges[i] - line.size) + "{time}") }
  line
}

// Dashes lead to the end of a cell that lasts for several stretches, and a > stands in for the bar
// of one that goes on in another block.
fn row_line(row: Row, block: Block) -> Text {
  (start, end) = (block.times[0], block.times[block.times.size - 1])
  var line = row.name, column = row.name.size
  for cell in cells_between(row, start, end) {
    from = block.times.partition_point(time => time < cell.start)
    to = block.times.partition_point(time => time < min(cell.end, end))

    // A cell that starts where the last one ended shares its bar.
    if column <= block.edges[from] {
      line.add(" ".repeat(block.edges[from] - column))
      line.add(if cell.start < start { ">" } else { "|" })
    }

    is_long = to - from > 1 or cell.start < start or cell.end > end
    room = block.edges[to] - block.edges[from] - 1
    line.add(unicode.pad_end("{caption(cell)} ", room, if is_long { '-' } else { ' ' }))
    line.add(if cell.end > end { ">" } else { "|" })
    column = block.edges[to] + 1
  }

  line
}
