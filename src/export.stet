// Writes intervals as CSV, with a line for each detail.
import csv
import ./rows { Row, Sheet }
import ./score { Detail }
import ./tier { Interval }

pub const header = "example,dominant,tier,start_ms,end_ms,value,origin,named\n"

pub fn lines(sheet: Sheet) -> Text {
  var writer = csv.Writer.for_programs(',', line_ending: :lf)
  for row in sheet.rows {
    match row.listing {
      :by_cell => for cell in row.cells {
        for detail in cell.value { write_line(edit writer, sheet, row, cell, detail) }
      }
      :whole(spans) => for span in spans {
        write_line(edit writer, sheet, row, span, span.value.detail)
      }
    }
  }

  writer.take_text()
}

fn write_line<T>(
  edit writer: csv.Writer,
  sheet: Sheet,
  row: Row,
  interval: Interval<T>,
  detail: Detail,
) {
  writer.write_row([
    sheet.label,
    sheet.dominant.name,
    row.name,
    "{interval.start}",
    "{interval.end}",
    detail.value,
    detail.origin.name,
    detail.alias else "",
  ])
}
