// Writes intervals as CSV, with a line for each detail.
import csv
import ./rows { Sheet }

pub const header = "example,dominant,tier,start_ms,end_ms,value,origin,named\n"

pub fn lines(sheet: Sheet) -> Text {
  var writer = csv.Writer.for_programs(',', line_ending: :lf)
  for row in sheet.rows {
    for cell in row.cells {
      for detail in cell.value {
        writer.write_row([
          sheet.label,
          sheet.dominant.name,
          row.name,
          "{cell.start}",
          "{cell.end}",
          detail.value,
          detail.origin.name,
          detail.alias else "",
        ])
      }
    }
  }

  writer.take_text()
}
