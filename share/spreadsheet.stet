// Writes rows of text as a CSV file for a spreadsheet.
import csv

// Without this, Excel doesn't read the file as UTF-8.
const byte_order_mark = "\u{feff}"

// csv.Writer.for_people has other rules than NOTES.md. It leaves -5 unmarked, marks the later lines
// of a cell, and quotes cells that don't need it.
pub fn file_text(rows: [List<Text>]) -> Text {
  var out = csv.Writer.for_programs(',')
  for row in rows { out.write_row(row.map(cell => as_plain_text(cell))) }
  byte_order_mark + out.take_text()
}

// An apostrophe keeps a spreadsheet from running a cell as a formula.
fn as_plain_text(cell: Str) -> Text {
  if cell.bytes.first() is some('=' | '+' | '-' | '@' | '\t' | '\r') { "'{cell}" } else { cell }
}
