// Writes rows of text as a CSV file for a spreadsheet.
import csv
import system { no_limit }

// Without this, Excel doesn't read the file as UTF-8.
const byte_order_mark = "\u{feff}"

// csv.Writer.for_people has other rules than NOTES.md. It leaves -5 unmarked, marks the later lines
// of a cell, and quotes cells that don't need it.
pub fn file_text(rows: [List<Text>]) -> Text {
  require every row in rows { row.size > 0 }
  claim holds(result, rows)

  plain = rows.map(row => row.map(cell => as_plain_text(cell)))
  var out = csv.Writer.for_programs(',')
  for at, row in plain {
    invariant not out.escapes_formulas() and out.separator_byte() == ',' and out.is_between_rows()
    invariant csv.is_written_table(out.pending_text(), plain[..at], ',', false)

    spec before = out
    out.write_row(row)
    proof csv.written_table_grows(out.pending_text(), before.pending_text(), plain, at, before)
  }

  text = out.take_text()
  proof csv.written_table_reads_back(text, plain, ',', false)
  byte_order_mark + text
}

// An apostrophe keeps a spreadsheet from running a cell as a formula.
fn as_plain_text(cell: Str) -> Text {
  claim is_read_as(result, cell)

  if cell.bytes.first() is some('=' | '+' | '-' | '@' | '\t' | '\r') { "'{cell}" } else { cell }
}

// Whether a reader of CSV finds just these rows after the mark, with each cell in its place.
pub spec fn holds(file: [u8], rows: [List<Text>]) -> Bool {
  if not file.starts_with("\u{feff}") or not csv.is_table(file[3..], ',', no_limit) { return false }
  found = csv.table_of(file[3..], ',')
  found.size == rows.size and every i in 0..rows.size {
    found[i].size == rows[i].size
      and every j in 0..rows[i].size { is_read_as(found[i][j], rows[i][j]) }
  }
}

// What's `found` can't run, and is the whole cell, with an apostrophe only if that could have run.
spec fn is_read_as(found: [u8], cell: [u8]) -> Bool {
  not could_run(found) and found == if could_run(cell) { "'".bytes + cell } else { cell }
}

spec fn could_run(cell: [u8]) -> Bool { cell.size > 0 and "=+-@\t\r".bytes.has(cell[0]) }
