import csv

test "the file begins with a byte order mark, and each row ends in CR LF" {
  expect file_text([["a", ""], ["", "ß"]]).bytes
    == [0xef, 0xbb, 0xbf, 'a', ',', '\r', '\n', ',', 0xc3, 0x9f, '\r', '\n']
}

test "a cell is quoted or marked only if it has to be" {
  for (cell, written) in [
    ("A1, A2", `"A1, A2"`),
    (`so "late"`, `"so ""late"""`),
    ("two\nlines", "\"two\nlines\""),
    ("two\r\nlines", "\"two\r\nlines\""),
    ("=1+1", "'=1+1"),
    ("+49 30 123", "'+49 30 123"),
    ("-5", "'-5"),
    ("@SUM(A1)", "'@SUM(A1)"),
    ("\t=1", "'\t=1"),
    ("\r=1", "\"'\r=1\""),
    ("- sow\n- weed", "\"'- sow\n- weed\""),
    ("ann@example.com; N+P = 3", "ann@example.com; N+P = 3"),
    ("'90s lines", "'90s lines"),
    (" 007 ", " 007 "),
  ] {
    expect file_text([["x", cell, "y"]]) == "\u{feff}x,{written},y\r\n"
  }
}

const awkward: List<Text> = [
  "=",
  "+",
  "-",
  "@",
  "\t",
  "\r",
  "\n",
  ",",
  "\"",
  "'",
  ";",
  " ",
  "1",
  "ö",
  "\u{feff}",
]

fn awkward_text(picks: [u8]) -> Text { picks.map(pick => awkward[pick % awkward.size]).join("") }

test "whatever the cells hold, each is read back in its place, and none as a formula" (
  picks: List<(List<u8>, List<u8>)>,
) {
  rows: List<List<Text>> = picks.map(((a, b)) => [awkward_text(a), awkward_text(b)])
  read_back = csv.rows(file_text(rows), ',')
  expect read_back.size == rows.size
  for at, row in rows {
    expect read_back[at] == row.map(cell => if awkward[..6].any(it => cell.starts_with(it)) {
      "'{cell}"
    } else {
      cell
    })
  }
}
