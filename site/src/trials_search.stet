// Searching the table of trials. The table looks for each word in a row's fields, and this file
// adds the two things that it lacks: some more text to look in, and dates that are taken whole.
import text_search
import time { Date }
import ../../share/schedule { day_text }
import ./trial_rows { TrialRow }

// ## More text to look in

// What the table wouldn't find by itself: the flowering's words, the flag, and each date as this
// app writes it, whatever the browser's language.
pub fn text_of(row: TrialRow) -> Text {
  dates = dates_of(row).map(date => "{day_text(date.day_number())} {date}")
  "{row.flowering.text()} {row.flag?.label else ""} {dates.join(" ")}"
}

fn dates_of(row: TrialRow) -> List<Date> {
  if row.flowering.did_flower {
    [row.sowing, row.flowering.start, row.flowering.end, row.harvest]
  } else {
    [row.sowing, row.harvest]
  }
}

// ## Whole dates
// Word by word, "Jun 27" would find any row that has June and 2027. So the table is only given the
// rows that have each date in the search.

// `words` are the month and the day as they were typed.
pub data NamedDate { month: Int, day: Int, year: Int?, words: Text }

// The dates that are written as "Jun 10" or "Jun 10, 2027".
pub fn dates_in(search: Str) -> List<NamedDate> {
  words = words_of(search)
  var dates = List<NamedDate>()
  for at, word in words {
    month =
      time.month_names.find_where(name => name.first_bytes(3).lower_ascii() == word) else continue
    day = words.get(at + 1) else continue
    if day.size > 2 { continue }
    dates.push(NamedDate {
      month: month + 1,
      day: day.parse_digits(10) else continue,
      year: if words.get(at + 2) is some(year) and year.size == 4 {
        year.parse_digits(10)
      } else {
        none
      },
      words: "{word} {day}",
    })
  }

  dates
}

pub fn NamedDate.is_in_row(self, row: TrialRow) -> Bool {
  dates_of(row).any(date => @is_day(date))
    or @is_in_text("{row.name} {row.crop.name} {row.scientist}")
}

fn NamedDate.is_day(self, date: Date) -> Bool {
  date.month == @month and date.day == @day and (@year is none or @year == date.year)
}

// A name can have a date in it too, or only look as if it did.
fn NamedDate.is_in_text(self, text: Str) -> Bool { words_of(text).join(" ").contains(@words) }

fn words_of(text: Str) -> List<Text> {
  text_search.fold(text).replace(",", " ").words().list().map(word => Text(word))
}
