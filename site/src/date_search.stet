// Dates in a search. The table looks for each word by itself, so it would take "Jun 27" for any row
// that has June and 2027.
import text_search
import time { Date }

// `words` are the month and the day as they were typed.
pub data NamedDate { month: Int, day: Int, year: Int?, words: Text }

// The dates that are written as "Jun 10" or "Jun 10, 2027".
pub fn dates_in(search: Str) -> List<NamedDate> {
  words = words_of(search)
  var dates = List<NamedDate>()
  for at, word in words {
    month =
      time.month_names.find_where(name => name.first_bytes(3).lower_ascii() == word) else continue
    day = words.get(at + 1) else continue
    if day.size > 2 { continue }
    dates.push(NamedDate {
      month: month + 1,
      day: day.parse_digits(10) else continue,
      year: if words.get(at + 2) is some(year) and year.size == 4 {
        year.parse_digits(10)
      } else {
        none
      },
      words: "{word} {day}",
    })
  }

  dates
}

pub fn NamedDate.is_day(self, date: Date) -> Bool {
  date.month == @month and date.day == @day and (@year is none or @year == date.year)
}

// A name can have a date in it too, or only look as if it did.
pub fn NamedDate.is_in(self, text: Str) -> Bool { words_of(text).join(" ").contains(@words) }

fn words_of(text: Str) -> List<Text> {
  text_search.fold(text).replace(",", " ").words().list().map(word => Text(word))
}
