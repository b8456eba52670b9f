// Reads a day of 2027 such as "03-04", or any other as "2028-03-04".
pub fn day(text: Str) -> Day {
  full = if text.size == 5 { "2027-{text}" } else { "{text}" }
  (time.Date.parse(full) else panic("not a date")).day_number()
}

// Reads four days that have spaces between them.
pub fn dates(text: Str) -> Schedule {
  days = text.split(' ').list().map(word => day(word))
  Schedule { sowing: days[0], flowering_start: days[1], flowering_end: days[2], harvest: days[3] }
}

expect day_text(day("03-04")) == "Mar 4, 2027"
expect day_text(day("2028-12-31")) == "Dec 31, 2028"

test "a late sowing moves every date, over the ends of months and a leap day" {
  expect dates("12-20 2028-02-20 2028-02-28 2028-04-30").sown_on(day("2028-01-01"))
    == dates("2028-01-01 2028-03-03 2028-03-11 2028-05-12")
}

test "dates aren't moved off the end of the calendar" {
  expect dates("03-01 05-01 05-10 08-01").sown_on(day("9999-12-01")) is none
}
