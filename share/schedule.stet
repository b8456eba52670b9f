// Days, and the four dates of a trial.
import json { Json }
import time

// A calendar day at the farm, counted from 1970, so that dates can be added and subtracted.
pub type Day = time.DayNumber

// Ten years. A date that's farther from today is taken for a slip, which would tie up its plots.
pub const farthest_days = 3_653

pub fn date_of(day: Day) -> time.Date { time.Date.from_day_number(day) }

// Such as "Mar 4, 2027".
pub fn day_text(day: Day) -> Text { "{short_day_text(day)}, {date_of(day).year}" }

// Such as "Mar 4".
pub fn short_day_text(day: Day) -> Text { "{month_text(day)} {date_of(day).day}" }

pub fn month_text(day: Day) -> Text { time.month_names[date_of(day).month - 1].first_bytes(3) }

// A run of days that includes both of its ends. It's empty if `last` is before `first`.
pub data Span { first: Int, last: Int }

pub Span is Json

pub fn Span.is_empty(self) -> Bool { @last < @first }

pub fn Span.has(self, day: Int) -> Bool { @first <= day <= @last }

pub fn Span.shared_with(self, other: Span) -> Span {
  Span { first: max(@first, other.first), last: min(@last, other.last) }
}

pub fn Span.overlaps(self, other: Span) -> Bool {
  claim result == any day: Int { @has(day) and other.has(day) }

  shared = @shared_with(other)
  shared.has(shared.first)
}

pub fn Span.covers(self, other: Span) -> Bool {
  claim result == every day: Int {
    if other.has(day) { @has(day) }
  }

  other.is_empty() or (@has(other.first) and @has(other.last))
}

// Such as "Jun 10 to Jun 24, 2027", for a span that's on the calendar.
pub fn span_text(span: Span) -> Text {
  is_one_year = date_of(span.first).year == date_of(span.last).year
  first = if is_one_year { short_day_text(span.first) } else { day_text(span.first) }
  "{first} to {day_text(span.last)}"
}

pub data Schedule { sowing: Day, flowering_start: Day, flowering_end: Day, harvest: Day }
  where sowing <= flowering_start <= flowering_end <= harvest

pub Schedule is Json

// Moves every date by as much as it takes to sow on `day`. Returns none if that runs off the end of
// the calendar.
pub fn Schedule.sown_on(self, day: Day) -> Schedule? {
  claim (result is none) == (Day.of(day + @harvest - @sowing) is none)
  claim if result is some(moved) {
    moved.sowing == day
      and moved.flowering_start - day == @flowering_start - @sowing
      and moved.flowering_end - day == @flowering_end - @sowing
      and moved.harvest - day == @harvest - @sowing
  }

  shift = day - @sowing
  harvest = try Day.of(@harvest + shift)
  Schedule {
    sowing: day,
    flowering_start: @flowering_start + shift,
    flowering_end: @flowering_end + shift,
    harvest,
  }
}
