// The dates of working days, which are Monday to Friday, with no holidays.
import time { Date }

pub const first_year = 2000
pub const last_year = 2099

// A date that a project can hold, as its start date or as a task's booking.
pub type ProjectDate = Date where first_year <= it.year <= last_year

// Reads a date such as "2027-01-09".
pub fn parse_date(text: Str) -> ProjectDate? { ProjectDate.of(try Date.parse(text)) }

// Day 1 is the first weekday on or after the start.
pub fn date_of(start: ProjectDate, day: Int) -> Date {
  require 1 <= day <= 1_000_000

  claim result.weekday() <= 5 and result.day_number() >= start.day_number()

  // A start on a weekend comes after all five working days of its week.
  since_monday = min(start.weekday() - 1, 5) + day - 1
  offset = since_monday / 5 * 7 + since_monday % 5 - (start.weekday() - 1)
  start.plus_days(offset) else panic("a million working days take under 4,000 years")
}

// The day number of the date, or of the Monday after if it's on a weekend.
pub spec fn booked_day(date: Date) -> Int {
  date.day_number() + match date.weekday() {
    6 => 2
    7 => 1
    else => 0
  }
}

// The number of the date's working day, or the Monday after's. It's under 1 if that's before day 1.
pub fn day_of(start: ProjectDate, date: ProjectDate) -> Int {
  claim if result >= 1 {
    date_of(start, result).day_number() == booked_day(date)
  } else {
    booked_day(date) < date_of(start, 1).day_number()
  }

  weeks = (date.monday().day_number() - start.monday().day_number()) / 7
  weeks * 5 + min(date.weekday() - 1, 5) - min(start.weekday() - 1, 5) + 1
}

// Each working day comes after the one before, and no weekday is left out between them, or between
// the start and day 1.
pub proof fn no_weekday_is_skipped(start: ProjectDate, day: Int, date: Date) {
  require 1 <= day < 1_000_000 and date.weekday() <= 5
  claim date_of(start, day).day_number() < date_of(start, day + 1).day_number()
  claim not (start.day_number() <= date.day_number() < date_of(start, 1).day_number())
  claim not (date_of(start, day).day_number()
    < date.day_number()
    < date_of(start, day + 1).day_number())
}

// Such as "26 Jan 2027".
pub fn date_text(date: Date) -> Text {
  "{date.day} {time.month_names[date.month - 1][..3]} {date.year}"
}
