// Dates as callers write them, and as the day numbers that are counted.
import error
import time

// The range catches a mistyped year, and bounds the work that one request can ask for.
pub type Year = Int where 1900 <= it <= 2199
pub type LocalDate = time.Date where 1900 <= it.year <= 2199, "must be in the years 1900 to 2199"

// Refuses a date that hasn't begun anywhere on Earth, where clocks run up to 14 hours ahead of UTC.
pub fn refuse_if_future(field: Str, date: time.Date, now: Moment) {
  if date <= time.date(now + 14h) { return }
  fail error.with_field(error.bad_request("That date hasn't come yet.", code: "future_date"), field)
}

// A date as a count of days from 1970-01-01.
pub type Day = time.DayNumber

// The last day that a LocalDate can be.
pub const last_local_day: Day = days_of_year(2199).1

// These stand for the open ends of a period, and lie far outside the range of a LocalDate.
pub const distant_past: Day = -700_000
pub const distant_future: Day = 2_900_000

// Returns none for an open end.
pub fn date_of(day: Day) -> time.Date? {
  if distant_past < day < distant_future { time.Date.from_day_number(day) } else { none }
}

pub fn new_years_day(day: Day) -> Int { day - time.Date.from_day_number(day).day_of_year() + 1 }

// Any year that isn't a leap year has just the days that every year has.
const common_year = 2001

// The month and day that a year starts on. It's written as 04-06.
pub data YearStart { month: time.Month, day: time.Day }
  where @day <= time.days_in_month(common_year, @month)

pub const january_1 = YearStart { month: 1, day: 1 }

pub YearStart is Shown {
  fn text(self) -> Text { "{@month.zero_pad(2)}-{@day.zero_pad(2)}" }
}

pub YearStart is FromText {
  misfit = "must be a month and a day that every year has, such as 04-06"

  fn read(text: Str) -> YearStart? {
    date = try time.Date.parse("{common_year}-{text}")
    YearStart { month: date.month, day: date.day }
  }
}

// The first and last days of the year that begins in the calendar year `year`.
pub fn days_of_year(year: Year, starts: YearStart = january_1) -> (Day, Day) {
  claim result.0 == time.Date { year, month: starts.month, day: starts.day }.day_number()
  claim result.1 + 1
    == time.Date { year: year + 1, month: starts.month, day: starts.day }.day_number()
  claim 365 <= result.1 - result.0 + 1 <= 366

  first = time.Date { year, month: starts.month, day: starts.day }
  next_first = time.Date { ..first, year: year + 1 }
  (first.day_number(), next_first.day_number() - 1)
}

spec fn is_in_year(day: Int, year: Year, starts: YearStart) -> Bool {
  (first, last) = days_of_year(year, starts)
  first <= day <= last
}

pub proof fn no_date_is_in_two_years(day: Day, starts: YearStart, one: Year, other: Year) {
  require one != other
  claim not (is_in_year(day, one, starts) and is_in_year(day, other, starts))
}

pub proof fn no_date_is_left_out(date: LocalDate, starts: YearStart) {
  require date >= time.Date { year: 1900, month: starts.month, day: starts.day }
  claim any year: Year { is_in_year(date.day_number(), year, starts) }
}
