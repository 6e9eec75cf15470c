// Dates as callers write them, and as the day numbers that are counted.
import time

// The range catches a mistyped year, and bounds the work that one request can ask for.
pub type LocalDate = time.Date where 1900 <= it.year <= 2199, "must be in the years 1900 to 2199"

// The latest date that it is anywhere on Earth, where clocks run up to 14 hours ahead of UTC.
pub fn latest_date(now: Moment) -> time.Date { time.date(now + 14h) }

// A date as a count of days from 1970-01-01.
pub type Day = time.DayNumber

// These stand for the open ends of a period, and lie far outside the range of a LocalDate.
pub const distant_past: Day = -700_000
pub const distant_future: Day = 2_900_000

// Returns none for an open end.
pub fn date_of(day: Day) -> time.Date? {
  if distant_past < day < distant_future { time.Date.from_day_number(day) } else { none }
}
