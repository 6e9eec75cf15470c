// Dates as callers write them.
import time

// The range catches a mistyped year, and bounds the work that one request can ask for.
pub type LocalDate = time.Date where 1900 <= it.year <= 2199, "must be in the years 1900 to 2199"

// The latest date that it is anywhere on Earth, where clocks run up to 14 hours ahead of UTC.
pub fn latest_date(now: Moment) -> time.Date { time.date(now + 14h) }
