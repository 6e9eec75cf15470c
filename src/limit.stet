// A limit on the days spent in a country or a group of them, as the adviser enters it.
import json { Json }
import ./country { Country }

pub type DayCount = Int where 0 <= it <= 36_600
pub type WindowLength = Int where 1 <= it <= 36_600
pub type Group = List<Country> where 1 <= it.size <= 300

pub type Window = calendar_year | rolling_days(WindowLength)

// Which days count when only a part of them is spent in the limit's countries.
pub type PartialDays =
  | both       // Any part of a day counts.
  | arrival    // A day counts if she's there when it ends.
  | departure  // A day counts if she's there when it begins.
  | neither    // Only whole days count.

pub data Limit is Json {
  countries: Group,
  max_days: DayCount,
  window: Window,
  partial_days: PartialDays,
}
