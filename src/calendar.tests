fn dates_of_year(year: Year, starts: Str) -> Text {
  (first, last) = days_of_year(year, YearStart.read(starts) else panic("that isn't a start"))
  "{time.Date.from_day_number(first)} to {time.Date.from_day_number(last)}"
}

test "a year ends on the day before the next one starts" {
  expect dates_of_year(2024, "01-01") == "2024-01-01 to 2024-12-31"
  expect dates_of_year(2024, "04-06") == "2024-04-06 to 2025-04-05"
  expect dates_of_year(2023, "03-01") == "2023-03-01 to 2024-02-29"
  expect dates_of_year(2024, "02-28") == "2024-02-28 to 2025-02-27"
  expect dates_of_year(2099, "03-01") == "2099-03-01 to 2100-02-28"
  expect dates_of_year(2199, "12-31") == "2199-12-31 to 2200-12-30"
}

test "a start is any day that every year has, and prints as it was written" {
  lengths = [0, 31, 28, 31, 30, 31, 30, 31, 31, 30, 31, 30, 31]
  for month in 0..100 {
    for day in 0..100 {
      text = "{month.zero_pad(2)}-{day.zero_pad(2)}"
      printed = YearStart.read(text).map(starts => "{starts}")
      expect if month <= 12 and 1 <= day <= lengths[month] {
        printed == text
      } else {
        printed is none
      }
    }
  }
}

test "a start has exactly one form" {
  text = each("4-6", "4-06", "04-6", "0406", "04/06", "+4-06", " 04-06", "04-06 ", "2024-04-06", "")
  expect YearStart.read(text) is none
}
