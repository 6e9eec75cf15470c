test "the offset is taken off the time" {
  expect after_utc_midnight("08:00+01:00") == 7h
  expect after_utc_midnight("08:00-00:00") == 8h
  expect after_utc_midnight("08:00-03:30") == 11h + 30m
  expect after_utc_midnight("23:59+05:45") == 18h + 14m
  expect after_utc_midnight("00:00+14:00") == -14h
  expect after_utc_midnight("23:59-12:00") == 35h + 59m
}

test "each part of a time has its range" {
  text = each("24:00+01:00", "08:60+01:00", "08:00+01:60", "08:00+14:01", "08:00-12:01")
  expect after_utc_midnight(text) is none
}

test "no character of a time may be added, left out, or replaced by one of another sort" {
  good = "08:00+01:00"
  for at in 0..good.size {
    expect after_utc_midnight(good[..at] + good[at + 1..]) is none
    expect after_utc_midnight("{good[..at + 1]}0{good[at + 1..]}") is none
    for other in [" ", "+", "-", ":", ".", "_", "a", "Z", "é"] {
      text = "{good[..at]}{other}{good[at + 1..]}"
      expect (after_utc_midnight(text) is not none) == (text == good or text == "08:00-01:00")
    }
  }
}
