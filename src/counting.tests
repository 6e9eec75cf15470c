import ./notation { baltic, crossings_of }

// The days from 1 to 30 in Estonia or Latvia, for :both, :arrival, :departure and :neither.
fn counts_of(crossings: Str) -> Text {
  periods = timeline.rebuild(crossings_of(crossings))
  counts = PartialDays.all.map(partial_days => count(periods, baltic(partial_days), 1, 30))
  counts.map(it => if it.min == it.max { "{it.min}" } else { "{it.min}..{it.max}" }).join(" ")
}

test "partial days count as the rule says" {
  expect counts_of("+GB:-1 -GB:10 +EE:10 -EE:14 +GB:14") == "5 4 4 3"
  expect counts_of("+GB:-1 -GB:10 +EE:10 -EE:10 +GB:10") == "1 0 0 0"
  expect counts_of("+GB:-1 -GB:21 +EE:21") == "10 10 9 9"
  expect counts_of("+EE:-1 -EE:10 +GB:10") == "10 9 10 9"
}

test "a date in two countries of a group counts once, as a whole day" {
  expect counts_of("+GB:-1 -GB:10 +EE:10 -EE:12 +LV:12 -LV:14 +GB:14") == "5 4 4 3"
}

test "a day trip out of the group spoils only a whole day" {
  expect counts_of("+EE:-1 -EE:10 +FI:10 -FI:10 +EE:10") == "30 30 30 29"
}

test "a night on a journey is in no country" {
  expect counts_of("+EE:-1 -EE:10 +LV:11") == "30 29 29 28"
}

test "a border into the next date is in the group only if both of its countries are" {
  expect counts_of("+EE:-1 -EE:10@23:30+01:00 +LV:11@00:30+02:00") == "30 30 30 30"
  expect counts_of("+EE:-1 -EE:10@23:30+01:00 +FI:11@00:30+02:00") == "10 9 10 9"
  expect counts_of("+FI:-1 -FI:10@23:30+01:00 +LV:11@00:30+02:00") == "20 20 19 19"
}

test "a date that she lived through twice counts once" {
  expect counts_of("+EE:-1 -EE:10 +LV<9") == "30 30 30 30"
  expect counts_of("+EE:-1 -EE:10 +US<9") == "10 9 10 9"
}

test "a date that she left and came back to isn't whole, whatever the date was elsewhere" {
  for away in [
    "+US<9 -US<9",
    "+US<9 -US<9 +GB<9 -GB<9",
    "+LV<9 -LV<9 +US<9 -US<9",
    "+US<9 -US<9 +LV<9 -LV<9",
  ] {
    expect counts_of("+EE:-1 -EE:10 {away} +EE:10") == "30 30 30 29"
  }

  expect counts_of("+EE:-1 -EE:10 +US:11 -US:11 +LV<10") == "30 30 30 29"
  expect counts_of("+EE:-1 -EE:10 +LV<9 -LV<9 +EE:10") == "30 30 30 30"
}

test "a whole date stays whole if she leaves on the next one, and lives it again" {
  expect counts_of("+EE:-1 -EE:11 +US<10 -US<10 +EE<10") == "30 30 30 30"
  expect counts_of("+EE:-1 -EE:10 +LV:10 -LV:11 +US:11 -US:11 +EE<10") == "30 30 30 30"
}

test "a gap parts the minimum from the maximum, wherever it is" {
  expect counts_of("+GB:-1 -GB:10 +EE:10 +GB:14") == "1..7 0..6 0..6 0..5"
  expect counts_of("+GB:-1 -GB:10 +US:14") == "0..7 0..6 0..6 0..5"
  expect counts_of("+GB:0") == "0..1 0 0..1 0"
  expect counts_of("") == "0..30 0..30 0..30 0..30"
}

test "a gap allows for a forgotten crossing that took her back a date" {
  // She really flew back into day 9, as "+EE<9".
  expect counts_of("+US:-1 -US:10 -EE:14 +GB:14") == "1..7 0..6 0..6 0..5"
}

test "a gap allows for a forgotten crossing on the date after it ends" {
  // She really left Latvia on day 10, and landed on day 9.
  expect counts_of("+EE:-1 -EE:5 +LV:5 +US:9") == "5..10 4..9 5..10 4..9"
}

test "a gap before a date that went back reaches the later date" {
  // She really left Estonia on day 10.
  expect counts_of("+GB:-1 -GB:5 +EE:5 +US<9") == "1..8 0..7 0..7 0..6"
}

test "a gap before a date that went back also covers a crossing that's missing later that day" {
  // She really came back to Estonia on day 4, left on day 5 and landed in Britain on day 4.
  posted = "+EE:3 -EE:4 +LV:4 -LV:4 +GB<3 -GB<3 +EE:4 +GB:4 -GB:4 +XZ:4 -XZ:6 +US:6"
  periods = timeline.rebuild(crossings_of("+GB:0 -GB:3 {posted}"))
  expect count(periods, baltic(:both), 5, 5) == Count { min: 0, max: 1 }
}
