import random
import time
import ./notation { crossings_of }

// Writes a stay as "EE:1..5", a border as "EE>LV:5..6", and a gap as "(-EE +??):5..9", with the
// crossings that it lacks.
fn describe(period: Period) -> Text {
  place = match period.place {
    :stay(country) => "{country}"
    :border(border) => "{border.from}>{border.to}"
    :gap(missing) => "({missing.map(describe_missing).join(" ")})"
  }

  first = if period.first == distant_past { "" } else { "{period.first}" }
  last = if period.last == distant_future { "" } else { "{period.last}" }
  "{place}:{first}..{last}"
}

fn describe_missing(missing: Missing) -> Text {
  "{if missing.kind == :arrival { "+" } else { "-" }}{missing.country else "??"}"
}

fn rebuilt(crossings: Str) -> Text { rebuild(crossings_of(crossings)).map(describe).join(" ") }

test "nothing is known before the first crossing" {
  expect rebuilt("") == "():.."
  expect rebuilt("+EE:1") == "():..1 EE:1.."
  expect rebuilt("-EE:1 +FI:1") == "(+EE):..1 EE:1..1 FI:1.."
}

test "crossings pair up into stays, by their dates" {
  expect rebuilt("+EE:1 -EE:5 +FI:5") == "():..1 EE:1..5 FI:5.."
  expect rebuilt("+TH:6 -EE:5 +EE:1") == "():..1 EE:1..5 TH:6.."
}

test "a gap names the crossings that are missing" {
  expect rebuilt("+EE:1 +FI:5") == "():..1 EE:1..1 (-EE):1..5 FI:5.."
  expect rebuilt("+EE:1 -EE:2 -FI:5 +SE:5") == "():..1 EE:1..2 (+FI):2..5 FI:5..5 SE:5.."
  expect rebuilt("+EE:1 -FI:5 +SE:5") == "():..1 EE:1..1 (-EE +FI):1..5 FI:5..5 SE:5.."
  expect rebuilt("+EE:1 -EE:5") == "():..1 EE:1..5 (+??):5.."
}

test "a journey that takes two nights, or ends where it began, is a gap" {
  expect rebuilt("+EE:1 -EE:5 +FI:7") == "():..1 EE:1..5 (+?? -??):5..7 FI:7.."
  expect rebuilt("+EE:1 -EE:5 +EE:5") == "():..1 EE:1..5 (+?? -??):5..5 EE:5.."
}

test "crossings on one date are put in the order that joins them up" {
  expect rebuilt("+EE:1 +FI:5 -EE:5") == "():..1 EE:1..5 FI:5.."
  expect rebuilt("+EE:1 +PT:5 -DE:5 +DE:5 -EE:5") == "():..1 EE:1..5 DE:5..5 PT:5.."
  expect rebuilt("+EE:1 +EE:5 -FI:5 +FI:5 -EE:5") == "():..1 EE:1..5 FI:5..5 EE:5.."
  expect rebuilt("+EE:1 -EE:5 -EE:5 +EE:5 +LV:5 +FI:5 -FI:5")
    == "():..1 EE:1..5 FI:5..5 EE:5..5 LV:5.."
}

test "passing through home doesn't hide a time away from it" {
  expect rebuilt("+EE:1 -FI:5 +EE:5 -EE:5 +LV:5 -LV:9 +LT:9")
    == "():..1 EE:1..1 (-EE +FI):1..5 FI:5..5 EE:5..5 LV:5..9 LT:9.."
}

test "where a date ended isn't guessed, though the next departure can settle it" {
  expect rebuilt("+AT:1 +DE:1") == "():..1 AT:1..1 (-AT):1..1 DE:1..1 (-DE):1.."
  expect rebuilt("+AT:1 +DE:1 -AT:5 +IT:5") == "():..1 DE:1..1 (-DE):1..1 AT:1..5 IT:5.."
}

test "a flight over the date line can land on the date before it left" {
  expect rebuilt("+JP:1 -JP:5 +US<4") == "():..1 JP:1..5 US:4.."
  expect rebuilt("+TH:1 -TH:4 +JP:5 -JP:5 +US<4") == "():..1 TH:1..4 JP:5..5 US:4.."
  expect rebuilt("+JP:1 -JP:5 +US<4 -US<4 +MX:5") == "():..1 JP:1..5 US:4..4 MX:5.."
  expect rebuilt("+JP:1 -JP:5 -US<4 +MX:5") == "():..1 JP:1..5 (+US):4..5 US:4..4 MX:5.."
}

test "a date that went back shows that a crossing on the next is missing" {
  expect rebuilt("+EE:1 -EE:3 +US<4") == "():..1 EE:1..3 (+?? -??):3..5 US:4.."
}

test "a country that's visited on both of a day's dates has no night between the visits" {
  expect rebuilt("+GB:0 -GB:1 +US:2 -US:2 +EE<1 -EE<1 +GB:2 -GB:2 +EE:2 -EE:2 +LV:2")
    .contains("EE:1..1")
  expect rebuilt("+GB:0 -GB:1 +US:1 -US:1 +GB:1 -GB:1 +US:2 -US:2 +EE<1 -EE<1 +LV<1 -LV<1 +EE:2")
    .ends_with("EE:2..")
}

test "stops between overnight journeys join up with the days on both sides" {
  expect rebuilt("+EE:0 -EE:1 +GB:2 -GB:2 +EE:2 -EE:2 +LV:3")
    == "():..0 EE:0..1 GB:2..2 EE:2..2 LV:3.."
  expect rebuilt("+LV:2 -LV:3 +GB:3 -GB:3 +EE:3 -EE:3 +GB:4 -GB:4 +US:4")
    == "():..2 LV:2..3 GB:3..3 EE:3..3 GB:4..4 US:4.."
}

test "a day trip is doubted if it may have been a day between overnight journeys" {
  expect rebuilt("+EE:0 +GB:2 -GB:2 +EE:2 -EE:2 +LV:3").starts_with("():..0 EE:0..0 (-EE):0..2")
  expect rebuilt("+EE:0 +GB:2 -GB:2 +EE:2 -EE:2 +LV:4").starts_with("():..0 EE:0..2 GB:2..2")
}

test "an overnight journey is doubted if the day after it may have been a day trip" {
  expect rebuilt("+EE:0 -EE:1 -LV:2 +GB:2 -GB:2 +LV:2").starts_with("():..0 EE:0..1 (+?? -??):1..2")
}

test "a move that's missing beside a day trip may be on either side of it" {
  expect rebuilt("+GB:0 -FR:5 +GB:5 -GB:5 +FR:5 -FR:9 +US:9")
    == "():..0 GB:0..0 (-GB):0..5 FR:5..5 GB:5..5 (+FR):5..9 FR:9..9 US:9.."
}

test "the doubt from a missing move reaches back only as far as another order is as good" {
  to_ireland = "-GB:2 +IE:2 -IE:2 +GB:2 -GB:5 +IE:5 -IE:5 +GB:5"
  expect rebuilt("+GB:0 {to_ireland} -FR:9 +US:9")
    .starts_with("():..0 GB:0..2 IE:2..2 GB:2..2 (-GB):2..5")
}

test "a gap may hide more than the fewest crossings, so a day trip after it doesn't show her home" {
  expect rebuilt("+EE:0 -EE:2 -GB:5 +EE:5 -EE:5 +GB:5").ends_with("(-GB):5..")
}

test "in a day that doesn't join up, a departure may be from a stop and not from home" {
  expect rebuilt("+GB:0 +GB:5 -GB:5 +EE:5").starts_with("():..0 GB:0..0 (-GB +GB):0..5")
}

test "a journey is doubted into a day that doesn't join up, or out of a stop beside a gap" {
  expect rebuilt("+EE:0 -EE:2 +US:3 +LV:3").starts_with("():..0 EE:0..2 (+?? -??):2..3")
  expect rebuilt("+EE:0 +GB:2 -GB:2 +LV:3").ends_with("GB:2..2 (+?? -??):2..3 LV:3..")
}

test "after a gap, only a plain departure confirms where a day with stops ended" {
  via_france = "+EE:0 -DE:5 +FR:5 -FR:5 +GB:5"
  expect rebuilt("{via_france} -GB:9 +US:9").contains("GB:5..9")
  expect rebuilt("{via_france} -GB:9 +FR:9 -FR:9 +GB:9").contains("(-GB +GB):5..9")
  expect rebuilt("+EE:0 -EE:2 -GB:5 +EE:5 -EE:5 +GB:5 -GB:9 +US:9").contains("(-GB +GB):5..9")
}

test "a journey into a day of stops is doubted if a gap follows that day" {
  expect rebuilt("+EE:0 -EE:3 +GB:4 -GB:4 -EE:6 +GB:6").contains("(+?? -??):3..4")
}

test "a day trip is doubted if a gap follows it that may hide a night's journey" {
  expect rebuilt("+EE:0 -US:2 +EE:2 -EE:2 +US:2 +EE:3 -EE:3 +LV:3").starts_with("():..0 EE:0..0 (")
}

test "beside a gap, a night within one day's crossings isn't believed" {
  expect rebuilt("+EE:0 -EE:4 +JP:5 -JP:5 +US<4 -US:5 +MX:5").contains("US:4..5")
  expect not rebuilt("+EE:0 +JP:5 -JP:5 +US<4 -US:5 +MX:5").contains("US:4..5")
}

test "times are followed even if another order would need fewer forgotten" {
  expect rebuilt("+EE:1 +FI:5@08 -EE:5@10")
    == "():..1 EE:1..1 (-EE):1..5 FI:5..5 (-FI +EE):5..5 EE:5..5 (+??):5.."
}

test "a gap within a timed day casts no doubt on the nights beside it" {
  expect rebuilt("+GB:0 -GB:5@08 +GB:5@12 +EE:5@18")
    == "():..0 GB:0..5 (+?? -??):5..5 GB:5..5 (-GB):5..5 EE:5.."
}

test "a day without times still casts doubt on the night that it shares with a timed one" {
  expect rebuilt("+GB:0@08 +GB:5 -GB:5 +EE:5").starts_with("():..0 GB:0..0 (-GB +GB):0..5")
  expect rebuilt("+EE:0 +GB:2 -GB:2 +LV:3@08").ends_with("GB:2..2 (+?? -??):2..3 LV:3..")
}

test "a journey that skips a date needs both dates fully timed, and has to go somewhere else" {
  left = "+US:0 -US:5@22:30-08:00"
  expect rebuilt("{left} +AU:7@08:30+11:00") == "():..0 US:0..5 AU:7.."
  for rest in [
    "+US:7@08:30+10:00",
    "+AU:7@08:30+11:00 -AU:7 +NZ:7",
    "+AU:7@08:30+11:00 -US:5 +MX:5 -MX:5 +US:5",
    "+AU<7@08:30+11:00",
  ] {
    expect rebuilt("{left} {rest}").contains("(+?? -??):5..")
  }
}

test "a journey that skips a date can't end before it began, or three dates later" {
  expect rebuilt("+AS:0 -AS:5@23:30-11:00 +KI:7@00:30+14:00") == "():..0 AS:0..5 KI:7.."
  expect rebuilt("+AS:0 -AS:5@23:30-11:00 +KI:7@00:29+14:00").contains("(+?? -??):5..7")
  expect rebuilt("+AS:0 -AS:5@23:30-11:00 +KI:8@00:29+14:00").contains("(+?? -??):5..8")
}

const leaving_poland = "+PL:0 -PL:5@23:30+01:00"

test "a border holds the midnight between two dates only if their times are at one moment" {
  expect rebuilt("{leaving_poland} +LT:6@00:30+02:00") == "():..0 PL:0..5 PL>LT:5..6 LT:6.."
  for arrival in [
    "+LT:6@00:31+02:00",
    "+LT:6",
    "+LT:6@00:30+02:00 -LT:6 +LV:6",
    "+LT:6@00:30+02:00 -PL:5 +DE:5 -DE:5 +PL:5",
    "+DE:5@23:30+01:00",
    "+PL:6@00:30+02:00",
  ] {
    expect not rebuilt("{leaving_poland} {arrival}").contains(">")
  }
}

// With few countries and days, these often share both.
type Few = Int where 0 <= it <= 3

test "any crossings give the same periods, in whatever order they're posted" (
  drawn: List<(Kind, Few, Few, Few?, Bool)>,
  seed: u64,
) {
  countries: List<Country> = ["EE", "LV", "GB", "US"]
  var crossings = drawn.map(((kind, place, day, hour, date_went_back)) => Crossing {
    kind,
    country: countries[place],
    date: time.Date.from_day_number(day),
    time: hour.map(it => "0{it}:00+00:00"),
    date_went_back,
  })

  periods = rebuild(crossings)
  var rng = random.new(seed)
  rng.shuffle(edit crossings)
  expect rebuild(crossings) == periods
}
