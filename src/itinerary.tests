import ./notation { crossings_of, stay }
import ./refusal { Refusal }

// She wants to visit France from day 100.
const wish = Wish { country: "FR", from: time.Date.from_day_number(100) }

fn itinerary(wanted: Wish, crossings: Str = "+GB:0") -> Itinerary {
  Itinerary(timeline.rebuild(crossings_of(crossings)), wanted)
}

fn Itinerary.summary(self, arrival: Day, departure: Day) -> Text {
  stays = @plan(stay("FR", arrival, departure))
  stays.map(it => "{it.country}:{it.arrival.day_number()}-{it.departure.day_number()}").join(" ")
}

test "she waits where her record leaves her, even if it's for no nights" {
  expect itinerary(wish).summary(100, 105) == "GB:100-100 FR:100-105"
  expect itinerary(wish).summary(103, 105) == "GB:100-103 FR:103-105"
  expect itinerary(wish, "+FR:0").summary(100, 105) == "FR:100-100 FR:100-105"
}

test "the last stay before the visit runs on until it begins" {
  booked = Wish { ..wish, before: [stay("US", 80, 85), stay("TH", 90, 95)] }
  expect itinerary(booked).summary(103, 105) == "US:80-85 TH:90-103 FR:103-105"
}

test "until her next booked stay, she's in `then` or back where she was" {
  booked = Wish { ..wish, after: [stay("DE", 110, 112), stay("US", 120, 121)] }
  rest = "DE:110-112 US:120-121"
  expect itinerary(booked).summary(100, 109) == "GB:100-100 FR:100-109 GB:109-110 {rest}"
  expect itinerary(booked).summary(100, 110) == "GB:100-100 FR:100-110 {rest}"
  expect itinerary(Wish { ..booked, then: "PT" }).summary(100, 105)
    == "GB:100-100 FR:100-105 PT:105-110 {rest}"
  expect itinerary(Wish { ..booked, before: [stay("TH", 90, 95)] }).summary(100, 105)
    == "TH:90-100 FR:100-105 TH:105-110 {rest}"
}

test "a visit ends within 730 days, by her next booked stay, and by the end of 2199" {
  expect itinerary(wish).last_day() == 830
  expect itinerary(Wish { ..wish, after: [stay("DE", 110, 112)] }).last_day() == 110

  late = itinerary(Wish { ..wish, from: time.Date { year: 2199, month: 1, day: 1 } })
  expect "{time.Date.from_day_number(late.last_day())}" == "2199-12-31"
}

test "`from` has to be between the booked stays, which have to be in order" {
  _ = itinerary(Wish { ..wish, before: [stay("TH", 90, 100)], after: [stay("DE", 100, 105)] })
  for wanted in [
    Wish { ..wish, before: [stay("TH", 90, 101)] },
    Wish { ..wish, after: [stay("DE", 99, 105)] },
    Wish { ..wish, before: [stay("TH", 80, 90), stay("US", 88, 95)] },
    Wish { ..wish, after: [stay("DE", 110, 120), stay("US", 118, 125)] },
  ] {
    expect itinerary(wanted, each("+GB:0", "+GB:0 -GB:50")) fails Refusal.out_of_order
  }
}

test "the plan can't begin before her last crossing" {
  _ = itinerary(wish, "+GB:100")
  expect itinerary(wish, "+GB:101") fails Refusal.starts_before_last_crossing
  expect itinerary(wish, "+GB:0 -GB:101") fails Refusal.starts_before_last_crossing
  expect itinerary(
    Wish { ..wish, before: [stay("TH", 90, 95)] },
    "+GB:91",
  ) fails Refusal.starts_before_last_crossing
}

test "unless her record ends in an open stay, she has to say where she waits" {
  crossings = each("", "+GB:0 -GB:50", "+GB:0 -GB:50 -DE:52 +DE:52")
  expect itinerary(wish, crossings) fails Refusal.whereabouts_unknown
  expect itinerary(Wish { ..wish, before: [stay("TH", 90, 95)] }, crossings).summary(100, 105)
    == "TH:90-100 FR:100-105"
}
