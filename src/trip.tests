import ./counting { PartialDays }
import ./crossing { Crossing }
import ./diary { Move, Moves, Travels, Zones, every_way }
import ./limit { DayCount, Window }
import ./notation { crossings_of, stay }
import ./travel_order

fn plan(crossings: Str, stays: [PlannedStay]) -> Trip {
  Trip(timeline.rebuild(crossings_of(crossings)), stays)
}

// The verdict, the peak and the first day over, under a limit of ten days in Germany or France.
fn Trip.summary(self, window: Window = :rolling_days(30)) -> Text {
  limit = Limit { countries: ["DE", "FR"], max_days: 10, window, partial_days: :both }
  report = @report([("limit", limit)])
  outcome = report.limits[0]
  expect report.fits == (outcome.verdict == :fits)

  over = outcome.first_day_over.map(date => " from {date.day_number()}") else ""
  "{outcome.verdict} {outcome.peak.min}..{outcome.peak.max}{over}"
}

const five_days_used = "+GB:0 -GB:101 +DE:101 -DE:105 +GB:105"

test "a trip may use the last day of a limit, and no more" {
  expect plan(five_days_used, [stay("DE", 110, 112), stay("FR", 112, 114)]).summary()
    == "fits 10..10"
  expect plan(five_days_used, [stay("FR", 110, 115)]).summary() == "exceeds 11..11 from 115"
}

test "old days leave the window as the trip goes on" {
  expect plan(five_days_used, [stay("FR", 126, 135)]).summary() == "fits 10..10"
  expect plan(five_days_used, [stay("FR", 125, 134)]).summary() == "exceeds 11..11 from 130"
}

test "a trip that's over the limit only in its middle doesn't fit" {
  stays = [stay("FR", 110, 115), stay("GB", 115, 200), stay("FR", 200, 201)]
  expect plan(five_days_used, stays).summary() == "exceeds 11..11 from 115"
}

// Day 365 is 1971-01-01.
test "a trip over New Year is tested in each year" {
  expect plan("+GB:-2", [stay("FR", 356, 374)]).summary(:calendar_year) == "fits 10..10"
  expect plan("+GB:-2", [stay("FR", 354, 366)]).summary(:calendar_year) == "exceeds 11..11 from 364"
}

test "a trip that fits only under the minimum doesn't fit" {
  expect plan("+GB:0 -GB:101 +DE:101 +GB:108", [stay("FR", 110, 114)]).summary()
    == "uncertain 6..15 from 110"
  expect plan("+GB:0", [stay("FR", 110, 111), stay("GB", 125, 126)]).summary()
    == "uncertain 2..17 from 120"
  expect plan("", [stay("FR", 110, 111)]).summary() == "uncertain 2..30 from 110"
}

test "days that a plan leaves open may run into the date after its next stay begins" {
  // She could stay in France until day 120, and land in America on day 119.
  expect plan("+GB:0", [stay("DE", 110, 115), stay("US", 119, 125)]).summary()
    == "uncertain 6..11 from 120"
}

test "a plan has no times, so a flight that skips a date leaves a gap" {
  expect plan("+GB:0", [stay("US", 110, 115), stay("AU", 117, 125)]).summary() == "fits 0..5"
}

test "she stays where she is until the trip begins" {
  expect plan("+GB:0 -GB:101 +DE:101", [stay("FR", 109, 111)]).summary()
    == "exceeds 11..11 from 111"
  expect plan("+GB:0 -GB:101 +DE:101", [stay("DE", 105, 110)]).summary() == "fits 10..10"
}

test "a limit that's already exceeded doesn't stop a trip elsewhere" {
  expect plan("+DE:0 -DE:100 +GB:100", [stay("US", 101, 105)]).summary() == "fits 0..0"
}

test "a plan has to follow the record, in order" {
  expect plan("+GB:0", []) fails Refusal.empty
  expect plan("+GB:5", [stay("FR", 4, 9)]) fails Refusal.starts_before_last_crossing
  expect plan("+GB:0", [stay("FR", 50, 55), stay("DE", 53, 58)]) fails Refusal.out_of_order
  expect plan("+GB:0", [stay("FR", 50, 55), stay("DE", 54, 58)]).summary() == "fits 9..9"
}

// She moved to France on day 10 and posted neither crossing, so days 10 to 69 were spent there.
test "a move that was forgotten before a day trip still stops a trip" {
  record = "+GB:-200 -FR:60 +GB:60 -GB:60 +FR:60 -FR:69 +US:69"
  limit = Limit { countries: ["FR"], max_days: 60, window: :calendar_year, partial_days: :both }
  report = plan(record, [stay("FR", 91, 120)]).report([("france", limit)])
  expect not report.fits and report.limits[0].peak == Count { min: 32, max: 101 }
}

test "a trip's travel days count as the limit says" {
  trip = plan("+GB:0", [stay("DE", 50, 52), stay("FR", 52, 54), stay("DE", 55, 57)])
  peaks = PartialDays.all.map(partial_days => {
    limit = Limit { countries: ["DE", "FR"], max_days: 10, window: :rolling_days(30), partial_days }
    trip.report([("limit", limit)]).limits[0].peak.max
  })

  expect peaks == [8, 6, 6, 4]
}

// The tests below invent her travels, post the first part and plan the rest. The diary's day 6
// falls on January 1.
const day_0 = 359
const new_year = 6

type Allowed = Int where 0 <= it <= 8
type Length = Int where 1 <= it <= 8

// A limit on Estonia and Latvia, which is yearly if it has no length.
data SmallLimit { max_days: Allowed, length: Length?, partial_days: PartialDays }

fn SmallLimit.limit(self) -> Limit {
  window: Window = if @length is some(length) { :rolling_days(length) } else { :calendar_year }
  Limit { countries: ["EE", "LV"], max_days: @max_days, window, partial_days: @partial_days }
}

// She's in the first planned stay already, so the record ends with its arrival.
data Split { posted: List<Crossing>, planned: List<PlannedStay> }

fn split(travels: Travels, choice: Size) -> Split {
  crossings = travels.crossings.map(it => Crossing {
    ..it,
    date: time.Date.from_day_number(day_0 + it.date.day_number()),
  })

  current = 2 * (choice % (crossings.size / 2))
  Split {
    posted: crossings_of("+GB:-400 -GB:{day_0}") + crossings[..current + 1],
    planned: crossings[current..].chunks(2).map(ends => PlannedStay {
      country: ends[0].country,
      arrival: ends[0].date,
      departure: ends[1].date,
    }),
  }
}

// Each day of the trip that counts in the diary, with the count in the window that it ends.
fn real_loads(travels: Travels, planned: [PlannedStay], small: SmallLimit) -> List<(Int, Int)> {
  trip_start = planned.map(it => it.arrival.day_number() - day_0).min() else panic("it has a stay")
  trip_end = planned.map(it => it.departure.day_number() - day_0).max() else panic("it has a stay")

  var loads = List<(Int, Int)>()
  for day in trip_start..=trip_end {
    year_start = if day >= new_year { new_year } else { 0 }
    first = if small.length is some(length) { max(day - length + 1, 0) } else { year_start }
    if travels.counts(day, small.partial_days) {
      loads.push((day_0 + day, travels.real_count(small.partial_days, first, day)))
    }
  }

  loads
}

fn Split.report(self, small: SmallLimit) -> Report {
  Trip(timeline.rebuild(@posted), @planned).report([("limit", small.limit())])
}

test "with a full record and a full plan, a trip's report agrees with the diary" (
  moves: Moves,
  zones: Zones,
  choice: Size,
  small: SmallLimit,
) {
  expect_report_agrees(Travels.ending_in_departure(moves, zones), choice, small)
}

test "that holds for whole days, wherever the plan takes over from a trip over the date line" {
  set_time_limit(120s)
  choices: List<Move> = [:sleep, :cross(1), :cross(2), :cross(3)]
  zones = each<Zones>([0, 2, 0, 2], [2, 0, 0, 2], [0, 0, 2, 1], [2, 2, 0, 1])
  small = SmallLimit { max_days: 3, length: 8, partial_days: :neither }
  for moves in every_way(choices, 4) {
    travels = Travels.ending_in_departure(moves + [Move.sleep, :sleep], zones)
    for choice in 0..travels.crossings.size / 2 { expect_report_agrees(travels, choice, small) }
  }
}

fn expect_report_agrees(travels: Travels, choice: Size, small: SmallLimit) {
  known = split(travels, choice)
  steps = travel_order.steps_of(travels.crossings[..known.posted.size - 2])
  loads = real_loads(travels.reordered(steps.map(step => step.crossing)), known.planned, small)
  peak = loads.map(it => it.1).max() else 0
  first_over = loads.first_where(it => it.1 > small.max_days)

  report = known.report(small)
  expect report.fits == (first_over is none)
  expect report.limits[0].peak == Count { min: peak, max: peak }
  expect report.limits[0].verdict == if first_over is none { :fits } else { :exceeds }
  expect report.limits[0].first_day_over?.day_number() == first_over.map(it => it.0)
}

// Takes a stay out of the plan, if that leaves days open.
fn Split.leave_out(edit self, index: Int) {
  before = @planned.get(index - 1) else return
  after = @planned.get(index + 1) else return
  nights = after.arrival.day_number() - before.departure.day_number()
  if nights > 1 { @planned.remove(index) }  // Any fewer would be one journey.
}

fn Split.expect_within_bounds(self, real_peak: Int, small: SmallLimit) {
  report = @report(small)
  expect report.limits[0].peak.min <= real_peak <= report.limits[0].peak.max
  expect real_peak <= small.max_days or not report.fits
}

test "with a crossing forgotten and a stay left out of the plan, a trip fits only if it really does" (
  moves: Moves,
  choice: Size,
  forgotten: Size,
  left_out: Size,
  small: SmallLimit,
) {
  travels = Travels.ending_in_departure(moves, [0; 4])
  var known = split(travels, choice)
  peak = real_loads(travels, known.planned, small).map(it => it.1).max() else 0

  known.posted.remove(forgotten % known.posted.size)
  known.leave_out(left_out % known.planned.size)
  known.expect_within_bounds(peak, small)
}

test "that holds for every way to make four moves over the date line, and leave a stay out" {
  set_time_limit(120s)
  choices: List<Move> = [:sleep, :linger, :cross(1), :cross(2), :cross(3), :cross_overnight(1)]
  zones = each<Zones>([0, 2, 0, 2], [2, 0, 0, 2], [0, 0, 2, 1], [1, 2, 0, 0])
  small = SmallLimit { max_days: 3, length: 8, partial_days: each(PartialDays.all) }
  for moves in every_way(choices, 4) {
    travels = Travels.ending_in_departure(moves + [Move.sleep], zones)
    whole = split(travels, 0)
    peak = real_loads(travels, whole.planned, small).map(it => it.1).max() else 0
    for left_out in 0..whole.planned.size {
      var known = copy whole
      known.leave_out(left_out)
      known.expect_within_bounds(peak, small)
    }
  }
}
