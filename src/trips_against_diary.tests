// Each test invents her travels, posts the first part and plans the rest, and compares the trip's
// report with her diary.
import time
import ./counting { Count, PartialDays }
import ./crossing { Crossing }
import ./diary {
  Move, Moves, Travels, Zones, every_way, one_clock, zones_for_gaps, zones_for_round_trips,
}
import ./diary_checks { in_proposed_order }
import ./notation { crossings_of }
import ./small_world { Terms }
import ./timeline
import ./trip { PlannedStay, Trip }
import ./trip_report { Report }

// The diary's day 6 falls on January 1.
const day_0 = 359
const new_year = 6

// The diary's trips are short, so only a tight limit can stop one.
type TightTerms = Terms<8, 8>

// She's in the first planned stay already, so the record ends with its arrival.
data Split { posted: List<Crossing>, planned: List<PlannedStay> }

fn split(travels: Travels, choice: Size) -> Split {
  crossings = travels.crossings.map(it => Crossing {
    ..it,
    date: time.Date.from_day_number(day_0 + it.date.day_number()),
  })

  current = 2 * (choice % (crossings.size / 2))
  Split {
    posted: crossings_of("+GB:-400 -GB:{day_0}") + crossings[..current + 1],
    planned: crossings[current..].chunks(2).map(ends => PlannedStay {
      country: ends[0].country,
      arrival: ends[0].date,
      departure: ends[1].date,
    }),
  }
}

// Each day of the trip that counts in the diary, with the count in the window that it ends.
fn real_loads(travels: Travels, planned: [PlannedStay], terms: TightTerms) -> List<(Int, Int)> {
  trip_start = planned.map(it => it.arrival.day_number() - day_0).min() else panic("it has a stay")
  trip_end = planned.map(it => it.departure.day_number() - day_0).max() else panic("it has a stay")

  var loads = List<(Int, Int)>()
  for day in trip_start..=trip_end {
    year_start = if day >= new_year { new_year } else { 0 }
    first = if terms.length is some(length) { max(day - length + 1, 0) } else { year_start }
    if travels.counts(day, terms.partial_days) {
      loads.push((day_0 + day, travels.real_count(terms.partial_days, first, day)))
    }
  }

  loads
}

fn Split.report(self, terms: TightTerms) -> Report {
  Report(Trip(timeline.rebuild(@posted), @planned), [("limit", terms.limit_on(["EE", "LV"]))])
}

fn expect_report_agrees(travels: Travels, choice: Size, terms: TightTerms) {
  known = split(travels, choice)
  posted_count = known.posted.size - 2  // The stay in Britain is from before the diary.
  loads = real_loads(in_proposed_order(travels, posted_count), known.planned, terms)
  peak = loads.map(it => it.1).max() else 0
  first_over = loads.first_where(it => it.1 > terms.max_days)

  report = known.report(terms)
  expect report.fits == (first_over is none)
  expect report.limits[0].peak == Count { min: peak, max: peak }
  expect report.limits[0].verdict == if first_over is none { :fits } else { :exceeds }
  expect report.limits[0].first_day_over?.day_number() == first_over.map(it => it.0)
}

// Takes a stay out of the plan, if that leaves days open.
fn Split.leave_out(edit self, index: Int) {
  before = @planned.get(index - 1) else return
  after = @planned.get(index + 1) else return
  nights = after.arrival.day_number() - before.departure.day_number()
  if nights > 1 { @planned.remove(index) }  // Any fewer would be one journey.
}

fn Split.expect_within_bounds(self, real_peak: Int, terms: TightTerms) {
  report = @report(terms)
  expect report.limits[0].peak.min <= real_peak <= report.limits[0].peak.max
  expect real_peak <= terms.max_days or not report.fits
}

test "with a full record and a full plan, a trip's report agrees with the diary" (
  moves: Moves,
  zones: Zones,
  choice: Size,
  terms: TightTerms,
) {
  expect_report_agrees(Travels.ending_in_departure(moves, zones), choice, terms)
}

test "whole days agree with the diary, wherever a plan takes over from a trip over the date line" {
  set_time_limit(120s)
  choices: List<Move> = [:sleep, :cross(1), :cross(2), :cross(3)]
  zones = each(zones_for_round_trips)
  terms = TightTerms { max_days: 3, length: 8, partial_days: :neither }
  for moves in every_way(choices, 4) {
    travels = Travels.ending_in_departure(moves + [Move.sleep, :sleep], zones)
    for choice in 0..travels.crossings.size / 2 { expect_report_agrees(travels, choice, terms) }
  }
}

test "with a crossing forgotten and a stay left out of the plan, a trip fits only if it really does" (
  moves: Moves,
  choice: Size,
  forgotten: Size,
  left_out: Size,
  terms: TightTerms,
) {
  travels = Travels.ending_in_departure(moves, one_clock)
  var known = split(travels, choice)
  peak = real_loads(travels, known.planned, terms).map(it => it.1).max() else 0

  known.posted.remove(forgotten % known.posted.size)
  known.leave_out(left_out % known.planned.size)
  known.expect_within_bounds(peak, terms)
}

test "with a stay left out, a plan of four moves over the date line fits only if it really does" {
  set_time_limit(120s)
  choices: List<Move> = [:sleep, :linger, :cross(1), :cross(2), :cross(3), :cross_overnight(1)]
  zones = each(zones_for_gaps)
  terms = TightTerms { max_days: 3, length: 8, partial_days: each(PartialDays.all) }
  for moves in every_way(choices, 4) {
    travels = Travels.ending_in_departure(moves + [Move.sleep], zones)
    whole = split(travels, 0)
    peak = real_loads(travels, whole.planned, terms).map(it => it.1).max() else 0
    for left_out in 0..whole.planned.size {
      var known = copy whole
      known.leave_out(left_out)
      known.expect_within_bounds(peak, terms)
    }
  }
}
