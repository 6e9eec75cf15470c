// Compares the code's counts with the diary's. Whatever a comparison excuses is excused here.
import ./counting { Count, PartialDays, count, running_totals }
import ./crossing { Crossing }
import ./diary { Record, Travels }
import ./notation { baltic }
import ./plain_order { missing_between, missing_in }
import ./timeline { Period }
import ./travel_order

fn proposed_order(posted: [Crossing]) -> List<Crossing> {
  travel_order.steps_of(posted).map(step => step.crossing)
}

// The travels with their first crossings in the order that the code reads them in. The diary
// accepts that only if it's the real order, or differs on a day without times and still joins up.
pub fn in_proposed_order(travels: Travels, posted_count: Int) -> Travels {
  travels.reordered(proposed_order(travels.crossings[..posted_count]))
}

// Day 1 is left out, since the gap before her first crossing reaches it.
pub fn expect_exact_counts(travels: Travels) {
  periods = timeline.rebuild(travels.crossings)
  reordered = in_proposed_order(travels, travels.crossings.size)
  for partial_days in PartialDays.all {
    real = reordered.real_count(partial_days, 2, travels.today())
    expect count(periods, baltic(partial_days), 2, travels.today())
      == Count { min: real, max: real }
  }
}

// The running totals under the minimum and the maximum, from day 1.
data Bounds { lowest: List<Int>, highest: List<Int> }

fn Bounds.new(periods: [Period], partial_days: PartialDays, last: Int) -> Bounds {
  Bounds {
    lowest: running_totals(periods, baltic(partial_days), :minimum, 1, last),
    highest: running_totals(periods, baltic(partial_days), :maximum, 1, last),
  }
}

fn Bounds.allow(self, day: Int, really_counts: Bool) -> Bool {
  real = if really_counts { 1 } else { 0 }
  @lowest[day] - @lowest[day - 1] <= real <= @highest[day] - @highest[day - 1]
}

// This looks at each date, since in a total, a day to spare would hide one that's left out.
pub fn expect_within_bounds(travels: Travels, record: Record) {
  periods = timeline.rebuild(record.posted)
  real = travels.as_read(record)
  for partial_days in [PartialDays.both, :arrival, :departure] {
    bounds = Bounds(periods, partial_days, travels.today())
    for day in 1..=travels.today() { expect bounds.allow(day, real.counts(day, partial_days)) }
  }

  // Whether a date is whole can depend on the order of stops that have no times. The service reads
  // them in one order and doesn't widen its count, as README.md warns. So a whole day may instead
  // agree with the order that her full record would be read in.
  whole_days = Bounds(periods, :neither, travels.today())
  for day in 1..=travels.today() {
    expect whole_days.allow(day, real.counts(day, :neither))
      or whole_days.allow(day, is_whole_in_proposed_order(travels, day))
  }
}

fn is_whole_in_proposed_order(travels: Travels, day: Int) -> Bool {
  in_proposed_order(travels, travels.crossings.size).counts(day, :neither)
}

// Forgotten crossings leave no trace if those on each side of them join up, or if the rest have an
// order with fewer missing than the real one. No service could tell that from forgetting less.
pub fn leaves_a_trace(record: Record) -> Bool {
  posted = plain_order.as_read(record.posted)
  for index in record.forgotten {
    next = index - record.forgotten.count(other => other < index)
    if next > 0 and missing_between(posted[next - 1], posted.get(next)) == 0 { return false }
  }

  // The code only proposes this order. The model counts what's missing in it.
  proposed = proposed_order(posted)
  expect proposed.map(it => it.travel_day()) == posted.map(it => it.travel_day())
  expect posted.all(
    it => proposed.count(other => other == it) == posted.count(other => other == it)
  )
  missing_in(proposed) >= missing_in(posted)
}

// She forgets one crossing, or that one and the next, such as both ends of a move.
pub data Lapse { position: Size, is_of_two: Bool }

pub type Lapses = List<Lapse> where it.size <= 12

// Each lapse is tried on top of the earlier ones that left a trace.
pub fn expect_within_bounds_despite(travels: Travels, lapses: [Lapse]) {
  var forgotten = Set<Int>()
  for lapse in lapses {
    first = lapse.position % travels.crossings.size
    var more = copy forgotten
    more.add(first)
    if lapse.is_of_two and first + 1 < travels.crossings.size { more.add(first + 1) }
    record = travels.record_without(more)

    // Having forgotten a crossing, she may not know that the date went back after it.
    unaware = record.marked_from_memory()
    if leaves_a_trace(unaware) { expect_within_bounds(travels, unaware) }

    if not leaves_a_trace(record) { continue }
    expect_within_bounds(travels, record)
    forgotten = record.forgotten
  }
}

// She forgets these crossings, except where that would hide them between two that join up, or after
// an arrival that ends her record.
pub fn expect_within_bounds_unless_hidden(travels: Travels, forgotten: Set<Int>) {
  var traced = Set<Int>(), run_start = 0
  for index in 0..=travels.crossings.size {
    if forgotten.has(index) { continue }

    // The crossings from `run_start` up to this one are forgotten.
    (before, after) = (travels.crossings.get(run_start - 1), travels.crossings.get(index))
    if before is none or missing_between(before, after) > 0 {
      for position in run_start..index { traced.add(position) }
    }

    run_start = index + 1
  }

  expect_within_bounds(travels, travels.record_without(traced))
}
