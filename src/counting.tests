import ./crossing { Crossing, Kind }
import ./diary { Hop, Move, Moves, Travels, Zones, every_way }
import ./plain_order { missing_between, missing_in }
import ./travel_order
import ./notation { crossings_of }

fn baltic(partial_days: PartialDays) -> Rule {
  countries: List<Country> = ["EE", "LV"]
  Rule { countries: Set.of(countries), partial_days }
}

// The days from 1 to 30 in Estonia or Latvia, for :both, :arrival, :departure and :neither.
fn counts_of(crossings: Str) -> Text {
  periods = timeline.rebuild(crossings_of(crossings))
  counts = PartialDays.all.map(partial_days => count(periods, baltic(partial_days), 1, 30))
  counts.map(it => if it.min == it.max { "{it.min}" } else { "{it.min}..{it.max}" }).join(" ")
}

test "partial days count as the rule says" {
  expect counts_of("+GB:-1 -GB:10 +EE:10 -EE:14 +GB:14") == "5 4 4 3"
  expect counts_of("+GB:-1 -GB:10 +EE:10 -EE:10 +GB:10") == "1 0 0 0"
  expect counts_of("+GB:-1 -GB:21 +EE:21") == "10 10 9 9"
  expect counts_of("+EE:-1 -EE:10 +GB:10") == "10 9 10 9"
}

test "a date in two countries of a group counts once, as a whole day" {
  expect counts_of("+GB:-1 -GB:10 +EE:10 -EE:12 +LV:12 -LV:14 +GB:14") == "5 4 4 3"
}

test "a day trip out of the group spoils only a whole day" {
  expect counts_of("+EE:-1 -EE:10 +FI:10 -FI:10 +EE:10") == "30 30 30 29"
}

test "a night on a journey is in no country" {
  expect counts_of("+EE:-1 -EE:10 +LV:11") == "30 29 29 28"
}

test "a border into the next date is in the group only if both of its countries are" {
  expect counts_of("+EE:-1 -EE:10@23:30+01:00 +LV:11@00:30+02:00") == "30 30 30 30"
  expect counts_of("+EE:-1 -EE:10@23:30+01:00 +FI:11@00:30+02:00") == "10 9 10 9"
  expect counts_of("+FI:-1 -FI:10@23:30+01:00 +LV:11@00:30+02:00") == "20 20 19 19"
}

test "a date that she lived through twice counts once" {
  expect counts_of("+EE:-1 -EE:10 +LV<9") == "30 30 30 30"
  expect counts_of("+EE:-1 -EE:10 +US<9") == "10 9 10 9"
}

test "a date that she left and came back to isn't whole, whatever the date was elsewhere" {
  for away in [
    "+US<9 -US<9",
    "+US<9 -US<9 +GB<9 -GB<9",
    "+LV<9 -LV<9 +US<9 -US<9",
    "+US<9 -US<9 +LV<9 -LV<9",
  ] {
    expect counts_of("+EE:-1 -EE:10 {away} +EE:10") == "30 30 30 29"
  }

  expect counts_of("+EE:-1 -EE:10 +US:11 -US:11 +LV<10") == "30 30 30 29"
  expect counts_of("+EE:-1 -EE:10 +LV<9 -LV<9 +EE:10") == "30 30 30 30"
}

test "a whole date stays whole if she leaves on the next one, and lives it again" {
  expect counts_of("+EE:-1 -EE:11 +US<10 -US<10 +EE<10") == "30 30 30 30"
  expect counts_of("+EE:-1 -EE:10 +LV:10 -LV:11 +US:11 -US:11 +EE<10") == "30 30 30 30"
}

test "a gap parts the minimum from the maximum, wherever it is" {
  expect counts_of("+GB:-1 -GB:10 +EE:10 +GB:14") == "1..7 0..6 0..6 0..5"
  expect counts_of("+GB:-1 -GB:10 +US:14") == "0..7 0..6 0..6 0..5"
  expect counts_of("+GB:0") == "0..1 0 0..1 0"
  expect counts_of("") == "0..30 0..30 0..30 0..30"
}

test "a gap allows for a forgotten crossing that took her back a date" {
  // She really flew back into day 9, as "+EE<9".
  expect counts_of("+US:-1 -US:10 -EE:14 +GB:14") == "1..7 0..6 0..6 0..5"
}

test "a gap allows for a forgotten crossing on the date after it ends" {
  // She really left Latvia on day 10, and landed on day 9.
  expect counts_of("+EE:-1 -EE:5 +LV:5 +US:9") == "5..10 4..9 5..10 4..9"
}

test "a gap before a date that went back reaches the later date" {
  // She really left Estonia on day 10.
  expect counts_of("+GB:-1 -GB:5 +EE:5 +US<9") == "1..8 0..7 0..7 0..6"
}

test "a gap before a date that went back also covers a crossing that's missing later that day" {
  // She really came back to Estonia on day 4, left on day 5 and landed in Britain on day 4.
  posted = "+EE:3 -EE:4 +LV:4 -LV:4 +GB<3 -GB<3 +EE:4 +GB:4 -GB:4 +XZ:4 -XZ:6 +US:6"
  periods = timeline.rebuild(crossings_of("+GB:0 -GB:3 {posted}"))
  expect count(periods, baltic(:both), 5, 5) == Count { min: 0, max: 1 }
}

fn Travels.in_proposed_order(self) -> Travels {
  @reordered(travel_order.steps_of(@crossings).map(step => step.crossing))
}

fn Travels.expect_exact_counts(self) {
  periods = timeline.rebuild(@crossings)
  travels = @in_proposed_order()
  for partial_days in PartialDays.all {
    real = travels.real_count(partial_days, 2, @today())
    expect count(periods, baltic(partial_days), 2, @today()) == Count { min: real, max: real }
  }
}

// The crossings at the positions that aren't forgotten.
fn Travels.posted(self, is_forgotten: fn(Int) -> Bool) -> List<Crossing> {
  var posted = List<Crossing>()
  for index, crossing in @crossings {
    if not is_forgotten(index) { posted.push(crossing) }
  }

  posted
}

// The order is proposed for the full record, so that needs the marks that she was unaware of.
fn Travels.whole_days_as_proposed(self, day: Int) -> Int {
  @unaware_of([]).in_proposed_order().real_count(:neither, day, day)
}

// This looks at each date, since in a total, a day to spare would hide one that's left out.
fn Travels.expect_within_bounds(self, is_forgotten: fn(Int) -> Bool) {
  periods = timeline.rebuild(@posted(is_forgotten))
  travels = @as_read(is_forgotten)
  for partial_days in PartialDays.all {
    lowest = running_totals(periods, baltic(partial_days), :minimum, 1, @today())
    highest = running_totals(periods, baltic(partial_days), :maximum, 1, @today())
    for day in 1..=@today() {
      real = travels.real_count(partial_days, day, day)
      (least, most) = (lowest[day] - lowest[day - 1], highest[day] - highest[day - 1])
      expect least <= real <= most
        or (partial_days == :neither and least <= @whole_days_as_proposed(day) <= most)
    }
  }
}

fn Travels.crossing_count(self) -> Int { @crossings.size }

test "a full record gives the real count" (moves: List<Move>) {
  Travels(moves).expect_exact_counts()
}

test "with one crossing forgotten, the real count is within the bounds" (
  moves: List<Move>,
  which: Size,
) {
  travels = Travels(moves)
  forgotten = which % travels.crossing_count()
  travels.expect_within_bounds(index => index == forgotten)
}

test "both hold for every way to make five moves" {
  choices: List<Move> = [
    :sleep,
    :cross(1),
    :cross(2),
    :cross(3),
    :cross_overnight(1),
    :cross_overnight(2),
    :cross_overnight(3),
  ]
  for moves in every_way(choices, 5) {
    travels = Travels(moves)
    travels.expect_exact_counts()
    for forgotten in 0..travels.crossing_count() {
      travels.expect_within_bounds(index => index == forgotten)
    }
  }
}

// A stay of at least a night, of which she may forget the arrival or the departure.
data Visit { hop: Hop, is_overnight: Bool, is_long: Bool, forgets: Kind? }

test "with many crossings forgotten, the real count is within the bounds" (visits: List<Visit>) {
  var moves = List<Move>(), forgotten = Set<Int>()
  for index, visit in visits {
    moves.push(if visit.is_overnight { :cross_overnight(visit.hop) } else { :cross(visit.hop) })
    moves.grow_by(if visit.is_long { 4 } else { 1 }, :sleep)
    if visit.forgets is some(kind) {
      forgotten.add(2 * index + if kind == :arrival { 2 } else { 3 })
    }
  }

  // The last visit needs a departure too. With neither crossing posted, it would leave no trace.
  moves.push(:cross(1))
  Travels(moves).expect_within_bounds(index => forgotten.has(index))
}

// Forgotten crossings leave no trace if those on each side of them join up, or if the rest have an
// order with fewer missing than the real one. No service could tell that from forgetting less.
fn Travels.leaves_a_trace(self, forgotten: [Int]) -> Bool {
  posted = plain_order.as_read(@posted(index => forgotten.has(index)))
  for index in forgotten {
    next = index - Set.of(forgotten).count(other => other < index)
    if next > 0 and missing_between(posted[next - 1], posted.get(next)) == 0 { return false }
  }

  // The code only proposes this order. The model counts what's missing in it.
  proposed = travel_order.steps_of(posted).map(step => step.crossing)
  expect proposed.map(it => it.travel_day()) == posted.map(it => it.travel_day())
  expect posted.all(
    it => proposed.count(other => other == it) == posted.count(other => other == it)
  )
  missing_in(proposed) >= missing_in(posted)
}

// She forgets one crossing, or that one and the next, such as both ends of a move.
data Lapse { position: Size, is_of_two: Bool }

type Lapses = List<Lapse> where it.size <= 12

test "with day trips and several crossings forgotten, the real count is within the bounds" (
  moves: Moves,
  lapses: Lapses,
) {
  Travels(moves).expect_within_bounds_despite(lapses)
}

fn Travels.expect_within_bounds_despite(self, lapses: [Lapse]) {
  // Each lapse is tried on top of the earlier ones that left a trace.
  var forgotten = List<Int>()
  for lapse in lapses {
    first = lapse.position % @crossing_count()
    var more = forgotten + [first]
    if lapse.is_of_two and first + 1 < @crossing_count() { more.push(first + 1) }

    // Having forgotten a crossing, she may not know that the date went back after it.
    unaware = @unaware_of(more)
    if unaware.leaves_a_trace(more) { unaware.expect_within_bounds(index => more.has(index)) }

    if not @leaves_a_trace(more) { continue }
    forgotten = more
    @expect_within_bounds(index => forgotten.has(index))
  }
}

test "that holds for every way to make three moves and forget up to three crossings" {
  set_time_limit(120s)
  choices: List<Move> = [
    :sleep,
    :cross(1),
    :cross(2),
    :cross(3),
    :cross_overnight(2),
    :day_trip(1),
    :day_trip(2),
  ]

  var tried = 0, traced = 0
  for moves in every_way(choices, 3) {
    travels = Travels(moves)
    for a in 0..travels.crossing_count() {
      for b in 0..a {
        for c in 0..=b {
          forgotten = [a, b, c]
          tried += 1
          if not travels.leaves_a_trace(forgotten) { continue }
          traced += 1
          travels.expect_within_bounds(index => forgotten.has(index))
        }
      }
    }
  }

  expect 2 * traced > tried  // Excusing most of them would hide a slip.
}

test "where dates go back, a full record gives the real count" (moves: List<Move>, zones: Zones) {
  Travels(moves, zones).expect_exact_counts()
}

test "where dates go back and crossings are forgotten, the real count is within the bounds" (
  moves: Moves,
  zones: Zones,
  lapses: Lapses,
) {
  Travels(moves, zones).expect_within_bounds_despite(lapses)
}

test "that holds where a day trip goes back a date, and one of its crossings is forgotten" {
  earlier: List<Move> = [:cross(1), :day_trip(1), :day_trip(2), :cross(2), :day_trip(1), :cross(1)]
  travels = Travels(earlier + [Move.day_trip(1), :cross(1)], [0, 0, 0, 1])
  for position in 0..travels.crossing_count() {
    travels.expect_within_bounds_despite([Lapse { position, is_of_two: false }])
  }
}

test "that holds where a date's stops have two orders, and she's unaware of a mark before them" {
  travels = Travels([:cross(2), :cross(3), :day_trip(3), :cross(1), :cross(1)], [0, 1, 1, 0])
  travels.expect_within_bounds_despite([Lapse { position: 1, is_of_two: false }])
}

test "both hold for every way to make four moves over the date line, and forget one crossing" {
  set_time_limit(120s)
  choices: List<Move> = [
    :sleep,
    :linger,
    :cross(1),
    :cross(2),
    :cross(3),
    :cross_overnight(1),
    :cross_overnight(3),
  ]
  zones = each<Zones>([0, 2, 0, 2], [2, 0, 0, 2], [0, 0, 2, 1], [1, 2, 0, 0])
  for moves in every_way(choices, 4) {
    travels = Travels(moves, zones)
    travels.expect_exact_counts()
    for forgotten in 0..travels.crossing_count() {
      travels.expect_within_bounds(index => index == forgotten)
    }
  }
}

// She forgets these crossings, except where that would hide them between two that join up, or after
// an arrival that ends her record.
fn Travels.expect_within_bounds_unless_hidden(self, forgets: fn(Int) -> Bool) {
  var forgotten = List<Int>(), run = List<Int>()
  var before: Crossing? = none
  for index in 0..=@crossing_count() {
    after = @crossings.get(index)
    if after is not none and forgets(index) {
      run.push(index)
      continue
    }

    if before is none or missing_between(before, after) > 0 { forgotten.extend(run) }
    run.clear()
    before = after
  }

  @expect_within_bounds(index => forgotten.has(index))
}

// Whether she forgets each crossing. The pattern repeats.
type Forgetting = List<Bool> where it.size >= 1

test "with times, the real count is within the bounds however many crossings are forgotten" (
  moves: Moves,
  zones: Zones,
  posts_xz: Bool,
  forgets: Forgetting,
) {
  travels = Travels(moves, zones, posts_xz).with_times()
  travels.expect_exact_counts()
  travels.expect_within_bounds_unless_hidden(index => forgets[index % forgets.size])
}

test "that holds for every way to make three timed moves, and forget any of their crossings" {
  set_time_limit(120s)
  choices: List<Move> = [:cross(1), :cross(2), :cross(3), :cross_overnight(1), :cross_overnight(3)]
  zones = each<Zones>([0; 4], [0, 2, 0, 2], [1, 2, 0, 0])
  pauses: List<List<Move>> = [[], [:linger], [:sleep, :sleep, :sleep, :sleep]]
  (first_pause, second_pause) = (each(pauses), each(pauses))
  for moves in every_way(choices, 3) {
    with_pauses = moves[..1] + first_pause + moves[1..2] + second_pause + moves[2..] + pauses[2]
    travels = Travels(with_pauses, zones).with_times()
    for subset in 0..1 << travels.crossing_count() {
      travels.expect_within_bounds_unless_hidden(index => (subset >> index) % 2 == 1)
    }
  }
}

test "with times, a full record gives the real count whichever marks are left out" (
  moves: Moves,
  zones: Zones,
  posts_xz: Bool,
  forgets: Forgetting,
) {
  travels = Travels(moves, zones, posts_xz).with_times()
  travels.unmarked(index => forgets[index % forgets.size]).expect_exact_counts()
}

type Positions = List<Size> where it.size <= 6

test "with some times left out, a full record is exact, and lapses that leave a trace are bounded" (
  moves: Moves,
  zones: Zones,
  untimed: Positions,
  lapses: Lapses,
) {
  plain = Travels(moves, zones)
  travels = plain.with_times(except: untimed.map(it => it % plain.crossing_count()))
  travels.expect_exact_counts()
  travels.expect_within_bounds_despite(lapses)
}

test "a full record gives the real count for every way to go to and fro over the date line" {
  set_time_limit(120s)
  choices: List<Move> = [:sleep, :cross(1), :cross(2), :cross(3)]
  zones = each<Zones>([0, 2, 0, 2], [2, 0, 0, 2], [0, 0, 2, 1], [2, 2, 0, 1])
  is_timed = each(false, true)
  for moves in every_way(choices, 5) {
    travels = Travels([Move.sleep] + moves + [Move.sleep], zones)
    if is_timed {
      travels.with_times().expect_exact_counts()
    } else {
      travels.expect_exact_counts()
    }
  }
}
