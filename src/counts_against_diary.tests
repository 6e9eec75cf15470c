// Each test invents her travels, posts some or all of their crossings, and compares the counts with
// her diary.
import ./crossing { Kind }
import ./diary {
  Hop, Move, Moves, Travels, Zones, every_way, zones_for_gaps, zones_for_round_trips,
  zones_for_timed_gaps,
}
import ./diary_checks {
  Lapse, Lapses, expect_exact_counts, expect_within_bounds, expect_within_bounds_despite,
  expect_within_bounds_unless_hidden, leaves_a_trace,
}

// A stay of at least a night, of which she may forget the arrival or the departure.
data Visit { hop: Hop, is_overnight: Bool, is_long: Bool, forgets: Kind? }

type Positions = List<Size> where it.size <= 6

// Whether each crossing is chosen. It repeats for as long as there are crossings.
type Pattern = List<Bool> where it.size >= 1

fn chosen_by(pattern: Pattern, travels: Travels) -> Set<Int> {
  positions = List.filled_by(travels.crossings.size, index => index)
  Set.of(positions.filter(index => pattern[index % pattern.size]))
}

test "a full record gives the real count" (moves: List<Move>) {
  expect_exact_counts(Travels(moves))
}

test "with one crossing forgotten, the real count is within the bounds" (
  moves: List<Move>,
  which: Size,
) {
  travels = Travels(moves)
  position = which % travels.crossings.size
  expect_within_bounds(travels, travels.record_without(Set.of([position])))
}

test "any five moves are counted exactly, and within the bounds if one crossing is forgotten" {
  set_time_limit(120s)
  choices: List<Move> = [
    :sleep,
    :cross(1),
    :cross(2),
    :cross(3),
    :cross_overnight(1),
    :cross_overnight(2),
    :cross_overnight(3),
  ]
  for moves in every_way(choices, 5) {
    travels = Travels(moves)
    expect_exact_counts(travels)
    for position in 0..travels.crossings.size {
      expect_within_bounds(travels, travels.record_without(Set.of([position])))
    }
  }
}

test "with many crossings forgotten, the real count is within the bounds" (visits: List<Visit>) {
  var moves = List<Move>(), forgotten = Set<Int>()
  for index, visit in visits {
    moves.push(if visit.is_overnight { :cross_overnight(visit.hop) } else { :cross(visit.hop) })
    moves.grow_by(if visit.is_long { 4 } else { 1 }, :sleep)
    if visit.forgets is some(kind) {
      forgotten.add(2 * index + if kind == :arrival { 2 } else { 3 })
    }
  }

  // The last visit needs a departure too. With neither crossing posted, it would leave no trace.
  moves.push(:cross(1))
  travels = Travels(moves)
  expect_within_bounds(travels, travels.record_without(forgotten))
}

test "with day trips and several crossings forgotten, the real count is within the bounds" (
  moves: Moves,
  lapses: Lapses,
) {
  expect_within_bounds_despite(Travels(moves), lapses)
}

test "any three moves are counted within the bounds if up to three crossings are forgotten" {
  set_time_limit(120s)
  choices: List<Move> = [
    :sleep,
    :cross(1),
    :cross(2),
    :cross(3),
    :cross_overnight(2),
    :day_trip(1),
    :day_trip(2),
  ]

  var tried = 0, traced = 0
  for moves in every_way(choices, 3) {
    travels = Travels(moves)
    for a in 0..travels.crossings.size {
      for b in 0..a {
        for c in 0..=b {
          record = travels.record_without(Set.of([a, b, c]))
          tried += 1
          if not leaves_a_trace(record) { continue }
          traced += 1
          expect_within_bounds(travels, record)
        }
      }
    }
  }

  expect 2 * traced > tried  // Excusing most of them would hide a slip.
}

test "where dates go back, a full record gives the real count" (moves: List<Move>, zones: Zones) {
  expect_exact_counts(Travels(moves, zones))
}

test "where dates go back and crossings are forgotten, the real count is within the bounds" (
  moves: Moves,
  zones: Zones,
  lapses: Lapses,
) {
  expect_within_bounds_despite(Travels(moves, zones), lapses)
}

test "a day trip that goes back a date is counted within the bounds if a crossing is forgotten" {
  earlier: List<Move> = [:cross(1), :day_trip(1), :day_trip(2), :cross(2), :day_trip(1), :cross(1)]
  america_behind: Zones = [0, 0, 0, 1]
  travels = Travels(earlier + [Move.day_trip(1), :cross(1)], america_behind)
  for position in 0..travels.crossings.size {
    expect_within_bounds_despite(travels, [Lapse { position, is_of_two: false }])
  }
}

test "stops that have two orders are counted within the bounds, though an earlier mark is lost" {
  moves: List<Move> = [:cross(2), :cross(3), :day_trip(3), :cross(1), :cross(1)]
  latvia_and_britain_behind: Zones = [0, 1, 1, 0]
  travels = Travels(moves, latvia_and_britain_behind)
  expect_within_bounds_despite(travels, [Lapse { position: 1, is_of_two: false }])
}

test "any four moves over the date line are counted exactly, or bounded if one crossing is lost" {
  set_time_limit(120s)
  choices: List<Move> = [
    :sleep,
    :linger,
    :cross(1),
    :cross(2),
    :cross(3),
    :cross_overnight(1),
    :cross_overnight(3),
  ]
  zones = each(zones_for_gaps)
  for moves in every_way(choices, 4) {
    travels = Travels(moves, zones)
    expect_exact_counts(travels)
    for position in 0..travels.crossings.size {
      expect_within_bounds(travels, travels.record_without(Set.of([position])))
    }
  }
}

test "with times, the real count is within the bounds however many crossings are forgotten" (
  moves: Moves,
  zones: Zones,
  posts_xz: Bool,
  forgets: Pattern,
) {
  travels = Travels(moves, zones, posts_xz).with_times()
  expect_exact_counts(travels)
  expect_within_bounds_unless_hidden(travels, chosen_by(forgets, travels))
}

test "any three timed moves are counted within the bounds, whichever crossings are forgotten" {
  set_time_limit(120s)
  choices: List<Move> = [:cross(1), :cross(2), :cross(3), :cross_overnight(1), :cross_overnight(3)]
  zones = each(zones_for_timed_gaps)
  pauses: List<List<Move>> = [[], [:linger], [:sleep, :sleep, :sleep, :sleep]]
  (first_pause, second_pause) = (each(pauses), each(pauses))
  for moves in every_way(choices, 3) {
    with_pauses = moves[..1] + first_pause + moves[1..2] + second_pause + moves[2..] + pauses[2]
    travels = Travels(with_pauses, zones).with_times()
    for subset in 0..1 << travels.crossings.size {
      forgets = List.filled_by(travels.crossings.size, index => (subset >> index) % 2 == 1)
      expect_within_bounds_unless_hidden(travels, chosen_by(forgets, travels))
    }
  }
}

test "with times, a full record gives the real count whichever marks are left out" (
  moves: Moves,
  zones: Zones,
  posts_xz: Bool,
  forgets: Pattern,
) {
  travels = Travels(moves, zones, posts_xz).with_times()
  expect_exact_counts(travels.unmarked(chosen_by(forgets, travels)))
}

test "with some times left out, a full record is exact, and lapses that leave a trace are bounded" (
  moves: Moves,
  zones: Zones,
  untimed: Positions,
  lapses: Lapses,
) {
  plain = Travels(moves, zones)
  travels = plain.with_times(except: untimed.map(it => it % plain.crossings.size))
  expect_exact_counts(travels)
  expect_within_bounds_despite(travels, lapses)
}

test "a full record gives the real count for every way to go to and fro over the date line" {
  set_time_limit(120s)
  choices: List<Move> = [:sleep, :cross(1), :cross(2), :cross(3)]
  zones = each(zones_for_round_trips)
  is_timed = each(false, true)
  for moves in every_way(choices, 5) {
    travels = Travels([Move.sleep] + moves + [Move.sleep], zones)
    expect_exact_counts(if is_timed { travels.with_times() } else { travels })
  }
}
