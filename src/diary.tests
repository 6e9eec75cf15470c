// Invents her real travels, and keeps a diary of them beside the crossings.
import time
import ./counting { PartialDays }
import ./crossing { Crossing, Kind }
import ./plain_order

const world = ["EE", "LV", "GB", "US"]

pub type Hop = Int where 1 <= it <= 3
pub type Move = sleep | linger | cross(Hop) | cross_overnight(Hop) | day_trip(Hop)
pub type Moves = List<Move> where it.size <= 24

// Time passes in half days. Each country's clock is up to a whole day behind, so a crossing can
// take her back to the date before, or on to the next without a midnight.
pub type Lag = Int where 0 <= it <= 2
pub type Zones = [Lag; 4]

pub const one_clock: Zones = [0, 0, 0, 0]

// The date line splits the group, which is Estonia and Latvia, or lies between it and the others.
const latvia_behind: Zones = [0, 2, 0, 2]
const estonia_behind: Zones = [2, 0, 0, 2]
const group_ahead: Zones = [0, 0, 2, 1]
const group_behind: Zones = [2, 2, 0, 1]
const group_behind_unevenly: Zones = [1, 2, 0, 0]

// The zones for tests that try every way to move. Those that leave something out have a half day
// between the group's clocks, and those of trips to and fro have all of the group a day behind.
pub const zones_for_gaps = [latvia_behind, estonia_behind, group_ahead, group_behind_unevenly]
pub const zones_for_timed_gaps = [one_clock, latvia_behind, group_behind_unevenly]
pub const zones_for_round_trips = [latvia_behind, estonia_behind, group_ahead, group_behind]

// A local clock, in half days since day 0 began there.
data Reading { half_days: Int, lag: Lag }

fn Reading.date(self) -> Int { @half_days / 2 }

// The time this many minutes into the half day.
fn Reading.time(self, minutes: Int) -> Text {
  hour = @half_days % 2 * 12 + minutes / 60
  "{hour.zero_pad(2)}:{(minutes % 60).zero_pad(2)}{["+12:00", "+00:00", "-12:00"][@lag]}"
}

// What happened on one local date, which she may have lived through twice.
type Page {
  places: List<Text> = [],
  began_in: List<Text> = [],
  ended_in: List<Text> = [],
  spent_in: List<Text> = [],  // from its beginning to its end, without a crossing

  // Where she stepped over a border into the next date, as the positions of those departures.
  ended_by: List<Int> = [],
}

pub type Travels {
  zones: Zones,
  posts_xz: Bool,  // for a night's journey that ends two dates later
  now: Int,
  here: Int = 0,
  arrived_on: Int = 0,
  diary: List<Page> = [],
  pub readonly crossings: List<Crossing> = [],
  readings: List<Reading> = [],  // one for each crossing
}

// She arrives in Estonia on day 0. The gap before that reaches day 1, so her moves begin on day 2.
fn Travels.begin(moves: [Move], zones: Zones, posts_xz: Bool = true) -> Travels {
  var travels = Travels { zones, posts_xz, now: zones[0] }
  travels.note(:arrival, world[0], travels.clock())
  for move in [Move.sleep, :sleep] + moves { travels.make(move) }
  travels
}

pub fn Travels.new(moves: [Move], zones: Zones = one_clock, posts_xz: Bool = true) -> Travels {
  var travels = Travels.begin(moves, zones, posts_xz)
  travels.stay_on()
  travels
}

// A planned trip ends like this, with no word of where she goes next.
pub fn Travels.ending_in_departure(moves: [Move], zones: Zones) -> Travels {
  var travels = Travels.begin(moves, zones)
  travels.note(:departure, world[travels.here], travels.clock())
  travels
}

// The counts take her to stay where she is, so the diary has to finish the dates that have begun.
fn Travels.stay_on(edit self) {
  latest = @diary.size - 1
  while @date() <= latest { @linger() }
  @diary.truncate(latest + 1)
}

fn Travels.make(edit self, move: Move) {
  match move {
    :linger => @linger()
    :sleep => for _ in 0..2 { @linger() }
    :cross(hop) => @cross(hop, half_days: 0)
    :cross_overnight(hop) => @cross(hop, half_days: 2)
    :day_trip(hop) => {
      for part in [Move.sleep, :cross(hop), :cross(world.size - hop), :sleep] { @make(part) }
    }
  }
}

fn Travels.clock(self) -> Reading {
  Reading { half_days: @now - @zones[@here], lag: @zones[@here] }
}

fn Travels.date(self) -> Int { @clock().date() }

fn Travels.linger(edit self) {
  date = @date()
  @now += 1
  if @date() == date { return }

  country = world[@here]
  @diary.grow_to(date + 2, Page {})
  @diary[date].ended_in.push(country)
  if @arrived_on < date { @diary[date].spent_in.push(country) }
  @diary[date + 1].began_in.push(country)
  @diary[date + 1].places.push(country)
}

fn Travels.cross(edit self, hop: Hop, half_days: Int) {
  left_at = @clock()
  left_on = @date()
  @note(:departure, world[@here], left_at)
  @now += half_days
  @here = (@here + hop) % world.size
  @arrived_on = @date()
  if half_days == 0 and @arrived_on > left_on { @diary[left_on].ended_by.push(@crossings.size - 1) }
  if @posts_xz and @arrived_on > left_on + 1 {  // Without times, README.md asks for this.
    @note(:arrival, "XZ", left_at)
    @note(:departure, "XZ", @clock())
    for edit page in @diary[left_on + 1..@arrived_on] { page.places.push("XZ") }
  }

  @note(:arrival, world[@here], @clock())
}

fn Travels.note(edit self, kind: Kind, country: Str, reading: Reading) {
  day = reading.date()
  date = time.Date.from_day_number(day)
  date_went_back = @crossings.any(earlier => earlier.date > date)
  @crossings.push(Crossing { kind, country, date, date_went_back })
  @readings.push(reading)
  @diary.grow_to(day + 1, Page {})
  @diary[day].places.push(country)
}

// The same travels, with the true time of each crossing but those at these positions. Unless half
// days pass, a stay takes a minute and a journey takes no time.
pub fn Travels.with_times(self, except: [Int] = []) -> Travels {
  var travels = copy self
  for index, reading in @readings {
    if not except.has(index) {
      travels.crossings[index].time = reading.time((index + 1) / 2)
    }
  }

  travels
}

// The same travels, with no mark on the crossings at these positions.
pub fn Travels.unmarked(self, positions: Set<Int>) -> Travels {
  var travels = copy self
  for index in positions { travels.crossings[index].date_went_back = false }
  travels
}

// What she posted of her travels. `forgotten` has the positions of the other crossings in them.
pub data Record { posted: List<Crossing>, forgotten: Set<Int> }

pub fn Travels.record_without(self, take forgotten: Set<Int>) -> Record {
  Record { posted: @positions_except(forgotten).map(index => @crossings[index]), forgotten }
}

fn Travels.positions_except(self, forgotten: Set<Int>) -> List<Int> {
  List.filled_by(@crossings.size, index => index).filter(index => not forgotten.has(index))
}

// The same record, as she'd post it if only the crossings that she remembers told her when a date
// went back.
pub fn Record.marked_from_memory(self) -> Record {
  var record = copy self
  for index, crossing in @posted {
    record.posted[index].date_went_back = @posted[..index].any(it => it.date > crossing.date)
  }

  record
}

// The same travels, with the record's crossings as they're meant to be read. A border keeps its
// midnight only if its times are used, which depends on what else she posted for those days.
pub fn Travels.as_read(self, record: Record) -> Travels {
  var travels = copy self
  kept = @positions_except(record.forgotten)
  for position, crossing in plain_order.as_read(record.posted) {
    travels.crossings[kept[position]] = crossing
  }

  travels
}

// Without times, a day's stops may join up in several orders, and only some of those may break off
// a date. No service could tell them apart. This has her first crossings in the order that one
// proposes, which has to be the real one or just as good.
pub fn Travels.reordered(self, proposed: [Crossing]) -> Travels {
  real = plain_order.as_read(@crossings[..proposed.size])
  expect plain_order.missing_in(proposed) == 0
  var travels = copy self
  for index, crossing in proposed {
    if crossing != real[index] {
      expect crossing.time is none and crossing.travel_day() == real[index].travel_day()
      expect proposed.count(it => it == crossing) == real.count(it => it == crossing)
    }

    travels.crossings[index] = crossing
  }

  travels
}

// The latest date that she has seen.
pub fn Travels.today(self) -> Int { @diary.size - 1 }

fn is_baltic(place: Str) -> Bool { place == "EE" or place == "LV" }
fn has_baltic(places: [Text]) -> Bool { places.any(place => is_baltic(place)) }

// Without times, a step from one of them into the other is taken for a night's journey.
fn Travels.is_baltic_border(self, departure: Int) -> Bool {
  @diary[@day_of(departure)].ended_by.has(departure)
    and @crossings[departure..departure + 2].all(
      it => is_baltic(it.country) and it.time is not none
    )
}

fn Travels.ends_on_baltic_border(self, day: Int) -> Bool {
  @diary[day].ended_by.any(departure => @is_baltic_border(departure))
}

fn Travels.day_of(self, position: Int) -> Int { @crossings[position].date.day_number() }

// The position of the first arrival after this one whose stay has the day in it.
fn Travels.next_stay_on(self, day: Int, after: Int) -> Int? {
  for index in after + 1..@crossings.size {
    lasts_until_then = index + 1 == @crossings.size or @day_of(index + 1) >= day
    if @crossings[index].kind == :arrival and @day_of(index) <= day and lasts_until_then {
      return index
    }
  }

  none
}

// Whether she broke off a day, and went to another country before she took it up again.
fn Travels.goes_out_and_back(self, day: Int) -> Bool {
  for left, crossing in @crossings {
    if crossing.kind != :departure or @day_of(left) != day or @is_baltic_border(left) { continue }
    back = @next_stay_on(day, left) else continue
    if @day_of(back) != day or @is_baltic_border(back - 1) { continue }
    if @crossings[left..back].any(it => not is_baltic(it.country)) { return true }
  }

  false
}

// Whether a day counts as spent in Estonia or Latvia.
pub fn Travels.counts(self, day: Int, partial_days: PartialDays) -> Bool {
  page = @diary[day]
  began_there = has_baltic(page.began_in) or (day > 0 and @ends_on_baltic_border(day - 1))
  ended_there = has_baltic(page.ended_in) or @ends_on_baltic_border(day)
  match partial_days {
    :both => has_baltic(page.places)
    :arrival => ended_there
    :departure => began_there
    :neither => has_baltic(page.spent_in)
      or (began_there
        and ended_there
        and page.places.all(it => is_baltic(it))
        and not @goes_out_and_back(day))
  }
}

// How many of the days from `first` to `last` count.
pub fn Travels.real_count(self, partial_days: PartialDays, first: Int, last: Int) -> Int {
  var total = 0
  for day in first..=last {
    if @counts(day, partial_days) { total += 1 }
  }

  total
}

// Each list of this many moves that can be made from the choices.
pub fn every_way(choices: [Move], size: Int) -> List<List<Move>> {
  List.filled_by(choices.size.pow(size), number => {
    List.filled_by(size, i => choices[number / choices.size.pow(i) % choices.size])
  })
}
