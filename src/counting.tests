import ./crossing { Crossing, Kind }
import ./notation { crossings_of }

fn baltic(partial_days: PartialDays) -> Rule {
  countries: List<Country> = ["EE", "LV"]
  Rule { countries: Set.of(countries), partial_days }
}

// The days from 1 to 30 in Estonia or Latvia, for :both, :arrival, :departure and :neither.
fn counts_of(crossings: Str) -> Text {
  periods = timeline.rebuild(crossings_of(crossings))
  counts = PartialDays.all.map(partial_days => count(periods, baltic(partial_days), 1, 30))
  counts.map(it => if it.min == it.max { "{it.min}" } else { "{it.min}..{it.max}" }).join(" ")
}

test "partial days count as the rule says" {
  expect counts_of("+GB:0 -GB:10 +EE:10 -EE:14 +GB:14") == "5 4 4 3"
  expect counts_of("+GB:0 -GB:10 +EE:10 -EE:10 +GB:10") == "1 0 0 0"
  expect counts_of("+GB:0 -GB:21 +EE:21") == "10 10 9 9"
  expect counts_of("+EE:0 -EE:10 +GB:10") == "10 9 10 9"
}

test "a date in two countries of a group counts once, as a whole day" {
  expect counts_of("+GB:0 -GB:10 +EE:10 -EE:12 +LV:12 -LV:14 +GB:14") == "5 4 4 3"
}

test "a day trip out of the group spoils only a whole day" {
  expect counts_of("+EE:0 -EE:10 +FI:10 -FI:10 +EE:10") == "30 30 30 29"
}

test "a night on a journey is in no country" {
  expect counts_of("+EE:0 -EE:10 +LV:11") == "30 29 29 28"
}

test "a date that she lived through twice counts once" {
  expect counts_of("+EE:0 -EE:10 +LV<9") == "30 30 30 30"
  expect counts_of("+EE:0 -EE:10 +US<9") == "10 9 10 9"
}

test "a gap parts the minimum from the maximum, wherever it is" {
  expect counts_of("+GB:0 -GB:10 +EE:10 +GB:14") == "1..5 0..4 0..4 0..3"
  expect counts_of("+GB:0 -GB:10 +US:14") == "0..5 0..4 0..4 0..3"
  expect counts_of("") == "0..30 0..30 0..30 0..30"
}

// The tests below invent her real travels, and keep a diary of them beside the crossings.
const world = ["EE", "LV", "GB", "US"]

type Hop = Int where 1 <= it <= 3
type Move = sleep | cross(Hop) | cross_overnight(Hop)

// The diary has each day's places in order, with "" for a journey.
type Travels { here: Int = 0, diary: List<List<Text>> = [["EE"], ["EE"]], log: Text = "+EE:0" }

fn Travels.new(moves: [Move]) -> Travels {
  var travels = Travels {}
  for move in moves {
    match move {
      :sleep => travels.diary.push([world[travels.here]])
      :cross(hop) => travels.cross(hop, is_overnight: false)
      :cross_overnight(hop) => travels.cross(hop, is_overnight: true)
    }
  }

  travels
}

fn Travels.today(self) -> Int { @diary.size - 1 }

fn Travels.cross(edit self, hop: Hop, is_overnight: Bool) {
  @log.add(" -{world[@here]}:{@today()}")
  if is_overnight {
    @diary[@today()].push("")
    @diary.push([""])
  }

  @here = (@here + hop) % world.size
  @diary[@today()].push(world[@here])
  @log.add(" +{world[@here]}:{@today()}")
}

fn is_baltic(place: Str) -> Bool { place == "EE" or place == "LV" }

fn Travels.real_count(self, partial_days: PartialDays) -> Int {
  @diary[1..].count(places => match partial_days {
    :both => places.any(place => is_baltic(place))
    :arrival => is_baltic(places[places.size - 1])
    :departure => is_baltic(places[0])
    :neither => places.all(place => is_baltic(place))
  })
}

fn Travels.expect_exact_counts(self) {
  periods = timeline.rebuild(crossings_of(@log))
  for partial_days in PartialDays.all {
    real = @real_count(partial_days)
    expect count(periods, baltic(partial_days), 1, @today()) == Count { min: real, max: real }
  }
}

// Posts the crossings at the positions that aren't forgotten.
fn Travels.expect_within_bounds(self, is_forgotten: fn(Int) -> Bool) {
  var posted = List<Crossing>()
  for index, crossing in crossings_of(@log) {
    if not is_forgotten(index) { posted.push(crossing) }
  }

  periods = timeline.rebuild(posted)
  for partial_days in PartialDays.all {
    bounds = count(periods, baltic(partial_days), 1, @today())
    expect bounds.min <= @real_count(partial_days) <= bounds.max
  }
}

fn Travels.crossing_count(self) -> Int { @log.words().count() }

test "a full record gives the real count" (moves: List<Move>) {
  Travels(moves).expect_exact_counts()
}

test "with one crossing forgotten, the real count is within the bounds" (
  moves: List<Move>,
  which: Size,
) {
  travels = Travels(moves)
  forgotten = which % travels.crossing_count()
  travels.expect_within_bounds(index => index == forgotten)
}

test "both hold for every way to make five moves" {
  choices: List<Move> = [
    :sleep,
    :cross(1),
    :cross(2),
    :cross(3),
    :cross_overnight(1),
    :cross_overnight(2),
    :cross_overnight(3),
  ]
  for number in 0..choices.size.pow(5) {
    travels = Travels(List.filled_by(5, i => choices[number / choices.size.pow(i) % choices.size]))
    travels.expect_exact_counts()
    for forgotten in 0..travels.crossing_count() {
      travels.expect_within_bounds(index => index == forgotten)
    }
  }
}

// A stay of at least a night, of which she may forget the arrival or the departure.
data Visit { hop: Hop, is_overnight: Bool, is_long: Bool, forgets: Kind? }

test "with many crossings forgotten, the real count is within the bounds" (visits: List<Visit>) {
  var moves = List<Move>(), forgotten = Set<Int>()
  for index, visit in visits {
    moves.push(if visit.is_overnight { :cross_overnight(visit.hop) } else { :cross(visit.hop) })
    moves.grow_by(if visit.is_long { 4 } else { 1 }, :sleep)
    if visit.forgets is some(kind) {
      forgotten.add(2 * index + if kind == :arrival { 2 } else { 3 })
    }
  }

  // The last visit needs a departure too. With neither crossing posted, it would leave no trace.
  moves.push(:cross(1))
  Travels(moves).expect_within_bounds(index => forgotten.has(index))
}
