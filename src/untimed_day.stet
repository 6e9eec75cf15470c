// The crossings of a travel day that isn't timed, and how well they can join up with each other. A
// day may have too many to try every order, so this works from the number of arrivals and
// departures in each country.
import ./crossing { Crossing, fewest_missing }

// Each visit to a country has an arrival and a departure, though only one may have been posted.
data Tally { arrivals: Int, departures: Int }

fn Tally.visits(self) -> Int { max(@arrivals, @departures) }
fn Tally.unpaired(self) -> Int { (@arrivals - @departures).abs() }

pub type UntimedDay {
  pub readonly crossings: List<Crossing>,
  countries: List<Int>,  // for each crossing, its country's position in `tallies`
  tallies: List<Tally>,
  crowded: List<Int>,  // the countries that have at least half of the visits
  visits: Int,
  unpaired: Int,
}

pub fn UntimedDay.new(take by_country: List<Crossing>) -> UntimedDay {
  var countries = List<Int>(), tallies = List<Tally>()
  for crossings in by_country.chunks_by(crossing => crossing.country[..]) {
    countries.grow_by(crossings.size, tallies.size)
    arrivals = crossings.count(crossing => crossing.kind == :arrival)
    tallies.push(Tally { arrivals, departures: crossings.size - arrivals })
  }

  visits = tallies.sum(tally => tally.visits())
  unpaired = tallies.sum(tally => tally.unpaired())
  var crowded = List<Int>()
  for country, tally in tallies {
    if 2 * tally.visits() >= visits { crowded.push(country) }
  }

  UntimedDay { crossings: by_country, countries, tallies, crowded, visits, unpaired }
}

// Her arrivals in one country come in the order of their dates.
pub fn UntimedDay.can_begin_with(self, position: Int) -> Bool {
  first = @crossings[position]
  first.kind == :departure
    or first.date_went_back
    or not @crossings.any(
      it => it.date_went_back and it.kind == :arrival and it.country == first.country
    )
}

// The fewest crossings that can be missing within the day, if it begins and ends with those at
// these positions. It's none if they're the same one, and the day has others.
pub fn UntimedDay.fewest_missing(self, first: Int, last: Int) -> Int? {
  if first == last {
    return if @crossings.size == 1 { 0 } else { none }
  }

  (origin, destination) = (@countries[first], @countries[last])
  ends = [origin, destination]
  var visits = @visits, missing = @unpaired
  for country in ends[..if origin == destination { 1 } else { 2 }] {
    tally = @tally_with_ends(country, first, last)
    visits += tally.visits() - @tallies[country].visits()
    missing += tally.unpaired() - @tallies[country].unpaired()
  }

  // One visit can't be on both sides of the others, so it's two that have each lost a crossing.
  is_split =
    origin == destination and visits > 1 and @tally_with_ends(origin, first, last).visits() == 1
  if is_split {
    visits += 1
    missing += 2
  }

  // A country can't follow itself, so for each visit that has no room, one elsewhere is missing.
  var without_room = 0
  for countries in [ends[..], @crowded[..]] {
    for country in countries {
      own = if is_split and country == origin {
        2
      } else {
        @tally_with_ends(country, first, last).visits()
      }

      others_between = visits - own - ends.count(end => end != country)
      without_room = max(without_room, own - 1 - others_between)
    }
  }

  missing + 2 * without_room
}

// A departure that comes first has its arrival on an earlier day, and an arrival that comes last
// has its departure on a later one.
fn UntimedDay.tally_with_ends(self, country: Int, first: Int, last: Int) -> Tally {
  var tally = @tallies[country]
  if @countries[first] == country and @crossings[first].kind == :departure { tally.arrivals += 1 }
  if @countries[last] == country and @crossings[last].kind == :arrival { tally.departures += 1 }
  tally
}

// Puts the crossings in an order that has these ends, and the fewest missing between them.
pub fn UntimedDay.route(take self, first: Int, last: Int) -> List<Crossing> {
  var route = List<Crossing>(), rest = self, next = first, end = last
  while next != end {
    var crossings = take rest.crossings
    current = crossings.remove(next)
    if next < end { end -= 1 }
    rest = UntimedDay(crossings)
    next = rest.best_after(current, end)
    route.push(current)
  }

  route + rest.crossings
}

fn UntimedDay.best_after(self, previous: Crossing, last: Int) -> Int {
  var best = last, fewest = Int.max_value()
  for next, crossing in @crossings {
    missing = fewest_missing(previous, crossing) + (@fewest_missing(next, last) else continue)
    if missing == 0 { return next }
    if missing < fewest { (best, fewest) = (next, missing) }
  }

  best
}
