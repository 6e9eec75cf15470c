// Puts crossings in the order that they happened, though a forgotten one may be posted months late.
// A day is timed if all of its crossings have times, and then those give its order. Any other day's
// is worked out from how the crossings join up.
//
// The best orders are those that need the fewest missing crossings, over the whole record. Any of
// them may be the real one, so where she was between two days is believed only if they all agree.
// A gap may hide more than the fewest, so next to one it also has to be plain from the day itself.
import ./country { Country }
import ./crossing { Crossing, Kind, fewest_missing }
import ./marks
import ./untimed_day { UntimedDay }

// A step that a night follows is in doubt if a crossing is missing there, or if another order may
// be the real one, in which she spent that night somewhere else. A gap then follows it.
pub data Step { crossing: Crossing, is_in_doubt: Bool = false }

pub fn Step.leads_to(self, next: Crossing) -> Bool { not @is_in_doubt and @crossing.leads_to(next) }

// The country that she's known to be in after this step.
pub fn Step.location(self) -> Country? {
  if @crossing.kind == :arrival and not @is_in_doubt { @crossing.country } else { none }
}

pub fn steps_of(crossings: [Crossing]) -> List<Step> {
  steps_of_sorted(by_day(marks.supplied(crossings)))
}

// The key covers every field, so that the order of posting can't matter.
fn by_day(crossings: [Crossing]) -> List<Crossing> {
  crossings.sorted_by(
    it => (it.travel_day(), it.country[..], Int(it.kind), it.date, it.time else "")
  )
}

pub proof fn steps_ignore_order_of_posting(one: [Crossing], other: [Crossing]) {
  require is_permutation(one, other)
  claim if steps_of(one) returns steps and steps_of(other) returns others { steps == others }

  marks.ignore_order_of_posting(one, other)
  days_ignore_order(marks.supplied(one), marks.supplied(other))
}

proof fn days_ignore_order(one: [Crossing], other: [Crossing]) {
  require is_permutation(one, other)
  claim by_day(one) == by_day(other)

  prove every crossing in one { crossing.time != "" }  // So the key tells a time from none.
}

fn steps_of_sorted(sorted: [Crossing]) -> List<Step> {
  var routes = best_routes(outlooks_of(sorted))
  doubt_nights_near_gaps(edit routes)

  var steps = List<Step>()
  for index, route in routes { steps.append(route.steps(is_settled(routes, index))) }

  steps
}

fn is_timed(same_day: [Crossing]) -> Bool { same_day.all(crossing => crossing.time is not none) }

// A day that lacks one time is read as if it had none.
fn with_usable_times(same_day: [Crossing]) -> List<Crossing> {
  if is_timed(same_day) { copy same_day } else { same_day.map(it => Crossing { ..it, time: none }) }
}

// The positions of a day's crossings in the order of their times, or none if the day isn't timed.
fn order_by_time(same_day: [Crossing]) -> List<Int>? {
  if not is_timed(same_day) { return none }
  keys = same_day.map(it => it.time_key() else panic("the day is timed"))
  List.filled_by(same_day.size, position => position).sorted_by(position => keys[position])
}

// One day's crossings, in order.
type Route { crossings: List<Crossing>, is_ending_in_doubt: Bool = false }

fn Route.joins_up(self) -> Bool {
  every i in 1..@crossings.size { @crossings[i - 1].leads_to(@crossings[i]) }
}

// Whether a day joins up from a known beginning, so that its crossings settle where it ended.
fn is_settled(routes: [Route], index: Int) -> Bool {
  index > 0 and not routes[index - 1].is_ending_in_doubt and routes[index].joins_up()
}

// If the date went back, there can be a night within the day too. Beside a gap, the crossings on
// each side of it may really be from two visits, unless times show that they're neighbors.
fn Route.steps(self, is_day_settled: Bool) -> List<Step> {
  touches_gap = not is_day_settled or @is_ending_in_doubt
  may_mix_visits = touches_gap and not is_timed(@crossings)
  List.filled_by(@crossings.size, index => {
    crossing = @crossings[index]
    next = @crossings.get(index + 1) else return Step { crossing, is_in_doubt: @is_ending_in_doubt }
    Step {
      crossing,
      is_in_doubt: may_mix_visits and crossing.kind == :arrival and crossing.date != next.date,
    }
  })
}

// Whether she'd spend the night in the same country, or on a journey, if the day ended this way.
fn Route.ends_like(self, ending: Crossing) -> Bool {
  last = @crossings[@crossings.size - 1]
  ending.kind == last.kind and (ending.kind == :departure or ending.country == last.country)
}

// In one of the best orders, the day ends with `ending`, and `next` follows it.
fn Route.compare_ending(edit self, ending: Crossing, next: read Crossing?) {
  if not @ends_like(ending) or fewest_missing(ending, next) > 0 { @is_ending_in_doubt = true }
}

// Follows one best order, and compares each day's ending with those of all the others.
fn best_routes(outlooks: [Outlook]) -> List<Route> {
  var routes = List<Route>()
  var endings = List<Crossing>()  // each way that a best order ends the day before
  for index, outlook in outlooks {
    var firsts = Set<Int>(), lasts = Set<Int>()
    if index == 0 { firsts.extend(outlook.best_firsts(none)) }
    for ending in endings {
      for first in outlook.best_firsts(ending) {
        firsts.add(first)
        routes[index - 1].compare_ending(ending, outlook.day.crossings[first])
      }
    }

    for first in firsts { lasts.extend(outlook.best_lasts(first)) }
    endings = lasts.map(last => outlook.day.crossings[last])
    routes.push(Route { crossings: outlook.route_after(routes.last()?.crossings.last()) })
  }

  for ending in endings { routes[routes.size - 1].compare_ending(ending, none) }
  routes
}

// Either end of a day that isn't settled may really be a part of a stop in the middle of it.
fn doubt_nights_near_gaps(edit routes: List<Route>) {
  for index in 0..routes.size {
    if not is_settled(routes, index) and not routes[index].has_plain_ending(routes.get(index + 1)) {
      routes[index].is_ending_in_doubt = true
    }
  }

  for index in reverse 1..routes.size {
    if not routes[index].has_plain_beginning(routes.get(index + 1)) {
      routes[index - 1].is_ending_in_doubt = true
    }
  }
}

// The countries that have more crossings of this kind than of the other, which can't all be stops.
fn Route.countries_with_spare(self, kind: Kind) -> List<Country> {
  var balance = Map<Country, Int>()
  for crossing in @crossings {
    balance.get_or_insert(crossing.country, 0) += if crossing.kind == kind { 1 } else { -1 }
  }

  balance.filter_map((country, spare) => if spare > 0 { some(country) } else { none })
}

// Whether the day has only one way to end, or the next day's departure confirms where it did.
fn Route.has_plain_ending(self, next: read Route?) -> Bool {
  if is_timed(@crossings) { return true }

  last = @crossings[@crossings.size - 1]
  if last.kind == :departure {
    return @crossings.all(crossing => crossing.kind == :departure)
  }

  // She arrived nowhere else and didn't leave there, or left only to come straight back.
  has_one_ending = @crossings.all(it => (it.kind == :arrival) == (it.country == last.country))
    or (@crossings.size == 2 and @crossings[0].kind == :departure)
  is_confirmed = @countries_with_spare(:arrival).has(last.country)
    and next is some(route)
    and route.countries_with_spare(:departure) == [last.country]
  has_one_ending or is_confirmed
}

fn Route.has_plain_beginning(self, next: read Route?) -> Bool {
  if is_timed(@crossings) { return true }

  first = @crossings[0]
  left = @countries_with_spare(:departure)
  has_only_stops = left.is_empty() and @countries_with_spare(:arrival).is_empty()

  // A day trip has the same crossings as a day of stops between two overnight journeys.
  may_be_either = has_only_stops and @is_ending_in_doubt
  if first.kind == :arrival { return @joins_up() and not may_be_either }
  if may_be_either and next?.crossings[0].travel_day() == first.travel_day() + 1 { return false }
  has_only_stops or left.has(first.country)
}

// For each of a day's crossings, the fewest that are missing from there to the end of the record,
// if it's the day's first and if it's the last.
type Outlook { day: UntimedDay, by_time: List<Int>?, if_first: List<Int>, if_last: List<Int> }

const ruled_out = 1 << 60  // more than any record can lack

// Her arrivals in one country come in the order of their dates.
fn can_be_first(first: Crossing, same_day: [Crossing]) -> Bool {
  first.kind == :departure
    or first.date_went_back
    or not same_day.any(
      it => it.date_went_back and it.kind == :arrival and it.country == first.country
    )
}

fn outlooks_of(sorted: [Crossing]) -> List<Outlook> {
  var outlooks = List<Outlook>()
  for posted in reverse sorted.chunks_by(it => it.travel_day()) {
    same_day = with_usable_times(posted)
    if_last = same_day.map(last => match outlooks.last() {
      some(next) => least(next.missing_by_first(last))
      none => fewest_missing(last, none)
    })

    var outlook = Outlook {
      day: UntimedDay(same_day),
      by_time: order_by_time(same_day),
      if_first: [],
      if_last,
    }

    outlook.if_first = List.filled_by(same_day.size, first => {
      if outlook.by_time is not none or can_be_first(same_day[first], same_day) {
        least(outlook.missing_by_last(first))
      } else {
        ruled_out
      }
    })

    outlooks.push(outlook)
  }

  outlooks.reverse()
  outlooks
}

fn Outlook.missing_by_first(self, before: read Crossing?) -> List<Int> {
  List.filled_by(
    @if_first.size,
    first => fewest_missing(before, @day.crossings[first]) + @if_first[first],
  )
}

fn Outlook.missing_by_last(self, first: Int) -> List<Int> {
  List.filled_by(@if_last.size, last => {
    within = @missing_within(first, last) else return ruled_out
    within + @if_last[last]
  })
}

// It's none if the day can't have these ends. A timed day lacks the same crossings in every order
// of the record, so those needn't be counted.
fn Outlook.missing_within(self, first: Int, last: Int) -> Int? {
  order = @by_time else return @day.fewest_missing(first, last)
  if order.first() == first and order.last() == last { 0 } else { none }
}

fn Outlook.best_firsts(self, before: read Crossing?) -> List<Int> {
  positions_of_least(@missing_by_first(before))
}

fn Outlook.best_lasts(self, first: Int) -> List<Int> { positions_of_least(@missing_by_last(first)) }

// Follows one best order through the day, with as little missing within it as can be. It begins
// with an arrival if it can, so that a missing departure is reported in the gap before the day.
fn Outlook.route_after(self, before: read Crossing?) -> List<Crossing> {
  if @by_time is some(order) { return order.map(position => @day.crossings[position]) }

  ends = @best_firsts(before).flat_map(first => @best_lasts(first).map(last => (first, last)))
  best = ends.min_by(((first, last)) => {
    missing_within = @if_first[first] - @if_last[last]
    (missing_within, @day.crossings[first].kind == :departure, -last)
  })

  (first, last) = best else panic("a day has a crossing")
  (copy @day).route(first, last)
}

fn least(numbers: [Int]) -> Int { numbers.min() else panic("a day has a crossing") }

fn positions_of_least(numbers: [Int]) -> List<Int> {
  smallest = least(numbers)
  var positions = List<Int>()
  for position, number in numbers {
    if number == smallest { positions.push(position) }
  }

  positions
}
