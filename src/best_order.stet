// Orders a stretch of travel days that have no times. The best orders are those that need the
// fewest missing crossings. The days on each side of a stretch are timed, so nothing beyond them
// bears on it.
import ./crossing { Crossing, fewest_missing }
import ./untimed_day { UntimedDay }

// One of the best orders, as each day's crossings. There's a night before each day and one after
// the last. A night is agreed if every best order has her spend it in the same place, with nothing
// missing.
pub data BestOrder { days: List<List<Crossing>>, agreed_nights: List<Bool> }

// `before` is none at the start of the record, and `after` is none at its end.
pub fn find(before: read Crossing?, days: [UntimedDay], after: read Crossing?) -> BestOrder {
  var order = BestOrder { days: [], agreed_nights: [] }

  // How the day before ends in the order that's followed, and in each of the best.
  var chosen: Crossing? = copy before
  var endings: List<Crossing?> = [chosen]
  for outlook in outlooks_of(days, after) {
    day = outlook.day
    var firsts = Set<Int>(), is_agreed = true
    for ending in endings {
      for first in outlook.best_firsts(ending) {
        firsts.add(first)
        if not is_same_night(chosen, ending, day.crossings[first]) { is_agreed = false }
      }
    }

    var lasts = Set<Int>()
    for first in firsts { lasts.extend(outlook.best_lasts(first)) }
    endings = lasts.map(last => some(day.crossings[last]))

    route = outlook.route_after(chosen)
    chosen = route.last()
    order.days.push(route)
    order.agreed_nights.push(is_agreed)
  }

  order.agreed_nights.push(endings.all(ending => is_same_night(chosen, ending, after)))
  order
}

// Whether `ending` joins up with `next`, and has her spend the night as `chosen` does: in the same
// country, or on a journey. Nothing is known of the night before her first crossing.
fn is_same_night(chosen: read Crossing?, ending: read Crossing?, next: read Crossing?) -> Bool {
  one = chosen else return false
  other = ending else return false
  one.kind == other.kind
    and (one.kind == :departure or one.country == other.country)
    and fewest_missing(other, next) == 0
}

// For each of a day's crossings, the fewest that are missing from there to the end of the stretch,
// if it's the day's first and if it's the last.
type Outlook { day: read UntimedDay, if_first: List<Int>, if_last: List<Int> }

const ruled_out = 1 << 60  // more than any record can lack

fn outlooks_of(days: [UntimedDay], after: read Crossing?) -> List<Outlook> {
  var outlooks = List<Outlook>()
  for day in reverse days {
    if_last = day.crossings.map(last => match outlooks.last() {
      some(next) => least(next.missing_by_first(last))
      none => fewest_missing(last, after)
    })

    if_first = List.filled_by(if_last.size, first => {
      if day.can_begin_with(first) {
        least(missing_by_last(day, if_last, first))
      } else {
        ruled_out
      }
    })

    outlooks.push(Outlook { day, if_first, if_last })
  }

  outlooks.reverse()
  outlooks
}

fn Outlook.missing_by_first(self, before: read Crossing?) -> List<Int> {
  List.filled_by(
    @if_first.size,
    first => fewest_missing(before, @day.crossings[first]) + @if_first[first],
  )
}

fn missing_by_last(day: UntimedDay, if_last: [Int], first: Int) -> List<Int> {
  List.filled_by(if_last.size, last => {
    within = day.fewest_missing(first, last) else return ruled_out
    within + if_last[last]
  })
}

fn Outlook.best_firsts(self, before: read Crossing?) -> List<Int> {
  positions_of_least(@missing_by_first(before))
}

fn Outlook.best_lasts(self, first: Int) -> List<Int> {
  positions_of_least(missing_by_last(@day, @if_last, first))
}

// Follows one best order through the day, with as little missing within it as can be. It begins
// with an arrival if it can, so that a missing departure is reported in the gap before the day.
fn Outlook.route_after(self, before: read Crossing?) -> List<Crossing> {
  ends = @best_firsts(before).flat_map(first => @best_lasts(first).map(last => (first, last)))
  best = ends.min_by(((first, last)) => {
    missing_within = @if_first[first] - @if_last[last]
    (missing_within, @day.crossings[first].kind == :departure, -last)
  })

  (first, last) = best else panic("a day has a crossing")
  (copy @day).route(first, last)
}

fn least(numbers: [Int]) -> Int { numbers.min() else panic("a day has a crossing") }

fn positions_of_least(numbers: [Int]) -> List<Int> {
  smallest = least(numbers)
  var positions = List<Int>()
  for position, number in numbers {
    if number == smallest { positions.push(position) }
  }

  positions
}
