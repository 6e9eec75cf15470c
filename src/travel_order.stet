// Puts crossings in the order that they happened. They have no time of day, and a forgotten one may
// be posted months late, so the order within a date is worked out from how they join up.
//
// The best orders are those that need the fewest missing crossings, over the whole record. Any of
// them may be the real one, so where she was between two days is believed only if they all agree.
import ./country { Country }
import ./crossing { Crossing, fewest_missing }
import ./travel_day { TravelDay }

// A step is in doubt if an order that's just as good has her somewhere else after it, or has a
// crossing missing there. A gap then follows it.
pub data Step { crossing: Crossing, is_in_doubt: Bool = false }

pub fn Step.leads_to(self, next: Crossing) -> Bool { not @is_in_doubt and @crossing.leads_to(next) }

// The country that she's known to be in after this step.
pub fn Step.location(self) -> Country? {
  if @crossing.kind == :arrival and not @is_in_doubt { @crossing.country } else { none }
}

pub fn steps_of(crossings: [Crossing]) -> List<Step> {
  var steps = List<Step>()
  var endings = List<Crossing>()  // each way that a best order ends the day before
  for outlook in take outlooks_of(crossings) {
    day = outlook.day
    var firsts = Set<Int>()
    if steps.is_empty() { firsts.extend(outlook.best_firsts(none)) }
    for ending in endings {
      edit step = steps[steps.size - 1]
      for first in outlook.best_firsts(ending) {
        firsts.add(first)
        step.doubt_unless_same(ending, day.crossings[first])
      }
    }

    var lasts = Set<Int>()
    for first in firsts { lasts.extend(outlook.best_lasts(first)) }
    endings = lasts.map(last => day.crossings[last])
    steps.append(outlook.route_after(steps.last()?.crossing).map(crossing => Step { crossing }))
  }

  for ending in endings { steps[steps.size - 1].doubt_unless_same(ending, none) }
  steps
}

// In another best order, `ending` takes this step's place and is followed by `next`.
fn Step.doubt_unless_same(edit self, ending: Crossing, next: read Crossing?) {
  is_same_place = ending.kind == @crossing.kind
    and (ending.kind == :departure or ending.country == @crossing.country)
  if not is_same_place or fewest_missing(ending, next) > 0 { @is_in_doubt = true }
}

// For each of a day's crossings, the fewest that are missing from there to the end of the record,
// if it's the day's first and if it's the last.
type Outlook { day: TravelDay, if_first: List<Int>, if_last: List<Int> }

fn outlooks_of(crossings: [Crossing]) -> List<Outlook> {
  // The key covers every field, so that the order of posting can't matter.
  sorted = crossings.sorted_by(it => (it.travel_day(), it.country[..], Int(it.kind), it.date))

  var outlooks = List<Outlook>()
  for same_day in reverse sorted.chunks_by(it => it.travel_day()) {
    if_last = same_day.map(last => match outlooks.last() {
      some(next) => least(next.missing_by_first(last))
      none => fewest_missing(last, none)
    })

    var outlook = Outlook { day: TravelDay(same_day), if_first: [], if_last }
    outlook.if_first = List.filled_by(same_day.size, first => least(outlook.missing_by_last(first)))
    outlooks.push(outlook)
  }

  outlooks.reverse()
  outlooks
}

fn Outlook.missing_by_first(self, before: read Crossing?) -> List<Int> {
  List.filled_by(
    @if_first.size,
    first => fewest_missing(before, @day.crossings[first]) + @if_first[first],
  )
}

fn Outlook.missing_by_last(self, first: Int) -> List<Int> {
  List.filled_by(@if_last.size, last => {
    within = @day.fewest_missing(first, last) else return Int.max_value()
    within + @if_last[last]
  })
}

fn Outlook.best_firsts(self, before: read Crossing?) -> List<Int> {
  positions_of_least(@missing_by_first(before))
}

fn Outlook.best_lasts(self, first: Int) -> List<Int> { positions_of_least(@missing_by_last(first)) }

// Follows one best order through the day, with as little missing within it as can be. It begins
// with an arrival if it can, so that a missing departure is reported in the gap before the day.
fn Outlook.route_after(take self, before: read Crossing?) -> List<Crossing> {
  ends = @best_firsts(before).flat_map(first => @best_lasts(first).map(last => (first, last)))
  best = ends.min_by(((first, last)) => {
    missing_within = @if_first[first] - @if_last[last]
    (missing_within, @day.crossings[first].kind == :departure, -last)
  })

  (first, last) = best else panic("a day has a crossing")
  @day.route(first, last)
}

fn least(numbers: [Int]) -> Int { numbers.min() else panic("a day has a crossing") }

fn positions_of_least(numbers: [Int]) -> List<Int> {
  smallest = least(numbers)
  var positions = List<Int>()
  for position, number in numbers {
    if number == smallest { positions.push(position) }
  }

  positions
}
