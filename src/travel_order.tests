import time
import ./crossing { Kind }
import ./local_time { LocalTime }
import ./notation { crossings_of }
import ./plain_order { are_duplicates, as_read, best_orders, is_on_timed_day, missing_in }

// Where she is after an order's last crossing on each day, or "?" if one is missing there.
fn nights_of(order: [Crossing]) -> List<Text> {
  var nights = List<Text>()
  for index, last in order {
    next = order.get(index + 1)
    if next?.travel_day() == last.travel_day() { continue }
    place = if last.kind == :arrival { last.country[..] } else { "journey" }
    nights.push(if plain_order.missing_between(last, next) > 0 { "?" } else { place })
  }

  nights
}

fn believed_nights(steps: [Step]) -> List<Text> {
  days = steps.chunks_by(step => step.crossing.travel_day())
  var nights = nights_of(steps.map(step => step.crossing))
  for index, day in days {
    if day[day.size - 1].is_in_doubt { nights[index] = "?" }
  }

  nights
}

fn joins_up(day: [Step]) -> Bool {
  every i in 1..day.size {
    plain_order.missing_between(day[i - 1].crossing, day[i].crossing) == 0
  }
}

fn expect_same_as_trying_every_order(crossings: [Crossing]) {
  steps = steps_of(crossings)
  best = best_orders(as_read(crossings))
  expect best.has(steps.map(step => step.crossing))

  days = steps.chunks_by(step => step.crossing.travel_day())
  believed = believed_nights(steps)
  rivals = best.map(order => nights_of(order))
  for index, day in days {
    is_agreed = rivals.all(nights => nights[index] == rivals[0][index])
    agreed = if is_agreed { rivals[0][index][..] } else { "?" }

    // Only a gap on one of its two days gives another reason to doubt a night.
    is_settled = day.size == 1 or (index > 0 and believed[index - 1] != "?" and joins_up(day))
    goes_on = index + 1 == days.size or (joins_up(days[index + 1]) and believed[index + 1] != "?")
    expect believed[index] == agreed or (believed[index] == "?" and not (is_settled and goes_on))
  }
}

type Few = Int where 0 <= it <= 2
data Sketch { kind: Kind, place: Few, day: Few, date_went_back: Bool }
type Drawn = List<Sketch> where it.size <= 7

fn Sketch.crossing(self) -> Crossing {
  countries: List<Country> = ["EE", "LV", "GB"]
  days = [0, 1, 3]
  Crossing {
    kind: @kind,
    country: countries[@place],
    date: time.Date.from_day_number(days[@day] - if @date_went_back { 1 } else { 0 }),
    date_went_back: @date_went_back,
  }
}

test "a night is believed only if every best order agrees on it, and always then away from gaps" (
  drawn: Drawn,
) {
  expect_same_as_trying_every_order(drawn.map(it => it.crossing()))
}

test "any day of up to five crossings is read as by trying every order, whatever is on each side" {
  set_time_limit(120s)
  before = each("", "+EE:0", "-EE:1")
  after = each("", "+EE:3", "+LV:3", "-EE:3", "-LV:3")
  choices = ["+EE:2", "-EE:2", "+LV:2", "-LV:2", "+GB:2", "-GB:2"]
  for size in 0..=5 {
    for number in 0..choices.size.pow(size) {
      picks = List.filled_by(size, i => number / choices.size.pow(i) % choices.size)
      if not picks.is_sorted() { continue }
      day = picks.map(pick => choices[pick]).join(" ")
      expect_same_as_trying_every_order(crossings_of("{before} {day} {after}"))
    }
  }
}

// The first two are one moment, and so is the third on the date before.
const times: List<LocalTime> = [
  "10:00+02:00", "09:00+01:00", "23:00-09:00", "09:55+01:00", "00:30+14:00",
]

// A position in `times`, or one past them for no time.
type TimeChoice = Int where 0 <= it <= 5
type DrawnWithTimes = List<(Sketch, TimeChoice)> where it.size <= 7

fn crossings_from(drawn: DrawnWithTimes) -> List<Crossing> {
  drawn.map(((sketch, choice)) => Crossing { ..sketch.crossing(), time: times.get(choice) })
}

test "with times, the best orders are chosen from those that the times allow" (
  drawn: DrawnWithTimes,
) {
  // Two of one kind at one moment have no order, and the second is refused.
  var accepted = List<Crossing>()
  for crossing in crossings_from(drawn) {
    if not accepted.any(it => are_duplicates(it, crossing)) { accepted.push(crossing) }
  }

  expect_same_as_trying_every_order(accepted)
}

test "neighbors on timed days are believed just if they join up" (drawn: DrawnWithTimes) {
  crossings = as_read(crossings_from(drawn))
  steps = steps_of(crossings_from(drawn))
  for index in 1..steps.size {
    (before, after) = (steps[index - 1].crossing, steps[index].crossing)
    if is_on_timed_day(before, crossings) and is_on_timed_day(after, crossings) {
      expect steps[index - 1].leads_to(after) == (plain_order.missing_between(before, after) == 0)
    }
  }
}

test "a day that lacks one time is read as if it had none" (drawn: DrawnWithTimes) {
  crossings = as_read(crossings_from(drawn))
  var steps = steps_of(crossings_from(drawn))
  for edit step in steps {
    if not is_on_timed_day(step.crossing, crossings) { step.crossing.time = none }
  }

  expect steps_of(steps.map(step => step.crossing)) == steps
}
