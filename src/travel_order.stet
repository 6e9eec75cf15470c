// Puts crossings in the order that they happened, though a forgotten one may be posted months late.
// They're taken a travel day at a time. A day is timed if all of its crossings have times, and then
// those give its order. For each stretch of other days, best_order.stet works out an order from how
// the crossings join up, and doubts.stet decides how much of it to believe.
import ./best_order
import ./country { Country }
import ./crossing { Crossing }
import ./doubts
import ./marks
import ./untimed_day { UntimedDay }

// A step that a night follows is in doubt if a crossing is missing there, or if another order may
// be the real one, in which she spent that night somewhere else. A gap then follows it.
pub data Step { crossing: Crossing, is_in_doubt: Bool = false }

pub fn Step.leads_to(self, next: Crossing) -> Bool { not @is_in_doubt and @crossing.leads_to(next) }

// The country that she's known to be in after this step.
pub fn Step.location(self) -> Country? {
  if @crossing.kind == :arrival and not @is_in_doubt { @crossing.country } else { none }
}

pub fn steps_of(crossings: [Crossing]) -> List<Step> {
  steps_of_sorted(by_travel_day(marks.supplied(crossings)))
}

// The key covers every field, so that the order of posting can't matter.
fn by_travel_day(crossings: [Crossing]) -> List<Crossing> {
  crossings.sorted_by(
    it => (it.travel_day(), it.country[..], Int(it.kind), it.date, it.time else "")
  )
}

pub proof fn steps_ignore_order_of_posting(one: [Crossing], other: [Crossing]) {
  require is_permutation(one, other)
  claim if steps_of(one) returns steps and steps_of(other) returns others { steps == others }

  marks.ignore_order_of_posting(one, other)
  days_ignore_order(marks.supplied(one), marks.supplied(other))
}

proof fn days_ignore_order(one: [Crossing], other: [Crossing]) {
  require is_permutation(one, other)
  claim by_travel_day(one) == by_travel_day(other)

  prove every crossing in one { crossing.time != "" }  // So the key tells a time from none.
}

fn steps_of_sorted(sorted: [Crossing]) -> List<Step> {
  var steps = List<Step>()
  var stretch = List<UntimedDay>()  // the days since the last timed one
  for same_day in sorted.chunks_by(it => it.travel_day()) {
    if in_order_of_time(same_day) is some(timed_day) {
      add_stretch(edit steps, stretch, timed_day)
      stretch.clear()
      for crossing in timed_day { steps.push(Step { crossing }) }
    } else {
      // A day that lacks one time is read as if it had none.
      stretch.push(UntimedDay(same_day.map(it => Crossing { ..it, time: none })))
    }
  }

  add_stretch(edit steps, stretch, [])
  steps
}

// It's none if the day isn't timed.
fn in_order_of_time(same_day: [Crossing]) -> List<Crossing>? {
  if same_day.any(it => it.time is none) { return none }
  same_day.sorted_by(it => it.time_key() else panic("the day is timed"))
}

// Adds the untimed days between `steps` and `next_day`, which is empty at the end of the record.
// There may be no such days, and then this only judges the night between the two.
fn add_stretch(edit steps: List<Step>, days: [UntimedDay], next_day: [Crossing]) {
  order = best_order.find(steps.last()?.crossing, days, next_day.first())
  judged = doubts.judge(order, next_day)
  if not steps.is_empty() {
    steps[steps.size - 1].is_in_doubt = judged.is_first_night_in_doubt
  }

  steps.append(judged.steps)
}
