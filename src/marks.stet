// Where times show that a crossing's date went back, she needn't mark it herself.
import ./crossing { Crossing }

// At the same moment, a departure comes before an arrival.
spec fn comes_after(crossing: Crossing, other: Crossing) -> Bool {
  own = crossing.moment() else return false
  others = other.moment() else return false
  others < own or (others == own and other.kind == :departure and crossing.kind == :arrival)
}

// Whether all of its date's crossings have times, and it comes after a marked one of that date, or
// after one of the next.
pub spec fn is_mark_supplied(crossing: Crossing, all: [Crossing]) -> Bool {
  day = crossing.date.day_number()
  (every other in all { other.date.day_number() != day or other.moment() is not none })
    and any other in all {
      comes_after(crossing, other)
        and (other.date.day_number() == day + 1
          or (other.date.day_number() == day and other.date_went_back))
    }
}

// Whether `fewer` is `all`, but for some marks that its times supply.
pub spec fn lacks_only_supplied_marks(fewer: [Crossing], all: [Crossing]) -> Bool {
  fewer.size == all.size and every i, crossing in fewer {
    all[i] == crossing
      or (all[i] == Crossing { ..crossing, date_went_back: true }
        and is_mark_supplied(crossing, fewer))
  }
}
