// Where times show that a crossing's date went back, she needn't mark it herself. Marks decide
// which travel day a crossing is in, so all of this goes by the date that it carries instead.
import ./crossing { Crossing, TimeKey }

// The crossings, each with the mark that she gave it or that the times supply.
pub fn supplied(crossings: [Crossing]) -> List<Crossing> {
  claim result == crossings.map(crossing => as_read(crossing, crossings))

  var untimed_dates = Set<Int>()
  var earliest_signs = Map<Int, TimeKey>()  // by date, the first crossing that shows it had ended
  for done, crossing in crossings {
    invariant every date: Int {
      untimed_dates.has(date) == not is_date_timed(date, crossings[..done])
    }

    invariant every date: Int {
      every key: TimeKey {
        (earliest_signs.get(date) is some(sign) and sign < key) == any other in crossings[..done] {
          shows_end_of(other, date) and other.time_key() is some(sign) and sign < key
        }
      }
    }

    date = crossing.date.day_number()
    if crossing.time_key() is some(key) {
      keep_earliest(edit earliest_signs, date - 1, key)
      if crossing.date_went_back { keep_earliest(edit earliest_signs, date, key) }
    } else {
      untimed_dates.add(date)
    }
  }

  crossings.map(crossing => {
    date = crossing.date.day_number()
    is_supplied = not untimed_dates.has(date)
      and earliest_signs.get(date) is some(sign)
      and crossing.time_key() is some(key)
      and sign < key
    Crossing { ..crossing, date_went_back: crossing.date_went_back or is_supplied }
  })
}

fn keep_earliest(edit keys: Map<Int, TimeKey>, date: Int, key: TimeKey) {
  if keys.get(date) is some(kept) and kept < key { return }
  keys[date] = key
}

// At the same moment, a departure comes before an arrival.
spec fn comes_after(crossing: Crossing, other: Crossing) -> Bool {
  own = crossing.moment() else return false
  others = other.moment() else return false
  others < own or (others == own and other.kind == :departure and crossing.kind == :arrival)
}

spec fn is_date_timed(date: Int, all: [Crossing]) -> Bool {
  every crossing in all {
    crossing.date.day_number() != date or crossing.moment() is not none
  }
}

// Whether a crossing shows that she has already seen the date after `date`.
spec fn shows_end_of(crossing: Crossing, date: Int) -> Bool {
  own = crossing.date.day_number()
  own == date + 1 or (own == date and crossing.date_went_back)
}

spec fn is_mark_supplied(crossing: Crossing, all: [Crossing]) -> Bool {
  date = crossing.date.day_number()
  is_date_timed(date, all)
    and any other in all { shows_end_of(other, date) and comes_after(crossing, other) }
}

spec fn as_read(crossing: Crossing, all: [Crossing]) -> Crossing {
  Crossing {
    ..crossing,
    date_went_back: crossing.date_went_back or is_mark_supplied(crossing, all),
  }
}

// Whether `fewer` is `all`, but for some marks that its times supply.
pub spec fn lacks_only_supplied_marks(fewer: [Crossing], all: [Crossing]) -> Bool {
  fewer.size == all.size and every i, crossing in fewer {
    all[i] == crossing
      or (all[i] == Crossing { ..crossing, date_went_back: true }
        and is_mark_supplied(crossing, fewer))
  }
}

pub proof fn can_be_left_out(fewer: [Crossing], all: [Crossing]) {
  require lacks_only_supplied_marks(fewer, all)
  claim supplied(fewer) == supplied(all)
}

pub proof fn ignore_order_of_posting(one: [Crossing], other: [Crossing]) {
  require is_permutation(one, other)
  claim is_permutation(supplied(one), supplied(other))

  map_same(other, crossing => as_read(crossing, one), crossing => as_read(crossing, other))
}
