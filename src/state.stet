// The stored data, and the rules that every change to it has to pass. Stays, gaps and totals aren't
// stored. They're worked out for each request, so they can't go stale.
import time
import server/saved_state { Tx }
import server/store
import ./access { Role }
import ./crossing { Crossing }
import ./limit { Limit }
import ./timeline { Period }

const max_crossings = 20_000
const max_crossings_on_a_date = 100
const max_limits = 200

pub type State {
  pub crossings: store.Table<Text, Crossing, store.InMemory, CrossingIndexes> = store.Table(),
  pub limits: store.Table<Text, Limit> = store.Table(),  // by name
}

pub State is store.Tables

pub const database = saved_state.Database<State>.new()

pub fn State.periods(self) -> List<Period> { timeline.rebuild(@crossings.all().values()) }

// The date in UTC, unless a crossing shows that it's already later where she is.
pub fn State.today(self, now: Moment) -> time.Date {
  latest = @crossings.all_by(it => it.date).after(time.date(now)).reversed().limit(1).values()
  latest.first()?.date else time.date(now)
}

pub data CrossingIndexes {
  date: store.Index<time.Date>,
  kind_and_moment: store.Index<(Text, Moment)>,
}

CrossingIndexes is store.Indexes<Text, Crossing> {
  fn add_keys(edit self, _id: Text, crossing: Crossing) {
    @date.add(crossing.date)
    if crossing.moment() is some(moment) {
      @kind_and_moment.add_unique((crossing.kind.name, moment))
    }
  }
}

pub State is saved_state.Stored {
  fn rules(before: State, after: State, edit tx: Tx) {
    State { crossings, limits } = after
    role = Role.from_name(tx.user_id)

    by_owner = crossings.all_changes(before.crossings, (_, _, _) => role == Role.owner)
    kept_by_owner = tx.keeps_rule("only the owner changes crossings", by_owner)
    proved require kept_by_owner

    tx.guard_rule(
      "the crossings are within their quota",
      crossings.size() <= max_crossings,
      message: "There are too many crossings.",
    )

    dates_have_room = crossings.all_new_values(
      before.crossings,
      crossing => crossing.date,
      date => crossings.count_by(it => it.date, date) <= max_crossings_on_a_date,
    )

    tx.guard_rule(
      "each date's crossings are within their quota",
      dates_have_room,
      message: "There are too many crossings on that date.",
    )

    by_adviser = limits.all_changes(before.limits, (_, _, _) => role == Role.adviser)
    kept_by_adviser = tx.keeps_rule("only the adviser changes limits", by_adviser)
    proved require kept_by_adviser

    tx.guard_rule(
      "the limits are within their quota",
      limits.size() <= max_limits,
      message: "There are too many limits.",
    )
  }
}
