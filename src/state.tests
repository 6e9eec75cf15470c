// Each test breaks a rule in `State.rules` on purpose, so that it's noticed if one is weakened.

// Returns whether the rules let this role make the edit to an empty State.
fn is_allowed(role: Role, make_edit: fn(edit State)) -> Bool {
  var after = State {}, tx = saved_state.fake_tx(role.name, Moment.epoch())
  make_edit(edit after)
  saved_state.run_rules(State {}, after, edit tx)
  tx.broken_rule is none
}

fn State.add_crossings(edit self, count: Int, per_date: Int) {
  for number in 0..count {
    date = time.Date.from_day_number(number / per_date)
    @crossings.insert("{number}", Crossing { kind: :arrival, country: "EE", date })
  }
}

test "only the owner changes crossings" {
  role = each(Role.all)
  expect is_allowed(role, state => state.add_crossings(1, per_date: 1)) == (role == :owner)
}

test "there are at most 20,000 crossings, and 100 on a date" {
  expect is_allowed(:owner, state => state.add_crossings(20_000, per_date: 100))
  expect not is_allowed(:owner, state => state.add_crossings(20_001, per_date: 100))
  expect not is_allowed(:owner, state => state.add_crossings(101, per_date: 101))
}

fn State.add_limits(edit self, count: Int) {
  limit = Limit { countries: ["EE"], max_days: 182, window: :calendar_year, partial_days: :both }
  for number in 0..count { @limits.insert("{number}", limit) }
}

test "only the adviser changes limits" {
  role = each(Role.all)
  expect is_allowed(role, state => state.add_limits(1)) == (role == :adviser)
}

test "there are at most 200 limits" {
  expect is_allowed(:adviser, state => state.add_limits(200))
  expect not is_allowed(:adviser, state => state.add_limits(201))
}
