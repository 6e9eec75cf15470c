// Each test breaks a rule in `State.rules` on purpose, so that it's noticed if one is weakened.

// Returns whether the rules let this user make the edit.
fn State.allows(self, user: Str, make_edit: fn(edit State)) -> Bool {
  var after = copy self, tx = saved_state.fake_tx(user, Moment.epoch())
  make_edit(edit after)
  saved_state.run_rules(self, after, edit tx)
  tx.broken_rule is none
}

// The same, for a role and an empty State.
fn is_allowed(role: Role, make_edit: fn(edit State)) -> Bool {
  State {}.allows(role.name, make_edit)
}

fn State.add_crossings(edit self, count: Int, per_date: Int) {
  for number in 0..count {
    date = time.Date.from_day_number(number / per_date)
    @crossings.insert("{number}", Crossing { kind: :arrival, country: "EE", date })
  }
}

test "only the owner changes crossings" {
  role = each(Role.all)
  expect is_allowed(role, state => state.add_crossings(1, per_date: 1)) == (role == :owner)
}

test "there are at most 20,000 crossings, and 100 on a date" {
  expect is_allowed(:owner, state => state.add_crossings(20_000, per_date: 100))
  expect not is_allowed(:owner, state => state.add_crossings(20_001, per_date: 100))
  expect not is_allowed(:owner, state => state.add_crossings(101, per_date: 101))
}

fn State.add_limits(edit self, count: Int) {
  limit = Limit { countries: ["EE"], max_days: 182, window: :calendar_year, partial_days: :both }
  for number in 0..count { @limits.insert("{number}", limit) }
}

test "only the adviser changes limits" {
  role = each(Role.all)
  expect is_allowed(role, state => state.add_limits(1)) == (role == :adviser)
}

test "there are at most 200 limits" {
  expect is_allowed(:adviser, state => state.add_limits(200))
  expect not is_allowed(:adviser, state => state.add_limits(201))
}

// A job's changes are made for "".
const users = ["owner", "adviser", "accountant", "guest", ""]

test "only the owner removes or replaces a crossing" {
  user = each(users)
  var stored = State {}
  stored.add_crossings(2, per_date: 1)
  other = Crossing { kind: :departure, country: "FI", date: time.Date.from_day_number(0) }

  expect stored.allows(user, state => state.crossings.remove("0")) == (user == "owner")
  expect stored.allows(user, state => state.crossings.put("0", other)) == (user == "owner")
  expect stored.allows(user, state => state.crossings.clear()) == (user == "owner")
}

test "only the adviser removes or replaces a limit" {
  user = each(users)
  var stored = State {}
  stored.add_limits(2)
  other = Limit { countries: ["FI"], max_days: 1, window: :calendar_year, partial_days: :both }

  expect stored.allows(user, state => state.limits.remove("0")) == (user == "adviser")
  expect stored.allows(user, state => state.limits.put("0", other)) == (user == "adviser")
  expect stored.allows(user, state => state.limits.clear()) == (user == "adviser")
}

test "a full store still lets rows be removed or replaced, but not moved to a full date" {
  var stored = State {}
  stored.add_crossings(20_000, per_date: 100)
  stored.add_limits(200)
  on_first_date = Crossing { kind: :departure, country: "FI", date: time.Date.from_day_number(0) }
  other = Limit { countries: ["FI"], max_days: 1, window: :calendar_year, partial_days: :both }

  expect stored.allows("owner", state => state.crossings.remove("0"))
  expect stored.allows("owner", state => state.crossings.put("0", on_first_date))
  expect not stored.allows("owner", state => state.crossings.put("100", on_first_date))
  expect stored.allows("adviser", state => state.limits.remove("0"))
  expect stored.allows("adviser", state => state.limits.put("0", other))
}
