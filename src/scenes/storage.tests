// What was accepted is kept, through retries, crashes, power cuts and disk faults.
import json
import tasks
import server/scenarios { Reply, kill, start, wait }
import /src/access { Role }
import /src/main { restart_after_power_loss, with_server }
import ./replies { crossing_count }
import ./requests { LimitBody, britain, client, crossing_json, post_crossing, put_limit, schengen }

with scenarios

fn arrive_with_key(key: Int) -> Reply {
  owner = client("owner").with_header("idempotency-key", "key-{key}")
  owner.post("/crossings", crossing_json("+EE:2027-01-01"))
}

// With few dates and names, steps often meet on the same one.
type Few = Int where 1 <= it <= 3
type Change = post(Few) | remove_crossing(Size) | put(Few, Few) | remove_limit(Few)
type Action = allowed(Change) | by(Role, Change) | crash | power_cut
type Actions = List<Action> where it.size <= 24

// What the server should hold, by each crossing's id and each limit's name.
type Model { dates: Map<Text, Text> = Map(), max_days: Map<Text, Int> = Map() }

fn Model.send(edit self, role: Role, change: Change) {
  caller = client(role.name)
  match change {
    :post(number) => {
      date = "2027-01-0{number}"
      reply = caller.post("/crossings", crossing_json("+EE:{date}"))
      expect reply.status() == if role == :owner { 201 } else { 403 }
      if role == :owner { @dates[reply.text_at("id")] = date }
    }
    :remove_crossing(choice) => {
      id = @dates.keys().get(choice % (@dates.size + 1)) else "unknown"
      expected = if role != :owner {
        403
      } else if @dates.swap_remove(id) is none {
        404
      } else {
        204
      }

      expect caller.delete("/crossings/{id}").status() == expected
    }
    :put(name, days) => {
      expected = if role != :adviser { 403 } else if @max_days.has("{name}") { 200 } else { 201 }
      body = json.encode(LimitBody { ..britain, max_days: days })
      expect caller.put("/limits/{name}", body).status() == expected
      if role == :adviser { @max_days["{name}"] = days }
    }
    :remove_limit(name) => {
      expected = if role != :adviser {
        403
      } else if @max_days.swap_remove("{name}") is none {
        404
      } else {
        204
      }

      expect caller.delete("/limits/{name}").status() == expected
    }
  }
}

fn Model.of_server() -> Model {
  var model = Model {}
  saved = client("owner").get("/crossings")
  for i in 0..saved.int_at("crossings.size") {
    model.dates[saved.text_at("crossings.{i}.id")] = saved.text_at("crossings.{i}.date")
  }

  listed = client("owner").get("/limits")
  for i in 0..listed.int_at("limits.size") {
    model.max_days[listed.text_at("limits.{i}.name")] = listed.int_at("limits.{i}.max_days")
  }

  model
}

test "whatever fails, an accepted crossing is kept and a retry doesn't save it twice" {
  with_server(() => {
    replies = simulate(() => tasks.map_index(3, key => arrive_with_key(key)))

    saved = client("owner").get("/crossings")
    for reply in replies {
      if reply.end is :status(201) { expect saved.contains(reply.text_at("id")) }
    }

    for key in 0..3 { expect arrive_with_key(key).status() == 201 }
    expect client("owner").get("/crossings").int_at("crossings.size") == 3
  })
}

test "whatever fails, a retry of a timed crossing gets its first answer, and isn't a duplicate" {
  with_server(() => {
    owner = client("owner").with_header("idempotency-key", "key")
    crossing = "+EE:2027-01-01@08:00+02:00"
    body = crossing_json(crossing)
    first = simulate(() => owner.post("/crossings", body))

    retry = owner.post("/crossings", body)
    expect retry.status() == 201
    if first.end is :status(201) { expect retry.body == first.body }
    expect post_crossing(crossing).status() == 409 and crossing_count() == 1
  })
}

test "a removed crossing isn't stored again under its old key, until that's a day old" {
  with_server(() => {
    first = arrive_with_key(0)
    expect client("owner").delete("/crossings/{first.text_at("id")}").status() == 204

    wait(23h + 59m)
    repeat = arrive_with_key(0)
    expect repeat.status() == 201 and repeat.body == first.body and crossing_count() == 0
    expect repeat.contains("x-already-done")

    wait(2m)
    expect arrive_with_key(0).status() == 201 and crossing_count() == 1
  })
}

test "whatever fails, a removal that was accepted stays done, and takes no other crossing with it" {
  with_server(() => {
    owner = client("owner")
    ids = ["2027-01-01", "2027-01-02"].map(date => post_crossing("+EE:{date}").text_at("id"))
    removal = simulate(() => owner.delete("/crossings/{ids[0]}"))
    later = post_crossing("+EE:2027-01-03").text_at("id")
    restart_after_power_loss()

    saved = owner.get("/crossings")
    expect saved.contains(ids[1]) and saved.contains(later)
    if removal.end is :status(204) { expect not saved.contains(ids[0]) }
  })
}

test "whatever fails, a limit that was added, replaced or removed stays so" {
  with_server(() => {
    for name in ["a-replaced", "c-removed"] { expect put_limit(name, britain).status() == 201 }
    replies = simulate(() => tasks.map_index(3, index => match index {
      0 => put_limit("a-replaced", LimitBody { ..britain, max_days: 45 })
      1 => put_limit("b-added", schengen)
      else => client("adviser").delete("/limits/c-removed")
    }))

    restart_after_power_loss()
    saved = client("owner").get("/limits")
    max_days = saved.int_at("limits.0.max_days")
    expect saved.text_at("limits.0.name") == "a-replaced"
    expect max_days == 45 or (max_days == 15 and replies[0].end is not :status(200))
    if replies[1].end is :status(201) { expect saved.int_at("limits.1.max_days") == 90 }
    if replies[2].end is :status(204) { expect not saved.contains("c-removed") }
  })
}

test "through crashes, the server holds just what the owner and the adviser changed" (
  actions: Actions,
) {
  with_server(() => {
    var model = Model {}
    for action in actions {
      match action {
        :allowed(change) => model.send(
          if change is :post(_) | :remove_crossing(_) { :owner } else { :adviser },
          change,
        )
        :by(role, change) => model.send(role, change)
        :crash => {
          kill()
          start([])
        }
        :power_cut => restart_after_power_loss()
      }

      expect Model.of_server() == model
    }
  })
}
