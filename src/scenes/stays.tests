// The stays and gaps that crossings give, with times and without.
import server/scenarios
import /src/main { restart_after_power_loss, with_record, with_server }
import ./replies { crossing_count, later_gaps }
import ./requests { check_trip, client, post_all, post_crossing, totals_on, yearly }

with scenarios

const france = yearly(["FR"], 60)

fn day_trip_to_london(date: Str) -> List<Text> {
  [
    "-FR:{date}@08:00+01:00",
    "+GB:{date}@08:20+00:00",
    "-GB:{date}@18:00+00:00",
    "+FR:{date}@20:20+01:00",
  ]
}

fn french_days() -> Text { totals_on("2026-03-10").json_at("limits.0.days") }

const forgotten_move = `{"from":"2025-06-01","to":"2026-03-01","missing":[{"kind":"departure","country":"GB"},{"kind":"arrival","country":"FR"}]}`

fn expect_move_before_day_trip() {
  expect later_gaps() == [forgotten_move]
  expect french_days() == `{"min":10,"max":69}`
  trip = check_trip(["FR 2026-03-10 2026-03-20"])
  expect trip.json_at("fits") == "false"
  expect trip.json_at("limits.0")
    == `{"name":"france","peak":{"min":20,"max":79},"max_days":60,"verdict":"uncertain","first_day_over":"2026-03-10"}`
}

test "a missing crossing is reported until it's posted" {
  with_server(() => {
    owner = client("owner")
    post_all("+EE:2027-01-01 +TH:2027-01-10")
    expect owner.get("/gaps").json_at("gaps.1")
      == `{"from":"2027-01-01","to":"2027-01-10","missing":[{"kind":"departure","country":"EE"}]}`

    post_all("-EE:2027-01-09")
    expect owner.get("/gaps").json_at("gaps") == `[{"from":null,"to":"2027-01-01","missing":[]}]`
    reply = owner.get("/stays")
    expect reply.json_at("stays.0") == `{"country":"EE","from":"2027-01-01","to":"2027-01-09"}`
    expect reply.json_at("stays.1") == `{"country":"TH","from":"2027-01-10","to":null}`
  })
}

test "times show a move that was forgotten before a day trip back, in any order of posting" {
  var unposted = day_trip_to_london("2026-03-01"), order = List<Text>()
  while not unposted.is_empty() { order.push(unposted.remove(each(0..unposted.size))) }

  with_record([("france", france)], "+GB:2025-06-01", () => {
    post_all(order.join(" "))
    expect_move_before_day_trip()
    restart_after_power_loss()
    expect_move_before_day_trip()
  })
}

test "times show a move that was forgotten before a change of planes" {
  with_record([("france", france)], "+GB:2025-06-01", () => {
    post_all("-FR:2026-03-01@08:00+01:00 -GB:2026-03-01@12:00+00:00 +US:2026-03-01@15:00-05:00")

    stop = `{"from":"2026-03-01","to":"2026-03-01","missing":[{"kind":"arrival","country":"GB"}]}`
    expect later_gaps() == [forgotten_move, stop]
    expect french_days() == `{"min":1,"max":61}`
    trip = check_trip(["FR 2026-03-10 2026-03-20"])
    expect trip.text_at("limits.0.verdict") == "uncertain"
    expect trip.json_at("limits.0.peak") == `{"min":12,"max":72}`
  })
}

test "a leg that's posted twice is refused, whatever its country" {
  with_record([("france", france)], "+FR:2025-06-01", () => {
    day_trip = day_trip_to_london("2026-01-10")
    post_all(day_trip.join(" "))
    for crossing in day_trip[..2] + ["-GB:2026-01-10@07:00+00:00"] {
      reply = post_crossing(crossing)
      expect reply.status() == 409 and reply.text_at("error") == "duplicate_crossing"
    }

    expect crossing_count() == 5 and later_gaps().is_empty()
    expect french_days() == `{"min":69,"max":69}`
    expect totals_on("2026-03-10").text_at("limits.0.verdict") == "exceeds"
  })
}

test "times are compared in UTC, and a departure comes before an arrival at the same moment" {
  with_record([("france", france)], "+EE:2025-06-01", () => {
    post_all("""
      -EE:2026-03-01@10:00+02:00 +SE:2026-03-01@09:55+01:00
      -SE:2026-03-01@17:00+01:00 +NO:2026-03-01@17:00+01:00
      """)

    expect later_gaps().is_empty()
    expect client("owner").get("/stays").json_at("stays")
      == `[{"country":"EE","from":"2025-06-01","to":"2026-03-01"},{"country":"SE","from":"2026-03-01","to":"2026-03-01"},{"country":"NO","from":"2026-03-01","to":null}]`
  })
}

test "a date's times are used only once all of its crossings have one" {
  with_record([("france", france)], "+GB:2025-06-01", () => {
    day_trip = day_trip_to_london("2026-03-01")
    post_all(day_trip[..3].join(" "))
    untimed = post_crossing("+FR:2026-03-01").text_at("id")
    expect later_gaps().is_empty() and french_days() == `{"min":1,"max":1}`

    expect client("owner").delete("/crossings/{untimed}").status() == 204
    post_all(day_trip[3..].join(" "))
    expect_move_before_day_trip()
  })
}
