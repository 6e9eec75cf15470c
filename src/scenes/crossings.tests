// Posting, listing and removing crossings.
import json
import tasks
import time
import server/scenarios { Reply, kill, start, wait }
import /src/crossing { Kind }
import /src/main { restart_after_power_loss, with_server }
import ./replies { bad_field_in, crossing_count, refusal_in }
import ./requests { client, crossing_object, post_all, post_crossing }

with scenarios

// `value` is JSON.
fn arrive_with_time(value: Str) -> Reply {
  client("owner").post("/crossings", crossing_object("+EE:2027-01-01").raw("time", value).finish())
}

// Each is a date and a time, with a number that's the same for those at one moment.
const timings = [
  ("2026-03-01", "15:30+00:00", 0),
  ("2026-03-01", "15:30-00:00", 0),
  ("2026-03-01", "21:15+05:45", 0),
  ("2026-03-02", "00:30+09:00", 0),
  ("2026-03-01", "15:31+00:00", 1),
  ("2026-03-02", "15:30+00:00", 2),
  ("2026-03-01", "23:00-12:00", 3),
  ("2026-03-03", "01:00+14:00", 3),
]

// A position in `timings`, or one past them for no time.
type Timing = Int where 0 <= it <= 8
type Land = de | fr
data Posting { kind: Kind, country: Land, timing: Timing, date_went_back: Bool }
type TimedAction = post(Posting) | remove_latest | power_cut
type TimedActions = List<TimedAction> where it.size <= 24

// This spells out a time that's null and a mark that's false.
fn Posting.send(self) -> Reply {
  timing = timings.get(@timing)
  sign = if @kind == :arrival { "+" } else { "-" }
  date = timing.map(it => it.0) else "2026-03-01"
  body = crossing_object("{sign}{@country.name.upper_ascii()}:{date}")
    .put("time", timing.map(it => it.1))
    .put("date_went_back", @date_went_back)
  client("owner").post("/crossings", body.finish())
}

fn Posting.repeats(self, other: Posting) -> Bool {
  @kind == other.kind
    and timings.get(@timing) is some(own)
    and timings.get(other.timing) is some(others)
    and own.2 == others.2
}

test "a crossing needs a real country and a real date" {
  with_server(() => {
    expect post_crossing("+UK:2027-01-01").text_at("field") == "country"
    expect post_crossing("+EE:2027-02-29").text_at("field") == "date"
    expect post_crossing("+EE:0027-01-01").text_at("field") == "date"
  })
}

test "the earliest date that a crossing may have is 1900-01-01" {
  with_server(() => {
    expect post_crossing("+EE:1900-01-01").status() == 201
    expect bad_field_in(post_crossing("+EE:1899-12-31")) == "date"
  })
}

test "a date is accepted once it has begun somewhere on Earth" {
  with_server(() => {
    expect post_crossing("+KI:2027-03-02").text_at("error") == "future_date"
    wait(1h)
    expect post_crossing("+KI:2027-03-02").status() == 201
  })
}

test "a bad time is refused, and nothing is stored" {
  with_server(() => {
    texts = ["08:00", "8:00+01:00", "24:00+01:00", "08:00:00+01:00", "08:00Z", "08:00+14:01", ""]
    for value in texts.map(text => json.quote(text)) + ["800", "false", "[]", `{}`] {
      reply = arrive_with_time(value)
      expect bad_field_in(reply) == "time"
    }

    expect crossing_count() == 0
  })
}

test "a time is kept, and shown as it was posted" {
  at = each("23:59+05:45", "00:00-12:00", "08:00-00:00")
  with_server(() => {
    expect arrive_with_time(json.quote(at)).text_at("time") == at
    restart_after_power_loss()
    expect client("owner").get("/crossings").text_at("crossings.0.time") == at
  })
}

test "a crossing whose time is null or left out is shown without one" {
  with_server(() => {
    for reply in [arrive_with_time("null"), post_crossing("+EE:2027-01-01")] {
      expect reply.status() == 201 and not reply.body.contains(`"time"`)
    }

    expect crossing_count() == 2 and not client("owner").get("/crossings").body.contains(`"time"`)
  })
}

test "a crossing is refused just if one of its kind is stored at its moment" (
  actions: TimedActions,
) {
  with_server(() => {
    var stored = List<(Text, Posting)>()
    for action in actions {
      match action {
        :post(posting) => if stored.any(((_, other)) => posting.repeats(other)) {
          expect posting.send().text_at("error") == "duplicate_crossing"
        } else {
          stored.push((posting.send().text_at("id"), posting))
        }
        :remove_latest => if stored.pop() is some((id, _)) {
          expect client("owner").delete("/crossings/{id}").status() == 204
        }
        :power_cut => restart_after_power_loss()
      }

      expect crossing_count() == stored.size
    }
  })
}

test "when several requests post one timed crossing, only one succeeds" {
  with_server(() => {
    crossing = "+EE:2027-01-01@08:00+02:00"
    statuses = simulate(only: [], () => tasks.map_index(3, _ => post_crossing(crossing).status()))
    expect statuses.sorted() == [201, 409, 409] and crossing_count() == 1
  })
}

test "a date has room for 100 crossings, and for another once one is removed" {
  with_server(() => {
    ids = List.filled_by(100, _ => post_crossing("+EE:2026-03-01").text_at("id"))
    expect refusal_in(post_crossing("+EE:2026-03-01")) == "409 conflict"
    expect post_crossing("+EE:2026-03-02").status() == 201

    expect client("owner").delete("/crossings/{ids[0]}").status() == 204
    expect post_crossing("+EE:2026-03-01").status() == 201
  })
}

test "crossings are listed by date, a page at a time, and outlast a crash" {
  with_server(() => {
    for date in ["2027-01-03", "2027-01-01", "2027-01-02"] { post_all("+EE:{date}") }
    kill()
    start([])

    first = client("adviser").get("/crossings?limit=2")
    expect first.text_at("crossings.0.date") == "2027-01-01"
    expect first.text_at("crossings.1.date") == "2027-01-02"
    second = client("owner").get("/crossings?limit=2&from={first.text_at("next")}")
    expect second.text_at("crossings.0.date") == "2027-01-03" and second.json_at("next") == "null"
  })
}

test "a page has 200 crossings, unless `limit` asks for 1 to 1000" {
  with_server(() => {
    new_year = time.Date { year: 2025, month: 1, day: 1 }.day_number()
    for days in 0..201 { post_all("+EE:{time.Date.from_day_number(new_year + days)}") }

    owner = client("owner")
    first = owner.get("/crossings")
    expect first.int_at("crossings.size") == 200
    second = owner.get("/crossings?from={first.text_at("next")}")
    expect second.int_at("crossings.size") == 1 and second.json_at("next") == "null"
    expect second.text_at("crossings.0.date") == "2025-07-20"

    expect owner.get("/crossings?limit=1000").int_at("crossings.size") == 201
    for limit in [0, 1001] {
      expect bad_field_in(owner.get("/crossings?limit={limit}")) == "limit"
    }

    // This is no page's `next`.
    expect owner.get("/crossings?from=2025-03-01").json_at("crossings")
      == first.json_at("crossings")
  })
}

test "when two requests remove the same crossing, only one succeeds" {
  with_server(() => {
    path = "/crossings/{post_crossing("+EE:2027-01-01").text_at("id")}"
    owner = client("owner")
    statuses = simulate(only: [], () => tasks.map_index(2, _ => owner.delete(path).status()))
    expect statuses.has(204) and statuses.has(404)
    expect owner.get("/crossings").int_at("crossings.size") == 0
  })
}
