// Who may use each route, which query names it takes, and what the accountant can learn.
import json
import time
import server/scenarios { Reply, anonymous }
import /src/main { with_server }
import ./replies { bad_field_in, crossing_count, refusal_in, totals_in }
import ./requests {
  LimitBody, britain, client, crossing_json, plan_json, post_all, post_crossing, put_limit,
  schengen,
}

with scenarios

// Each route's method, path, body and roles. `id` is that of a crossing.
fn every_route(id: Str) -> List<(Text, Text, Text, Text)> {
  [
    ("POST", "/crossings", crossing_json("+FI:2027-01-02"), "owner"),
    ("DELETE", "/crossings/{id}", "", "owner"),
    ("PUT", "/limits/britain", json.encode(britain), "adviser"),
    ("DELETE", "/limits/britain", "", "adviser"),
    ("GET", "/crossings", "", "owner adviser"),
    ("GET", "/stays", "", "owner adviser"),
    ("GET", "/gaps", "", "owner adviser"),
    ("GET", "/limits", "", "owner adviser"),
    ("GET", "/totals", "", "owner adviser"),
    ("POST", "/trips/check", plan_json(["FR 2027-04-01 2027-04-02"]), "owner adviser"),
    ("POST", "/trips/longest", `{"country":"FR","from":"2027-04-01"}`, "owner adviser"),
    ("POST", "/trips/earliest", `{"country":"FR","from":"2027-04-01","days":5}`, "owner adviser"),
    ("GET", "/years/2027", "", "owner adviser accountant"),
    ("GET", "/years/2027?starts=01-01", "", "owner adviser accountant"),
    ("GET", "/years/2026?starts=01-10", "", "owner adviser"),  // It ends amid `post_absences`.
  ]
}

fn names_taken_by(method: Str, path: Str) -> List<Text> {
  if method != "GET" { return [] }
  if path == "/crossings" { return ["from", "limit"] }
  if path == "/totals" { return ["on"] }
  if path.starts_with("/years/") { ["starts"] } else { [] }
}

fn unknown_name_in(reply: Reply) -> Text {
  expect refusal_in(reply) == "400 unknown_name"
  reply.text_at("field")
}

fn all_that_is_stored() -> List<Text> {
  ["/crossings", "/limits"].map(path => client("owner").get(path).body)
}

// Time away from Britain. If it has no country, she posted neither crossing of that stay.
type Abroad = de | fr
type Nights = Int where 0 <= it <= 4
data Absence { country: Abroad?, nights: Nights }
type Absences = List<Absence> where it.size <= 5

// Any closer, and two gaps would share a day, which would change the totals.
type Spacing = Int where 3 <= it <= 7

// Posts the absences with this many nights at home before each, and returns the crossings' ids.
fn post_absences(absences: [Absence], spacing: Spacing) -> List<Text> {
  var replies: List<Reply> = [post_crossing("+GB:2025-12-01")]
  var home_on = time.Date { year: 2027, month: 1, day: 1 }.day_number()
  for absence in absences {
    left = "{time.Date.from_day_number(home_on + spacing)}"
    home_on += spacing + absence.nights
    returned = "{time.Date.from_day_number(home_on)}"
    replies.extend([post_crossing("-GB:{left}"), post_crossing("+GB:{returned}")])
    if absence.country is some(country) {
      replies.extend([
        post_crossing("+{country.name.upper_ascii()}:{left}"),
        post_crossing("-{country.name.upper_ascii()}:{returned}"),
      ])
    }
  }

  replies.map(reply => reply.text_at("id"))
}

fn all_that_the_accountant_sees(id: Str) -> List<Text> {
  accountant = client("accountant")
  replies = every_route(id).map(((method, path, body, _)) => accountant.call(method, path, body))
    + [2024, 2025, 2026, 2028].map(year => accountant.get("/years/{year}"))
  replies.map(reply => "{reply.status()} {reply.header_text} {reply.body}")
}

test "only the owner posts a crossing" {
  with_server(() => {
    body = crossing_json("+EE:2027-01-01")
    reply = client("owner").post("/crossings", body)
    expect reply.status() == 201 and reply.text_at("country") == "EE"

    for name in ["adviser", "accountant", "guest"] {
      expect client(name).post("/crossings", body).status() == 403
    }

    expect client("stranger").post("/crossings", body).status() == 401
    expect anonymous().post("/crossings", body).status() == 401
  })
}

test "each route admits just its roles" {
  with_server(() => {
    id = post_crossing("+EE:2027-01-01").text_at("id")
    for (method, path, body, roles) in every_route(id) {
      expect anonymous().call(method, path, body).status() == 401
      for name in ["guest", "accountant", "adviser", "owner"] {
        status = client(name).call(method, path, body).status()
        expect if roles.contains(name) { 200 <= status <= 204 } else { status == 403 }
      }
    }
  })
}

test "a misspelled query is refused, and isn't answered with another report" {
  with_server(() => {
    post_all("+TH:2022-01-01 -TH:2025-09-01 +GB:2025-09-01 -GB:2026-03-20 +TH:2026-03-20")

    (owner, accountant) = (client("owner"), client("accountant"))
    expect totals_in(owner.get("/years/2025?starts=04-06")).starts_with("GB 201,")
    expect totals_in(owner.get("/years/2025?st%61rts=04-06&")).starts_with("GB 201,")
    expect totals_in(owner.get("/years/2025?")).starts_with("GB 122,")
    for path in ["/years/2025?start=04-06", "/years/2025?start"] {
      expect unknown_name_in(owner.get(path)) == "start"
      expect unknown_name_in(accountant.get(path)) == "start"
    }

    expect unknown_name_in(owner.get("/totals?date=2026-03-19")) == "date"
    expect accountant.get("/totals?date=2026-03-19").status() == 403
    expect unknown_name_in(owner.get("/stays?country=GB")) == "country"

    departure = crossing_json("-TH:2026-04-01")
    expect unknown_name_in(owner.post("/crossings?date_went_back=true", departure))
      == "date_went_back"
    expect crossing_count() == 5
    expect anonymous().get("/healthz?x=1").status() == 200
  })
}

test "every route refuses each query name that it doesn't take, once it has admitted the caller" {
  name = each("from", "limit", "on", "starts", "Starts", "year", "id", "name", "two words", "é")
  value = each("", "=", "=1")
  with_server(() => {
    expect put_limit("britain", LimitBody { ..britain, max_days: 45 }).status() == 201
    id = post_crossing("+EE:2027-01-01").text_at("id")
    stored = all_that_is_stored()
    for (method, path, body, listed_roles) in every_route(id) {
      if names_taken_by(method, path).has(name) { continue }
      target = "{path}{if path.contains("?") { "&" } else { "?" }}{name.percent_encode()}{value}"
      roles = if path.starts_with("/years/") {
        "owner adviser accountant"
      } else {
        listed_roles[..]
      }

      expect anonymous().call(method, target, body).status() == 401
      for caller in ["guest", "accountant", "adviser", "owner"] {
        reply = client(caller).call(method, target, body)
        expect if roles.contains(caller) {
          unknown_name_in(reply) == name
        } else {
          reply.status() == 403
        }
      }
    }

    expect all_that_is_stored() == stored
  })
}

test "a query's first unknown name is refused ahead of a bad path, value or body" {
  with_server(() => {
    (owner, accountant) = (client("owner"), client("accountant"))
    for reply in [
      owner.get("/years/2999?x=1"),
      owner.get("/years/2024?starts=02-30&x"),
      owner.delete("/crossings/unknown?x=1"),
      accountant.get("/years/2024?starts=04-06&x"),
      client("adviser").put("/limits/BAD?x=1", `{`),
    ] {
      expect unknown_name_in(reply) == "x"
    }

    expect unknown_name_in(owner.get("/years/2024?b=1&a=1")) == "b"
  })
}

test "a bad `starts` is refused after a year that's out of range, and before the accountant's 403" {
  with_server(() => {
    expect client("owner").get("/years/2999?starts=02-30").status() == 404
    expect bad_field_in(client("accountant").get("/years/2024?starts=01-01&starts=04-06"))
      == "starts"
  })
}

test "two records with the same yearly totals look the same to the accountant" (
  absences: Absences,
  one: Spacing,
  other: Spacing,
) {
  with_server(() => {
    expect put_limit("britain", britain).status() == 201
    expect put_limit("schengen", schengen).status() == 201
    ids = post_absences(absences, one)
    seen = all_that_the_accountant_sees(ids[0])
    for id in ids {
      expect client("owner").delete("/crossings/{id}").status() == 204
    }

    // The same absences, in the opposite order and on other dates.
    _ = post_absences(absences.reversed(), other)
    expect all_that_the_accountant_sees(ids[0]) == seen
  })
}
