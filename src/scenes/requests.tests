// How the scenes call the server. Bodies are written without the server's own types, so that they
// can be invalid, and so that a change to the API's format is noticed.
import json
import server/scenarios { Reply, TestClient, as_user }

pub fn token_of(name: Str) -> Text { "token-that-belongs-to-{name}" }

pub fn client(name: Str) -> TestClient {
  as_user(name).with_header("authorization", "Bearer {token_of(name)}")
}

// A crossing is written as in notation.tests, but with its whole date. "+EE:2026-03-01" is an
// arrival, "-EE:2026-03-01@08:00+02:00" is a departure with its time, and "+US<2026-03-01" is
// marked as having gone back a date. The object is left open, for a scene that adds an odd member.
pub fn crossing_object(crossing: Str) -> json.Writer {
  (date, time) = crossing[4..].cut('@')
  var object = json.object()
    .put("kind", if crossing.starts_with("+") { "arrival" } else { "departure" })
    .put("country", crossing[1..3])
    .put("date", date)
  if time is some(at) { object = object.put("time", at) }
  if crossing[3] == '<' { object = object.put("date_went_back", true) }
  object
}

pub fn crossing_json(crossing: Str) -> Text { crossing_object(crossing).finish() }

pub fn post_crossing(crossing: Str) -> Reply {
  client("owner").post("/crossings", crossing_json(crossing))
}

// Posts crossings that have spaces or newlines between them. Each has to be accepted.
pub fn post_all(crossings: Str) {
  for crossing in crossings.words() { expect post_crossing(crossing).status() == 201 }
}

pub type Window = calendar_year | rolling_days(Int)

pub data LimitBody is json.Json {
  countries: List<Text>,
  max_days: Int,
  window: Window,
  partial_days: Text,
}

pub fn yearly(take countries: List<Text>, max_days: Int, partial_days: Str = "both") -> LimitBody {
  LimitBody { countries, max_days, window: :calendar_year, partial_days }
}

pub fn rolling(take countries: List<Text>, max_days: Int, length: Int) -> LimitBody {
  LimitBody { countries, max_days, window: :rolling_days(length), partial_days: "both" }
}

pub const britain = yearly(["GB"], 15, "arrival")
pub const schengen = rolling(["DE", "FR", "PT"], 90, 180)

expect json.encode(britain)
  == `{"countries":["GB"],"max_days":15,"window":"calendar_year","partial_days":"arrival"}`

expect json.encode(schengen).contains(`"window":{"rolling_days":180}`)

pub fn put_limit(name: Str, limit: LimitBody) -> Reply {
  client("adviser").put("/limits/{name}", json.encode(limit))
}

// A member of a body, which lists stays. Each is written as "TH 2026-03-25 2026-03-28".
pub fn booked(field: Str, stays: [Text]) -> Text {
  objects = stays.map(
    stay => json.object()
      .put("country", stay[..2])
      .put("arrival", stay[3..13])
      .put("departure", stay[14..])
      .finish()
  )
  "{json.quote(field)}:[{objects.join(",")}]"
}

pub fn plan_json(stays: [Text]) -> Text { "\{{booked("stays", stays)}}" }

pub fn check_trip(stays: [Text]) -> Reply { client("owner").post("/trips/check", plan_json(stays)) }

pub fn totals_on(date: Str) -> Reply { client("owner").get("/totals?on={date}") }

pub fn year_2026() -> Reply { client("owner").get("/years/2026") }

// `more` has any other members of the body, as JSON.
pub fn search(route: Str, country: Str, from: Str, more: [Text]) -> Reply {
  members = [`"country":` + json.quote(country), `"from":` + json.quote(from)] + more
  client("owner").post("/trips/{route}", "\{{members.join(",")}}")
}

pub fn longest(country: Str, more: [Text] = [], from: Str = "2026-04-01") -> Reply {
  search("longest", country, from, more)
}

pub fn earliest(country: Str, days: Int, more: [Text] = [], from: Str = "2026-04-01") -> Reply {
  search("earliest", country, from, more + ["\"days\":{days}"])
}
