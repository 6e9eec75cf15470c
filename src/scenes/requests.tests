// How the scenes call the server. Bodies are written without the server's own types, so that they
// can be invalid, and so that a change to the API's format is noticed.
import json
import server/scenarios { Reply, TestClient, as_user }

pub fn token_of(name: Str) -> Text { "token-that-belongs-to-{name}" }

pub fn client(name: Str) -> TestClient {
  as_user(name).with_header("authorization", "Bearer {token_of(name)}")
}

// A crossing is written as in notation.tests, but with its whole date. "+EE:2026-03-01" is an
// arrival, "-EE:2026-03-01@08:00+02:00" is a departure with its time, and "+US<2026-03-01" is
// marked as having gone back a date. The object is left open, for a scene that adds an odd member.
pub fn crossing_object(crossing: Str) -> json.Writer {
  (date, time) = crossing[4..].cut('@')
  var object = json.object()
    .put("kind", if crossing.starts_with("+") { "arrival" } else { "departure" })
    .put("country", crossing[1..3])
    .put("date", date)
  if time is some(at) { object = object.put("time", at) }
  if crossing[3] == '<' { object = object.put("date_went_back", true) }
  object
}

pub fn crossing_json(crossing: Str) -> Text { crossing_object(crossing).finish() }

pub fn post_crossing(crossing: Str) -> Reply {
  client("owner").post("/crossings", crossing_json(crossing))
}

// Posts crossings that have spaces or newlines between them. Each has to be accepted.
pub fn post_all(crossings: Str) {
  for crossing in crossings.words() { expect post_crossing(crossing).status() == 201 }
}
