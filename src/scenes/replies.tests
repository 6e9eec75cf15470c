// Short forms of the server's answers, for scenes to compare with.
import server/scenarios { Reply }
import ./requests { client }

pub fn count_at(reply: Reply, path: Str) -> Text {
  (least, most) = (reply.int_at("{path}.min"), reply.int_at("{path}.max"))
  if least == most { "{least}" } else { "{least}..{most}" }
}

// The totals for each country, for any other and for each limit.
pub fn totals_in(reply: Reply) -> Text {
  countries = List.filled_by(reply.int_at("countries.size"), i => {
    "{reply.text_at("countries.{i}.country")} {count_at(reply, "countries.{i}.days")}"
  })

  limits = List.filled_by(reply.int_at("limits.size"), i => {
    "{reply.text_at("limits.{i}.name")} {count_at(reply, "limits.{i}.days")}"
  })

  (countries + ["other {count_at(reply, "any_other_country")}"] + limits).join(", ")
}

// The verdict, the peak and the first day over, under the first limit.
pub fn outcome_in(reply: Reply) -> Text {
  verdict = reply.text_at("limits.0.verdict")
  over = if verdict == "fits" { "" } else { " from {reply.text_at("limits.0.first_day_over")}" }
  "{verdict} {count_at(reply, "limits.0.peak")}{over}"
}

pub fn visit_in(reply: Reply) -> Text {
  if reply.json_at("found") == "false" { return "nothing" }
  "{reply.text_at("arrival")} to {reply.text_at("departure")}, {reply.int_at("days")} days"
}

pub fn stays_in(reply: Reply) -> List<Text> {
  List.filled_by(reply.int_at("stays.size"), i => {
    ["country", "arrival", "departure"].map(field => reply.text_at("stays.{i}.{field}")).join(" ")
  })
}

pub fn limits_in(reply: Reply) -> List<Text> {
  List.filled_by(reply.int_at("limited_by.size"), i => {
    entry = "limited_by.{i}"
    peak = "{reply.int_at("{entry}.peak.min")}..{reply.int_at("{entry}.peak.max")}"
    "{reply.text_at("{entry}.name")} {peak} from {reply.text_at("{entry}.first_day_over")}"
  })
}

pub fn refusal_in(reply: Reply) -> Text { "{reply.status()} {reply.text_at("error")}" }

pub fn bad_field_in(reply: Reply) -> Text {
  expect reply.status() == 400
  reply.text_at("field")
}

pub fn crossing_count() -> Int { client("owner").get("/crossings").int_at("crossings.size") }

// The gaps after the one that's before her first crossing.
pub fn later_gaps() -> List<Text> {
  reply = client("owner").get("/gaps")
  List.filled_by(reply.int_at("gaps.size") - 1, i => reply.json_at("gaps.{i + 1}"))
}
