// These tests run the real server on a simulated network, disk and clock. Each starts on
// 2027-03-01, just after 09:00 UTC.
import json
import time
import server/scenarios { Reply, anonymous, day, move_clock, power_loss, start, wait }
import ./calendar { YearStart }
import ./scenes/replies {
  count_at, crossing_count, limits_in, refusal_in, stays_in, totals_in, visit_in,
}
import ./scenes/requests {
  LimitBody, booked, britain, check_trip, client, crossing_json, earliest, longest, plan_json,
  post_all, post_crossing, put_limit, schengen, search, token_of, totals_on, yearly,
}

with scenarios

// "guest" has a token but no role.
pub fn with_server(scene: fn()) {
  names = ["owner", "adviser", "accountant", "guest"]
  tokens = names.map(name => "{name}:{token_of(name)}").join(",")
  scenarios.run(main, settings: ["TOKENS={tokens}"], scene)
}

// Starts the server with these limits, by name, and these crossings.
pub fn with_record(limits: [(Text, LimitBody)], crossings: Str, scene: fn()) {
  with_server(() => {
    for (name, limit) in limits { expect put_limit(name, limit).status() == 201 }
    post_all(crossings)
    scene()
  })
}

// Germany and France for the 62 days from December 1 to January 31, and Britain on both sides.
pub fn after_winter(scene: fn()) {
  record = """
    +GB:2025-12-01
    -GB:2026-12-01 +DE:2026-12-01
    -DE:2027-01-10 +FR:2027-01-10
    -FR:2027-01-31 +GB:2027-01-31
    """
  with_record([("britain", britain), ("schengen", schengen)], record, scene)
}

pub fn restart_after_power_loss() {
  power_loss()
  start([])
}

test "only the owner posts a crossing" {
  with_server(() => {
    body = crossing_json("+EE:2027-01-01")
    reply = client("owner").post("/crossings", body)
    expect reply.status() == 201 and reply.text_at("country") == "EE"

    for name in ["adviser", "accountant", "guest"] {
      expect client(name).post("/crossings", body).status() == 403
    }

    expect client("stranger").post("/crossings", body).status() == 401
    expect anonymous().post("/crossings", body).status() == 401
  })
}

test "a day leaves a rolling window after exactly its length" {
  after_winter(() => {
    expect client("adviser").get("/totals").json_at("limits.1")
      == `{"name":"schengen","from":"2026-09-03","days":{"min":62,"max":62},"max_days":90,"verdict":"fits"}`

    expect totals_on("2027-05-29").text_at("error") == "future_date"
    move_clock(100 * day)
    expect totals_on("2027-05-29").int_at("limits.1.days.max") == 62
    expect totals_on("2027-05-30").int_at("limits.1.days.max") == 61
  })
}

test "a yearly limit starts again on January 1, and may be used to its last day" {
  after_winter(() => {
    expect totals_on("2026-12-31").int_at("limits.0.days.max") == 334
    expect totals_on("2027-01-01").int_at("limits.0.days.max") == 0
    expect totals_on("2027-02-14").text_at("limits.0.verdict") == "fits"
    expect totals_on("2027-02-15").text_at("limits.0.verdict") == "exceeds"
    expect totals_on("2025-12-10").json_at("limits.0.days") == `{"min":10,"max":344}`
    expect totals_on("2025-12-10").text_at("limits.0.verdict") == "uncertain"
  })
}

test "today is her local date if a crossing shows that it's ahead of UTC" {
  with_server(() => {
    wait(2h)
    expect client("owner").get("/totals").text_at("on") == "2027-03-01"
    post_all("+NZ:2027-03-02")
    expect client("owner").get("/totals").text_at("on") == "2027-03-02"
  })
}

test "a year is totaled by country and by limit, up to today" {
  after_winter(() => {
    reply = client("accountant").get("/years/2027")
    expect reply.json_at("countries.0") == `{"country":"DE","days":{"min":10,"max":10}}`
    expect reply.json_at("countries.1") == `{"country":"FR","days":{"min":22,"max":22}}`
    expect reply.json_at("countries.2") == `{"country":"GB","days":{"min":30,"max":30}}`
    expect reply.json_at("limits.1") == `{"name":"schengen","days":{"min":31,"max":31}}`
    expect not reply.body.contains("2027-")

    earlier = client("accountant").get("/years/2025")
    expect earlier.json_at("countries") == `[{"country":"GB","days":{"min":31,"max":365}}]`
    expect client("accountant").get("/years/2024").json_at("limits.1.days") == `{"min":0,"max":366}`
    expect client("accountant").get("/years/2028").status() == 404
  })
}

test "a year has totals from its first day, even if that has only begun where she is" {
  with_server(() => {
    move_clock(305 * day + 2h)  // It's 11:00 UTC on December 31.
    expect client("accountant").get("/years/2028").status() == 404
    post_all("+NZ:2028-01-01")
    expect client("accountant").get("/years/2028").json_at("countries")
      == `[{"country":"NZ","days":{"min":1,"max":1}}]`
  })
}

test "a year that's all gap shows that she may have spent it anywhere" {
  with_server(() => {
    accountant = client("accountant")
    post_all("+GB:2024-06-01 +TH:2026-03-01")
    expect accountant.get("/years/2025").body
      == `{"year":2025,"countries":[],"any_other_country":{"min":0,"max":365},"limits":[]}`

    later = accountant.get("/years/2026")
    expect later.json_at("countries") == `[{"country":"TH","days":{"min":306,"max":365}}]`
    expect later.json_at("any_other_country") == `{"min":0,"max":61}`

    post_all("-GB:2026-03-01")
    expect accountant.get("/years/2025").json_at("countries")
      == `[{"country":"GB","days":{"min":365,"max":365}}]`
    for year in [2025, 2026] {
      expect accountant.get("/years/{year}").json_at("any_other_country") == `{"min":0,"max":0}`
    }
  })
}

test "this year's total for any other country stops at today" {
  with_server(() => {
    expect client("accountant").get("/years/2027").json_at("any_other_country")
      == `{"min":0,"max":60}`
  })
}

// It's 2026-06-01, and she has made five moves. The scene is given the id of her departure from
// Britain on 2024-04-20.
fn after_five_moves(scene: fn(Str)) {
  with_server(() => {
    move_clock(-273 * day)
    expect client("owner").get("/totals").text_at("on") == "2026-06-01"
    expect put_limit("britain", LimitBody { ..britain, max_days: 182 }).status() == 201
    expect put_limit("schengen", schengen).status() == 201
    post_all("""
      +TH:2022-01-01
      -TH:2024-03-20 +GB:2024-03-20
      +PT:2024-04-20
      -PT:2024-06-15 +AU:2024-06-15
      -AU:2025-03-30 +GB:2025-03-30
      -GB:2025-04-10 +TH:2025-04-10
      """)

    scene(post_crossing("-GB:2024-04-20").text_at("id"))
  })
}

fn tax_year(year: Int, starts: Str, caller: Str = "owner") -> Reply {
  client(caller).get("/years/{year}?starts={starts}")
}

test "a British or an Australian tax year is totaled, and says when it starts" {
  after_five_moves(_ => {
    expect tax_year(2024, "04-06").body
      == `{"year":2024,"starts":"04-06","countries":[{"country":"AU","days":{"min":289,"max":289}},{"country":"GB","days":{"min":22,"max":22}},{"country":"PT","days":{"min":57,"max":57}}],"any_other_country":{"min":0,"max":0},"limits":[{"name":"britain","days":{"min":21,"max":21}},{"name":"schengen","days":{"min":57,"max":57}}]}`

    expect totals_in(tax_year(2023, "04-06")) == "GB 17, TH 350, other 0, britain 17, schengen 0"
    expect totals_in(tax_year(2024, "07-01"))
      == "AU 273, GB 12, TH 82, other 0, britain 11, schengen 0"
  })
}

test "a tax year may end on a leap day" {
  after_five_moves(_ => {
    expect totals_in(tax_year(2023, "03-01")) == "TH 366, other 0, britain 0, schengen 0"
  })
}

test "a move on a tax year's first day counts in that year alone" {
  after_five_moves(_ => {
    expect totals_in(tax_year(2023, "04-20")) == "GB 31, TH 336, other 0, britain 31, schengen 0"
    expect totals_in(tax_year(2024, "04-20"))
      == "AU 289, GB 13, PT 57, TH 10, other 0, britain 11, schengen 57"
  })
}

test "being in a country when a tax year turns isn't an arrival or a departure" {
  after_five_moves(_ => {
    for partial_days in ["both", "arrival", "departure", "neither"] {
      _ = put_limit("thailand", yearly(["TH"], 182, partial_days))
      expect count_at(tax_year(2022, "04-06"), "limits.2.days") == "365"
    }
  })
}

test "a tax year is counted up to today, once it has begun" {
  after_five_moves(_ => {
    expect totals_in(tax_year(2025, "07-01")) == "TH 336, other 0, britain 0, schengen 0"
    expect totals_in(tax_year(2026, "06-01")) == "TH 1, other 0, britain 0, schengen 0"
    expect tax_year(2026, "06-02").status() == 404
    expect tax_year(2199, "12-31").status() == 404
  })
}

test "a year from January 1 is the calendar year, and shows its start only if that was given" {
  after_five_moves(_ => {
    january = tax_year(2024, "01-01")
    expect totals_in(january) == "AU 200, GB 32, PT 57, TH 80, other 0, britain 31, schengen 57"
    expect january.text_at("starts") == "01-01"

    plain = client("owner").get("/years/2024")
    expect plain.body == january.body.replace(`"starts":"01-01",`, "")
    expect tax_year(2024, "").body == plain.body
  })
}

test "a start that isn't a day of every year, as MM-DD, is refused" {
  with_server(() => {
    for starts in ["02-29", "04-31", "13-01", "00-10", "4-6", "2024-04-06", "%20", "04-06%20"] {
      for caller in ["owner", "accountant"] {
        reply = tax_year(2024, starts, caller)
        expect reply.status() == 400 and reply.text_at("field") == "starts"
      }
    }
  })
}

test "a gap over a tax year's end adds to the maximum of both years" {
  after_five_moves(departure => {
    expect client("owner").delete("/crossings/{departure}").status() == 204
    expect totals_in(tax_year(2023, "04-06"))
      == "GB 1..18, TH 350..366, other 0..18, britain 0..18, schengen 0..18"
    expect totals_in(tax_year(2024, "04-06"))
      == "AU 289..305, GB 7..23, PT 57..71, other 0..16, britain 7..22, schengen 57..71"
  })
}

test "whatever day years start on, they share out her days, and bound them despite a gap" (
  starts: YearStart,
) {
  after_five_moves(departure => {
    years = [2023, 2024, 2025]
    real = years.map(year => tax_year(year, "{starts}"))
    expect real.sum(reply => reply.int_at("limits.0.days.min")) == 31 + 11  // nights in Britain
    expect real.sum(reply => reply.int_at("limits.1.days.min")) == 57       // days in Portugal

    expect client("owner").delete("/crossings/{departure}").status() == 204
    for index, year in years {
      reply = tax_year(year, "{starts}")
      for days in ["limits.0.days", "limits.1.days"] {
        expect reply.int_at("{days}.min")
          <= real[index].int_at("{days}.min")
          <= reply.int_at("{days}.max")
      }
    }
  })
}

test "the accountant sees only years that start on January 1" {
  after_five_moves(_ => {
    for starts in ["", "01-01"] {
      expect tax_year(2024, starts, "accountant").body == tax_year(2024, starts).body
      expect tax_year(2024, starts, "guest").status() == 403
    }

    for starts in ["01-02", "04-06", "07-01", "12-31"] {
      expect tax_year(2024, starts, "accountant").status() == 403
      expect tax_year(2026, starts, "accountant").status() == 403  // whether or not it has begun
    }
  })
}

test "a planned trip is tested against every limit" {
  after_winter(() => {
    expect check_trip(["FR 2027-03-10 2027-04-06"]).json_at("fits") == "true"

    reply = check_trip(["FR 2027-03-10 2027-04-07"])
    expect reply.json_at("fits") == "false" and reply.text_at("limits.0.verdict") == "fits"
    expect reply.json_at("limits.1")
      == `{"name":"schengen","peak":{"min":91,"max":91},"max_days":90,"verdict":"exceeds","first_day_over":"2027-04-07"}`

    expect check_trip(["FR 2027-03-10 2027-03-09"]).status() == 400
    expect check_trip(["FR 2027-01-30 2027-03-09"]).text_at("error") == "starts_too_early"
  })
}

// Each route's method, path, body and roles. `id` is that of a crossing.
fn every_route(id: Str) -> List<(Text, Text, Text, Text)> {
  [
    ("POST", "/crossings", crossing_json("+FI:2027-01-02"), "owner"),
    ("DELETE", "/crossings/{id}", "", "owner"),
    ("PUT", "/limits/britain", json.encode(britain), "adviser"),
    ("DELETE", "/limits/britain", "", "adviser"),
    ("GET", "/crossings", "", "owner adviser"),
    ("GET", "/stays", "", "owner adviser"),
    ("GET", "/gaps", "", "owner adviser"),
    ("GET", "/limits", "", "owner adviser"),
    ("GET", "/totals", "", "owner adviser"),
    ("POST", "/trips/check", plan_json(["FR 2027-04-01 2027-04-02"]), "owner adviser"),
    ("POST", "/trips/longest", `{"country":"FR","from":"2027-04-01"}`, "owner adviser"),
    ("POST", "/trips/earliest", `{"country":"FR","from":"2027-04-01","days":5}`, "owner adviser"),
    ("GET", "/years/2027", "", "owner adviser accountant"),
    ("GET", "/years/2027?starts=01-01", "", "owner adviser accountant"),
    ("GET", "/years/2026?starts=01-10", "", "owner adviser"),  // It ends amid `post_absences`.
  ]
}

test "each route admits just its roles" {
  with_server(() => {
    id = post_crossing("+EE:2027-01-01").text_at("id")
    for (method, path, body, roles) in every_route(id) {
      expect anonymous().call(method, path, body).status() == 401
      for name in ["guest", "accountant", "adviser", "owner"] {
        status = client(name).call(method, path, body).status()
        expect if roles.contains(name) { 200 <= status <= 204 } else { status == 403 }
      }
    }
  })
}

// Time away from Britain. If it has no country, she posted neither crossing of that stay.
type Abroad = de | fr
type Nights = Int where 0 <= it <= 4
data Absence { country: Abroad?, nights: Nights }
type Absences = List<Absence> where it.size <= 5

// Any closer, and two gaps would share a day, which would change the totals.
type Spacing = Int where 3 <= it <= 7

// Posts the absences with this many nights at home before each, and returns the crossings' ids.
fn post_absences(absences: [Absence], spacing: Spacing) -> List<Text> {
  var replies: List<Reply> = [post_crossing("+GB:2025-12-01")]
  var home_on = time.Date { year: 2027, month: 1, day: 1 }.day_number()
  for absence in absences {
    left = "{time.Date.from_day_number(home_on + spacing)}"
    home_on += spacing + absence.nights
    returned = "{time.Date.from_day_number(home_on)}"
    replies.extend([post_crossing("-GB:{left}"), post_crossing("+GB:{returned}")])
    if absence.country is some(country) {
      replies.extend([
        post_crossing("+{country.name.upper_ascii()}:{left}"),
        post_crossing("-{country.name.upper_ascii()}:{returned}"),
      ])
    }
  }

  replies.map(reply => reply.text_at("id"))
}

fn all_that_the_accountant_sees(id: Str) -> List<Text> {
  accountant = client("accountant")
  replies = every_route(id).map(((method, path, body, _)) => accountant.call(method, path, body))
    + [2024, 2025, 2026, 2028].map(year => accountant.get("/years/{year}"))
  replies.map(reply => "{reply.status()} {reply.header_text} {reply.body}")
}

test "two records with the same yearly totals look the same to the accountant" (
  absences: Absences,
  one: Spacing,
  other: Spacing,
) {
  with_server(() => {
    expect put_limit("britain", britain).status() == 201
    expect put_limit("schengen", schengen).status() == 201
    ids = post_absences(absences, one)
    seen = all_that_the_accountant_sees(ids[0])
    for id in ids {
      expect client("owner").delete("/crossings/{id}").status() == 204
    }

    // The same absences, in the opposite order and on other dates.
    _ = post_absences(absences.reversed(), other)
    expect all_that_the_accountant_sees(ids[0]) == seen
  })
}

// Starts with 60 of Schengen's 90 days used, and her back in Britain since 2026-03-10. The scene is
// given the id of her departure from Portugal.
fn after_portugal(scene: fn(Str)) {
  record = "+GB:2025-01-01 -GB:2026-01-10 +PT:2026-01-10 +GB:2026-03-10"
  with_record([("schengen", schengen)], record, () => {
    scene(post_crossing("-PT:2026-03-10").text_at("id"))
  })
}

test "the longest visit is found, and arriving a day later can make it far longer" {
  after_portugal(_ => {
    reply = longest("FR")
    expect reply.status() == 200
    expect reply.body
      == `{"found":true,"arrival":"2026-04-01","departure":"2026-04-30","days":30,"stays":[{"country":"GB","arrival":"2026-04-01","departure":"2026-04-01"},{"country":"FR","arrival":"2026-04-01","departure":"2026-04-30"}],"limited_by":[{"name":"schengen","peak":{"min":91,"max":91},"max_days":90,"verdict":"exceeds","first_day_over":"2026-05-01"}]}`

    expect visit_in(longest("FR", from: "2026-06-08")) == "2026-06-08 to 2026-07-07, 30 days"
    expect visit_in(longest("FR", from: "2026-06-09")) == "2026-06-09 to 2026-09-06, 90 days"
    expect visit_in(longest("US")) == "2026-04-01 to 2028-03-31, 731 days"
    expect limits_in(longest("US")).is_empty()
  })
}

test "the first arrival is found for a visit of a given length" {
  after_portugal(_ => {
    reply = earliest("FR", 45)
    expect visit_in(reply) == "2026-06-09 to 2026-07-23, 45 days"
    expect stays_in(reply) == ["GB 2026-04-01 2026-06-09", "FR 2026-06-09 2026-07-23"]
    expect limits_in(reply) == ["schengen 91..91 from 2026-07-08"]

    expect visit_in(earliest("FR", 30)) == "2026-04-01 to 2026-04-30, 30 days"
    expect limits_in(earliest("FR", 30)).is_empty()
    expect visit_in(earliest("FR", 91)) == "nothing"
    expect limits_in(earliest("FR", 91)) == ["schengen 151..151 from 2026-05-01"]
  })
}

test "a visit has 1 to 731 days" {
  after_portugal(_ => {
    expect visit_in(earliest("US", 1)) == "2026-04-01 to 2026-04-01, 1 days"
    expect visit_in(earliest("US", 731)) == "2026-04-01 to 2028-03-31, 731 days"
    unsaid = search("earliest", "US", "2026-04-01", [])
    for reply in [earliest("US", 0), earliest("US", 732), unsaid] {
      expect reply.status() == 400 and reply.text_at("field") == "days"
    }
  })
}

test "a search stops at the end of 2199" {
  after_portugal(_ => {
    reply = longest("FR", from: "2199-10-03")
    expect visit_in(reply) == "2199-10-03 to 2199-12-31, 90 days" and limits_in(reply).is_empty()
    expect earliest("FR", 90, from: "2199-10-03").body == reply.body
    expect earliest("US", 731, from: "2199-10-03").body == `{"found":false,"limited_by":[]}`
  })
}

const june_in_germany = booked("after", ["DE 2026-06-01 2026-06-20"])
const march_in_thailand = booked("before", ["TH 2026-03-25 2026-03-28"])

test "a visit leaves room for a trip that's booked" {
  after_portugal(_ => {
    reply = longest("FR", [june_in_germany])
    expect visit_in(reply) == "2026-04-01 to 2026-04-10, 10 days"
    expect limits_in(reply) == ["schengen 91..91 from 2026-06-20"]
    expect stays_in(reply) == [
      "GB 2026-04-01 2026-04-01",
      "FR 2026-04-01 2026-04-10",
      "GB 2026-04-10 2026-06-01",
      "DE 2026-06-01 2026-06-20",
    ]

    expect longest("FR", [june_in_germany, `"then":"PT"`]).body
      == `{"found":false,"limited_by":[{"name":"schengen","peak":{"min":141,"max":141},"max_days":90,"verdict":"exceeds","first_day_over":"2026-05-01"}]}`

    late = longest("FR", [june_in_germany], from: "2026-05-25")
    expect visit_in(late) == "2026-05-25 to 2026-06-01, 8 days" and limits_in(late).is_empty()
    expect stays_in(late)
      == ["GB 2026-05-25 2026-05-25", "FR 2026-05-25 2026-06-01", "DE 2026-06-01 2026-06-20"]
    expect earliest("FR", 9, [june_in_germany], from: "2026-05-25").body
      == `{"found":false,"limited_by":[]}`
  })
}

test "with a gap, a visit has to fit under the maximum" {
  after_portugal(departure => {
    expect client("owner").delete("/crossings/{departure}").status() == 204
    reply = longest("FR")
    expect visit_in(reply) == "2026-04-01 to 2026-04-28, 28 days"
    expect limits_in(reply) == ["schengen 30..91 from 2026-04-29"]
    expect reply.text_at("limited_by.0.verdict") == "uncertain"
    expect visit_in(earliest("FR", 45)) == "2026-06-10 to 2026-07-24, 45 days"
  })
}

test "nothing is found if she can't wait where she is" {
  after_portugal(_ => {
    expect put_limit("britain", yearly(["GB"], 90, "arrival")).status() == 201
    reply = earliest("FR", 45)
    expect visit_in(reply) == "nothing"
    expect limits_in(reply)
      == ["britain 91..91 from 2026-05-30", "schengen 105..105 from 2026-05-01"]
    expect stays_in(earliest("FR", 45, [march_in_thailand]))
      == ["TH 2026-03-25 2026-06-09", "FR 2026-06-09 2026-07-23"]
  })
}

test "a visit over New Year uses each year's whole days" {
  after_portugal(_ => {
    expect put_limit("thailand", yearly(["TH"], 20, "neither")).status() == 201
    expect visit_in(longest("TH", from: "2026-12-10")) == "2026-12-10 to 2026-12-31, 22 days"
    expect visit_in(longest("TH", from: "2026-12-11")) == "2026-12-11 to 2027-01-21, 42 days"
    expect visit_in(earliest("TH", 30)) == "2026-12-11 to 2027-01-09, 30 days"
  })
}

test "a long visit is found though the shorter ones don't fit" {
  after_portugal(_ => {
    expect put_limit("britain", yearly(["GB"], 90, "arrival")).status() == 201
    expect put_limit("usa", yearly(["US"], 70)).status() == 201
    reply = longest("US", [booked("after", ["DE 2026-08-01 2026-08-10"])])
    expect visit_in(reply) == "2026-04-01 to 2026-06-09, 70 days"
    expect limits_in(reply) == ["usa 71..71 from 2026-06-10"]
  })
}

test "a visit to the country that she's in says when she must leave" {
  after_portugal(_ => {
    expect put_limit("britain", yearly(["GB"], 90, "arrival")).status() == 201
    expect visit_in(longest("GB")) == "2026-04-01 to 2026-05-30, 60 days"
    expect limits_in(longest("GB")) == ["britain 91..91 from 2026-05-30"]
  })
}

type Route = longest | earliest

// Before a booked stay, `earliest` has no room for its visit here, and has to refuse just the same.
fn Route.search(self, country: Str, more: [Text] = [], from: Str = "2026-04-01") -> Reply {
  match self {
    :longest => longest(country, more, from)
    :earliest => earliest(country, 731, more, from)
  }
}

test "in a search, null or an empty list means none" {
  route = each(Route.all)
  after_portugal(_ => {
    plain = route.search("FR").body
    expect route.search("FR", [`"before":null,"after":null,"then":null`]).body == plain
    expect route.search("FR", [`"before":[],"after":[]`]).body == plain
  })
}

// The field that a search for France is refused for, or none if it's answered.
fn Route.refused_field(self, more: [Text], country: Str = "FR", from: Str = "2026-04-01") -> Text? {
  reply = @search(country, more, from)
  if reply.status() == 200 { return none }
  expect reply.status() == 400
  reply.text_at("field")
}

test "a search with a bad field is refused, and the field is named" {
  route = each(Route.all)
  after_portugal(_ => {
    expect route.refused_field([], country: "UK") == "country"
    expect route.refused_field([], from: "2200-01-01") == "from"
    expect route.refused_field([`"stays":[]`]) == "stays"
    expect route.refused_field([booked("after", ["DE 2026-06-02 2026-06-01"])]) == "after[0]"
    expect route.refused_field([booked("before", ["UK 2026-03-25 2026-03-28"])])
      == "before[0].country"
    expect route.refused_field([june_in_germany, `"then":"UK"`]) == "then"
    expect route.refused_field([`"then":"PT"`]) == "then"
    expect route.refused_field([`"then":"PT","after":[]`]) == "then"
    expect route.refused_field([`"then":"PT","after":null`]) == "then"
  })
}

test "each side has at most 100 booked stays, within 730 days of `from`" {
  route = each(Route.all)
  after_portugal(_ => {
    day_trip: Text = "TH 2026-04-01 2026-04-01"
    for field in ["before", "after"] {
      expect route.refused_field([booked(field, List.filled(100, day_trip))]) is none
      expect route.refused_field([booked(field, List.filled(101, day_trip))]) == field
    }

    expect route.refused_field([booked("after", ["DE 2028-03-01 2028-03-31"])]) is none
    expect route.refused_field([booked("after", ["DE 2028-03-01 2028-04-01"])]) == "after"
    expect route.refused_field([march_in_thailand], from: "2028-03-24") is none
    expect route.refused_field([march_in_thailand], from: "2028-03-25") == "before"
  })
}

test "a search is refused if its plan is out of order, too early, or begins nowhere" {
  route = each(Route.all)
  after_portugal(_ => {
    overlapping = booked("before", ["TH 2026-03-25 2026-04-02"])
    expect refusal_in(route.search("FR", [overlapping])) == "400 out_of_order"
    expect refusal_in(route.search("FR", from: "2026-03-09")) == "409 starts_too_early"

    expect post_crossing("-GB:2026-03-25").status() == 201
    expect refusal_in(route.search("FR")) == "409 whereabouts_unknown"
    expect refusal_in(route.search("FR", from: "2026-03-24")) == "409 starts_too_early"
    expect refusal_in(route.search("FR", [june_in_germany], from: "2026-06-02"))
      == "400 out_of_order"
    expect route.refused_field([`"then":"PT"`]) == "then"
    expect visit_in(longest("FR", [march_in_thailand])) == "2026-04-01 to 2026-04-27, 27 days"
  })
}

fn unknown_name_in(reply: Reply) -> Text {
  expect refusal_in(reply) == "400 unknown_name"
  reply.text_at("field")
}

test "a misspelled query is refused, and isn't answered with another report" {
  with_server(() => {
    post_all("+TH:2022-01-01 -TH:2025-09-01 +GB:2025-09-01 -GB:2026-03-20 +TH:2026-03-20")

    (owner, accountant) = (client("owner"), client("accountant"))
    expect totals_in(owner.get("/years/2025?starts=04-06")).starts_with("GB 201,")
    expect totals_in(owner.get("/years/2025?st%61rts=04-06&")).starts_with("GB 201,")
    expect totals_in(owner.get("/years/2025?")).starts_with("GB 122,")
    for path in ["/years/2025?start=04-06", "/years/2025?start"] {
      expect unknown_name_in(owner.get(path)) == "start"
      expect unknown_name_in(accountant.get(path)) == "start"
    }

    expect unknown_name_in(owner.get("/totals?date=2026-03-19")) == "date"
    expect accountant.get("/totals?date=2026-03-19").status() == 403
    expect unknown_name_in(owner.get("/stays?country=GB")) == "country"

    departure = crossing_json("-TH:2026-04-01")
    expect unknown_name_in(owner.post("/crossings?date_went_back=true", departure))
      == "date_went_back"
    expect crossing_count() == 5
    expect anonymous().get("/healthz?x=1").status() == 200
  })
}

fn names_taken_by(method: Str, path: Str) -> List<Text> {
  if method != "GET" { return [] }
  if path == "/crossings" { return ["from", "limit"] }
  if path == "/totals" { return ["on"] }
  if path.starts_with("/years/") { ["starts"] } else { [] }
}

fn all_that_is_stored() -> List<Text> {
  ["/crossings", "/limits"].map(path => client("owner").get(path).body)
}

test "every route refuses each query name that it doesn't take, once it has admitted the caller" {
  name = each("from", "limit", "on", "starts", "Starts", "year", "id", "name", "two words", "é")
  value = each("", "=", "=1")
  with_server(() => {
    expect put_limit("britain", LimitBody { ..britain, max_days: 45 }).status() == 201
    id = post_crossing("+EE:2027-01-01").text_at("id")
    stored = all_that_is_stored()
    for (method, path, body, listed_roles) in every_route(id) {
      if names_taken_by(method, path).has(name) { continue }
      target = "{path}{if path.contains("?") { "&" } else { "?" }}{name.percent_encode()}{value}"
      roles = if path.starts_with("/years/") {
        "owner adviser accountant"
      } else {
        listed_roles[..]
      }

      expect anonymous().call(method, target, body).status() == 401
      for caller in ["guest", "accountant", "adviser", "owner"] {
        reply = client(caller).call(method, target, body)
        expect if roles.contains(caller) {
          unknown_name_in(reply) == name
        } else {
          reply.status() == 403
        }
      }
    }

    expect all_that_is_stored() == stored
  })
}
