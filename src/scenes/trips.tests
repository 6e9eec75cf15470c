// Testing a planned trip, and searching for its dates.
import server/scenarios { Reply }
import /src/main { after_winter, with_record }
import ./replies { bad_field_in, limits_in, outcome_in, refusal_in, stays_in, visit_in }
import ./requests {
  booked, check_trip, client, earliest, longest, post_crossing, put_limit, schengen, search, yearly,
}

with scenarios

// Starts with 60 of Schengen's 90 days used, and her back in Britain since 2026-03-10. The scene is
// given the id of her departure from Portugal.
fn after_portugal(scene: fn(Str)) {
  record = "+GB:2025-01-01 -GB:2026-01-10 +PT:2026-01-10 +GB:2026-03-10"
  with_record([("schengen", schengen)], record, () => {
    scene(post_crossing("-PT:2026-03-10").text_at("id"))
  })
}

const june_in_germany = booked("after", ["DE 2026-06-01 2026-06-20"])
const march_in_thailand = booked("before", ["TH 2026-03-25 2026-03-28"])

type Route = longest | earliest

// Before a booked stay, `earliest` has no room for its visit here, and has to refuse just the same.
fn Route.search(self, country: Str, more: [Text] = [], from: Str = "2026-04-01") -> Reply {
  match self {
    :longest => longest(country, more, from)
    :earliest => earliest(country, 731, more, from)
  }
}

// The field that a search for France is refused for, or none if it's answered.
fn Route.refused_field(self, more: [Text], country: Str = "FR", from: Str = "2026-04-01") -> Text? {
  reply = @search(country, more, from)
  if reply.status() == 200 { none } else { bad_field_in(reply) }
}

test "a planned trip is tested against every limit" {
  after_winter(() => {
    expect check_trip(["FR 2027-03-10 2027-04-06"]).json_at("fits") == "true"

    reply = check_trip(["FR 2027-03-10 2027-04-07"])
    expect reply.json_at("fits") == "false" and reply.text_at("limits.0.verdict") == "fits"
    expect reply.json_at("limits.1")
      == `{"name":"schengen","peak":{"min":91,"max":91},"max_days":90,"verdict":"exceeds","first_day_over":"2027-04-07"}`

    expect check_trip(["FR 2027-03-10 2027-03-09"]).status() == 400
    expect check_trip(["FR 2027-01-30 2027-03-09"]).text_at("error") == "starts_too_early"
  })
}

test "with no limits, any plan fits that has a stay and is in order" {
  with_record([], "+GB:2025-06-01", () => {
    expect refusal_in(check_trip([])) == "400 empty_trip"
    expect refusal_in(check_trip(["FR 2026-03-01 2026-03-10", "DE 2026-03-08 2026-03-12"]))
      == "400 out_of_order"
    expect check_trip(["FR 2026-03-01 2026-03-10", "DE 2026-03-09 2026-03-12"]).body
      == `{"fits":true,"limits":[]}`
    expect visit_in(longest("FR", from: "2026-03-01")) == "2026-03-01 to 2028-02-29, 731 days"
  })
}

test "a limit may allow no days, and list a country twice" {
  with_record([("france", yearly(["FR", "FR"], 0, "arrival"))], "+GB:2025-06-01", () => {
    expect client("owner").get("/limits").json_at("limits.0.countries") == `["FR","FR"]`
    expect outcome_in(check_trip(["FR 2026-03-01 2026-03-01"])) == "fits 0"
    expect outcome_in(check_trip(["FR 2026-03-01 2026-03-02"])) == "exceeds 1 from 2026-03-01"
    expect longest("FR", from: "2026-03-01").int_at("days") == 1
  })
}

test "the longest visit is found, and arriving a day later can make it far longer" {
  after_portugal(_ => {
    reply = longest("FR")
    expect reply.status() == 200
    expect reply.body
      == `{"found":true,"arrival":"2026-04-01","departure":"2026-04-30","days":30,"stays":[{"country":"GB","arrival":"2026-04-01","departure":"2026-04-01"},{"country":"FR","arrival":"2026-04-01","departure":"2026-04-30"}],"limited_by":[{"name":"schengen","peak":{"min":91,"max":91},"max_days":90,"verdict":"exceeds","first_day_over":"2026-05-01"}]}`

    expect visit_in(longest("FR", from: "2026-06-08")) == "2026-06-08 to 2026-07-07, 30 days"
    expect visit_in(longest("FR", from: "2026-06-09")) == "2026-06-09 to 2026-09-06, 90 days"
    expect visit_in(longest("US")) == "2026-04-01 to 2028-03-31, 731 days"
    expect limits_in(longest("US")).is_empty()
  })
}

test "the first arrival is found for a visit of a given length" {
  after_portugal(_ => {
    reply = earliest("FR", 45)
    expect visit_in(reply) == "2026-06-09 to 2026-07-23, 45 days"
    expect stays_in(reply) == ["GB 2026-04-01 2026-06-09", "FR 2026-06-09 2026-07-23"]
    expect limits_in(reply) == ["schengen 91..91 from 2026-07-08"]

    expect visit_in(earliest("FR", 30)) == "2026-04-01 to 2026-04-30, 30 days"
    expect limits_in(earliest("FR", 30)).is_empty()
    expect visit_in(earliest("FR", 91)) == "nothing"
    expect limits_in(earliest("FR", 91)) == ["schengen 151..151 from 2026-05-01"]
  })
}

test "a search stops at the end of 2199" {
  after_portugal(_ => {
    reply = longest("FR", from: "2199-10-03")
    expect visit_in(reply) == "2199-10-03 to 2199-12-31, 90 days" and limits_in(reply).is_empty()
    expect earliest("FR", 90, from: "2199-10-03").body == reply.body
    expect earliest("US", 731, from: "2199-10-03").body == `{"found":false,"limited_by":[]}`
  })
}

test "a visit leaves room for a trip that's booked" {
  after_portugal(_ => {
    reply = longest("FR", [june_in_germany])
    expect visit_in(reply) == "2026-04-01 to 2026-04-10, 10 days"
    expect limits_in(reply) == ["schengen 91..91 from 2026-06-20"]
    expect stays_in(reply) == [
      "GB 2026-04-01 2026-04-01",
      "FR 2026-04-01 2026-04-10",
      "GB 2026-04-10 2026-06-01",
      "DE 2026-06-01 2026-06-20",
    ]

    expect longest("FR", [june_in_germany, `"then":"PT"`]).body
      == `{"found":false,"limited_by":[{"name":"schengen","peak":{"min":141,"max":141},"max_days":90,"verdict":"exceeds","first_day_over":"2026-05-01"}]}`

    late = longest("FR", [june_in_germany], from: "2026-05-25")
    expect visit_in(late) == "2026-05-25 to 2026-06-01, 8 days" and limits_in(late).is_empty()
    expect stays_in(late)
      == ["GB 2026-05-25 2026-05-25", "FR 2026-05-25 2026-06-01", "DE 2026-06-01 2026-06-20"]
    expect earliest("FR", 9, [june_in_germany], from: "2026-05-25").body
      == `{"found":false,"limited_by":[]}`
  })
}

test "with a gap, a visit has to fit under the maximum" {
  after_portugal(departure => {
    expect client("owner").delete("/crossings/{departure}").status() == 204
    reply = longest("FR")
    expect visit_in(reply) == "2026-04-01 to 2026-04-28, 28 days"
    expect limits_in(reply) == ["schengen 30..91 from 2026-04-29"]
    expect reply.text_at("limited_by.0.verdict") == "uncertain"
    expect visit_in(earliest("FR", 45)) == "2026-06-10 to 2026-07-24, 45 days"
  })
}

test "nothing is found if she can't wait where she is" {
  after_portugal(_ => {
    expect put_limit("britain", yearly(["GB"], 90, "arrival")).status() == 201
    reply = earliest("FR", 45)
    expect visit_in(reply) == "nothing"
    expect limits_in(reply)
      == ["britain 91..91 from 2026-05-30", "schengen 105..105 from 2026-05-01"]
    expect stays_in(earliest("FR", 45, [march_in_thailand]))
      == ["TH 2026-03-25 2026-06-09", "FR 2026-06-09 2026-07-23"]
  })
}

test "a visit over New Year uses each year's whole days" {
  after_portugal(_ => {
    expect put_limit("thailand", yearly(["TH"], 20, "neither")).status() == 201
    expect visit_in(longest("TH", from: "2026-12-10")) == "2026-12-10 to 2026-12-31, 22 days"
    expect visit_in(longest("TH", from: "2026-12-11")) == "2026-12-11 to 2027-01-21, 42 days"
    expect visit_in(earliest("TH", 30)) == "2026-12-11 to 2027-01-09, 30 days"
  })
}

test "a long visit is found though the shorter ones don't fit" {
  after_portugal(_ => {
    expect put_limit("britain", yearly(["GB"], 90, "arrival")).status() == 201
    expect put_limit("usa", yearly(["US"], 70)).status() == 201
    reply = longest("US", [booked("after", ["DE 2026-08-01 2026-08-10"])])
    expect visit_in(reply) == "2026-04-01 to 2026-06-09, 70 days"
    expect limits_in(reply) == ["usa 71..71 from 2026-06-10"]
  })
}

test "a visit to the country that she's in says when she must leave" {
  after_portugal(_ => {
    expect put_limit("britain", yearly(["GB"], 90, "arrival")).status() == 201
    expect visit_in(longest("GB")) == "2026-04-01 to 2026-05-30, 60 days"
    expect limits_in(longest("GB")) == ["britain 91..91 from 2026-05-30"]
  })
}

test "a visit has 1 to 731 days" {
  after_portugal(_ => {
    expect visit_in(earliest("US", 1)) == "2026-04-01 to 2026-04-01, 1 days"
    expect visit_in(earliest("US", 731)) == "2026-04-01 to 2028-03-31, 731 days"
    unsaid = search("earliest", "US", "2026-04-01", [])
    for reply in [earliest("US", 0), earliest("US", 732), unsaid] {
      expect bad_field_in(reply) == "days"
    }
  })
}

test "in a search, null or an empty list means none" {
  route = each(Route.all)
  after_portugal(_ => {
    plain = route.search("FR").body
    expect route.search("FR", [`"before":null,"after":null,"then":null`]).body == plain
    expect route.search("FR", [`"before":[],"after":[]`]).body == plain
  })
}

test "a search with a bad field is refused, and the field is named" {
  route = each(Route.all)
  after_portugal(_ => {
    expect route.refused_field([], country: "UK") == "country"
    expect route.refused_field([], from: "2200-01-01") == "from"
    expect route.refused_field([`"stays":[]`]) == "stays"
    expect route.refused_field([booked("after", ["DE 2026-06-02 2026-06-01"])]) == "after[0]"
    expect route.refused_field([booked("before", ["UK 2026-03-25 2026-03-28"])])
      == "before[0].country"
    expect route.refused_field([june_in_germany, `"then":"UK"`]) == "then"
    expect route.refused_field([`"then":"PT"`]) == "then"
    expect route.refused_field([`"then":"PT","after":[]`]) == "then"
    expect route.refused_field([`"then":"PT","after":null`]) == "then"
  })
}

test "each side has at most 100 booked stays, within 730 days of `from`" {
  route = each(Route.all)
  after_portugal(_ => {
    day_trip: Text = "TH 2026-04-01 2026-04-01"
    for field in ["before", "after"] {
      expect route.refused_field([booked(field, List.filled(100, day_trip))]) is none
      expect route.refused_field([booked(field, List.filled(101, day_trip))]) == field
    }

    expect route.refused_field([booked("after", ["DE 2028-03-01 2028-03-31"])]) is none
    expect route.refused_field([booked("after", ["DE 2028-03-01 2028-04-01"])]) == "after"
    expect route.refused_field([march_in_thailand], from: "2028-03-24") is none
    expect route.refused_field([march_in_thailand], from: "2028-03-25") == "before"
  })
}

test "a search is refused if its plan is out of order, too early, or begins nowhere" {
  route = each(Route.all)
  after_portugal(_ => {
    overlapping = booked("before", ["TH 2026-03-25 2026-04-02"])
    expect refusal_in(route.search("FR", [overlapping])) == "400 out_of_order"
    expect refusal_in(route.search("FR", from: "2026-03-09")) == "409 starts_too_early"

    expect post_crossing("-GB:2026-03-25").status() == 201
    expect refusal_in(route.search("FR")) == "409 whereabouts_unknown"
    expect refusal_in(route.search("FR", from: "2026-03-24")) == "409 starts_too_early"
    expect refusal_in(route.search("FR", [june_in_germany], from: "2026-06-02"))
      == "400 out_of_order"
    expect route.refused_field([`"then":"PT"`]) == "then"
    expect visit_in(longest("FR", [march_in_thailand])) == "2026-04-01 to 2026-04-27, 27 days"
  })
}
