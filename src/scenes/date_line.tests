// Journeys on which the date goes back, or jumps ahead.
import server/scenarios
import /src/main { restart_after_power_loss, with_record, with_server }
import ./replies { count_at, later_gaps, limits_in, outcome_in, refusal_in, totals_in, visit_in }
import ./requests {
  LimitBody, booked, check_trip, client, longest, post_all, put_limit, rolling, totals_on,
  year_2026, yearly,
}

with scenarios

// She flies from Tokyo to Vancouver, and changes planes in Los Angeles.
const leaving_tokyo = "-JP:2026-03-02@00:30+09:00"
const marked_landing = "+US<2026-03-01@17:30-08:00"
const on_to_vancouver = "-US:2026-03-01@20:30-08:00 +CA:2026-03-01@23:20-08:00"
const canada = yearly(["CA"], 182)

// She has lived in Poland, and leaves at 23:30 for Lithuania, where it's an hour later.
const leaving_poland = "+PL:2025-06-01 -PL:2026-02-01@23:30+01:00"

// She has lived in the US, and leaves at 22:30 on March 1 for Australia.
const leaving_america = "+US:2025-01-01 -US:2026-03-01@22:30-08:00"

// A limit on Poland and Lithuania for each way to count partial days, and named for it.
fn poland_and_lithuania() -> List<(Text, LimitBody)> {
  ways = ["both", "arrival", "departure", "neither"]
  ways.map(partial_days => ("{partial_days}", yearly(["PL", "LT"], 90, partial_days)))
}

// This allows 59 whole days a year, which is one fewer than there are by March 1.
fn whole_days_in(take countries: List<Text>) -> (Text, LimitBody) {
  ("neither", yearly(countries, 59, "neither"))
}

fn expect_in_canada() {
  expect later_gaps().is_empty()
  expect client("owner").get("/stays").json_at("stays")
    == `[{"country":"JP","from":"2025-06-01","to":"2026-03-02"},{"country":"US","from":"2026-03-01","to":"2026-03-01"},{"country":"CA","from":"2026-03-01","to":null}]`
  expect totals_in(year_2026()) == "CA 306, JP 61, US 1, other 0, canada 306"
  expect outcome_in(check_trip(["CA 2026-08-01 2026-10-31"])) == "exceeds 245 from 2026-08-30"
  expect longest("CA", from: "2026-08-01").text_at("departure") == "2026-08-29"
}

// The kind and country of each crossing that's listed with a mark.
fn listed_marks() -> List<Text> {
  reply = client("owner").get("/crossings")
  paths = List.filled_by(reply.int_at("crossings.size"), i => "crossings.{i}")
  paths
    .filter(path => reply.json_at("{path}.date_went_back") == "true")
    .map(path => "{reply.text_at("{path}.kind")} {reply.text_at("{path}.country")}")
}

// Each limit's count on March 1, and its verdict.
fn totals_on_march_1() -> List<Text> {
  reply = totals_on("2026-03-01")
  List.filled_by(reply.int_at("limits.size"), i => {
    "{count_at(reply, "limits.{i}.days")} {reply.text_at("limits.{i}.verdict")}"
  })
}

fn without_times(crossings: Str) -> Text {
  crossings.words().map(crossing => crossing.cut('@').0).join(" ")
}

test "a date that went back is stored with its crossing, and joins up the flight" {
  with_server(() => {
    owner = client("owner")
    post_all("+JP:2027-01-01 -JP:2027-01-10 +US<2027-01-09")
    restart_after_power_loss()

    expect owner.get("/stays").json_at("stays")
      == `[{"country":"JP","from":"2027-01-01","to":"2027-01-10"},{"country":"US","from":"2027-01-09","to":null}]`
  })
}

test "a timed crossing whose date went back is put in order with the next date's" {
  with_record([], "+JP:2025-06-01 {leaving_tokyo} {marked_landing}", () => {
    expect later_gaps().is_empty()
    expect client("owner").get("/stays").json_at("stays")
      == `[{"country":"JP","from":"2025-06-01","to":"2026-03-02"},{"country":"US","from":"2026-03-01","to":null}]`
  })
}

test "a timed connection over the date line needs no marks, and is listed as it was posted" {
  has_mark = each(true, false)
  landing = if has_mark { marked_landing } else { "+US:2026-03-01@17:30-08:00" }
  record = "+JP:2025-06-01 {leaving_tokyo} {landing} {on_to_vancouver}"
  with_record([("canada", canada)], record, () => {
    for _ in 0..2 {
      expect_in_canada()
      expect listed_marks().join(", ") == if has_mark { "arrival US" } else { "" }
      restart_after_power_loss()
    }
  })
}

test "one mark is enough for a timed connection, even if the flight's departure was forgotten" {
  with_record([("canada", canada)], "+JP:2025-06-01 {marked_landing} {on_to_vancouver}", () => {
    expect later_gaps()
      == [`{"from":"2025-06-01","to":"2026-03-02","missing":[{"kind":"departure","country":"JP"}]}`]

    expect count_at(year_2026(), "limits.0.days") == "306..365"
    expect outcome_in(check_trip(["CA 2026-08-01 2026-10-31"])).starts_with("exceeds 245..304")
  })
}

test "if a connection's date lacks a time, each of its crossings needs its own mark" {
  marks_all = each(true, false)
  mark = if marks_all { "<" } else { ":" }
  with_record([], "+JP:2025-06-01 {leaving_tokyo} {marked_landing}", () => {
    post_all("-US{mark}2026-03-01 +CA{mark}2026-03-01@23:20-08:00")
    stays = client("owner").get("/stays")
    latest = "stays.{stays.int_at("stays.size") - 1}"
    expect stays.text_at("{latest}.country") == if marks_all { "CA" } else { "US" }
    expect stays.json_at("{latest}.to") == "null"
  })
}

test "a date's crossings from before it went back stay where they are" {
  record = """
    +KR:2025-06-01
    -KR:2026-03-01@09:00+09:00 +JP:2026-03-01@11:20+09:00
    {leaving_tokyo} {marked_landing} {on_to_vancouver}
    """

  with_record([("canada", canada)], record, () => {
    expect later_gaps().is_empty()
    expect totals_in(year_2026()) == "CA 306, JP 2, KR 60, US 1, other 0, canada 306"
  })
}

test "driving west into the date before needs no mark" {
  record = "+LT:2025-06-01 -LT:2026-02-02@00:30+02:00 +PL:2026-02-01@23:30+01:00"
  with_record(poland_and_lithuania(), record, () => {
    expect later_gaps().is_empty()
    expect totals_in(year_2026())
      == "LT 33, PL 334, other 0, arrival 365, both 365, departure 365, neither 365"
  })
}

test "driving east into the next date loses no day in a group that has both countries" {
  with_record(poland_and_lithuania(), "{leaving_poland} +LT:2026-02-02@00:30+02:00", () => {
    expect totals_in(year_2026())
      == "LT 333, PL 32, other 0, arrival 365, both 365, departure 365, neither 365"
    expect later_gaps().is_empty()
    expect client("owner").get("/stays").json_at("stays")
      == `[{"country":"PL","from":"2025-06-01","to":"2026-02-01"},{"country":"LT","from":"2026-02-02","to":null}]`

    for name in ["both", "departure", "neither"] {
      expect client("adviser").delete("/limits/{name}").status() == 204
    }

    expect outcome_in(check_trip(["LT 2026-03-01 2026-04-02"])) == "exceeds 91 from 2026-04-01"
    expect longest("LT", from: "2026-03-01").text_at("departure") == "2026-04-01"
  })
}

test "driving east into the next date makes travel days for a limit on just one of the countries" {
  with_record(poland_and_lithuania(), "{leaving_poland} +LT:2026-02-02@00:30+02:00", () => {
    _ = put_limit("arrival", yearly(["PL"], 90, "arrival"))
    _ = put_limit("departure", yearly(["LT"], 90, "departure"))
    expect totals_in(year_2026()).contains("arrival 31, both 365, departure 332")
  })
}

test "a drive into the next date that takes any time is a night in no country" {
  arriving_at = each("06:30+02:00", "00:31+02:00")
  with_record(poland_and_lithuania(), "{leaving_poland} +LT:2026-02-02@{arriving_at}", () => {
    expect totals_in(year_2026()).ends_with("arrival 364, both 365, departure 364, neither 363")
  })
}

test "a timed flight of up to 24 hours joins up, though it lands two dates later" {
  landing = each("+AU:2026-03-03@08:30+11:00", "+AU:2026-03-03@17:30+11:00")
  with_record([("france", rolling(["FR"], 90, 180))], "{leaving_america} {landing}", () => {
    expect later_gaps().is_empty()
    expect totals_in(year_2026()) == "AU 304, US 60, other 0, france 0"
    expect visit_in(longest("FR")) == "2026-04-01 to 2026-06-29, 90 days"
  })
}

test "a flight that lands two dates later is a gap if it takes over 24 hours, or lacks a time" {
  landing = each("+AU:2026-03-03@17:31+11:00", "+AU:2026-03-03")

  with_record([("france", rolling(["FR"], 90, 180))], "{leaving_america} {landing}", () => {
    expect later_gaps().size == 1
    expect later_gaps()[0].starts_with(`{"from":"2026-03-01","to":"2026-03-03",`)
    expect longest("FR").int_at("days") == 85
  })
}

test "a day trip into the date before isn't a whole day at home" {
  day_trip = """
    -WS:2026-02-02@08:00+13:00 +AS<2026-02-01@08:35-11:00
    -AS<2026-02-01@16:00-11:00 +WS:2026-02-02@16:35+13:00
    """
  posted = each(day_trip, without_times(day_trip))
  with_record([whole_days_in(["WS"])], "+WS:2025-06-01 {posted}", () => {
    for partial_days in ["arrival", "both", "departure"] {
      expect put_limit(partial_days, yearly(["WS"], 59, partial_days)).status() == 201
    }

    expect put_limit("samoas", yearly(["WS", "AS"], 59, "neither")).status() == 201
    expect totals_on_march_1()
      == ["60 exceeds", "60 exceeds", "60 exceeds", "59 fits", "60 exceeds"]
  })
}

test "a day trip into the date after isn't a whole day at home" {
  day_trip = """
    -AS:2026-02-01@08:00-11:00 +WS:2026-02-02@08:35+13:00
    -WS:2026-02-02@16:00+13:00 +AS<2026-02-01@16:35-11:00
    """
  posted = each(day_trip, without_times(day_trip))
  with_record([whole_days_in(["AS"])], "+AS:2025-06-01 {posted}", () => {
    expect totals_on_march_1() == ["59 fits"]
  })
}

test "a date that she leaves, and lives again in two of the group's countries, is whole" {
  back_a_date = """
    +WS:2025-06-01
    -WS:2026-02-02@00:30+13:00 +AS:2026-02-01@01:00-11:00
    -AS:2026-02-01@02:00-11:00 +CK:2026-02-01@05:00-10:00
    -CK:2026-02-02@10:00-10:00
    """
  direct = "+PF:2026-02-02@13:00-10:00"
  with_stop = "+AS:2026-02-02@11:00-11:00 -AS:2026-02-02@12:00-11:00 +PF:2026-02-02@17:00-10:00"

  // A stop outside the group still spoils it.
  (onward, total) = each((direct, "60 exceeds"), (with_stop, "59 fits"))
  with_record([whole_days_in(["WS", "CK", "PF"])], "{back_a_date} {onward}", () => {
    expect later_gaps().is_empty()
    expect totals_on_march_1() == [total]
  })
}

test "a planned day trip over the date line isn't a whole day, even if she has already set out" {
  with_record([whole_days_in(["WS"])], "+WS:2025-06-01", () => {
    rest: List<Text> = ["AS 2026-02-01 2026-02-01", "WS 2026-02-02 2026-03-02"]
    whole = check_trip(["WS 2026-01-20 2026-02-02"] + rest)
    expect whole.json_at("fits") == "true" and outcome_in(whole) == "fits 59"

    post_all("-WS:2026-02-02 +AS<2026-02-01")

    expect outcome_in(check_trip(rest)) == "fits 59"
  })
}

test "a search leaves out the date of a booked day trip over the date line" {
  with_record([whole_days_in(["WS"])], "+WS:2025-06-01", () => {
    day_trip: List<Text> = [
      "WS 2026-01-20 2026-02-02",
      "AS 2026-02-01 2026-02-01",
      "WS 2026-02-02 2026-02-10",
    ]

    reply = longest("WS", [booked("before", day_trip)], from: "2026-02-10")
    expect reply.text_at("departure") == "2026-03-02"
  })
}

test "a search follows a flight that goes back a date, if `before` ends where she lands" {
  with_record([("jp", yearly(["JP"], 61)), ("us", yearly(["US"], 30))], "+JP:2025-06-01", () => {
    in_japan = booked("before", ["JP 2026-02-20 2026-03-02"])
    expect refusal_in(longest("US", [in_japan], from: "2026-03-01")) == "400 out_of_order"

    landed = booked("before", ["JP 2026-02-20 2026-03-02", "US 2026-03-01 2026-03-01"])
    reply = longest("US", [landed], from: "2026-03-01")
    expect visit_in(reply) == "2026-03-01 to 2026-03-30, 30 days"
    expect limits_in(reply) == ["us 31..31 from 2026-03-31"]

    expect put_limit("jp", yearly(["JP"], 60)).status() == 200
    tighter = longest("US", [landed], from: "2026-03-01")
    expect visit_in(tighter) == "nothing"
    expect limits_in(tighter) == ["jp 61..61 from 2026-03-02", "us 31..31 from 2026-03-31"]
  })
}
