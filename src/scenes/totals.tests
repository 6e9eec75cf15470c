// The totals on a date, for a calendar year and for a tax year.
import server/scenarios { Reply, day, move_clock, wait }
import /src/calendar { YearStart }
import /src/main { after_winter, with_record, with_server }
import ./replies { bad_field_in, count_at, totals_in }
import ./requests {
  LimitBody, britain, client, post_all, post_crossing, put_limit, schengen, totals_on, yearly,
}

with scenarios

// It's 2026-06-01, and she has made five moves. The scene is given the id of her departure from
// Britain on 2024-04-20.
fn after_five_moves(scene: fn(Str)) {
  with_server(() => {
    move_clock(-273 * day)
    expect client("owner").get("/totals").text_at("on") == "2026-06-01"
    expect put_limit("britain", LimitBody { ..britain, max_days: 182 }).status() == 201
    expect put_limit("schengen", schengen).status() == 201
    post_all("""
      +TH:2022-01-01
      -TH:2024-03-20 +GB:2024-03-20
      +PT:2024-04-20
      -PT:2024-06-15 +AU:2024-06-15
      -AU:2025-03-30 +GB:2025-03-30
      -GB:2025-04-10 +TH:2025-04-10
      """)

    scene(post_crossing("-GB:2024-04-20").text_at("id"))
  })
}

fn tax_year(year: Int, starts: Str, caller: Str = "owner") -> Reply {
  client(caller).get("/years/{year}?starts={starts}")
}

test "a day leaves a rolling window after exactly its length" {
  after_winter(() => {
    expect client("adviser").get("/totals").json_at("limits.1")
      == `{"name":"schengen","from":"2026-09-03","days":{"min":62,"max":62},"max_days":90,"verdict":"fits"}`

    expect totals_on("2027-05-29").text_at("error") == "future_date"
    move_clock(100 * day)
    expect totals_on("2027-05-29").int_at("limits.1.days.max") == 62
    expect totals_on("2027-05-30").int_at("limits.1.days.max") == 61
  })
}

test "a yearly limit starts again on January 1, and may be used to its last day" {
  after_winter(() => {
    expect totals_on("2026-12-31").int_at("limits.0.days.max") == 334
    expect totals_on("2027-01-01").int_at("limits.0.days.max") == 0
    expect totals_on("2027-02-14").text_at("limits.0.verdict") == "fits"
    expect totals_on("2027-02-15").text_at("limits.0.verdict") == "exceeds"
    expect totals_on("2025-12-10").json_at("limits.0.days") == `{"min":10,"max":344}`
    expect totals_on("2025-12-10").text_at("limits.0.verdict") == "uncertain"
  })
}

test "today is her local date if a crossing shows that it's ahead of UTC" {
  with_server(() => {
    wait(2h)
    expect client("owner").get("/totals").text_at("on") == "2027-03-01"
    post_all("+NZ:2027-03-02")
    expect client("owner").get("/totals").text_at("on") == "2027-03-02"
  })
}

test "a year is totaled by country and by limit, up to today" {
  after_winter(() => {
    reply = client("accountant").get("/years/2027")
    expect reply.json_at("countries.0") == `{"country":"DE","days":{"min":10,"max":10}}`
    expect reply.json_at("countries.1") == `{"country":"FR","days":{"min":22,"max":22}}`
    expect reply.json_at("countries.2") == `{"country":"GB","days":{"min":30,"max":30}}`
    expect reply.json_at("limits.1") == `{"name":"schengen","days":{"min":31,"max":31}}`
    expect not reply.body.contains("2027-")

    earlier = client("accountant").get("/years/2025")
    expect earlier.json_at("countries") == `[{"country":"GB","days":{"min":31,"max":365}}]`
    expect client("accountant").get("/years/2024").json_at("limits.1.days") == `{"min":0,"max":366}`
    expect client("accountant").get("/years/2028").status() == 404
  })
}

test "a year has totals from its first day, even if that has only begun where she is" {
  with_server(() => {
    move_clock(305 * day + 2h)  // It's 11:00 UTC on December 31.
    expect client("accountant").get("/years/2028").status() == 404
    post_all("+NZ:2028-01-01")
    expect client("accountant").get("/years/2028").json_at("countries")
      == `[{"country":"NZ","days":{"min":1,"max":1}}]`
  })
}

test "a year that's all gap shows that she may have spent it anywhere" {
  with_server(() => {
    accountant = client("accountant")
    post_all("+GB:2024-06-01 +TH:2026-03-01")
    expect accountant.get("/years/2025").body
      == `{"year":2025,"countries":[],"any_other_country":{"min":0,"max":365},"limits":[]}`

    later = accountant.get("/years/2026")
    expect later.json_at("countries") == `[{"country":"TH","days":{"min":306,"max":365}}]`
    expect later.json_at("any_other_country") == `{"min":0,"max":61}`

    post_all("-GB:2026-03-01")
    expect accountant.get("/years/2025").json_at("countries")
      == `[{"country":"GB","days":{"min":365,"max":365}}]`
    for year in [2025, 2026] {
      expect accountant.get("/years/{year}").json_at("any_other_country") == `{"min":0,"max":0}`
    }
  })
}

test "this year's total for any other country stops at today" {
  with_server(() => {
    expect client("accountant").get("/years/2027").json_at("any_other_country")
      == `{"min":0,"max":60}`
  })
}

test "only the years 1900 to 2199 have totals" {
  with_record([], "+EE:1900-01-01", () => {
    expect totals_in(client("owner").get("/years/1900")) == "EE 365, other 0..2"
    for year in [1899, 2200] { expect client("owner").get("/years/{year}").status() == 404 }
  })
}

test "a British or an Australian tax year is totaled, and says when it starts" {
  after_five_moves(_ => {
    expect tax_year(2024, "04-06").body
      == `{"year":2024,"starts":"04-06","countries":[{"country":"AU","days":{"min":289,"max":289}},{"country":"GB","days":{"min":22,"max":22}},{"country":"PT","days":{"min":57,"max":57}}],"any_other_country":{"min":0,"max":0},"limits":[{"name":"britain","days":{"min":21,"max":21}},{"name":"schengen","days":{"min":57,"max":57}}]}`

    expect totals_in(tax_year(2023, "04-06")) == "GB 17, TH 350, other 0, britain 17, schengen 0"
    expect totals_in(tax_year(2024, "07-01"))
      == "AU 273, GB 12, TH 82, other 0, britain 11, schengen 0"
  })
}

test "a tax year may end on a leap day" {
  after_five_moves(_ => {
    expect totals_in(tax_year(2023, "03-01")) == "TH 366, other 0, britain 0, schengen 0"
  })
}

test "a move on a tax year's first day counts in that year alone" {
  after_five_moves(_ => {
    expect totals_in(tax_year(2023, "04-20")) == "GB 31, TH 336, other 0, britain 31, schengen 0"
    expect totals_in(tax_year(2024, "04-20"))
      == "AU 289, GB 13, PT 57, TH 10, other 0, britain 11, schengen 57"
  })
}

test "being in a country when a tax year turns isn't an arrival or a departure" {
  after_five_moves(_ => {
    for partial_days in ["both", "arrival", "departure", "neither"] {
      _ = put_limit("thailand", yearly(["TH"], 182, partial_days))
      expect count_at(tax_year(2022, "04-06"), "limits.2.days") == "365"
    }
  })
}

test "a tax year is counted up to today, once it has begun" {
  after_five_moves(_ => {
    expect totals_in(tax_year(2025, "07-01")) == "TH 336, other 0, britain 0, schengen 0"
    expect totals_in(tax_year(2026, "06-01")) == "TH 1, other 0, britain 0, schengen 0"
    expect tax_year(2026, "06-02").status() == 404
    expect tax_year(2199, "12-31").status() == 404
  })
}

test "a year from January 1 is the calendar year, and shows its start only if that was given" {
  after_five_moves(_ => {
    january = tax_year(2024, "01-01")
    expect totals_in(january) == "AU 200, GB 32, PT 57, TH 80, other 0, britain 31, schengen 57"
    expect january.text_at("starts") == "01-01"

    plain = client("owner").get("/years/2024")
    expect plain.body == january.body.replace(`"starts":"01-01",`, "")
    expect tax_year(2024, "").body == plain.body
  })
}

test "a start that isn't a day of every year, as MM-DD, is refused" {
  with_server(() => {
    for starts in ["02-29", "04-31", "13-01", "00-10", "4-6", "2024-04-06", "%20", "04-06%20"] {
      for caller in ["owner", "accountant"] {
        reply = tax_year(2024, starts, caller)
        expect bad_field_in(reply) == "starts"
      }
    }
  })
}

test "a gap over a tax year's end adds to the maximum of both years" {
  after_five_moves(departure => {
    expect client("owner").delete("/crossings/{departure}").status() == 204
    expect totals_in(tax_year(2023, "04-06"))
      == "GB 1..18, TH 350..366, other 0..18, britain 0..18, schengen 0..18"
    expect totals_in(tax_year(2024, "04-06"))
      == "AU 289..305, GB 7..23, PT 57..71, other 0..16, britain 7..22, schengen 57..71"
  })
}

test "whatever day years start on, they share out her days, and bound them despite a gap" (
  starts: YearStart,
) {
  after_five_moves(departure => {
    years = [2023, 2024, 2025]
    real = years.map(year => tax_year(year, "{starts}"))
    expect real.sum(reply => reply.int_at("limits.0.days.min")) == 31 + 11  // nights in Britain
    expect real.sum(reply => reply.int_at("limits.1.days.min")) == 57       // days in Portugal

    expect client("owner").delete("/crossings/{departure}").status() == 204
    for index, year in years {
      reply = tax_year(year, "{starts}")
      for days in ["limits.0.days", "limits.1.days"] {
        expect reply.int_at("{days}.min")
          <= real[index].int_at("{days}.min")
          <= reply.int_at("{days}.max")
      }
    }
  })
}

test "the accountant sees only years that start on January 1" {
  after_five_moves(_ => {
    for starts in ["", "01-01"] {
      expect tax_year(2024, starts, "accountant").body == tax_year(2024, starts).body
      expect tax_year(2024, starts, "guest").status() == 403
    }

    for starts in ["01-02", "04-06", "07-01", "12-31"] {
      expect tax_year(2024, starts, "accountant").status() == 403
      expect tax_year(2026, starts, "accountant").status() == 403  // whether or not it has begun
    }
  })
}
