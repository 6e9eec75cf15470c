import ./counting { PartialDays }
import ./limit { Window }
import ./notation { crossings_of, stay }
import ./refusal { Refusal }
import ./trip { PlannedStay }

fn plan(crossings: Str, stays: [PlannedStay]) -> Trip {
  Trip(timeline.rebuild(crossings_of(crossings)), stays)
}

// The verdict, the peak and the first day over, under a limit of ten days in Germany or France.
fn Trip.summary(self, window: Window = :rolling_days(30)) -> Text {
  limit = Limit { countries: ["DE", "FR"], max_days: 10, window, partial_days: :both }
  report = Report(self, [("limit", limit)])
  outcome = report.limits[0]
  expect report.fits == (outcome.verdict == :fits)

  over = outcome.first_day_over.map(date => " from {date.day_number()}") else ""
  "{outcome.verdict} {outcome.peak.min}..{outcome.peak.max}{over}"
}

const five_days_used = "+GB:0 -GB:101 +DE:101 -DE:105 +GB:105"

test "a trip may use the last day of a limit, and no more" {
  expect plan(five_days_used, [stay("DE", 110, 112), stay("FR", 112, 114)]).summary()
    == "fits 10..10"
  expect plan(five_days_used, [stay("FR", 110, 115)]).summary() == "exceeds 11..11 from 115"
}

test "old days leave the window as the trip goes on" {
  expect plan(five_days_used, [stay("FR", 126, 135)]).summary() == "fits 10..10"
  expect plan(five_days_used, [stay("FR", 125, 134)]).summary() == "exceeds 11..11 from 130"
}

test "a trip that's over the limit only in its middle doesn't fit" {
  stays = [stay("FR", 110, 115), stay("GB", 115, 200), stay("FR", 200, 201)]
  expect plan(five_days_used, stays).summary() == "exceeds 11..11 from 115"
}

// Day 365 is 1971-01-01.
test "a trip over New Year is tested in each year" {
  expect plan("+GB:-2", [stay("FR", 356, 374)]).summary(:calendar_year) == "fits 10..10"
  expect plan("+GB:-2", [stay("FR", 354, 366)]).summary(:calendar_year) == "exceeds 11..11 from 364"
}

test "a trip that fits only under the minimum doesn't fit" {
  expect plan("+GB:0 -GB:101 +DE:101 +GB:108", [stay("FR", 110, 114)]).summary()
    == "uncertain 6..15 from 110"
  expect plan("+GB:0", [stay("FR", 110, 111), stay("GB", 125, 126)]).summary()
    == "uncertain 2..17 from 120"
  expect plan("", [stay("FR", 110, 111)]).summary() == "uncertain 2..30 from 110"
}

test "days that a plan leaves open may run into the date after its next stay begins" {
  // She could stay in France until day 120, and land in America on day 119.
  expect plan("+GB:0", [stay("DE", 110, 115), stay("US", 119, 125)]).summary()
    == "uncertain 6..11 from 120"
}

test "a plan has no times, so a flight that skips a date leaves a gap" {
  expect plan("+GB:0", [stay("US", 110, 115), stay("AU", 117, 125)]).summary() == "fits 0..5"
}

test "she stays where she is until the trip begins" {
  expect plan("+GB:0 -GB:101 +DE:101", [stay("FR", 109, 111)]).summary()
    == "exceeds 11..11 from 111"
  expect plan("+GB:0 -GB:101 +DE:101", [stay("DE", 105, 110)]).summary() == "fits 10..10"
}

test "a limit that's already exceeded doesn't stop a trip elsewhere" {
  expect plan("+DE:0 -DE:100 +GB:100", [stay("US", 101, 105)]).summary() == "fits 0..0"
}

test "a plan has to follow the record, in order" {
  expect plan("+GB:0", []) fails Refusal.empty
  expect plan("+GB:5", [stay("FR", 4, 9)]) fails Refusal.starts_before_last_crossing
  expect plan("+GB:0", [stay("FR", 50, 55), stay("DE", 53, 58)]) fails Refusal.out_of_order
  expect plan("+GB:0", [stay("FR", 50, 55), stay("DE", 54, 58)]).summary() == "fits 9..9"
}

// She moved to France on day 10 and posted neither crossing, so days 10 to 69 were spent there.
test "a move that was forgotten before a day trip still stops a trip" {
  record = "+GB:-200 -FR:60 +GB:60 -GB:60 +FR:60 -FR:69 +US:69"
  limit = Limit { countries: ["FR"], max_days: 60, window: :calendar_year, partial_days: :both }
  report = Report(plan(record, [stay("FR", 91, 120)]), [("france", limit)])
  expect not report.fits and report.limits[0].peak == Count { min: 32, max: 101 }
}

test "a trip's travel days count as the limit says" {
  planned = plan("+GB:0", [stay("DE", 50, 52), stay("FR", 52, 54), stay("DE", 55, 57)])
  peaks = PartialDays.all.map(partial_days => {
    limit = Limit { countries: ["DE", "FR"], max_days: 10, window: :rolling_days(30), partial_days }
    Report(planned, [("limit", limit)]).limits[0].peak.max
  })

  expect peaks == [8, 6, 6, 4]
}
