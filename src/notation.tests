// A short way for tests to write crossings. "+EE:1 -EE:5" is an arrival in Estonia on day 1, and a
// departure from it on day 5. In "+US<4", the date has gone back to day 4. "+EE:1@08" is at 08:00
// in UTC, and "+EE:1@08:30+02:00" has its whole time.
import time
import ./calendar { Day }
import ./counting { PartialDays, Rule }
import ./country { Country }
import ./crossing { Crossing }
import ./trip { PlannedStay }

pub fn crossings_of(text: Str) -> List<Crossing> {
  text.words().map(word => {
    (day, hour) = word[4..].cut('@')
    Crossing {
      kind: if word.starts_with("+") { :arrival } else { :departure },
      country: word[1..3],
      date: time.Date.from_day_number(day.to_int() else panic("a crossing needs a day")),
      time: hour.map(it => if it.size == 2 { "{it}:00+00:00" } else { "{it}" }),
      date_went_back: word[3] == '<',
    }
  })
}

pub fn stay(take country: Country, arrival: Day, departure: Day) -> PlannedStay {
  PlannedStay {
    country,
    arrival: time.Date.from_day_number(arrival),
    departure: time.Date.from_day_number(departure),
  }
}

pub fn baltic(partial_days: PartialDays) -> Rule {
  countries: List<Country> = ["EE", "LV"]
  Rule { countries: Set.of(countries), partial_days }
}
