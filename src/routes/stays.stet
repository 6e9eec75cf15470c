// The routes that show the rebuilt stays, and the gaps between them.
import json { Json }
import time
import server/http { Request }
import server/verbs { Verbs }
import /src/access { OwnerOrAdviser }
import /src/calendar { date_of }
import /src/country { Country }
import /src/state { database }
import /src/timeline { Missing }

pub fn add_routes(edit router: http.Router<Text>) {
  router.read("GET /stays", list_stays)
  router.read("GET /gaps", list_gaps)
}

data StayView { country: Country, from: time.Date?, to: time.Date? }
StayView is Json { writes_null = true }

data Stays is Json { stays: List<StayView> }

fn list_stays(_: OwnerOrAdviser, request: Request) -> Stays {
  database.read(request, state => Stays {
    stays: state.periods().filter_map(period => {
      :stay(country) = period.place else return none
      StayView { country, from: date_of(period.first), to: date_of(period.last) }
    }),
  })
}

data GapView { from: time.Date?, to: time.Date?, missing: List<Missing> }
GapView is Json { writes_null = true }

data Gaps is Json { gaps: List<GapView> }

fn list_gaps(_: OwnerOrAdviser, request: Request) -> Gaps {
  database.read(request, state => Gaps {
    gaps: state.periods().filter_map(period => {
      :gap(missing) = period.place else return none
      GapView { from: date_of(period.first), to: date_of(period.last), missing }
    }),
  })
}
