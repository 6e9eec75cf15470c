// The routes that test a planned trip, and find dates for one. They save nothing.
import error
import format { Flat }
import json { Json }
import time
import server/http { Request }
import server/verbs { Verbs }
import /src/access { OwnerOrAdviser }
import /src/itinerary { Itinerary, Wish, reach }
import /src/refusal { Refusal }
import /src/state { database }
import /src/trip { PlannedStay, Trip }
import /src/trip_report { Outcome, Report }
import /src/visit_search { Answer, Goal, VisitLength }

pub fn add_routes(edit router: http.Router<Text>) {
  router.read("POST /trips/check", check_trip)

  // The largest search takes longer than a request's usual share of CPU time.
  router.with(http.Options { accepts_null_as_empty: true, slow: :cut }, group => {
    group.read("POST /trips/longest", find_longest)
    group.read("POST /trips/earliest", find_earliest)
  })
}

data Plan is Json { stays: List<PlannedStay> }

fn check_trip(_: OwnerOrAdviser, request: Request, plan: Plan) -> Report {
  database.read(request, state => {
    Report(Trip(state.periods(), plan.stays), state.limits.all().to_list())
  }) catch Refusal(reason) {
    fail error_for(reason)
  }
}

// Without a visit, this has only `found` and `limited_by`.
data AnswerView is Json {
  found: Bool,
  arrival: time.Date? = none,
  departure: time.Date? = none,
  days: Int? = none,
  stays: List<PlannedStay>? = none,
  limited_by: List<Outcome>,
}

fn view_of(answer: Answer) -> AnswerView {
  offer = answer.offer else return AnswerView { found: false, limited_by: answer.limited_by }
  AnswerView {
    found: true,
    arrival: offer.visit.arrival,
    departure: offer.visit.departure,
    days: offer.visit.departure.day_number() - offer.visit.arrival.day_number() + 1,
    stays: offer.stays,
    limited_by: answer.limited_by,
  }
}

fn find_longest(_: OwnerOrAdviser, request: Request, wish: Wish) -> AnswerView {
  find_dates(request, wish, :longest)
}

data WishWithLength is Json { wish: Flat<Wish>, days: VisitLength }

fn find_earliest(_: OwnerOrAdviser, request: Request, wanted: WishWithLength) -> AnswerView {
  find_dates(request, wanted.wish.value, :earliest(wanted.days))
}

fn find_dates(request: Request, wish: Wish, goal: Goal) -> AnswerView {
  view_of(search(request, wish, goal)) catch Refusal(reason) { fail error_for(reason) }
}

fn search(request: Request, wish: Wish, goal: Goal) -> Answer {
  refusal.check_fields(wish)
  database.read(request, state => {
    recorded = state.periods()
    visit_search.search(recorded, state.limits.all().to_list(), Itinerary(recorded, wish), goal)
  })
}

fn error_for(reason: Refusal) -> error.Error {
  match reason {
    :out_of_reach(field) =>
      error.with_field(error.bad_request("must be within {reach} days of `from`"), field)
    :then_without_after => error.with_field(error.bad_request("needs a stay in `after`"), "then")
    :empty => error.bad_request("A trip needs at least one stay.", code: "empty_trip")
    :starts_before_last_crossing =>
      error.conflict("The trip begins before your last crossing.", code: "starts_too_early")
    :out_of_order =>
      error.bad_request("Each stay has to follow the one before it.", code: "out_of_order")
    :whereabouts_unknown => error.conflict(
      "Your record doesn't say where you are. Give a stay in `before`.",
      code: "whereabouts_unknown",
    )
  }
}
