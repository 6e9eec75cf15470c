// The route that tests a planned trip. It saves nothing.
import error
import json { Json }
import server/http { Request }
import server/verbs { Verbs }
import /src/access { OwnerOrAdviser }
import /src/state { database }
import /src/trip { PlannedStay, Refusal, Report, Trip }

pub fn add_routes(edit router: http.Router<Text>) { router.read("POST /trips/check", check_trip) }

data Plan is Json { stays: List<PlannedStay> }

fn check_trip(_: OwnerOrAdviser, request: Request, plan: Plan) -> Report {
  database.read(request, state => {
    planned = Trip(state.periods(), plan.stays) catch Refusal(refusal) { fail error_for(refusal) }
    planned.report(state.limits.all().to_list())
  })
}

fn error_for(refusal: Refusal) -> error.Error {
  match refusal {
    :empty => error.bad_request("A trip needs at least one stay.", code: "empty_trip")
    :out_of_order =>
      error.bad_request("Each stay has to follow the one before it.", code: "out_of_order")
    :starts_before_last_crossing =>
      error.conflict("The trip begins before your last crossing.", code: "starts_too_early")
  }
}
