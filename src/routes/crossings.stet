// The routes for the owner's record of crossings.
import error
import format
import json { Json }
import server/http { Created, Reply, Request, Response }
import server/verbs { Verbs }
import /src/access { Owner }
import /src/calendar
import /src/crossing { Crossing }
import /src/state { database }

pub fn add_routes(edit router: http.Router<Text>) { router.write("POST /crossings", add) }

data CrossingView is Json { id: Text, crossing: format.Flat<Crossing> }

fn view_of(id: Str, crossing: Crossing) -> CrossingView {
  CrossingView { id, crossing: format.Flat { value: crossing } }
}

fn add(owner: Owner, request: Request, crossing: Crossing) -> Response {
  database.write(request, owner.caller, (state, tx) => {
    if crossing.date > calendar.latest_date(tx.now) {
      fail error.with_field(
        error.bad_request("That date hasn't come yet.", code: "future_date"),
        "date",
      )
    }

    id = tx.new_id()
    state.crossings.insert(id, crossing)
    Created(view_of(id, crossing)).respond()
  })
}
