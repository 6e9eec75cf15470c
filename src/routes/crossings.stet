// The routes for the owner's record of crossings.
import error
import format { Flat }
import json { Json }
import server/http { Created, Reply, Request, Response }
import server/verbs { Verbs }
import /src/access { Owner, OwnerOrAdviser }
import /src/calendar
import /src/crossing { Crossing }
import /src/state { database }

pub fn add_routes(edit router: http.Router<Text>) {
  router.read("GET /crossings", list)

  // allow(mass-assignment): the owner sets every field of a crossing.
  router.write("POST /crossings", add)
  router.write("DELETE /crossings/:id", remove)
}

data CrossingView is Json { id: Text, crossing: Flat<Crossing> }

fn view_of(id: Str, crossing: Crossing) -> CrossingView {
  CrossingView { id, crossing: Flat(crossing) }
}

type PageSize = Int where 1 <= it <= 1000
data Wanted is http.Query { from: Text = "", limit: PageSize = 200 }

data Page { crossings: List<CrossingView>, next: Text? }
Page is Json { writes_null = true }

fn list(caller: OwnerOrAdviser<Wanted>, request: Request) -> Page {
  wanted = caller.query.read()
  database.read(request, state => {
    by_date = state.crossings.all_by(it => it.date)
    page = by_date.page(wanted.from, wanted.limit, (id, crossing) => some(view_of(id, crossing)))
    Page { crossings: page.items, next: page.next }
  })
}

fn add(owner: Owner, request: Request, crossing: Crossing) -> Response {
  database.write(request, owner.caller, (state, tx) => {
    access.require_role(tx.user_id, [:owner])
    calendar.refuse_if_future("date", crossing.date, tx.now)
    id = tx.new_id()
    if state.crossings.has_conflict(id, crossing) {
      fail error.conflict(
        "You have a crossing of that kind at that moment.",
        code: "duplicate_crossing",
      )
    }

    state.crossings.insert(id, crossing)
    Created(view_of(id, crossing)).respond()
  })
}

fn remove(owner: Owner, request: Request, id: Str) -> Response {
  database.write(request, owner.caller, (state, tx) => {
    access.require_role(tx.user_id, [:owner])
    if not state.crossings.has(id) { fail error.not_found() }
    state.crossings.remove(id)
    http.empty(204)
  })
}
