// The routes for the adviser's limits.
import error
import format { Flat }
import json { Json }
import server/http { Request, Response }
import server/verbs { Verbs }
import /src/access { Adviser, OwnerOrAdviser }
import /src/limit { Limit }
import /src/state { database }

pub fn add_routes(edit router: http.Router<Text>) {
  router.read("GET /limits", list)

  // allow(mass-assignment): the adviser sets every field of a limit.
  router.write("PUT /limits/:name", put)
  router.write("DELETE /limits/:name", remove)
}

data LimitView is Json { name: Text, limit: Flat<Limit> }
data Limits is Json { limits: List<LimitView> }

fn list(_: OwnerOrAdviser, request: Request) -> Limits {
  database.read(request, state => Limits {
    limits: state.limits.all()
      .to_list()
      .map(((name, limit)) => LimitView { name, limit: Flat(limit) }),
  })
}

fn is_valid_name(name: Str) -> Bool {
  1 <= name.size <= 64 and name.bytes.all(byte => byte is 'a'..='z' | '0'..='9' | '-')
}

fn put(adviser: Adviser, request: Request, name: Str, limit: Limit) -> Response {
  if not is_valid_name(name) {
    fail error.bad_request(
      "A name has 1 to 64 small letters, digits and hyphens.",
      code: "invalid_name",
    )
  }

  database.write(request, adviser.caller, (state, tx) => {
    access.require_role(tx.user_id, [:adviser])
    is_new = not state.limits.has(name)
    state.limits.put(name, limit)
    http.json_of(if is_new { 201 } else { 200 }, LimitView { name, limit: Flat(limit) })
  })
}

fn remove(adviser: Adviser, request: Request, name: Str) -> Response {
  database.write(request, adviser.caller, (state, tx) => {
    access.require_role(tx.user_id, [:adviser])
    if not state.limits.has(name) { fail error.not_found() }
    state.limits.remove(name)
    http.empty(204)
  })
}
