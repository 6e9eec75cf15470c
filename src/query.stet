// The server library ignores a query's unknown names, so a misspelled one would get the answer to
// another question.
import error
import format
import url
import server/http { Request }

pub data NoQuery is http.Query {}

const names_of<Q: http.Query>: List<Str> = format.names_of<Q, http.InQuery>()

// Refuses a request whose query has a name that isn't one of Q's fields.
pub fn refuse_unknown_names<Q: http.Query>(request: Request) {
  (_, query) = request.target().cut('?')
  for param in url.parse_query(query else "") {
    if not names_of<Q>.has(param.name) {
      unknown = error.bad_request("isn't a name that this route takes", code: "unknown_name")
      fail error.with_field(unknown, param.name)
    }
  }
}
