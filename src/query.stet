// The server library ignores a query's unknown names, so a misspelled one would get the answer to
// another question.
import error
import format
import url
import server/http { Later, Request }

pub data NoQuery is http.Query {}

const names_of<Q: http.Query>: List<Str> = format.names_of<Q, http.InQuery>()

// The query of a request to a route that takes a Q. The library fills in the fields.
pub data SentQuery<Q> { request: Request, values: Later<Q> }

// Refuses a query that has a name that isn't one of Q's fields.
pub fn SentQuery.refuse_unknown_names<Q: http.Query>(self) {
  (_, query) = @request.target().cut('?')
  for param in url.parse_query(query else "") {
    if not names_of<Q>.has(param.name) {
      unknown = error.bad_request("isn't a name that this route takes", code: "unknown_name")
      fail error.with_field(unknown, param.name)
    }
  }
}

// A query's values, or what's wrong with them. A caller's `admit` runs before the path is read, and
// a bad path is refused ahead of a bad value. So the error is kept until the handler asks.
pub type Parsed<Q> = valid(Q) | invalid(error.Error)

pub fn SentQuery.parse<Q: http.Input + Owned>(self) -> Parsed<Q> {
  values = @values.read() catch problem { return :invalid(problem) }
  :valid(values)
}

pub fn Parsed.read<Q: Copy>(self) -> Q {
  match self {
    :valid(values) => values
    :invalid(problem) => fail problem
  }
}
