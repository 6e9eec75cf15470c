// Who may do what. A caller's role is the name that their token has in TOKENS.
//
// A handler's first parameter is a caller type, such as those below. The library runs its `admit`
// before it reads the path or the body. Each `admit` refuses other roles, and then a query's
// unknown names, so no route can skip either. `checks` enforces nothing. It tells `stet review`
// whom `admit` refuses, so that a review reports a route that's opened to another role.
import error
import server/http { SignedIn }
import server/verbs { NoDatabase }
import ./query { NoQuery, Parsed, SentQuery }

pub type Role = owner | adviser | accountant

// Refuses anyone who has none of these roles. Besides each `admit`, a change calls this with
// `tx.user_id`, which is how `State.rules` is proved for it, and routes/years.stet calls it to keep
// the accountant from tax years.
pub fn require_role(user_id: Str, allowed: [Role]) {
  if not allowed.any(role => role.name == user_id) {
    fail error.forbidden("Your token doesn't allow that.")
  }
}

pub check Owner { pub caller: SignedIn<Text> }

pub Owner is verbs.Caller<Text> {
  checks = ["not adviser", "not accountant"]

  fn admit(take by: SignedIn<Text>, given: SentQuery<NoQuery>, edit _tx: NoDatabase) -> Owner {
    require_role(by.id, [:owner])
    given.refuse_unknown_names()
    Owner { caller: by }
  }
}

// Someone who may see where the owner was on a given date. Q is the route's query, if it has one,
// and the handler gets that from `query.read()`.
pub check OwnerOrAdviser<Q = NoQuery> { pub query: Parsed<Q> }

pub OwnerOrAdviser<Q: http.Query + http.Input + Owned> is verbs.Caller<Text> {
  checks = ["not accountant"]

  fn admit(
    take by: SignedIn<Text>,
    given: SentQuery<Q>,
    edit _tx: NoDatabase,
  ) -> OwnerOrAdviser<Q> {
    require_role(by.id, [:owner, :adviser])
    given.refuse_unknown_names()
    OwnerOrAdviser { query: given.parse() }
  }
}

pub check Adviser { pub caller: SignedIn<Text> }

pub Adviser is verbs.Caller<Text> {
  checks = ["not owner", "not accountant"]

  fn admit(take by: SignedIn<Text>, given: SentQuery<NoQuery>, edit _tx: NoDatabase) -> Adviser {
    require_role(by.id, [:adviser])
    given.refuse_unknown_names()
    Adviser { caller: by }
  }
}
