// Who may do what. A caller's role is the name that their token has in TOKENS, and a handler's
// first parameter says which roles may call it. That also names the route's query, if it has one,
// and a caller who's admitted is refused any name that isn't in it.
import error
import server/http { Request, SignedIn }
import server/verbs { NoDatabase }
import ./query { NoQuery }

pub type Role = owner | adviser | accountant

// A change calls this again with `tx.user_id`, which is how `State.rules` is proved for it.
pub fn require_role(user_id: Str, allowed: [Role]) {
  if not allowed.any(role => role.name == user_id) {
    fail error.forbidden("Your token doesn't allow that.")
  }
}

pub data Asked { request: Request }

pub fn admit_to<Q: http.Query>(by: SignedIn<Text>, allowed: [Role], asked: Asked) {
  require_role(by.id, allowed)
  query.refuse_unknown_names<Q>(asked.request)
}

pub check Owner { pub caller: SignedIn<Text> }

pub Owner is verbs.Caller<Text> {
  checks = ["not adviser", "not accountant"]

  fn admit(take by: SignedIn<Text>, given: Asked, edit _tx: NoDatabase) -> Owner {
    admit_to<NoQuery>(by, [:owner], given)
    Owner { caller: by }
  }
}

// Someone who may see where the owner was on a given date.
pub check OwnerOrAdviser<Q = NoQuery> {}

pub OwnerOrAdviser<Q: http.Query> is verbs.Caller<Text> {
  checks = ["not accountant"]

  fn admit(take by: SignedIn<Text>, given: Asked, edit _tx: NoDatabase) -> OwnerOrAdviser<Q> {
    admit_to<Q>(by, [:owner, :adviser], given)
    OwnerOrAdviser {}
  }
}

pub check Adviser { pub caller: SignedIn<Text> }

pub Adviser is verbs.Caller<Text> {
  checks = ["not owner", "not accountant"]

  fn admit(take by: SignedIn<Text>, given: Asked, edit _tx: NoDatabase) -> Adviser {
    admit_to<NoQuery>(by, [:adviser], given)
    Adviser { caller: by }
  }
}
