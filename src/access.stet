// Who may do what. A caller's role is the name that their token has in TOKENS, and a handler's
// first parameter says which roles may call it.
import error
import server/http { SignedIn }
import server/verbs { NoDatabase }

pub type Role = owner | adviser | accountant

// A change calls this again with `tx.user_id`, which is how `State.rules` is proved for it.
pub fn require_role(user_id: Str, allowed: [Role]) {
  if not allowed.any(role => role.name == user_id) {
    fail error.forbidden("Your token doesn't allow that.")
  }
}

pub check Owner { pub caller: SignedIn<Text> }

pub Owner is verbs.Caller<Text> {
  checks = ["not adviser", "not accountant"]

  fn admit(take by: SignedIn<Text>, _given: (), edit _tx: NoDatabase) -> Owner {
    require_role(by.id, [:owner])
    Owner { caller: by }
  }
}

// Someone who may see where the owner was on a given date.
pub check OwnerOrAdviser {}

pub OwnerOrAdviser is verbs.Caller<Text> {
  checks = ["not accountant"]

  fn admit(take by: SignedIn<Text>, _given: (), edit _tx: NoDatabase) -> OwnerOrAdviser {
    require_role(by.id, [:owner, :adviser])
    OwnerOrAdviser {}
  }
}

pub check Adviser { pub caller: SignedIn<Text> }

pub Adviser is verbs.Caller<Text> {
  checks = ["not owner", "not accountant"]

  fn admit(take by: SignedIn<Text>, _given: (), edit _tx: NoDatabase) -> Adviser {
    require_role(by.id, [:adviser])
    Adviser { caller: by }
  }
}
