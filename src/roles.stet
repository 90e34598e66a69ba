// Who may call. Each role has its own list of tokens. Every role may read, and each kind of data
// has one role that may change it.
import error
import settings
import server/auth
import server/config
import server/http { SignedIn }
import server/saved_state { Tx }
import server/verbs { NoDatabase }

// The library knows a role by its number. A higher one doesn't include a lower one here.
pub table Role | number: Int {
  manager      | 1
  planner      | 2
  trackside    | 3
  controller   | 4
}

pub type Credentials { lists: List<(Role, config.Tokens)> }

pub fn Credentials.from_env() -> Credentials {
  lists: List<(Role, config.Tokens)> = [
    (:manager, config.tokens_from_env("MANAGER_TOKENS")),
    (:planner, config.tokens_from_env("PLANNER_TOKENS")),
    (:trackside, config.tokens_from_env("TRACKSIDE_TOKENS")),
    (:controller, config.tokens_from_env("CONTROLLER_TOKENS")),
  ]

  for index, (role, tokens) in lists {
    for (other_role, others) in lists[..index] {
      // The library takes callers of one name for one user, who could be sent the other's replies.
      if tokens.overlaps(others) or tokens.names().any(name => others.has(name)) {
        fail settings.invalid("*_TOKENS", "{other_role} and {role} share a name or a token")
      }
    }
  }

  Credentials { lists }
}

pub fn Credentials.sign_in(self, request: http.SignInRequest) -> auth.SignIn<Text> {
  for (role, tokens) in @lists {
    if auth.verify_token(request.bearer(), tokens) is some(proof) {
      return auth.by_proof(proof, role.number)
    }
  }

  :unknown
}

fn require_role(caller: SignedIn<Text>, role: Role) {
  if caller.role != role.number { fail error.forbidden() }
}

// Each change begins with this. The route has already refused other roles, but the proofs of the
// rules in state.stet only see what the change itself tests.
pub fn change_as(role: Role, tx: Tx) {
  if tx.role != role.number { fail error.forbidden() }
}

pub check Planner { pub caller: SignedIn<Text> }

pub Planner is verbs.Caller<Text> {
  checks = ["planner"]
  fn admit(take by: SignedIn<Text>, _given: (), edit _tx: NoDatabase) -> Planner {
    require_role(by, :planner)
    Planner { caller: by }
  }
}

pub check Trackside { pub caller: SignedIn<Text> }

pub Trackside is verbs.Caller<Text> {
  checks = ["trackside"]
  fn admit(take by: SignedIn<Text>, _given: (), edit _tx: NoDatabase) -> Trackside {
    require_role(by, :trackside)
    Trackside { caller: by }
  }
}

pub check Controller { pub caller: SignedIn<Text> }

pub Controller is verbs.Caller<Text> {
  checks = ["controller"]
  fn admit(take by: SignedIn<Text>, _given: (), edit _tx: NoDatabase) -> Controller {
    require_role(by, :controller)
    Controller { caller: by }
  }
}
