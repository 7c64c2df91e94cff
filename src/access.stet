// Who is calling, and which routes they may use. A handler's first parameter is one of the types
// here. Each checks the query once it has checked the role, so no handler has to.
import codec
import error
import server/auth
import server/config
import server/http { SignedIn, Staff }
import server/verbs { NoDatabase }
import ./key { Role }
import ./query
import ./state { database }

// The rank that the library gives to the holders of ADMIN_TOKENS. Every key has rank 0.
pub const admin_rank = 1

// A caller's id is an admin's name, or the id of their key, which is its token's hash.
pub fn sign_in(admins: config.Tokens, request: http.SignInRequest) -> auth.SignIn<Text> {
  if auth.verify_token(request.bearer(), admins) is some(proof) {
    return auth.by_proof(proof, admin_rank)
  }

  auth.by_hash(request.bearer(), hash => {
    id = codec.hex(hash)
    if database.state().live_key(id) is none { :unknown } else { :found(id, 0) }
  })
}

fn require_role(caller: SignedIn<Text>, allowed: [Role]) {
  if not (database.state().live_key(caller.id) is some(key) and allowed.has(key.role)) {
    fail error.forbidden("your role may not do that", code: "not_allowed")
  }
}

pub data Asked { request: http.Request }

// A holder of one of ADMIN_TOKENS.
pub check Admin { pub caller: Staff<Text> }

pub Admin is verbs.Caller<Text> {
  checks = ["admin"]
  fn admit(take by: Staff<Text>, given: Asked, edit _tx: NoDatabase) -> Admin {
    query.check(given.request)
    Admin { caller: by }
  }
}

// Someone who keeps the list of people: the records team or an admin.
pub check Registrar { pub caller: SignedIn<Text> }

pub Registrar is verbs.Caller<Text> {
  checks = ["records or admin"]
  fn admit(take by: SignedIn<Text>, given: Asked, edit _tx: NoDatabase) -> Registrar {
    if by.role < admin_rank { require_role(by, [:records]) }
    query.check(given.request)
    Registrar { caller: by }
  }
}

// Someone who may read the inventory and the holds.
pub check Office { pub caller: SignedIn<Text> }

pub Office is verbs.Caller<Text> {
  checks = ["records or counsel"]
  fn admit(take by: SignedIn<Text>, given: Asked, edit _tx: NoDatabase) -> Office {
    require_role(by, [:records, :counsel])
    query.check(given.request)
    Office { caller: by }
  }
}

// Someone who may ask whether a person can sign in.
pub check Gatekeeper { pub caller: SignedIn<Text> }

pub Gatekeeper is verbs.Caller<Text> {
  checks = ["directory or records"]
  fn admit(take by: SignedIn<Text>, given: Asked, edit _tx: NoDatabase) -> Gatekeeper {
    require_role(by, [:directory, :records])
    query.check(given.request)
    Gatekeeper { caller: by }
  }
}

// Someone who decides what is preserved, and who may review it.
pub check Counsel { pub caller: SignedIn<Text> }

pub Counsel is verbs.Caller<Text> {
  checks = ["counsel"]
  fn admit(take by: SignedIn<Text>, given: Asked, edit _tx: NoDatabase) -> Counsel {
    require_role(by, [:counsel])
    query.check(given.request)
    Counsel { caller: by }
  }
}

// Someone who takes the inventory, and copies and erases what it lists.
pub check Records { pub caller: SignedIn<Text> }

pub Records is verbs.Caller<Text> {
  checks = ["records"]
  fn admit(take by: SignedIn<Text>, given: Asked, edit _tx: NoDatabase) -> Records {
    require_role(by, [:records])
    query.check(given.request)
    Records { caller: by }
  }
}

// Someone who may see only what they've been granted.
pub check Reviewer { pub caller: SignedIn<Text> }

pub Reviewer is verbs.Caller<Text> {
  checks = ["reviewer"]
  fn admit(take by: SignedIn<Text>, given: Asked, edit _tx: NoDatabase) -> Reviewer {
    require_role(by, [:reviewer])
    query.check(given.request)
    Reviewer { caller: by }
  }
}
