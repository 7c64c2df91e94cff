// Who is calling, and which routes they may use. A handler's first parameter is one of the types
// here, or `Staff` if it's for admins alone.
import codec
import error
import server/auth
import server/config
import server/http { SignedIn }
import server/verbs { NoDatabase }
import ./key { Role }
import ./state { database }

// The rank that the library gives to the holders of ADMIN_TOKENS. Every key has rank 0.
pub const admin_rank = 1

// A caller's id is an admin's name, or the id of their key, which is its token's hash.
pub fn sign_in(admins: config.Tokens, request: http.SignInRequest) -> auth.SignIn<Text> {
  if auth.verify_token(request.bearer(), admins) is some(proof) {
    return auth.by_proof(proof, admin_rank)
  }

  auth.by_hash(request.bearer(), hash => {
    id = codec.hex(hash)
    if database.state().live_key(id) is none { :unknown } else { :found(id, 0) }
  })
}

fn require_role(caller: SignedIn<Text>, allowed: [Role]) {
  if not (database.state().live_key(caller.id) is some(key) and allowed.has(key.role)) {
    fail error.forbidden("your role may not do that", code: "not_allowed")
  }
}

// Someone who keeps the list of people: the records team or an admin.
pub check Registrar { pub caller: SignedIn<Text> }

pub Registrar is verbs.Caller<Text> {
  checks = ["records or admin"]
  fn admit(take by: SignedIn<Text>, _given: (), edit _tx: NoDatabase) -> Registrar {
    if by.role < admin_rank { require_role(by, [:records]) }
    Registrar { caller: by }
  }
}

// Someone who may read the inventory and the holds.
pub check Office { pub caller: SignedIn<Text> }

pub Office is verbs.Caller<Text> {
  checks = ["records or counsel"]
  fn admit(take by: SignedIn<Text>, _given: (), edit _tx: NoDatabase) -> Office {
    require_role(by, [:records, :counsel])
    Office { caller: by }
  }
}

// Someone who may ask whether a person can sign in.
pub check Gatekeeper { pub caller: SignedIn<Text> }

pub Gatekeeper is verbs.Caller<Text> {
  checks = ["directory or records"]
  fn admit(take by: SignedIn<Text>, _given: (), edit _tx: NoDatabase) -> Gatekeeper {
    require_role(by, [:directory, :records])
    Gatekeeper { caller: by }
  }
}

// Someone who decides what is preserved, and who may review it.
pub check Counsel { pub caller: SignedIn<Text> }

pub Counsel is verbs.Caller<Text> {
  checks = ["counsel"]
  fn admit(take by: SignedIn<Text>, _given: (), edit _tx: NoDatabase) -> Counsel {
    require_role(by, [:counsel])
    Counsel { caller: by }
  }
}

// Someone who takes the inventory, and copies and erases what it lists.
pub check Records { pub caller: SignedIn<Text> }

pub Records is verbs.Caller<Text> {
  checks = ["records"]
  fn admit(take by: SignedIn<Text>, _given: (), edit _tx: NoDatabase) -> Records {
    require_role(by, [:records])
    Records { caller: by }
  }
}

// Someone who may see only what they've been granted.
pub check Reviewer { pub caller: SignedIn<Text> }

pub Reviewer is verbs.Caller<Text> {
  checks = ["reviewer"]
  fn admit(take by: SignedIn<Text>, _given: (), edit _tx: NoDatabase) -> Reviewer {
    require_role(by, [:reviewer])
    Reviewer { caller: by }
  }
}
