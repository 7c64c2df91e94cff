// The routes with which an admin gives people their keys, and takes them back.
import codec
import error
import json { Json }
import server/auth
import server/http { Created, Reply, Request, Response }
import server/verbs { Verbs }
import /src/access { Admin }
import /src/key { Key, Role }
import /src/paging { Page, Wanted }
import /src/person { PersonId }
import /src/state { database }

pub fn add_routes(edit router: http.Router<Text>) {
  router.write("POST /keys", issue)
  router.read("GET /keys", list)
  router.write("DELETE /keys/:id", revoke)
}

data KeyView is Json { id: Text, role: Role, person: Text?, revoked: Bool }

fn view(id: Str, key: Key) -> KeyView {
  KeyView { id, role: key.role, person: key.person, revoked: key.is_revoked }
}

data NewKey is Json { role: Role, person: PersonId? }

fn issue(by: Admin, request: Request, new: NewKey) -> Response {
  error.check(new.person is not none or new.role is :directory, "that role needs a person")
  token = auth.new_token()
  id = codec.hex(token.hash)
  database.write(request, by.caller, (state, _) => {
    if new.person is some(person) {
      _ = state.person(person)
      if not state.is_employed(person) {
        fail error.conflict("that person has left", code: "departed")
      }
    }

    key = Key { role: new.role, person: new.person }
    state.keys.insert(id, key)
    Created(view(id, key)).respond().with_token("token", token)
  })
}

fn list(_: Admin, request: Request, wanted: Wanted) -> Page<KeyView> {
  database.read(request, state => {
    paging.reply(
      state.keys.all().page(wanted.cursor, wanted.limit, (id, key) => some(view(id, key)))
    )
  })
}

fn revoke(by: Admin, request: Request, id: Str) -> Response {
  database.write(request, by.caller, (state, tx) => {
    tx.allow_when_full()
    if not state.keys.update(id, key => { key.is_revoked = true }) { fail error.not_found() }
    http.empty(204)
  })
}
