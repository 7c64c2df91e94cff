// The routes that register people.
import error
import json { Json }
import server/http { Created, Reply, Request, Response }
import server/verbs { Verbs }
import /src/access { Registrar }
import /src/person { Name, Person, PersonId }
import /src/state { database }

pub fn add_routes(edit router: http.Router<Text>) { router.write("POST /people", register) }

data PersonView is Json { id: Text, name: Text }

data NewPerson is Json { id: PersonId, name: Name }

fn register(by: Registrar, request: Request, new: NewPerson) -> Response {
  database.write(request, by.caller, (state, _) => {
    if state.people.has(new.id) { fail error.conflict("that id is in use", code: "taken") }
    state.people.insert(new.id, Person { name: new.name })
    Created(PersonView { id: new.id, name: new.name }).respond()
  })
}
