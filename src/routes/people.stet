// The routes that register people, rename them and record that they've left.
import error
import json { Json }
import server/http { Created, Reply, Request, Response }
import server/verbs { Verbs }
import /src/access { Gatekeeper, Office, Registrar }
import /src/bare_request
import /src/event { AddedName, Departure }
import /src/paging { Page, Wanted }
import /src/person { Name, Names, Person, PersonId }
import /src/stamp { Stamp }
import /src/state { database, State }

pub fn add_routes(edit router: http.Router<Text>) {
  router.with(http.Options { cpu: 10s }, group => {  // Saving a person indexes all of her names.
    group.write("POST /people", register)
    group.write("POST /people/:id/names", add_name)
  })

  router.read("GET /people", list)
  router.read("GET /people/:id", show)
  router.write("POST /people/:id/departure", depart)
  router.read("GET /people/:id/sign-in", check_sign_in)
}

data PersonView is Json { id: Text, name: Text, former_names: List<Name>, departed: Stamp? }

fn view(state: State, id: Str, person: Person) -> PersonView {
  former_names = person.names.filter(name => name != person.name)
  PersonView { id, name: person.name, former_names, departed: state.departure(id) }
}

data NewPerson is Json { id: PersonId, name: Name, former_names: Names = [] }

fn register(by: Registrar, request: Request, new: NewPerson) -> Response {
  database.write(request, by.caller, (state, _) => {
    if state.people.has(new.id) { fail error.conflict("that id is in use", code: "taken") }
    var person = Person { name: new.name, names: [] }
    for name in [new.name] + new.former_names { person.add_name(name) }
    state.people.insert(new.id, person)
    Created(view(state, new.id, person)).respond()
  })
}

fn list(_: Office, request: Request, wanted: Wanted) -> Page<PersonView> {
  database.read(request, state => {
    rows = state.people.all()
    paging.reply(
      rows.page(wanted.cursor, wanted.limit, (id, person) => some(view(state, id, person)))
    )
  })
}

fn show(_: Office, id: Str) -> PersonView {
  state = database.state()
  view(state, id, state.person(id))
}

data NewName is Json { name: Name, current: Bool = false }

// A former name may come to light at any time, even after the person has left.
fn add_name(by: Registrar, request: Request, id: Str, new: NewName) -> Response {
  database.write(request, by.caller, (state, tx) => {
    tx.allow_when_full()
    var person = state.person(id)
    if not person.names.has(new.name) {
      person.add_name(new.name)
      state.record(stamp.of(tx), :name_added(AddedName { person: id, name: new.name }))
    }

    if new.current { person.name = new.name }
    state.people.put(id, person)
    http.json_of(200, view(state, id, person))
  })
}

// Nothing may stand in the way of this, so it looks at no hold, matches no name, and may use the
// store's reserve.
fn depart(by: Registrar, request: Request, id: Str, body: http.Body) -> Response {
  bare_request.check(body)
  database.write(request, by.caller, (state, tx) => {
    tx.allow_when_full()
    person = state.person(id)
    record_departure(edit state, id, stamp.of(tx))
    http.json_of(200, view(state, id, person))
  })
}

fn record_departure(edit state: State, id: Str, left: Stamp) {
  // Whatever her names are, she's no longer employed, and they aren't saved or indexed again.
  claim not state.is_employed(id)
  claim identical(state.people, (old state).people)

  if not state.is_employed(id) { return }
  state.departures.insert(id, left)
  state.record(left, :departed(Departure { person: id }))
}

data SignInView is Json { allowed: Bool }

// The firm's directory asks this before it lets someone in.
fn check_sign_in(_: Gatekeeper, id: Str) -> SignInView {
  SignInView { allowed: database.state().is_employed(id) }
}
