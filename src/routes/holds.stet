// The routes that place and release holds.
import error
import json { Json }
import time { Date }
import server/http { Created, Reply, Request, Response }
import server/verbs { Verbs }
import /src/access { Counsel, Office }
import /src/bare_request
import /src/custodians
import /src/entry_view { EntryView }
import /src/event { OfHold }
import /src/hold { Custodian, Hold, Scope }
import /src/lists
import /src/paging { Page, Wanted }
import /src/person { Name, PersonId }
import /src/spelling { Matter }
import /src/stamp { Stamp }
import /src/state { database, State }

pub fn add_routes(edit router: http.Router<Text>) {
  router.write("POST /holds", place)
  router.read("GET /holds", list)
  router.read("GET /holds/:id", show)
  router.with(paging.long_read, group => {
    group.read("GET /holds/:id/items", list_items)
    group.write("POST /holds/:id/release", release)
  })
}

data HoldView is Json {
  id: Text,
  reason: Text,
  person: Text?,
  name: Text?,
  matter: Text?,
  from: Date?,
  through: Date?,
  matched_people: List<Text>?,  // so that counsel can see a misspelled name, or a namesake
  placed: Stamp,
  released: Stamp?,
}

fn view(state: State, id: Str, hold: Hold) -> HoldView {
  Scope { custodian, matter, from, through } = hold.scope
  HoldView {
    id,
    reason: hold.reason,
    person: if custodian is :person(person) { person } else { none },
    name: if custodian is :named(name) { name } else { none },
    matter,
    from,
    through,
    matched_people: custodians.people_matching(state, custodian),
    placed: hold.placed,
    released: hold.released,
  }
}

type Reason = Text where 1 <= it.size <= 4_000

data NewHold is Json {
  reason: Reason,
  person: PersonId?,
  name: Name?,
  matter: Matter?,
  from: Date?,
  through: Date?,
}

fn NewHold.scope(self) -> Scope {
  custodian: Custodian = match (@person, @name) {
    (some(_), some(_)) => fail error.bad_request("give a person or a name, but not both")
    (some(id), none) => :person(id)
    (none, some(name)) => :named(name)
    (none, none) => :anyone
  }

  if custodian is :anyone and @matter is none {
    fail error.bad_request("a hold needs a person, a name or a matter")
  }

  if @from is some(from) and @through is some(through) and through < from {
    fail error.bad_request("the hold's dates end before they begin")
  }

  Scope {
    custodian,
    matter: @matter.map(typed => spelling.matter_key(typed)),
    from: @from,
    through: @through,
  }
}

fn place(by: Counsel, request: Request, new: NewHold) -> Response {
  scope = new.scope()
  database.write(request, by.caller, (state, tx) => {
    tx.allow_when_full()
    if scope.custodian is :person(person) { _ = state.person(person) }
    id = tx.new_id()
    hold = Hold { scope, reason: new.reason, placed: stamp.of(tx) }
    state.holds.insert(id, hold)
    state.record(hold.placed, :hold_placed(OfHold { hold: id }))
    Created(view(state, id, hold)).respond()
  })
}

fn list(_: Office, request: Request, wanted: Wanted) -> Page<HoldView> {
  database.read(request, state => {
    rows = state.holds.all()
    paging.reply(rows.page(wanted.cursor, wanted.limit, (id, hold) => some(view(state, id, hold))))
  })
}

fn show(_: Office, request: Request, id: Str) -> HoldView {
  database.read(request, state => view(state, id, state.hold(id)))
}

fn list_items(_: Office, request: Request, id: Str, wanted: Wanted) -> Page<EntryView> {
  today = time.date(Clock.now())
  database.read(request, state => lists.items_in(state, state.hold(id).scope, wanted, today))
}

data Released is Json { hold: HoldView, erasure_list: Page<EntryView> }

// The list is made after the change, so that other writers don't wait for it, and so that a
// repeated request isn't sent a stored list that a newer hold has overtaken. If making it fails,
// the hold stays released, and releasing it again just gives the list.
fn release(by: Counsel, request: Request, id: Str, wanted: Wanted, body: http.Body) -> Released {
  bare_request.check(body)
  _ = database.write(request, by.caller, (state, tx) => {
    var hold = state.hold(id)
    if hold.released is none {
      hold.released = stamp.of(tx)
      state.record(stamp.of(tx), :hold_released(OfHold { hold: id }))
    }

    state.holds.put(id, hold)
    http.empty(204)
  })

  today = time.date(Clock.now())
  database.read(request, state => {
    hold = state.hold(id)
    erasure_list = lists.erasure_list(state, :of_hold(hold.scope), wanted, today)
    Released { hold: view(state, id, hold), erasure_list }
  })
}
