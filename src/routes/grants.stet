// The routes with which counsel gives reviewers access, and takes it back.
import error
import json { Json }
import server/http { Created, Reply, Request, Response }
import server/verbs { Verbs }
import /src/access { Counsel }
import /src/event { OfGrant }
import /src/grant { Grant }
import /src/paging { Page, Wanted }
import /src/person { PersonId }
import /src/stamp { Stamp }
import /src/state { database, State }

pub fn add_routes(edit router: http.Router<Text>) {
  router.write("POST /grants", give)
  router.read("GET /grants", list)
  router.write("DELETE /grants/:id", revoke)
}

data GrantView is Json {
  id: Text,
  hold: Text,
  reviewer: Text,
  expires_at: Moment,
  active: Bool,
  granted: Stamp,
  revoked: Stamp?,
}

fn view(state: State, id: Str, given: Grant, now: Moment) -> GrantView {
  Grant { hold, reviewer, expires_at, granted, revoked } = given
  GrantView {
    id,
    hold,
    reviewer,
    expires_at,
    active: state.is_in_force(given, now),
    granted,
    revoked,
  }
}

fn of_grant(id: Str, given: Grant) -> OfGrant {
  OfGrant { hold: given.hold, grant: id, reviewer: given.reviewer }
}

data NewGrant is Json { hold: Text, reviewer: PersonId, expires_at: Moment }

fn give(by: Counsel, request: Request, new: NewGrant) -> Response {
  database.write(request, by.caller, (state, tx) => {
    error.check(tx.now < new.expires_at, "expires_at has passed")
    if state.hold(new.hold).released is not none {
      fail error.conflict("that hold is released", code: "released")
    }

    _ = state.person(new.reviewer)
    if not state.is_employed(new.reviewer) {
      fail error.conflict("that person has left", code: "departed")
    }

    id = tx.new_id()
    given = Grant {
      hold: new.hold,
      reviewer: new.reviewer,
      expires_at: new.expires_at,
      granted: stamp.of(tx),
    }

    state.grants.insert(id, given)
    state.record(given.granted, :grant_given(of_grant(id, given)))
    Created(view(state, id, given, tx.now)).respond()
  })
}

fn list(_: Counsel, request: Request, wanted: Wanted) -> Page<GrantView> {
  now = Clock.now()
  database.read(request, state => {
    paging.reply(
      state.grants.all()
        .page(wanted.cursor, wanted.limit, (id, given) => some(view(state, id, given, now)))
    )
  })
}

fn revoke(by: Counsel, request: Request, id: Str) -> Response {
  database.write(request, by.caller, (state, tx) => {
    tx.allow_when_full()
    var given = error.found(state.grants.get(id))
    if given.revoked is none {
      given.revoked = stamp.of(tx)
      state.record(stamp.of(tx), :grant_revoked(of_grant(id, given)))
    }

    state.grants.put(id, given)
    http.empty(204)
  })
}
