// The reviewers' routes. Whatever a reviewer may not see gets 404, as if it didn't exist.
import error
import json { Json }
import server/http { Request }
import server/verbs { Verbs }
import /src/access { Reviewer }
import /src/custody { Link }
import /src/paging { Page, Wanted }
import /src/review { HeldItem }
import /src/stamp { Stamp }
import /src/state { database }

pub fn add_routes(edit router: http.Router<Text>) {
  router.read("GET /reviews", list)
  router.write("GET HEAD /reviews/:id/item", show_item)
  router.with(paging.long_read, group => {
    group.read("GET /reviews/:id/items", list_items)
    group.read("GET /reviews/:id/story", show_story)
  })
}

// A review's id is its grant's.
data ReviewView is Json { id: Text, hold: Text, matter: Text?, expires_at: Moment }

fn list(by: Reviewer, request: Request, wanted: Wanted) -> Page<ReviewView> {
  now = Clock.now()
  database.read(request, state => {
    reviewer = error.found(state.live_key(by.caller.id)?.person)
    rows = state.grants.all_with_key(it => it.reviewer, reviewer)
    paging.reply(rows.page(wanted.cursor, wanted.limit, (id, grant) => {
      scope = try review.scope_for(state, by.caller.id, id, now)
      ReviewView { id, hold: grant.hold, matter: scope.matter, expires_at: grant.expires_at }
    }))
  })
}

fn list_items(by: Reviewer, request: Request, id: Str, wanted: Wanted) -> Page<HeldItem> {
  now = Clock.now()
  database.read(request, state => review.items(state, by.caller.id, id, now, wanted))
}

data At is http.Query { person: Text, path: Text }

// The vault sends this with the reviewer's token, before it hands over an item's contents.
fn show_item(by: Reviewer, request: Request, id: Str, at: At) -> HeldItem {
  asked = Stamp { at: Clock.now(), by: by.caller.id }
  recorded =
    database.read(request, state => review.item_if_recorded(state, id, at.person, at.path, asked))

  // This isn't a `write`, whose stored reply an idempotency key could fetch after the grant ends.
  recorded else database.change(
    by.caller,
    (state, tx) => review.record_item(edit state, id, at.person, at.path, stamp.of(tx)),
  )
}

fn show_story(by: Reviewer, request: Request, id: Str, at: At, wanted: Wanted) -> Page<Link> {
  now = Clock.now()
  database.read(request, state => {
    custody.page(state, by.caller.id, id, now, at.person, at.path, wanted)
  })
}
