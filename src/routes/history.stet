// The route with which counsel reads what was done, when and by whom.
import error
import server/http { Request }
import server/verbs { Verbs }
import /src/access { Counsel }
import /src/event { Event, EventView }
import /src/paging { Page, Wanted }
import /src/state { database }
import /src/story

pub fn add_routes(edit router: http.Router<Text>) {
  router.with(paging.long_read, group => group.read("GET /history", list))
}

data Narrowing is http.Query { person: Text?, hold: Text?, path: Text? }

fn list(_: Counsel, request: Request, narrowing: Narrowing, wanted: Wanted) -> Page<EventView> {
  database.read(request, state => {
    (cursor, limit) = (wanted.cursor, wanted.limit)
    paging.reply(match (narrowing.person, narrowing.hold, narrowing.path) {
      (none, none, none) => state.history.all().page(cursor, limit, view)
      (some(id), none, none) => {
        _ = state.person(id)
        state.history.all_with_key(it => it.person, id).page(cursor, limit, view)
      }
      (none, some(id), none) => {
        _ = state.hold(id)
        state.history.all_with_key(it => it.hold, id).page(cursor, limit, view)
      }
      (some(id), none, some(path)) => story.page(state, id, path, wanted)
      else => fail error.bad_request("give a person, a person and a path, or a hold")
    })
  })
}

fn view(seq: Int, event: Event) -> EventView? { event.view(seq) }
