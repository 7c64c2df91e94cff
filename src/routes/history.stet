// The route with which counsel reads what was done, when and by whom.
import server/http { Request }
import server/verbs { Verbs }
import /src/access { Counsel }
import /src/event { EventView }
import /src/paging { Page, Wanted }
import /src/state { database }

pub fn add_routes(edit router: http.Router<Text>) { router.read("GET /history", list) }

fn list(_: Counsel, request: Request, wanted: Wanted) -> Page<EventView> {
  database.read(request, state => {
    rows = state.history.all()
    paging.reply(rows.page(wanted.cursor, wanted.limit, (seq, event) => some(event.view(seq))))
  })
}
