// The routes that set retention periods.
import json { Json }
import server/http { Request, Response }
import server/verbs { Verbs }
import /src/access { Counsel, Office }
import /src/event { PeriodChange }
import /src/paging { Page, Wanted }
import /src/retention { Months, Period, PeriodName, Start }
import /src/stamp { Stamp }
import /src/state { database }

pub fn add_routes(edit router: http.Router<Text>) {
  router.write("PUT /retention-periods/:name", set)
  router.read("GET /retention-periods", list)
}

data PeriodView is Json { name: Text, months: Int, counted_from: Start, set: Stamp }

fn view(name: Str, period: Period) -> PeriodView {
  PeriodView { name, months: period.months, counted_from: period.counted_from, set: period.set }
}

data NewPeriod is Json { months: Months, counted_from: Start }

// Items name their period, so a change here applies to all of them at once.
fn set(by: Counsel, request: Request, name: PeriodName, new: NewPeriod) -> Response {
  database.write(request, by.caller, (state, tx) => {
    period = Period { months: new.months, counted_from: new.counted_from, set: stamp.of(tx) }
    (before, after) = (state.periods.get(name)?.terms(), period.terms())
    if before != after {
      state.record(period.set, :period_set(PeriodChange { period: name, before, after }))
    }

    state.periods.put(name, period)
    http.json_of(200, view(name, period))
  })
}

fn list(_: Office, request: Request, wanted: Wanted) -> Page<PeriodView> {
  database.read(request, state => {
    rows = state.periods.all()
    paging.reply(rows.page(wanted.cursor, wanted.limit, (name, period) => some(view(name, period))))
  })
}
