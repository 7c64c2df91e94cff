// The route that says how far a person's accounts have been dismantled.
import json { Json }
import time
import server/http { Request }
import server/verbs { Verbs }
import /src/access { Office }
import /src/clearance { Verdict }
import /src/estate { Estate }
import /src/paging
import /src/state { database }

pub fn add_routes(edit router: http.Router<Text>) {
  router.with(paging.long_read, group => group.read("GET /people/:id/progress", show))
}

// How many entries have each status.
data Counts {
  in_use: Int = 0,
  listing_incomplete: Int = 0,
  held: Int = 0,
  retained: Int = 0,
  cleared: Int = 0,
  erased: Int = 0,
}

fn Counts.add(edit self, verdict: Verdict) {
  match verdict {
    :in_use => @in_use += 1
    :listing_incomplete => @listing_incomplete += 1
    :held => @held += 1
    :retained(_) => @retained += 1
    :cleared => @cleared += 1
    :erased => @erased += 1
  }
}

type Stage = employed | taking_inventory | erasing | preserving | dismantled

fn stage_after_departure(counts: Counts) -> Stage {
  if counts == Counts {} or counts.listing_incomplete > 0 { return :taking_inventory }
  if counts.cleared > 0 { return :erasing }
  if counts.held > 0 or counts.retained > 0 { :preserving } else { :dismantled }
}

data Progress is Json { stage: Stage, entries: Counts }

fn show(_: Office, request: Request, id: Str) -> Progress {
  today = time.date(Clock.now())
  database.read(request, state => {
    _ = state.person(id)
    var estate = Estate(state, id)
    var counts = Counts {}
    for row in state.entries.all().under(id) {
      counts.add(clearance.verdict(edit estate, row.key().1, row.value(), today))
    }

    Progress {
      stage: if state.is_employed(id) { :employed } else { stage_after_departure(counts) },
      entries: counts,
    }
  })
}
