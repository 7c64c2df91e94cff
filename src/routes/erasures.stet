// The routes that the firm's eraser uses.
import error
import json { Json }
import time
import server/http { Request, Response }
import server/verbs { Verbs }
import /src/access { Office, Records }
import /src/entry { Location }
import /src/entry_view { EntryView }
import /src/erasure
import /src/lists
import /src/paging { Page, Wanted }
import /src/paths { EntryPath }
import /src/retry
import /src/stamp
import /src/state { database }

pub fn add_routes(edit router: http.Router<Text>) {
  router.with(paging.long_read, group => group.read("GET /erasure-list", list))
  router.with(http.Options { max_body: 8 << 20, cpu: 10s }, group => {
    group.write("POST /people/:id/erasures", record)
  })
}

data Narrowing is http.Query { person: Text?, hold: Text? }

fn list(_: Office, request: Request, narrowing: Narrowing, wanted: Wanted) -> Page<EntryView> {
  today = time.date(Clock.now())
  database.read(request, state => {
    part: lists.Part = match (narrowing.person, narrowing.hold) {
      (some(_), some(_)) => fail error.bad_request("give a person or a hold, but not both")
      (some(id), none) => {
        _ = state.person(id)
        :of_person(id)
      }
      (none, some(id)) => :of_hold(state.hold(id).scope)
      (none, none) => :whole
    }

    lists.erasure_list(state, part, wanted, today)
  })
}

// Where the eraser will go to wipe an item's copy.
data NamedCopy is Json { path: EntryPath, location: Location }

data Batch is Json { paths: List<EntryPath>, copies: List<NamedCopy> = [] }
  where paths.size <= 1_000, "a batch has at most 1,000 paths"

fn locations_by_path(copies: [NamedCopy], wanted: Set<EntryPath>) -> Map<Text, Text> {
  var locations = Map<Text, Text>()
  for NamedCopy { path, location } in copies {
    error.check(wanted.has(path), "a path is in copies, but not in paths")
    error.check(not locations.has(path), "a path is in copies twice")
    locations[path] = location
  }

  locations
}

// The eraser calls this just before it erases, and goes ahead only if it succeeds. A hold may have
// come since an earlier try. So a repeat is refused, or checked again if it has the same key.
fn record(by: Records, request: Request, id: Str, batch: Batch) -> Response {
  wanted = Set.of(batch.paths)
  locations = locations_by_path(batch.copies, wanted)
  response = database.write(request, by.caller, (state, tx) => {
    _ = state.person(id)
    erasure.erase(edit state, id, wanted, locations, stamp.of(tx))
    http.empty(204)
  })

  if response.is_repeat { retry.check(request, by.caller, id, wanted) }
  response
}
