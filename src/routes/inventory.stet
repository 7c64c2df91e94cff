// The routes that take a person's inventory, and show what is to become of each entry.
import error
import json { Json }
import time { Date }
import server/http { Request, Response }
import server/verbs { Verbs }
import /src/access { Office, Records }
import /src/entry { Entry, Item, Kind, Sha256 }
import /src/entry_view { EntryView }
import /src/estate { Estate }
import /src/listing
import /src/paging { Page, Wanted }
import /src/paths { EntryPath }
import /src/retention { PeriodName }
import /src/spelling { Matter }
import /src/stamp
import /src/state { database }

pub fn add_routes(edit router: http.Router<Text>) {
  router.with(http.Options { max_body: 8 << 20, cpu: 2s }, group => {
    group.write("POST /people/:id/inventory", add)
  })

  router.write("POST /people/:id/inventory/complete", complete)
  router.read("GET /people/:id/entry", show)
  router.with(paging.long_read, group => group.read("GET /people/:id/inventory", list))
}

data NewContainer is Json { path: EntryPath, kind: Kind }

type Matters = List<Matter> where it.size <= 20

// `matters` has no default, since leaving it out by mistake would hide the item from their holds.
data NewItem is Json {
  path: EntryPath,
  first_date: Date,
  last_date: Date,
  matters: Matters,
  retention: PeriodName,
  sha256: Sha256,
} where first_date <= last_date, "its dates end before they begin"

fn NewItem.item(self) -> Item {
  Item {
    first_date: @first_date,
    last_date: @last_date,
    matters: spelling.matter_keys(@matters),
    retention: @retention,
    sha256: @sha256,
  }
}

data Batch is Json { containers: List<NewContainer> = [], items: List<NewItem> = [] }
  where containers.size + items.size <= 1_000, "a batch has at most 1,000 entries"

// Returns the entries in the order of their paths, which puts each container before its contents.
fn Batch.entries(self) -> Map<Text, Entry> {
  var entries = List<(Text, Entry)>()
  for new in @containers { entries.push((new.path, :container(new.kind))) }
  for new in @items { entries.push((new.path, :item(new.item()))) }
  Map.of_pairs(entries.sorted_by(((path, _)) => path[..]))
}

fn add(by: Records, request: Request, id: Str, batch: Batch) -> Response {
  entries = batch.entries()

  // The second would replace the first, and could take away its matters.
  error.check(
    entries.size == batch.containers.size + batch.items.size,
    "a path is in the batch twice",
  )
  database.write(request, by.caller, (state, tx) => {
    _ = state.person(id)
    listing.add_all(edit state, id, entries, stamp.of(tx))
    http.empty(204)
  })
}

data Completion is Json { path: EntryPath, entries: Int }

fn complete(by: Records, request: Request, id: Str, claimed: Completion) -> Response {
  database.write(request, by.caller, (state, tx) => {
    listing.complete(edit state, id, claimed.path, claimed.entries, stamp.of(tx))
    http.empty(204)
  })
}

data At is http.Query { path: EntryPath }

fn show(_: Office, request: Request, id: Str, at: At) -> EntryView {
  today = time.date(Clock.now())
  database.read(request, state => {
    entry = state.entry(id, at.path)
    var estate = Estate(state, id)
    entry_view.of(edit estate, at.path, entry, today)
  })
}

fn list(_: Office, request: Request, id: Str, wanted: Wanted) -> Page<EntryView> {
  today = time.date(Clock.now())
  database.read(request, state => {
    _ = state.person(id)
    var estate = Estate(state, id)
    paging.reply(
      state.entries.all().under(id).page(wanted.cursor, wanted.limit, ((_, path), entry) => {
        some(entry_view.of(edit estate, path, entry, today))
      })
    )
  })
}
