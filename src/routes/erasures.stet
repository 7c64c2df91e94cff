// The routes that the firm's eraser uses.
import error
import json { Json }
import time
import server/http { Request, Response }
import server/verbs { Verbs }
import /src/access { Office, Records }
import /src/clearance { Estate }
import /src/entry { Location }
import /src/entry_view { EntryView }
import /src/erasable { answers_for, erases_only_cleared, is_tree, may_erase }
import /src/event { Erasure }
import /src/lists
import /src/paging { Page, Wanted }
import /src/paths { EntryPath }
import /src/retry
import /src/stamp { Stamp }
import /src/state { database, State }
import /src/truthful { only_appends, tells_only_truth, tells_of_erasures }

pub fn add_routes(edit router: http.Router<Text>) {
  router.with(paging.long_read, group => group.read("GET /erasure-list", list))
  router.with(http.Options { max_body: 8 << 20, cpu: 10s }, group => {
    group.write("POST /people/:id/erasures", record)
  })
}

data Narrowing is http.Query { person: Text?, hold: Text? }

fn list(_: Office, request: Request, narrowing: Narrowing, wanted: Wanted) -> Page<EntryView> {
  today = time.date(Clock.now())
  database.read(request, state => {
    part: lists.Part = match (narrowing.person, narrowing.hold) {
      (some(_), some(_)) => fail error.bad_request("give a person or a hold, but not both")
      (some(id), none) => {
        _ = state.person(id)
        :of_person(id)
      }
      (none, some(id)) => :of_hold(state.hold(id).scope)
      (none, none) => :whole
    }

    lists.erasure_list(state, part, wanted, today)
  })
}

// Where the eraser will go to wipe an item's copy.
data NamedCopy is Json { path: EntryPath, location: Location }

data Batch is Json { paths: List<EntryPath>, copies: List<NamedCopy> = [] }
  where paths.size <= 1_000, "a batch has at most 1,000 paths"

fn locations_by_path(copies: [NamedCopy], wanted: Set<EntryPath>) -> Map<Text, Text> {
  var locations = Map<Text, Text>()
  for NamedCopy { path, location } in copies {
    error.check(wanted.has(path), "a path is in copies, but not in paths")
    error.check(not locations.has(path), "a path is in copies twice")
    locations[path] = location
  }

  locations
}

// The eraser calls this just before it erases, and goes ahead only if it succeeds. A hold may have
// come since an earlier try. So a repeat is refused, or checked again if it has the same key.
fn record(by: Records, request: Request, id: Str, batch: Batch) -> Response {
  wanted = Set.of(batch.paths)
  locations = locations_by_path(batch.copies, wanted)
  response = database.write(request, by.caller, (state, tx) => {
    _ = state.person(id)
    erase(edit state, id, wanted, locations, stamp.of(tx))
    http.empty(204)
  })

  if not response.is_repeat { return response }

  // A retry that may go ahead saves nothing, so no other writer has to wait for its check.
  if database.read(request, state => retry.refusal(state, id, wanted)) is none { return response }

  // A large container's places could be more than one change may write.
  older = database.read(request, state => retry.older_places(state, id, wanted))
  for places in older.chunks(5_000) {
    database.change(by.caller, (state, tx) => {
      tx.allow_when_full()
      retry.put_in_order(edit state, id, places)
    })
  }

  refusal = database.change(by.caller, (state, tx) => {
    tx.allow_when_full()
    retry.record_refusal(edit state, id, wanted, stamp.of(tx))
  })

  // The hold may have been released meanwhile, or the history may show that the item went first.
  fail refusal else return response
}

fn erase(
  edit state: State,
  owner: Str,
  wanted: Set<EntryPath>,
  locations: Map<Text, Text>,
  erased: Stamp,
) {
  claim erases_only_cleared(old state, state, time.date(erased.at))
  claim only_appends(old state, state)
  claim tells_only_truth(old state, state)
  claim tells_of_erasures(old state, state)

  // An erasure is recorded only if the eraser knows where the copy is, or that there's none.
  claim every key: (Text, Text) {
    if state.erasures.row(key) != (old state).erasures.row(key) {
      key.0 == owner and is_named_right(old state, owner, key.1, locations)
    }
  }

  // No erasure takes another item's copy.
  claim every key: (Text, Text) {
    if state.erasures.row(key) != (old state).erasures.row(key) {
      every other: (Text, Text) { not (old state).shares_copy(key.0, key.1, other) }
    }
  }

  claim takes_next_place(old state, state)

  // A retry looks at every item of which this erasure leaves nothing.
  claim every path: Text {
    if is_tree(old state)
        and state.entries.row((owner, path)) is some(:item(_))
        and not (old state).is_gone(owner, path)
        and state.is_gone(owner, path) {
      any sent in wanted {
        retry.stands_alone(state, owner, wanted, sent) and answers_for(state, owner, sent, path)
      }
    }
  }

  today = time.date(erased.at)
  var estate = Estate(state, owner), checked = List<Text>()
  for path in wanted {
    invariant every each_path in checked {
      state.entries.row((owner, each_path)) is some(entry)
        and may_erase(state, owner, each_path, entry, today)
    }

    invariant every each_path in checked {
      wanted.has(each_path)
        and (if state.entries.row((owner, each_path)) is some(:container(_)) {
          not paths.is_under(each_path, wanted)
        })
    }

    entry = state.entry(owner, path) catch e { fail error.with_field(e, path) }

    // The outer container stands for this one, and checking both would read its contents twice.
    if entry is :container(_) and paths.is_inside_any(path, wanted) { continue }
    verdict = estate.verdict(path, entry, today)
    if verdict is not :cleared {
      refusal = error.conflict("its status is {entry_view.status(verdict)}", code: "not_cleared")
      fail error.with_field(refusal, path)
    }

    checked.push(path)
  }

  for path in wanted {
    if estate.copy_of(path)?.location != locations.get(path) {
      refusal =
        error.conflict("copies has to say where its copy is, if it has one", code: "other_copy")
      fail error.with_field(refusal, path)
    }
  }

  for path in wanted {
    if not state.items_sharing_copy(owner, path).is_empty() {
      refusal = error.conflict("another item's copy is recorded there", code: "location_in_use")
      fail error.with_field(refusal, path)
    }
  }

  prove every path in checked { is_named_right(state, owner, path, locations) }
  add_all(edit state, owner, checked, erased)

  prove every path: Text {
    if not (old state).is_gone(owner, path)
        and state.is_gone(owner, path)
        and not checked.has(path) {
      state.copies.row((owner, path)) is none
        and not (old state).was_erased(owner, path)
        and any sent in checked { path.starts_with(sent + "/") }
    }
  }

  prove every sent in checked {
    every path: Text {
      if is_tree(old state)
          and state.entries.row((owner, path)) is not none
          and not (old state).was_erased(owner, path)
          and not checked.has(path)
          and path.starts_with(sent + "/") {
        state.entries.row((owner, sent)) is some(:container(_))
          and not erasable.went_apart(state, owner, sent, path)
      }
    }
  }
}

fn add_all(edit state: State, owner: Str, checked: [Text], erased: Stamp) {
  claim every key: (Text, Text) {
    state.erasures.row(key)
      == if key.0 == owner and checked.has(key.1) {
        some(erased)
      } else {
        (old state).erasures.row(key)
      }
  }

  claim takes_next_place(old state, state)
  claim every path in checked { (old state).erasures.row((owner, path)) is none }
  claim only_appends(old state, state)
  claim tells_only_truth(old state, state)
  claim tells_of_erasures(old state, state)

  (in_order, first_seq) = (checked.sorted(), state.history.size() + 1)
  for done, path in in_order {
    invariant every key: (Text, Text) {
      state.erasures.row(key)
        == if key.0 == owner and in_order[..done].has(key.1) {
          some(erased)
        } else {
          (old state).erasures.row(key)
        }
    }

    invariant every i in 0..done { (old state).erasures.row((owner, in_order[i])) is none }
    invariant tells_only_truth(old state, state)

    state.erasures.insert((owner, path), erased)
    location = state.copies.get((owner, path))?.location
    state.record(erased, :erased(Erasure { person: owner, path, location }))
    if location is not none or state.entries.get((owner, path)) is some(:container(_)) {
      state.erasure_order.insert((owner, path), first_seq)
    }
  }
}

spec fn is_named_right(state: State, owner: Str, path: Str, locations: Map<Text, Text>) -> Bool {
  match state.copies.row((owner, path)) {
    some(made) => locations.get(path) is some(named) and named == made.location
    none => not locations.has(path)
  }
}

// Each new erasure of a container or of a copy is put in order after every event so far, and no
// other moves.
spec fn takes_next_place(before: State, after: State) -> Bool {
  every key: (Text, Text) {
    if after.erasures.row(key) != before.erasures.row(key)
        and (before.copies.row(key) is not none or before.entries.row(key) is some(:container(_))) {
      before.erasure_order.row(key) is none
        and after.erasure_order.row(key) is some(place)
        and place == before.history.count_in(:all) + 1
    } else {
      after.erasure_order.row(key) == before.erasure_order.row(key)
    }
  }
}
