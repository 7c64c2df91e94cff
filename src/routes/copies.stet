// The routes that record which items have been copied to somewhere safe.
import error
import json { Json }
import server/http { Request, Response }
import server/verbs { Verbs }
import /src/access { Records }
import /src/entry { ConfirmedCopy, Item, Location, Sha256 }
import /src/event { CopyChange }
import /src/paths { EntryPath }
import /src/stamp
import /src/state { database, State }
import /src/truthful { is_copy_change, only_appends, tells_only_truth, tells_of_copies }

pub fn add_routes(edit router: http.Router<Text>) {
  router.with(http.Options { max_body: 8 << 20, cpu: 2s }, group => {
    group.write("POST /people/:id/copies", confirm)
  })

  router.write("POST /people/:id/copies/withdraw", withdraw)
}

fn original(state: State, owner: Str, path: Str) -> Item {
  :item(item) = state.entry(owner, path) else fail error.bad_request("only an item has a copy")
  item
}

// `sha256` is the digest of what was read back from the copy.
data NewCopy is Json { path: EntryPath, location: Location, sha256: Sha256, moved_from: Location? }

data Batch is Json { copies: List<NewCopy> }
  where copies.size <= 1_000, "a batch has at most 1,000 copies"

fn confirm(by: Records, request: Request, id: Str, batch: Batch) -> Response {
  database.write(request, by.caller, (state, tx) => {
    add_all(edit state, id, batch.copies, stamp.of(tx))
    http.empty(204)
  })
}

fn add_all(edit state: State, owner: Str, copies: [NewCopy], confirmed: stamp.Stamp) {
  claim only_appends(old state, state)
  claim tells_only_truth(old state, state)
  claim tells_of_copies(old state, state)

  for new in copies {
    invariant only_appends(old state, state)
    invariant tells_only_truth(old state, state)
    invariant tells_of_copies(old state, state)
    invariant every seq: Int {
      if (old state).history.row(seq) is none and state.history.row(seq) is some(event) {
        event.act is :copy_confirmed(_) | :copy_moved(_)
      }
    }

    add(edit state, owner, new, confirmed) catch e { fail error.with_field(e, new.path) }
  }
}

fn add(edit state: State, owner: Str, new: NewCopy, confirmed: stamp.Stamp) {
  // A copy is confirmed only if what was read back had its item's digest.
  claim if succeeds {
    state.entries.row((owner, new.path)) is some(:item(item))
      and item.sha256 == new.sha256
      and state.copies.row((owner, new.path))?.location == new.location
  }

  claim only_appends(old state, state)
  claim tells_only_truth(old state, state)
  claim tells_of_copies(old state, state)

  // Its event says where the copy was just before this step, and where it is now.
  claim every seq: Int {
    if (old state).history.row(seq) is none and state.history.row(seq) is some(event) {
      match event.act {
        :copy_confirmed(act) => act.before is none and is_copy_change(old state, state, act)
        :copy_moved(act) => act.before is not none and is_copy_change(old state, state, act)
        else => false
      }
    }
  }

  if state.is_erased(owner, new.path) { fail error.conflict("it's erased", code: "erased") }
  if original(state, owner, new.path).sha256 != new.sha256 {
    fail error.conflict("the copy differs from the original", code: "wrong_digest")
  }

  // A copy that was just replaced here would be on no erasure list.
  known = state.copies.get((owner, new.path))
  if known?.location == new.location { return }
  if known?.location != new.moved_from {
    fail error.conflict(
      "moved_from has to say where its copy was, if it has one",
      code: "other_copy",
    )
  }

  // An erased item's copy counts too, since the eraser may still be at work there.
  if state.copies.count_by(it => it.location, new.location) > 0 {
    fail error.conflict("another item's copy is recorded there", code: "location_in_use")
  }

  state.copies.put((owner, new.path), ConfirmedCopy { location: new.location, confirmed })
  change = CopyChange {
    person: owner,
    path: new.path,
    before: known?.location,
    after: new.location,
  }

  state.record(confirmed, if known is none { :copy_confirmed(change) } else { :copy_moved(change) })
}

data Withdrawal is Json { path: EntryPath }

// For a copy that turns out to be lost or damaged. Its item blocks its containers again.
fn withdraw(by: Records, request: Request, id: Str, lost: Withdrawal) -> Response {
  database.write(request, by.caller, (state, tx) => {
    tx.allow_when_full()
    _ = original(state, id, lost.path)
    if state.is_original_erased(id, lost.path) {
      fail error.conflict("its original is erased", code: "erased")
    }

    if state.copies.get((id, lost.path)) is some(known) {
      state.copies.remove((id, lost.path))
      change = CopyChange { person: id, path: lost.path, before: known.location, after: none }
      state.record(stamp.of(tx), :copy_withdrawn(change))
    }

    http.empty(204)
  })
}
