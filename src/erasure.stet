// Recording an erasure, the first time that the eraser asks for it. retry.stet has the later times.
import error
import time { Date }
import ./clearance
import ./entry_view
import ./erasable { answers_for, erases_only_cleared, is_tree, may_erase }
import ./estate { Estate }
import ./event { Erasure }
import ./paths { EntryPath }
import ./stamp { Stamp }
import ./state { State }
import ./truthful { only_appends, tells_only_truth, tells_of_erasures }

pub spec fn stands_alone(state: State, owner: Str, wanted: Set<EntryPath>, sent: Str) -> Bool {
  not (state.entries.row((owner, sent)) is some(:container(_)) and paths.is_under(sent, wanted))
}

// Whether this is a container inside another that the batch names. The outer one stands for it, so
// it gets no verdict and no record of its own, and may even have been erased earlier.
pub fn is_inner_container(state: State, owner: Str, wanted: Set<EntryPath>, sent: Str) -> Bool {
  claim result == not stands_alone(state, owner, wanted, sent)

  state.entries.get((owner, sent)) is some(:container(_)) and paths.is_inside_any(sent, wanted)
}

// Records the whole batch, or fails with its first refusal. `locations` says where the eraser will
// go to wipe each path's copy.
pub fn erase(
  edit state: State,
  owner: Str,
  wanted: Set<EntryPath>,
  locations: Map<Text, Text>,
  erased: Stamp,
) {
  claim erases_only_cleared(old state, state, time.date(erased.at))
  claim only_appends(old state, state)
  claim tells_only_truth(old state, state)
  claim tells_of_erasures(old state, state)

  // An erasure is recorded only if the eraser knows where the copy is, or that there's none.
  claim every key: (Text, Text) {
    if state.erasures.row(key) != (old state).erasures.row(key) {
      key.0 == owner and is_named_right(old state, owner, key.1, locations)
    }
  }

  // No erasure takes another item's copy.
  claim every key: (Text, Text) {
    if state.erasures.row(key) != (old state).erasures.row(key) {
      every other: (Text, Text) { not (old state).shares_copy(key.0, key.1, other) }
    }
  }

  claim takes_next_position(old state, state)

  // A retry looks at every item of which this erasure leaves nothing.
  claim every path: Text {
    if is_tree(old state)
        and state.entries.row((owner, path)) is some(:item(_))
        and not (old state).is_gone(owner, path)
        and state.is_gone(owner, path) {
      any sent in wanted {
        stands_alone(state, owner, wanted, sent) and answers_for(state, owner, sent, path)
      }
    }
  }

  checked = cleared_paths(state, owner, wanted, time.date(erased.at))
  check_copies(state, owner, wanted, locations)
  add_all(edit state, owner, checked, erased)

  prove every path: Text {
    if not (old state).is_gone(owner, path)
        and state.is_gone(owner, path)
        and not checked.has(path) {
      state.copies.row((owner, path)) is none
        and not (old state).was_erased(owner, path)
        and any sent in checked { path.starts_with(sent + "/") }
    }
  }

  prove every sent in checked {
    every path: Text {
      if is_tree(old state)
          and state.entries.row((owner, path)) is not none
          and not (old state).was_erased(owner, path)
          and not checked.has(path)
          and path.starts_with(sent + "/") {
        state.entries.row((owner, sent)) is some(:container(_))
          and not erasable.went_apart(state, owner, sent, path)
      }
    }
  }
}

// Returns the paths that get a record of their own. Fails unless each of those is cleared.
fn cleared_paths(state: State, owner: Str, wanted: Set<EntryPath>, today: Date) -> List<Text> {
  claim if succeeds {
    every path in result {
      state.entries.row((owner, path)) is some(entry)
        and may_erase(state, owner, path, entry, today)
        and wanted.has(path)
        and stands_alone(state, owner, wanted, path)
    }
  }

  var estate = Estate(state, owner), checked = List<Text>()
  for path in wanted {
    invariant every earlier in checked {
      state.entries.row((owner, earlier)) is some(entry)
        and may_erase(state, owner, earlier, entry, today)
        and wanted.has(earlier)
        and stands_alone(state, owner, wanted, earlier)
    }

    entry = state.entry(owner, path) catch e { fail error.with_field(e, path) }
    if is_inner_container(state, owner, wanted, path) { continue }
    verdict = clearance.verdict(edit estate, path, entry, today)
    if verdict is not :cleared {
      refusal = error.conflict("its status is {entry_view.status(verdict)}", code: "not_cleared")
      fail error.with_field(refusal, path)
    }

    checked.push(path)
  }

  checked
}

// Any path's `other_copy` comes before another's `location_in_use`, so each has its own loop.
fn check_copies(state: State, owner: Str, wanted: Set<EntryPath>, locations: Map<Text, Text>) {
  claim if succeeds {
    every path in wanted { is_named_right(state, owner, path, locations) }
  }

  claim if succeeds {
    every path in wanted {
      every other: (Text, Text) { not state.shares_copy(owner, path, other) }
    }
  }

  for path in wanted {
    invariant every done in wanted {
      if not _rest.has(done) { is_named_right(state, owner, done, locations) }
    }

    if state.copies.get((owner, path))?.location != locations.get(path) {
      refusal =
        error.conflict("copies has to say where its copy is, if it has one", code: "other_copy")
      fail error.with_field(refusal, path)
    }
  }

  for path in wanted {
    if not state.items_sharing_copy(owner, path).is_empty() {
      refusal = error.conflict("another item's copy is recorded there", code: "location_in_use")
      fail error.with_field(refusal, path)
    }
  }
}

fn add_all(edit state: State, owner: Str, checked: [Text], erased: Stamp) {
  claim every key: (Text, Text) {
    state.erasures.row(key)
      == if key.0 == owner and checked.has(key.1) {
        some(erased)
      } else {
        (old state).erasures.row(key)
      }
  }

  claim takes_next_position(old state, state)
  claim every path in checked { (old state).erasures.row((owner, path)) is none }
  claim only_appends(old state, state)
  claim tells_only_truth(old state, state)
  claim tells_of_erasures(old state, state)

  (in_order, first_seq) = (checked.sorted(), state.history.size() + 1)
  for done, path in in_order {
    invariant every key: (Text, Text) {
      state.erasures.row(key)
        == if key.0 == owner and in_order[..done].has(key.1) {
          some(erased)
        } else {
          (old state).erasures.row(key)
        }
    }

    invariant every i in 0..done { (old state).erasures.row((owner, in_order[i])) is none }
    invariant tells_only_truth(old state, state)

    state.erasures.insert((owner, path), erased)
    location = state.copies.get((owner, path))?.location
    state.record(erased, :erased(Erasure { person: owner, path, location }))
    if location is not none or state.entries.get((owner, path)) is some(:container(_)) {
      state.erasure_order.insert((owner, path), first_seq)
    }
  }
}

spec fn is_named_right(state: State, owner: Str, path: Str, locations: Map<Text, Text>) -> Bool {
  match state.copies.row((owner, path)) {
    some(made) => locations.get(path) is some(named) and named == made.location
    none => not locations.has(path)
  }
}

// Each new erasure of a container or of a copy is put in order after every event so far, and no
// other moves.
spec fn takes_next_position(before: State, after: State) -> Bool {
  every key: (Text, Text) {
    if after.erasures.row(key) != before.erasures.row(key)
        and (before.copies.row(key) is not none or before.entries.row(key) is some(:container(_))) {
      before.erasure_order.row(key) is none
        and after.erasure_order.row(key) is some(position)
        and position == before.history.count_in(:all) + 1
    } else {
      after.erasure_order.row(key) == before.erasure_order.row(key)
    }
  }
}
