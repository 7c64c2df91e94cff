// Taking the inventory of a person's things.
import error
import ./entry { Entry, Item }
import ./erasable { is_tree, is_unheld }
import ./estate { Estates }
import ./event { AtPath, ItemChange }
import ./paths
import ./stamp { Stamp }
import ./state { State }
import ./truthful { only_appends, tells_only_truth, tells_of_items, tells_of_completions }

// Erasing a container checks all that's in it in one change, for which other writers wait.
pub const max_entries = 100_000

pub fn count_inside(state: State, owner: Str, container: Str) -> Int {
  state.entries.count_prefix((owner, paths.inside(container)))
}

// Every entry is still listed as it was, or is an item that could be corrected in that way.
spec fn keeps_entries(before: State, after: State) -> Bool {
  every key: (Text, Text) {
    if before.entries.row(key) is some(listed) and after.entries.row(key) != some(listed) {
      listed is :item(was)
        and after.entries.row(key) is some(:item(now))
        and (now.widens(was) or is_unheld(before, key.0, was))
        and (now.sha256 == was.sha256 or before.copies.row(key) is none)
        and not before.is_gone(key.0, key.1)
    }
  }
}

// Every new entry is in a container that still stands, and has reopened its listing.
spec fn adds_openly(before: State, after: State) -> Bool {
  every key: (Text, Text) {
    if before.entries.row(key) is none and after.entries.row(key) is not none {
      after.completions.row((key.0, paths.top(key.1))) is none
        and not (paths.parent(key.1) is some(parent) and before.was_erased(key.0, parent))
    }
  }
}

// Lists these paths' entries in order. A refusal names its path.
pub fn add_all(edit state: State, owner: Str, entries: Map<Text, Entry>, stamp: Stamp) {
  claim keeps_entries(old state, state)
  claim adds_openly(old state, state)
  claim only_appends(old state, state)
  claim tells_only_truth(old state, state)
  claim tells_of_items(old state, state)
  claim tells_of_completions(old state, state)
  claim if is_tree(old state) { is_tree(state) }

  // No entry changes a name or a hold, so corrections can be judged by how those were at the start.
  at_start = copy state
  var estates = Estates(at_start)
  for path, entry in entries {
    invariant identical(estates.state, old state)
    invariant every later: Text {
      if _rest.has(later) {
        state.entries.row((owner, later)) == (old state).entries.row((owner, later))
      }
    }

    // So no later entry makes an event untrue.
    invariant every seq: Int {
      if (old state).history.row(seq) is none and state.history.row(seq) is some(event) {
        event.act is :listed(act) | :corrected(act) and not _rest.has(act.path)
      }
    }

    invariant keeps_entries(old state, state)
    invariant adds_openly(old state, state)
    invariant only_appends(old state, state)
    invariant tells_only_truth(old state, state)
    invariant tells_of_items(old state, state)
    invariant tells_of_completions(old state, state)
    invariant if is_tree(old state) { is_tree(state) }

    add(edit state, edit estates, owner, path, entry, stamp) catch e {
      fail error.with_field(e, path)
    }
  }
}

// Adds an entry to the inventory, or corrects an item. Listing the same thing again changes
// nothing.
fn add(
  edit state: State,
  edit estates: Estates,
  owner: Str,
  path: Str,
  entry: Entry,
  stamp: Stamp,
) {
  if entry is :item(item) and not state.periods.has(item.retention) {
    fail error.conflict("there is no such retention period", code: "unknown_period")
  }

  if state.entries.get((owner, path)) is some(listed) {
    if listed == entry { return }
    if (listed, entry) is (:item(was), :item(now)) {
      return correct(edit state, edit estates, owner, path, was, now, stamp)
    }

    fail error.conflict("something else is listed there", code: "taken")
  }

  if paths.parent(path) is some(parent) {
    if state.entries.get((owner, parent)) is not some(:container(_)) {
      fail error.conflict("its container isn't listed", code: "no_container")
    }

    if state.is_original_erased(owner, parent) {
      fail error.conflict("its container is erased", code: "erased")
    }
  } else if entry is :item(_) {
    fail error.bad_request("an item has to be in a container")
  }

  top = paths.top(path)
  if count_inside(state, owner, top) >= max_entries {
    fail error.conflict("a top-level container has at most {max_entries} entries", code: "too_many")
  }

  state.entries.insert((owner, path), entry)
  state.completions.remove((owner, top))  // Whoever called it complete didn't know of this.
  if entry is :item(item) {
    state.record(stamp, :listed(ItemChange { person: owner, path, before: none, after: item }))
  }
}

fn correct(
  edit state: State,
  edit estates: Estates,
  owner: Str,
  path: Str,
  was: Item,
  now: Item,
  stamp: Stamp,
) {
  if state.is_erased(owner, path) { fail error.conflict("it's erased", code: "erased") }
  if now.sha256 != was.sha256 and state.copies.has((owner, path)) {
    fail error.conflict("its copy has the old digest", code: "wrong_digest")
  }

  if not now.widens(was) and estates.of(owner).is_held(was) {
    fail error.conflict("a held item can only gain matters and days", code: "held")
  }

  state.entries.put((owner, path), :item(now))
  state.record(stamp, :corrected(ItemChange { person: owner, path, before: was, after: now }))
}

// Records that everything in a top-level container has been listed. Until then, it might only look
// empty. That can't be known while its owner can still add to it.
pub fn complete(edit state: State, owner: Str, top: Str, entries: Int, stamp: Stamp) {
  _ = state.entry(owner, top)
  error.check(paths.parent(top) is none, "that isn't a top-level container")
  if state.is_employed(owner) { fail error.conflict("its owner hasn't left", code: "in_use") }
  listed = count_inside(state, owner, top)
  if listed != entries {
    fail error.conflict("the inventory has {listed} entries in it", code: "wrong_count")
  }

  if state.completions.has((owner, top)) { return }
  state.completions.insert((owner, top), stamp)
  state.record(stamp, :completed(AtPath { person: owner, path: top }))
}
