// Whether the eraser may still go ahead with an erasure that's already recorded. It may have lost
// the first reply and wiped nothing, so what the records call erased may all still be there.
import error
import ./clearance { Estate }
import ./erasable { is_unheld }
import ./event { AtPath }
import ./paths { EntryPath }
import ./stamp { Stamp }
import ./state { State }
import ./truthful { is_told, only_appends, tells_only_truth }

// The erasure of `wanted` left nothing of the item at `path`, through its path `sent`. Later writes
// don't change this: once a container is erased, nothing in it gains or loses a copy, and only the
// items that have one can be erased.
pub spec fn took_last(
  state: State,
  owner: Str,
  wanted: Set<EntryPath>,
  sent: Str,
  path: Str,
) -> Bool {
  path == sent
    or (state.entries.row((owner, sent)) is some(:container(_))
      and not paths.is_under(sent, wanted)
      and path.starts_with(sent + "/")
      and state.copies.row((owner, path)) is none
      and not went_apart(state, owner, sent, path))
}

// What's at `path` was erased by itself, or with a folder that's inside `container`.
spec fn went_apart(state: State, owner: Str, container: Str, path: Str) -> Bool {
  any erased: Text {
    state.erasures.row((owner, erased)) is not none
      and erased.starts_with(container + "/")
      and (path == erased or path.starts_with(erased + "/"))
  }
}

spec fn spares_held(state: State, owner: Str, wanted: Set<EntryPath>, sent: Str) -> Bool {
  every path: Text {
    if state.entries.row((owner, path)) is some(:item(item))
        and took_last(state, owner, wanted, sent, path) {
      is_unheld(state, owner, item)
    }
  }
}

// No held item would lose its copy along with that of `sent`.
spec fn spares_others(state: State, owner: Str, sent: Str) -> Bool {
  every other: (Text, Text) {
    if state.shares_copy(owner, sent, other) and state.entries.row(other) is some(:item(item)) {
      is_unheld(state, other.0, item)
    }
  }
}

spec fn spares_all(state: State, owner: Str, wanted: Set<EntryPath>) -> Bool {
  every sent in wanted {
    spares_held(state, owner, wanted, sent) and spares_others(state, owner, sent)
  }
}

// Fails unless the erasure of `wanted`, which was accepted earlier, may be carried out now.
fn check(state: State, owner: Str, wanted: Set<EntryPath>) {
  claim succeeds == spares_all(state, owner, wanted)

  estate = Estate(state, owner)
  for sent in wanted {
    if takes_held(estate, wanted, sent) {
      refused = error.conflict("a hold has come, so keep whatever isn't wiped yet", code: "held")
      fail error.with_field(refused, sent)
    }
  }

  // An earlier build may have recorded an erasure whose copy shares its location.
  for sent in wanted {
    if state.items_sharing_copy(owner, sent).any(other => is_held_item(state, other)) {
      refused = error.conflict("a held item's copy is recorded there", code: "location_in_use")
      fail error.with_field(refused, sent)
    }
  }
}

pub fn refusal(state: State, owner: Str, wanted: Set<EntryPath>) -> error.Error? {
  check(state, owner, wanted) catch refused { return refused }
  none
}

// This returns the refusal, if there is one, since failing with it would undo its event.
pub fn record_refusal(
  edit state: State,
  owner: Str,
  wanted: Set<EntryPath>,
  stamp: Stamp,
) -> error.Error? {
  claim (result is none) == spares_all(old state, owner, wanted)
  claim if result is none { identical(state, old state) }
  claim if result is some(refused) {
    is_told(old state, state, :retry_refused(AtPath {
      person: owner,
      path: error.field_of(refused),
    }))
  }

  claim only_appends(old state, state)
  claim tells_only_truth(old state, state)

  refused = try refusal(state, owner, wanted)
  state.record(stamp, :retry_refused(AtPath { person: owner, path: error.field_of(refused) }))
  refused
}

fn is_held_item(state: State, key: (Text, Text)) -> Bool {
  state.entries.get(key) is some(:item(item)) and Estate(state, key.0).is_held(item)
}

fn takes_held(estate: Estate, wanted: Set<EntryPath>, sent: Str) -> Bool {
  claim result == not spares_held(estate.state, estate.owner, wanted, sent)

  entry = estate.state.entries.get((estate.owner, sent)) else panic("what was erased is listed")
  if entry is :item(item) { return estate.is_held(item) }

  // The outer container stands for this one, which may even have been erased earlier.
  if paths.is_inside_any(sent, wanted) { return false }
  for row in estate.state.contents(estate.owner, sent) {
    invariant every inner: Text {
      if estate.state.entries.row((estate.owner, inner)) is some(:item(item))
          and took_last(estate.state, estate.owner, wanted, sent, inner)
          and _rest.rows_left().get((estate.owner, inner)) is none {
        is_unheld(estate.state, estate.owner, item)
      }
    }

    path = row.key().1
    if row.value() is :item(item)
        and estate.copy_of(path) is none
        and estate.is_held(item)
        and not is_erased_apart(estate.state, estate.owner, sent, path) {
      return true
    }
  }

  false
}

fn is_erased_apart(state: State, owner: Str, container: Str, path: Str) -> Bool {
  proved require path.starts_with(container + "/")
  claim result == went_apart(state, owner, container, path)

  var around = path
  while around != container {
    invariant around == container or around.starts_with(container + "/")

    if state.erasures.has((owner, around)) { return true }
    around = paths.parent(around) else panic("it's inside the container")
  }

  false
}
