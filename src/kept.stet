// The items that the eraser may still have, though they're recorded as erased. It may have lost an
// erasure's reply and wiped nothing, and once its retry is refused, it keeps all that's left.
import ./clearance { Estate }
import ./erasable { answers_for, is_unheld, keeps_none_held, takes_none_held, went_apart }
import ./paths
import ./state { State }

// Whether a hold covers an item that was kept in this container.
pub fn has_held(edit estate: Estate, container: Str) -> Bool {
  claim result == not keeps_none_held(estate.state, estate.owner, container)

  refused = refused_inside(estate.state, estate.owner, container)
  for done, erased in refused {
    invariant every i in 0..done { takes_none_held(estate.state, estate.owner, refused[i]) }

    if answers_for_held(edit estate, erased) { return true }
  }

  false
}

fn refused_inside(state: State, owner: Str, container: Str) -> List<Text> {
  claim every path: Text {
    result.has(path)
      == (path.starts_with(container + "/") and state.refusals.row((owner, path)) is not none)
  }

  // `under` narrows nothing more, but the proof needs it to know whose the rows are.
  rows = state.refusals.all().under(owner).with_prefix((owner, paths.inside(container)))
  prove every path: Text {
    if path.starts_with(container + "/") {
      rows.rows_left().get((owner, path)) == state.refusals.row((owner, path))
    }
  }

  prove every path: Text {
    if rows.rows_left().get((owner, path)) is not none { path.starts_with(container + "/") }
  }

  prove every key: (Text, Text) {
    if rows.rows_left().get(key) is not none { key.0 == owner }
  }

  rows.keys().map(((_, path)) => path)
}

// Whether a hold covers an item that the erasure of this path answers for.
pub fn answers_for_held(edit estate: Estate, erased: Str) -> Bool {
  claim result == not takes_none_held(estate.state, estate.owner, erased)

  (state, owner) = (estate.state, copy estate.owner)
  entry = state.entries.get((owner, erased)) else panic("what was erased is listed")
  if entry is :item(item) { return estate.is_held(item) }
  for row in state.contents(owner, erased) {
    invariant identical(estate.state, state) and estate.owner == owner
    invariant every inner: Text {
      if state.entries.row((owner, inner)) is some(:item(item))
          and answers_for(state, owner, erased, inner)
          and _rest.rows_left().get((owner, inner)) is none {
        is_unheld(state, owner, item)
      }
    }

    if row.value() is :item(item)
        and estate.is_held(item)
        and is_last_in(state, owner, erased, row.key().1) {
      return true
    }
  }

  false
}

// Whether nothing is left of this item but what the container's erasure was to wipe.
fn is_last_in(state: State, owner: Str, container: Str, path: Str) -> Bool {
  proved require path.starts_with(container + "/")
  proved require state.entries.row((owner, container)) is some(:container(_))
  claim result == answers_for(state, owner, container, path)

  if not state.copies.has((owner, path)) {
    return not is_erased_apart(state, owner, container, path)
  }

  if not state.erasures.has((owner, path)) { return false }
  outer = state.erasure_order.get((owner, container)) else return true
  state.erasure_order.get((owner, path)) is some(own) and outer < own
}

fn is_erased_apart(state: State, owner: Str, container: Str, path: Str) -> Bool {
  proved require path.starts_with(container + "/")
  claim result == went_apart(state, owner, container, path)

  var around = path
  while around != container {
    invariant around == container or around.starts_with(container + "/")

    if state.erasures.has((owner, around)) { return true }
    around = paths.parent(around) else panic("it's inside the container")
  }

  false
}
