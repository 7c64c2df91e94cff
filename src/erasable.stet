// What may be erased, in the terms of SPEC.md and NOTES.md. Only claims use these definitions, and
// the code must not share them.
import time { Date }
import ./entry { Entry, Item }
import ./state { State }

pub spec fn may_erase(state: State, owner: Str, path: Str, entry: Entry, today: Date) -> Bool {
  opaque
  not state.is_gone(owner, path)
    and state.left(owner) is not none
    and is_listing_complete(state, owner, path)
    and match entry {
      :item(item) => is_free(state, owner, item, today)
      :container(_) =>
        is_all_expendable(state, owner, path, today) and keeps_none_held(state, owner, path)
    }
}

// The top-level container that this is, or is in, has been called complete.
pub spec fn is_listing_complete(state: State, owner: Str, path: Str) -> Bool {
  any top: Text {
    state.completions.row((owner, top)) is not none
      and not top.has('/')
      and (path == top or path.starts_with(top + "/"))
  }
}

// No hold that is stored and unreleased covers this item of the owner's.
pub spec fn is_unheld(state: State, owner: Str, item: Item) -> Bool {
  opaque
  state.people.row(owner) is some(person) and every id: Text {
    if state.holds.row(id) is some(hold) and hold.released is none {
      not (hold.scope.custodian.is_on(owner, person) and hold.scope.is_about(item))
    }
  }
}

// The owner has left, and the last day of the item's retention period is over.
pub spec fn is_past_retention(state: State, owner: Str, item: Item, today: Date) -> Bool {
  state.left(owner) is some(left)
    and state.periods.row(item.retention) is some(period)
    and period.is_over(item.last_date, time.date(left.at), today)
}

pub spec fn is_free(state: State, owner: Str, item: Item, today: Date) -> Bool {
  opaque
  is_unheld(state, owner, item) and is_past_retention(state, owner, item, today)
}

// Erasing what is at this path would lose nothing that has to be kept.
pub spec fn is_expendable(state: State, owner: Str, path: Str, entry: Entry, today: Date) -> Bool {
  opaque
  if entry is :item(item) {
    is_free(state, owner, item, today)
      or state.copies.row((owner, path)) is not none
      or state.was_erased(owner, path)
  }
}

pub spec fn is_all_expendable(state: State, owner: Str, container: Str, today: Date) -> Bool {
  every path: Text {
    if path.starts_with(container + "/") and state.entries.row((owner, path)) is some(entry) {
      is_expendable(state, owner, path, entry, today)
    }
  }
}

// Nothing is left of the item at `path` but what the erasure of `erased` was to wipe. This stays
// true once it is: in an erased container nothing gains or loses a copy, and only the items that
// have one can be erased.
pub spec fn answers_for(state: State, owner: Str, erased: Str, path: Str) -> Bool {
  path == erased
    or (state.entries.row((owner, erased)) is some(:container(_))
      and path.starts_with(erased + "/")
      and if state.copies.row((owner, path)) is none {
        not went_apart(state, owner, erased, path)
      } else {
        copy_went_later(state, owner, erased, path)
      })
}

// The item's copy is erased, and that isn't known to have come before `container`, or with it. An
// erasure that has no position in the order is older than any that has.
pub spec fn copy_went_later(state: State, owner: Str, container: Str, path: Str) -> Bool {
  state.erasures.row((owner, path)) is not none
    and (if state.erasure_order.row((owner, container)) is some(outer) {
      state.erasure_order.row((owner, path)) is some(own) and outer < own
    })
}

// What's at `path` was erased by itself, or with a folder that's inside `container`.
pub spec fn went_apart(state: State, owner: Str, container: Str, path: Str) -> Bool {
  any erased: Text {
    state.erasures.row((owner, erased)) is not none
      and erased.starts_with(container + "/")
      and (path == erased or path.starts_with(erased + "/"))
  }
}

pub spec fn takes_none_held(state: State, owner: Str, erased: Str) -> Bool {
  opaque
  every path: Text {
    if state.entries.row((owner, path)) is some(:item(item))
        and answers_for(state, owner, erased, path) {
      is_unheld(state, owner, item)
    }
  }
}

// No hold covers an item that a refused erasure inside this container answers for.
pub spec fn keeps_none_held(state: State, owner: Str, container: Str) -> Bool {
  every erased: Text {
    if erased.starts_with(container + "/") and state.refusals.row((owner, erased)) is not none {
      takes_none_held(state, owner, erased)
    }
  }
}

// The harm that must never happen: an item that was still there, as the original or as a copy, is
// now gone, though it was held or retained, or its owner hadn't left.
pub spec fn loses_nothing(before: State, after: State, today: Date) -> Bool {
  opaque
  every key: (Text, Text) {
    if before.entries.row(key) is some(:item(item))
        and not before.is_gone(key.0, key.1)
        and after.is_gone(key.0, key.1) {
      is_free(before, key.0, item, today)
    }
  }
}

// Everything around an entry is listed as a container. Otherwise an item could take others with it.
pub spec fn is_tree(state: State) -> Bool {
  every key: (Text, Text) {
    every around: Text {
      if state.entries.row(key) is not none and key.1.starts_with(around + "/") {
        state.entries.row((key.0, around)) is some(:container(_))
      }
    }
  }
}

pub proof fn new_state_is_tree() { claim is_tree(State {}) }

// This and the next are the two of `State.rules` from which it follows that nothing is lost.
pub spec fn erases_only_cleared(before: State, after: State, today: Date) -> Bool {
  every key: (Text, Text) {
    if after.erasures.row(key) != before.erasures.row(key) {
      before.erasures.row(key) is none
        and before.entries.row(key) is some(entry)
        and may_erase(before, key.0, key.1, entry, today)
    }
  }
}

pub spec fn keeps_only_copies(before: State, after: State) -> Bool {
  every key: (Text, Text) {
    if before.copies.row(key) is not none and after.copies.row(key) is none {
      not after.was_erased(key.0, key.1)
    }
  }
}

pub proof fn rules_lose_nothing(before: State, after: State, today: Date) {
  claim if is_tree(before)
      and erases_only_cleared(before, after, today)
      and keeps_only_copies(before, after) {
    loses_nothing(before, after, today)
  }
}
