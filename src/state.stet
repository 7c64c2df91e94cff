// The stored data. This file has the tables, and its parts have their indexes, meaning and rules.
part state/erased, state/history, state/indexes, state/rules, state/sign_in

import error
import time { Date }
import server/saved_state { Tx }
import server/store
import ./entry { ConfirmedCopy, Entry }
import ./erasable { is_tree, loses_nothing }
import ./event { Act, Event }
import ./grant { Grant }
import ./hold { Hold }
import ./key { Key }
import ./paths
import ./person { Person }
import ./retention { Period }
import ./rule
import ./spelling { name_keys }
import ./stamp { Stamp }
import ./truthful

pub type State {
  pub people: store.Table<Text, Person, store.InMemory, PersonIndexes> = store.Table(),

  // Saving a person indexes all of her names again, which a departure mustn't have to wait for.
  pub departures: store.Table<Text, Stamp> = store.Table(),

  pub keys: store.Table<Text, Key> = store.Table(),  // by the hash of the token
  pub holds: store.Table<Text, Hold, store.InMemory, HoldIndexes> = store.Table(),
  pub periods: store.Table<Text, Period> = store.Table(),
  pub grants: store.Table<Text, Grant, store.InMemory, GrantIndexes> = store.Table(),

  // These are keyed by owner and path.
  pub entries: store.Table<(Text, Text), Entry> = store.Table(),
  pub completions: store.Table<(Text, Text), Stamp> = store.Table(),  // of top-level containers
  pub copies: store.Table<(Text, Text), ConfirmedCopy, store.InMemory, CopyIndexes> = store.Table(),

  // Erasing a container makes one row here, which stands for all that was in it.
  pub erasures: store.Table<(Text, Text), Stamp> = store.Table(),

  // The position in the history of each erasure of a container, or of an item with a copy. A stamp
  // can't say which of two came first, since the clock may stand still or go back.
  pub erasure_order: store.Table<(Text, Text), Int> = store.Table(),

  // The erasures whose retry has been refused, and when it first was. The eraser kept their items.
  pub refusals: store.Table<(Text, Text), Stamp> = store.Table(),

  // This is keyed by each event's `seq`. In memory, it would take the room that a hold may need.
  pub history: store.Table<Int, Event, store.OnDisk, EventIndexes> = store.Table(),
}

pub State is store.Tables

pub const database = saved_state.Database<State>.new()

pub fn State.person(self, id: Str) -> Person {
  @people.get(id) else fail error.not_found("there is no such person")
}

pub fn State.hold(self, id: Str) -> Hold {
  @holds.get(id) else fail error.not_found("there is no such hold")
}

pub fn State.entry(self, owner: Str, path: Str) -> Entry {
  @entries.get((owner, path)) else fail error.not_found("that isn't in the inventory")
}

// Returns a walk over everything in a container, at any depth.
pub fn State.contents(self, owner: Str, container: Str) -> store.Iter<(Text, Text), Entry> {
  claim every path: Text {
    if path.starts_with(container + "/") {
      result.rows_left().get((owner, path)) == @entries.row((owner, path))
    }
  }

  claim every path: Text {
    if result.rows_left().get((owner, path)) is not none { path.starts_with(container + "/") }
  }

  claim every key: (Text, Text) {
    if result.rows_left().get(key) is not none { key.0 == owner }
  }

  // `under` narrows nothing more, but the proof needs it to know whose the rows are.
  @entries.all().under(owner).with_prefix((owner, paths.inside(container)))
}
