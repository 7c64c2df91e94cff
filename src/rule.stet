// What each of `State.rules` tests of a change, table by table.
import time { Date }
import ./clearance
import ./estate { Estate }
import ./grant { Grant }
import ./hold { Hold }
import ./key { Key }
import ./paths
import ./prejudged
import ./state { State }

// People, and what they may do.

pub fn people_stay(before: State, after: State) -> Bool {
  after.people.all_changes(before.people, (_, old_row, new_row) => {
    was = old_row else return true
    now = new_row else return false
    was.names.all(name => now.names.has(name)) and now.older_departure == was.older_departure
  }) and after.departures.all_changes(before.departures, (id, _, _) => before.is_employed(id))
}

// A key that lost its holder would outlast her departure.
pub fn keys_stay(before: State, after: State) -> Bool {
  after.keys.all_changes(before.keys, (_, old_row, new_row) => {
    now = new_row else return false
    was = old_row else return now.person is not none or now.role is :directory
    now == Key { ..was, is_revoked: true }
  })
}

pub fn grants_stay(before: State, after: State) -> Bool {
  after.grants.all_changes(before.grants, (_, old_row, new_row) => {
    was = old_row else return true
    now = new_row else return false
    was.revoked is none and now == Grant { ..was, revoked: now.revoked }
  })
}

// Holds and retention periods.

pub fn holds_stay(before: State, after: State) -> Bool {
  after.holds.all_changes(before.holds, (_, old_row, new_row) => {
    was = old_row else return true
    now = new_row else return false
    was.released is none and now == Hold { ..was, released: now.released }
  })
}

pub fn periods_stay(before: State, after: State) -> Bool {
  after.periods.all_changes(before.periods, (_, _, period) => period is not none)
}

// Entries, and their listings.

// Judging a row alone matches all of its owner's names, so `prejudged` judges a whole batch first.
// It's proved to return only rows that pass, but not to return them all. So the proof that no route
// breaks the rule needs the row judged again, though that only runs for a change that breaks it.
pub fn entries_stay(before: State, after: State) -> Bool {
  unheld = prejudged.unheld(before, after)
  after.entries.all_changes(before.entries, (key, old_row, new_row) => {
    match (old_row, new_row) {
      (none, _) => true
      (some(:item(was)), some(:item(now))) =>
        now.widens(was) or unheld.has(key) or not Estate(before, key.0).is_held(was)
      else => false
    }
  })
}

// Whatever is in an erased container counts as erased, so an entry that came later would be
// erased without ever having been cleared.
pub fn erased_stay(before: State, after: State) -> Bool {
  after.entries.all_changes(before.entries, ((owner, path), old_row, _) => {
    if old_row is not none { return not before.is_erased(owner, path) }
    not after.is_original_erased(owner, paths.parent(path) else return true)
  })
}

pub fn listing_reopens(before: State, after: State) -> Bool {
  after.entries.all_changes(before.entries, ((owner, path), old_row, _) => {
    old_row is not none or not after.completions.has((owner, paths.top(path)))
  })
}

pub fn left_first(before: State, after: State) -> Bool {
  after.completions.all_changes(before.completions, ((owner, _), _, new_row) => {
    new_row is none or not before.is_employed(owner)
  })
}

pub fn digests_stay(before: State, after: State) -> Bool {
  after.entries.all_changes(before.entries, (key, old_row, new_row) => {
    (some(:item(was)), some(:item(now))) = (old_row, new_row) else return true
    now.sha256 == was.sha256 or not after.copies.has(key)
  })
}

// Copies.

pub fn copies_stay(before: State, after: State) -> Bool {
  after.copies.all_changes(before.copies, ((owner, path), old_row, new_row) => {
    (old_row is not none and new_row is not none) or not after.is_original_erased(owner, path)
  })
}

// The eraser has already been told where the copy is.
pub fn erased_copies_stay(before: State, after: State) -> Bool {
  after.copies.all_changes(before.copies, (key, _, _) => not after.erasures.has(key))
}

// Erasing an item destroys what's at its copy's location, which mustn't be another's copy. The
// proof is found only if this is inline.
pub inline fn copies_apart(before: State, after: State) -> Bool {
  after.copies.all_new_values(
    before.copies,
    made => made.location,
    location => after.copies.count_by(it => it.location, location) <= 1,
  )
}

// Erasures.

pub fn others_spared(before: State, after: State) -> Bool {
  after.erasures.all_changes(before.erasures, ((owner, path), _, _) => {
    before.items_sharing_copy(owner, path).is_empty()
  })
}

// As in `entries_stay`, `prejudged` is for speed, and the second verdict is for the proof.
pub fn only_cleared(before: State, after: State, today: Date) -> Bool {
  cleared = prejudged.cleared(before, after, today)
  after.erasures.all_changes(before.erasures, (key, old_row, _) => {
    entry = before.entries.get(key) else return false
    if old_row is not none { return false }
    if cleared.has(key) { return true }
    var estate = Estate(before, key.0)
    clearance.verdict(edit estate, key.1, entry, today) is :cleared
  })
}

pub fn order_stays(before: State, after: State) -> Bool {
  after.erasure_order.all_changes(before.erasure_order, (_, old_row, _) => old_row is none)
}

pub fn refusals_stay(before: State, after: State) -> Bool {
  after.refusals.all_changes(before.refusals, (_, old_row, _) => old_row is none)
}

// The history.

pub fn history_grows(before: State, after: State) -> Bool {
  (first_new, last_new) = (before.history.size() + 1, after.history.size())
  after.history.all_changes(before.history, (seq, old_row, _) => {
    old_row is none and first_new <= seq <= last_new
  })
}
