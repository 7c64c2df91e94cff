// What a reviewer may see. Their routes read the inventory only through a Pass.
import json { Json }
import time { Date }
import ./entry { Entry }
import ./hold { Scope }
import ./state { State }

// Shows that a grant is in force, and is the caller's.
pub check Pass { state: read State, pub readonly scope: Scope }

pub fn pass_for(state: State, key_id: Str, grant_id: Str, now: Moment) -> Pass? {
  claim if result is some(pass) {
    state.grants.row(grant_id) is some(grant)
      and now < grant.expires_at
      and grant.revoked is none
      and state.keys.row(key_id)?.person == some(grant.reviewer)
      and state.people.row(grant.reviewer) is some(reviewer)
      and reviewer.departed is none
      and state.holds.row(grant.hold) is some(hold)
      and hold.released is none
      and pass.scope == hold.scope
  }

  key = try state.live_key(key_id)
  grant = try state.grants.get(grant_id)
  if key.person != grant.reviewer or not state.is_in_force(grant, now) { return none }
  hold = try state.holds.get(grant.hold)
  Pass { state, scope: hold.scope }
}

// This leaves out the item's matters and its other holds, which are no business of the reviewer's.
pub data HeldItem is Json {
  person: Text,
  path: Text,
  first_date: Date,
  last_date: Date,
  sha256: Text,
  copy_location: Text?,
  original_erased: Bool,
}

// Returns none unless the pass's hold covers this entry, and something is left of it.
pub fn Pass.view(self, owner: Str, path: Str, entry: Entry) -> HeldItem? {
  claim if result is some(shown) {
    shown.person == owner
      and shown.path == path
      and entry is :item(item)
      and @state.people.row(owner) is some(person)
      and @scope.is_on(owner, person)
      and @scope.is_about(item)
  }

  :item(item) = entry else return none
  if not @scope.reaches(item) or not @scope.applies_to(owner, try @state.people.get(owner)) {
    return none
  }

  if @state.is_erased(owner, path) { return none }
  HeldItem {
    person: owner,
    path,
    first_date: item.first_date,
    last_date: item.last_date,
    sha256: item.sha256,
    copy_location: @state.copies.get((owner, path))?.location,
    original_erased: @state.original_erasure(owner, path) is not none,
  }
}
