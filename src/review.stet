// What a reviewer may see. Their routes read the inventory only through a Pass.
import error
import json { Json }
import time { Date }
import ./custodians
import ./entry { Entry }
import ./event { Review }
import ./hold { Scope }
import ./lists
import ./paging { Page, Wanted }
import ./stamp { Stamp }
import ./state { State }
import ./truthful { only_appends, tells_only_truth }

// Shows that a grant is in force, and is the caller's.
type Pass { state: read State, scope: Scope, people: List<Text>? }
  claim every id: Text {
    if @state.people.row(id) is some(person) {
      (if @people is some(ids) { ids.has(id) }) == @scope.custodian.is_on(id, person)
    }
  }

// The scope of a grant's hold, for as long as the holder of this key may review it.
spec fn granted_scope(state: State, key_id: Str, grant_id: Str, now: Moment) -> Scope? {
  opaque
  grant = try state.grants.row(grant_id)
  hold = try state.holds.row(grant.hold)
  is_granted = state.signs_in(key_id)
    and state.keys.row(key_id)?.person == some(grant.reviewer)
    and now < grant.expires_at
    and grant.revoked is none
    and state.signs_in(grant.granted.by)
    and hold.released is none
  if is_granted { some(hold.scope) } else { none }
}

// The scope covers the item that's listed at this path, and something is left of it.
spec fn is_reviewable(state: State, scope: Scope, owner: Str, path: Str, entry: Entry) -> Bool {
  entry is :item(item)
    and state.people.row(owner) is some(person)
    and scope.custodian.is_on(owner, person)
    and scope.is_about(item)
    and not state.is_gone(owner, path)
}

pub spec fn may_see(
  state: State,
  key_id: Str,
  grant_id: Str,
  now: Moment,
  owner: Str,
  path: Str,
) -> Bool {
  granted_scope(state, key_id, grant_id, now) is some(scope)
    and state.entries.row((owner, path)) is some(entry)
    and is_reviewable(state, scope, owner, path, entry)
}

pub fn scope_for(state: State, key_id: Str, grant_id: Str, now: Moment) -> Scope? {
  claim result == granted_scope(state, key_id, grant_id, now)

  key = try state.live_key(key_id)
  grant = try state.grants.get(grant_id)
  if key.person != grant.reviewer or not state.is_in_force(grant, now) { return none }
  state.holds.get(grant.hold)?.scope
}

// Matching names is costly, so a pass does that once, for all the items that it's used on.
fn pass_for(state: State, key_id: Str, grant_id: Str, now: Moment) -> Pass? {
  claim result?.scope == granted_scope(state, key_id, grant_id, now)
  claim if result is some(pass) { identical(pass.state, state) }

  scope = try scope_for(state, key_id, grant_id, now)
  Pass { state, people: custodians.people_matching(state, scope.custodian), scope }
}

// This leaves out the item's matters and its other holds, which are no business of the reviewer's.
pub data HeldItem is Json {
  person: Text,
  path: Text,
  first_date: Date,
  last_date: Date,
  sha256: Text,
  copy_location: Text?,
  original_erased: Bool,
}

// Returns none unless the pass's hold covers this entry, and something is left of it.
fn Pass.view(self, owner: Str, path: Str, entry: Entry) -> HeldItem? {
  claim (result is not none) == is_reviewable(@state, @scope, owner, path, entry)
  claim if result is some(shown) { shown.person == owner and shown.path == path }

  if @people is some(ids) and not ids.has(owner) { return none }
  :item(item) = entry else return none
  if not @scope.reaches(item) or @state.is_erased(owner, path) { return none }
  if not @state.people.has(owner) { return none }
  HeldItem {
    person: owner,
    path,
    first_date: item.first_date,
    last_date: item.last_date,
    sha256: item.sha256,
    copy_location: @state.copies.get((owner, path))?.location,
    original_erased: @state.is_original_erased(owner, path),
  }
}

// Returns a page of the items that a grant lets this key's holder review.
pub fn items(
  state: State,
  key_id: Str,
  grant_id: Str,
  now: Moment,
  wanted: Wanted,
) -> Page<HeldItem> {
  claim succeeds == (granted_scope(state, key_id, grant_id, now) is not none)
  claim if succeeds {
    every shown in result.results {
      may_see(state, key_id, grant_id, now, shown.person, shown.path)
    }
  }

  pass = error.found(pass_for(state, key_id, grant_id, now))
  rows = lists.walk(state, pass.people)
  paging.reply(
    rows.page(wanted.cursor, wanted.limit, ((owner, path), entry) => pass.view(owner, path, entry))
  )
}

fn item_at(
  state: State,
  key_id: Str,
  grant_id: Str,
  now: Moment,
  owner: Str,
  path: Str,
) -> HeldItem {
  claim succeeds == may_see(state, key_id, grant_id, now, owner, path)

  pass = error.found(pass_for(state, key_id, grant_id, now))
  entry = error.found(state.entries.get((owner, path)))
  error.found(pass.view(owner, path, entry))
}

// Returns the id of the hold under which she may see this item. It refuses her as `item_at` does.
pub fn hold_over(
  state: State,
  key_id: Str,
  grant_id: Str,
  now: Moment,
  owner: Str,
  path: Str,
) -> Text {
  claim succeeds == may_see(state, key_id, grant_id, now, owner, path)
  claim if succeeds { state.grants.row(grant_id)?.hold == some(result) }

  _ = item_at(state, key_id, grant_id, now, owner, path)
  state.grants.get(grant_id)?.hold else panic("her grant is stored")
}

// The history shows that this item was reviewed under this grant, on the day of `now`.
spec fn is_on_record(state: State, grant_id: Str, owner: Str, path: Str, now: Moment) -> Bool {
  any seq: Int {
    state.history.row(seq) is some(event)
      and event.act is :reviewed(act)
      and (act.grant == grant_id and act.person == owner and act.path == path)
      and time.date(event.stamp.at) == time.date(now)
  }
}

// Returns none if she may see the item, but today's `reviewed` has yet to be recorded.
pub fn item_if_recorded(
  state: State,
  grant_id: Str,
  owner: Str,
  path: Str,
  asked: Stamp,
) -> HeldItem? {
  claim succeeds == may_see(state, asked.by, grant_id, asked.at, owner, path)
  claim if succeeds and result is some(shown) {
    shown == item_at(state, asked.by, grant_id, asked.at, owner, path)
      and is_on_record(state, grant_id, owner, path, asked.at)
  }

  shown = item_at(state, asked.by, grant_id, asked.at, owner, path)
  key = (Text(grant_id), Text(owner), Text(path), time.date(asked.at))
  [seq, ..] = state.history.all_with_key(it => it.review, key).keys() else return none

  // A proof knows nothing of an index on disk, so this reads the event itself.
  if state.history.get(seq)?.review_key() == key { shown } else { none }
}

// Returns an item that she may see, and records that, unless it's already on record for today.
pub fn record_item(
  edit state: State,
  grant_id: Str,
  owner: Str,
  path: Str,
  asked: Stamp,
) -> HeldItem {
  claim succeeds == may_see(old state, asked.by, grant_id, asked.at, owner, path)
  claim if succeeds {
    result == item_at(old state, asked.by, grant_id, asked.at, owner, path)
      and is_on_record(state, grant_id, owner, path, asked.at)
  }

  claim only_appends(old state, state)
  claim tells_only_truth(old state, state)

  if item_if_recorded(state, grant_id, owner, path, asked) is some(shown) { return shown }
  shown = item_at(state, asked.by, grant_id, asked.at, owner, path)
  grant = state.grants.get(grant_id) else panic("her grant is stored")
  state.record(asked, :reviewed(Review { person: owner, path, hold: grant.hold, grant: grant_id }))
  shown
}

type Outcome = replied(HeldItem) | refused(error.Error)

fn outcome(ask: fn() -> HeldItem fails error.Error) -> Outcome {
  :replied(ask() catch refusal { return :refused(refusal) })
}

// All that a reviewer may learn of an item is the same in both.
spec fn looks_alike(a: State, b: State, owner: Str, path: Str) -> Bool {
  a.entries.row((owner, path)) is some(:item(in_a))
    and b.entries.row((owner, path)) is some(:item(in_b))
    and (in_a.first_date, in_a.last_date, in_a.sha256)
      == (in_b.first_date, in_b.last_date, in_b.sha256)
    and a.copies.row((owner, path))?.location == b.copies.row((owner, path))?.location
    and a.was_erased(owner, path) == b.was_erased(owner, path)
}

// However else two stores differ, asking for an item gets the same refusal from both if she may see
// it in neither, and the same reply if it looks alike in both. Nothing calls this.
pub fn hides_the_rest(
  a: State,
  b: State,
  key_id: Str,
  grant_id: Str,
  now: Moment,
  owner: Str,
  path: Str,
) -> ProofOnly<Bool> fails nothing {
  claim result

  from_a = outcome(() => item_at(a, key_id, grant_id, now, owner, path))
  from_b = outcome(() => item_at(b, key_id, grant_id, now, owner, path))
  spec in_a = may_see(a, key_id, grant_id, now, owner, path)
  spec in_b = may_see(b, key_id, grant_id, now, owner, path)
  proof_only(
    if (not in_a and not in_b) or (in_a and in_b and looks_alike(a, b, owner, path)) {
      identical(from_a, from_b)
    }
  )
}
