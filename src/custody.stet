// An item's story as a reviewer is shown it, which is its chain of custody under her hold.
import format
import json { Json }
import time { Date }
import ./entry { Item }
import ./event { Act, CopyChange, Erasure, Event, ItemChange, OfHold, Review }
import ./paging { Page, Wanted }
import ./paths
import ./review { may_see }
import ./state { State }
import ./story_paging

// An event, without its `seq`, whose gaps would count what happened outside her hold.
pub data Link is Json { at: Moment, by_person: Text?, act: format.Flat<ShownAct> }

pub type ShownAct =
  | listed(ShownChange)
  | corrected(ShownChange)
  | hold_placed(OfHold)
  | copy_confirmed(CopyChange)
  | copy_moved(CopyChange)
  | copy_withdrawn(CopyChange)
  | erased(Erasure)
  | reviewed(Review)

pub ShownAct is Json { tag = :member("kind") }

pub data ShownChange { person: Text, path: Text, before: ShownItem?, after: ShownItem }

// An item, without its matters.
pub data ShownItem { first_date: Date, last_date: Date, retention: Text, sha256: Text }

// It's about this hold, this item or a container around it, and names no other hold.
spec fn is_within(act: Act, hold: Str, owner: Str, path: Str) -> Bool {
  match act {
    :hold_placed(placing) => placing.hold == hold
    :reviewed(seen) => seen.hold == hold and is_at(seen.person, seen.path, owner, path)
    :listed(change) | :corrected(change) => is_at(change.person, change.path, owner, path)
    :copy_confirmed(change) | :copy_moved(change) | :copy_withdrawn(change) =>
      is_at(change.person, change.path, owner, path)
    :erased(erasure) => is_at(erasure.person, erasure.path, owner, path)
    else => false
  }
}

spec fn is_at(person: Str, place: Str, owner: Str, path: Str) -> Bool {
  person == owner and (place == path or path.starts_with(place + "/"))
}

// All that the link says is what the event says.
spec fn repeats(link: Link, event: Event) -> Bool {
  link.at == event.stamp.at
    and link.by_person == event.by_person
    and repeats_act(link.act.value, event.act)
}

spec fn repeats_act(shown: ShownAct, act: Act) -> Bool {
  match (shown, act) {
    (:listed(a), :listed(b)) | (:corrected(a), :corrected(b)) => a.person == b.person
      and a.path == b.path
      and repeats_item(a.before, b.before)
      and repeats_item(some(a.after), some(b.after))
    (:hold_placed(a), :hold_placed(b)) => a == b
    (:copy_confirmed(a), :copy_confirmed(b))
      | (:copy_moved(a), :copy_moved(b))
      | (:copy_withdrawn(a), :copy_withdrawn(b)) => a == b
    (:erased(a), :erased(b)) => a == b
    (:reviewed(a), :reviewed(b)) => a == b
    else => false
  }
}

spec fn repeats_item(shown: ShownItem?, item: Item?) -> Bool {
  (some(a), some(b)) = (shown, item) else return shown is none and item is none
  (a.first_date, a.last_date, a.retention) == (b.first_date, b.last_date, b.retention)
    and a.sha256 == b.sha256
}

spec fn is_from_history(state: State, link: Link, hold: Str, owner: Str, path: Str) -> Bool {
  any seq: Int {
    state.history.row(seq) is some(event)
      and repeats(link, event)
      and is_within(event.act, hold, owner, path)
  }
}

// Returns a page of an item's story, if a grant lets this key's holder review that item.
pub fn page(
  state: State,
  key_id: Str,
  grant_id: Str,
  now: Moment,
  owner: Str,
  path: Str,
  wanted: Wanted,
) -> Page<Link> {
  claim succeeds == may_see(state, key_id, grant_id, now, owner, path)
  claim if succeeds {
    state.grants.row(grant_id) is some(grant)
      and every link in result.results { is_from_history(state, link, grant.hold, owner, path) }
  }

  hold = review.hold_over(state, key_id, grant_id, now, owner, path)
  seqs = story_paging.page(events_of(state, hold, owner, path), :by_position, wanted, seq => seq)
  Page { results: seqs.items.map(seq => link_at(state, seq, hold, owner, path)), next: seqs.next }
}

// Her hold is in force, so it has no release among these.
fn events_of(state: State, hold: Str, owner: Str, path: Str) -> List<Int> {
  state.history.all_with_key(it => it.placing_or_release, hold).keys()
    + state.reviews_under(hold, owner, path)
    + state.custody_over(owner, path)
}

fn link_at(state: State, seq: Int, hold: Str, owner: Str, path: Str) -> Link {
  claim is_from_history(state, result, hold, owner, path)

  event = state.event(seq)

  // A proof knows nothing of an index on disk, so this looks at the event itself.
  if not concerns(event.act, hold, owner, path) { panic("only her own events are found") }
  act = shown_act(event.act) else panic("only the story's kinds are found")
  Link { at: event.stamp.at, by_person: event.by_person, act: format.Flat(act) }
}

fn concerns(act: Act, hold: Str, owner: Str, path: Str) -> Bool {
  if act.hold() is some(named) and named != hold { return false }
  some((person, some(place))) = act.place() else return act is :hold_placed(_)
  person == owner and (place == path or path.starts_with(paths.inside(place)))
}

fn shown_act(act: Act) -> ShownAct? {
  claim if result is some(shown) { repeats_act(shown, act) }
  claim if act.custody_key() is not none { result is not none }

  match act {
    :listed(change) => :listed(shown_change(change))
    :corrected(change) => :corrected(shown_change(change))
    :hold_placed(placing) => :hold_placed(placing)
    :copy_confirmed(change) => :copy_confirmed(change)
    :copy_moved(change) => :copy_moved(change)
    :copy_withdrawn(change) => :copy_withdrawn(change)
    :erased(erasure) => :erased(erasure)
    :reviewed(seen) => :reviewed(seen)
    else => none
  }
}

fn shown_change(change: ItemChange) -> ShownChange {
  ShownChange {
    person: change.person,
    path: change.path,
    before: change.before.map(was => shown_item(was)),
    after: shown_item(change.after),
  }
}

fn shown_item(item: Item) -> ShownItem {
  ShownItem {
    first_date: item.first_date,
    last_date: item.last_date,
    retention: item.retention,
    sha256: item.sha256,
  }
}
