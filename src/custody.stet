// An item's story as a reviewer is shown it, which is its chain of custody under her hold.
import format
import json { Json }
import time { Date }
import server/store
import ./entry { Item }
import ./event { Act, CopyChange, Erasure, ItemChange, OfHold, Review }
import ./paging { Page, Wanted }
import ./paths
import ./review
import ./state { State }

// An event, without its `seq`, whose gaps would count what happened outside her hold.
pub data Link is Json { at: Moment, by_person: Text?, act: format.Flat<ShownAct> }

pub type ShownAct =
  | listed(ShownChange)
  | corrected(ShownChange)
  | hold_placed(OfHold)
  | copy_confirmed(CopyChange)
  | copy_moved(CopyChange)
  | copy_withdrawn(CopyChange)
  | erased(Erasure)
  | reviewed(Review)

pub ShownAct is Json { tag = :member("kind") }

pub data ShownChange { person: Text, path: Text, before: ShownItem?, after: ShownItem }

// An item, without its matters.
pub data ShownItem { first_date: Date, last_date: Date, retention: Text, sha256: Text }

// Returns a page of an item's story, if a grant lets this key's holder review that item.
pub fn page(
  state: State,
  key_id: Str,
  grant_id: Str,
  now: Moment,
  owner: Str,
  path: Str,
  wanted: Wanted,
) -> Page<Link> {
  hold = review.hold_over(state, key_id, grant_id, now, owner, path)

  // A cursor shows its row's key, so that's the event's place in her story, and not its `seq`. The
  // story only grows at its end, so the place never changes.
  var story = store.Table<Int, Int>()

  // allow(lost-edit): the table is only for this page.
  for place, seq in events_of(state, hold, owner, path) { story.put(place, seq) }

  paging.reply(story.all().page(wanted.cursor, wanted.limit, (_, seq) => {
    event = state.history.get(seq) else panic("an event is never removed")
    act = shown_act(event.act) else panic("only the story's kinds are found")
    some(Link { at: event.stamp.at, by_person: event.by_person, act: format.Flat(act) })
  }))
}

// Returns the events' numbers, in order. Her hold is in force, so it has no release among them.
fn events_of(state: State, hold: Str, owner: Str, path: Str) -> List<Int> {
  var seqs = state.history.all_with_key(it => it.placing_or_release, hold).keys(), around = path
  seqs += state.history.all_with_key(it => it.custody, (owner, path, hold)).keys()
  loop {
    seqs += state.history.all_with_key(it => it.custody, (owner, around, "")).keys()
    around = paths.parent(around) else break
  }

  seqs.sorted()
}

fn shown_act(act: Act) -> ShownAct? {
  match act {
    :listed(change) => :listed(shown_change(change))
    :corrected(change) => :corrected(shown_change(change))
    :hold_placed(placing) => :hold_placed(placing)
    :copy_confirmed(change) => :copy_confirmed(change)
    :copy_moved(change) => :copy_moved(change)
    :copy_withdrawn(change) => :copy_withdrawn(change)
    :erased(erasure) => :erased(erasure)
    :reviewed(seen) => :reviewed(seen)
    else => none
  }
}

fn shown_change(change: ItemChange) -> ShownChange {
  ShownChange {
    person: change.person,
    path: change.path,
    before: change.before.map(was => shown_item(was)),
    after: shown_item(change.after),
  }
}

fn shown_item(item: Item) -> ShownItem {
  ShownItem {
    first_date: item.first_date,
    last_date: item.last_date,
    retention: item.retention,
    sha256: item.sha256,
  }
}
