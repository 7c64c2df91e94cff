// One item's whole story: the events that show what became of it, and why.
import error
import server/store
import ./entry { Item }
import ./event { EventView }
import ./matter_days { Draft, MatterDays }
import ./paging { Wanted }
import ./state { State }
import ./story_paging

pub fn page(state: State, owner: Str, path: Str, wanted: Wanted) -> store.Page<EventView> {
  :item(item) = state.entry(owner, path) else fail error.bad_request("only an item has a story")
  seqs = events_of(state, owner, path, item)
  story_paging.page(seqs, :by_seq, wanted, seq => state.event(seq).view(seq))
}

fn events_of(state: State, owner: Str, path: Str, item: Item) -> List<Int> {
  var seqs = state.events_of_person_herself(owner) + state.events_over(owner, path)
  versions = versions_of(state, owner, path, item)
  for name in versions.periods {
    seqs += state.history.all_with_key(it => it.period, name).keys()
  }

  seqs + events_of_holds(state, owner, MatterDays(versions.days))
}

// What a story needs of all that an item has been.
data Versions { periods: Set<Text> = Set(), days: Draft = Draft() }

fn Versions.add(edit self, version: Item) {
  @periods.add(version.retention)
  @days.add_item(version)
}

// Whatever an event gives as `after` is either how the item is now, or a later one's `before`.
fn versions_of(state: State, owner: Str, path: Str, now: Item) -> Versions {
  var versions = Versions {}
  versions.add(now)
  for row in state.history.all_with_key(it => it.correction, (owner, path)) {
    if row.value().act is :corrected(change) and change.before is some(was) { versions.add(was) }
  }

  versions
}

// Returns the placing and release of each hold whose scope fits an item of this owner's.
fn events_of_holds(state: State, owner: Str, days: MatterDays) -> List<Int> {
  // Matching each hold's name would cost far more than asking the indexes.
  var under_names = Set<Text>()
  for key in state.person(owner).keys() {
    under_names.extend(state.holds.all_with_key(it => it.name, key).keys())
    under_names.extend(state.holds.all_with_key(it => it.released_name, key).keys())
  }

  var seqs = List<Int>()
  for row in state.history.all_by(it => it.placing_or_release) {
    id = row.walk_key()
    scope = state.holds.read(id, hold => copy hold.scope) else panic("a hold is never removed")
    is_on_owner = match scope.custodian {
      :anyone => true
      :person(held) => held == owner
      :named(_) => under_names.has(id)
    }

    if is_on_owner and days.meets_scope(scope) { seqs.push(row.key()) }
  }

  seqs
}
