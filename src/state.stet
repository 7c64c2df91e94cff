// The stored data, and the rules that every change to it has to pass.
import error
import time { Date }
import server/saved_state { Tx }
import server/store
import ./clearance { Estate }
import ./entry { ConfirmedCopy, Entry }
import ./erasable { is_tree, loses_nothing }
import ./event { Act, Event }
import ./grant { Grant }
import ./hold { Custodian, Hold }
import ./key { Key }
import ./paths
import ./person { Person }
import ./prejudged
import ./retention { Period }
import ./spelling { name_keys }
import ./stamp { Stamp }
import ./truthful

pub data PersonIndexes { name: store.Index<Text> }

pub PersonIndexes is store.Indexes<Text, Person> {
  fn add_keys(edit self, _id: Text, person: Person) {
    claim every key: Text {
      @name.has(key)
        == (old @name.has(key) or any name in person.names { name_keys(name).has(key) })
    }

    keys = person.keys()
    for key in keys {
      invariant every added: Text {
        @name.has(added) == (old @name.has(added) or (keys.has(added) and not _rest.has(added)))
      }

      @name.add(key)
    }
  }
}

// Each active hold is in exactly one of the first three.
pub data HoldIndexes {
  person: store.Index<Text>,
  name: store.Index<Text>,
  matter: store.Index<Text>,
  released_name: store.Index<Text>,
}

pub HoldIndexes is store.Indexes<Text, Hold> {
  fn add_keys(edit self, _id: Text, hold: Hold) {
    claim every key: Text {
      @person.has(key)
        == (old @person.has(key)
          or (hold.released is none and hold.scope.custodian == :person(key)))
    }

    claim every key: Text {
      @name.has(key)
        == (old @name.has(key)
          or (hold.released is none
            and hold.scope.custodian is :named(name)
            and name_keys(name).has(key)))
    }

    claim every key: Text {
      @matter.has(key)
        == (old @matter.has(key)
          or (hold.released is none
            and hold.scope.custodian is :anyone
            and hold.scope.matter == some(key)))
    }

    if hold.released is not none {
      :named(name) = hold.scope.custodian else return
      for key in name_keys(name) { @released_name.add(key) }
      return
    }

    match hold.scope.custodian {
      :person(id) => @person.add(id)
      :named(name) => {
        keys = name_keys(name)
        for done, key in keys {
          // The proof is found without this, but only by a long search.
          invariant every added: Text {
            @name.has(added) == (old @name.has(added) or any i in 0..done { keys[i] == added })
          }

          @name.add(key)
        }
      }
      :anyone => if hold.scope.matter is some(matter) { @matter.add(matter) }
    }
  }
}

pub data GrantIndexes { reviewer: store.Index<Text> }

pub GrantIndexes is store.Indexes<Text, Grant> {
  fn add_keys(edit self, _id: Text, grant: Grant) { @reviewer.add(grant.reviewer) }
}

// This can't be a unique index, since a store wouldn't open if its older copies shared a location.
pub data CopyIndexes { location: store.Index<Text> }

pub CopyIndexes is store.Indexes<(Text, Text), ConfirmedCopy> {
  fn add_keys(edit self, _item: (Text, Text), made: ConfirmedCopy) { @location.add(made.location) }
}

pub data EventIndexes {
  person: store.Index<Text>,
  hold: store.Index<Text>,
  review: store.Index<(Text, Text, Text, Date)>,

  // An item's story is gathered from these.
  place: store.Index<(Text, Text)>,  // an owner and a path, which is "" for the person herself
  correction: store.Index<(Text, Text)>,
  period: store.Index<Text>,
  placing_or_release: store.Index<Text>,

  // This lets a reviewer's story count its events without reading them.
  custody: store.Index<(Text, Text, Text)>,
}

pub EventIndexes is store.Indexes<Int, Event> {
  fn add_keys(edit self, _seq: Int, event: Event) {
    // No change of an item's digest, dates or copy is kept from any of its reviewers.
    claim match event.act {
      :listed(act) | :corrected(act) => @custody.has((act.person, act.path, ""))
        or (act.before is some(was)
          and was.sha256 == act.after.sha256
          and (was.first_date, was.last_date) == (act.after.first_date, act.after.last_date))
      :copy_confirmed(act) | :copy_moved(act) | :copy_withdrawn(act) =>
        @custody.has((act.person, act.path, ""))
      else => true
    }

    if event.act.place() is some((person, path)) {
      @person.add(person)
      @place.add((person, path else ""))
    }

    if event.act.hold() is some(id) { @hold.add(id) }
    if event.review_key() is some(key) { @review.add(key) }
    if event.act.custody_key() is some(key) { @custody.add(key) }
    match event.act {
      :corrected(act) => @correction.add((act.person, act.path))
      :period_set(act) => @period.add(act.period)
      :hold_placed(act) | :hold_released(act) => @placing_or_release.add(act.hold)
      else => {}
    }
  }
}

pub type State {
  pub people: store.Table<Text, Person, store.InMemory, PersonIndexes> = store.Table(),

  // Saving a person indexes all of her names again, which a departure mustn't have to wait for.
  pub departures: store.Table<Text, Stamp> = store.Table(),

  pub keys: store.Table<Text, Key> = store.Table(),  // by the hash of the token
  pub holds: store.Table<Text, Hold, store.InMemory, HoldIndexes> = store.Table(),
  pub periods: store.Table<Text, Period> = store.Table(),
  pub grants: store.Table<Text, Grant, store.InMemory, GrantIndexes> = store.Table(),

  // These are keyed by owner and path.
  pub entries: store.Table<(Text, Text), Entry> = store.Table(),
  pub completions: store.Table<(Text, Text), Stamp> = store.Table(),  // of top-level containers
  pub copies: store.Table<(Text, Text), ConfirmedCopy, store.InMemory, CopyIndexes> = store.Table(),

  // Erasing a container makes one row here, which stands for all that was in it.
  pub erasures: store.Table<(Text, Text), Stamp> = store.Table(),

  // The position in the history of each erasure of a container, or of an item with a copy. A stamp
  // can't say which of two came first, since the clock may stand still or go back.
  pub erasure_order: store.Table<(Text, Text), Int> = store.Table(),

  // The erasures whose retry has been refused, and when it first was. The eraser kept their items.
  pub refusals: store.Table<(Text, Text), Stamp> = store.Table(),

  // This is keyed by each event's `seq`. In memory, it would take the room that a hold may need.
  pub history: store.Table<Int, Event, store.OnDisk, EventIndexes> = store.Table(),
}

pub State is store.Tables

pub const database = saved_state.Database<State>.new()

pub fn State.person(self, id: Str) -> Person {
  @people.get(id) else fail error.not_found("there is no such person")
}

pub fn State.hold(self, id: Str) -> Hold {
  @holds.get(id) else fail error.not_found("there is no such hold")
}

pub fn State.entry(self, owner: Str, path: Str) -> Entry {
  @entries.get((owner, path)) else fail error.not_found("that isn't in the inventory")
}

// Adds an event to the history. Call it in the change that does what the event tells of.
pub fn State.record(edit self, stamp: Stamp, take act: Act) {
  // This isn't `live_key`, since its holder may just have recorded her own departure.
  by_person = @keys.get(stamp.by)?.person
  @history.insert(@history.size() + 1, Event { stamp, by_person, act })
}

// Returns a walk over everything in a container, at any depth.
pub fn State.contents(self, owner: Str, container: Str) -> store.Iter<(Text, Text), Entry> {
  claim every path: Text {
    if path.starts_with(container + "/") {
      result.rows_left().get((owner, path)) == @entries.row((owner, path))
    }
  }

  claim every path: Text {
    if result.rows_left().get((owner, path)) is not none { path.starts_with(container + "/") }
  }

  claim every key: (Text, Text) {
    if result.rows_left().get(key) is not none { key.0 == owner }
  }

  // `under` narrows nothing more, but the proof needs it to know whose the rows are.
  @entries.all().under(owner).with_prefix((owner, paths.inside(container)))
}

// An erasure is recorded for this path, or for a container around it.
pub spec fn State.was_erased(self, owner: Str, path: Str) -> Bool {
  any erased: Text {
    @erasures.row((owner, erased)) is not none
      and (path == erased or path.starts_with(erased + "/"))
  }
}

pub fn State.is_original_erased(self, owner: Str, path: Str) -> Bool {
  claim result == @was_erased(owner, path)

  var around = path
  loop {
    // No erasure was recorded for the paths that have been passed.
    invariant @was_erased(owner, path) == @was_erased(owner, around)

    if @erasures.has((owner, around)) { return true }
    around = paths.parent(around) else return false
  }
}

// The erasure that is recorded for `erased`, if that is this path or a container around it.
spec fn State.erasure_over(self, owner: Str, erased: Str, path: Str) -> Stamp? {
  if path == erased or path.starts_with(erased + "/") {
    @erasures.row((owner, erased))
  } else {
    none
  }
}

// Returns when what was at this path was erased, by itself or with a container around it.
pub fn State.original_erasure(self, owner: Str, path: Str) -> Stamp? {
  claim terminates
  claim (result is not none) == @was_erased(owner, path)

  // It's the first of the erasures that took it, since nothing can be erased twice.
  claim if result is some(first) {
    any erased: Text { @erasure_over(owner, erased, path) == some(first) }
  }

  claim every erased: Text {
    if @erasure_over(owner, erased, path) is some(other) {
      result is some(first) and first.at <= other.at
    }
  }

  own = @erasures.get((owner, path))

  // allow(deep-input): a path has at most 32 parts.
  outer = @original_erasure(owner, paths.parent(path) else return own) else return own
  if own is some(alone) and alone.at <= outer.at { alone } else { outer }
}

// Nothing is left of an entry. A copy goes only when its item is erased by its own path.
pub spec fn State.is_gone(self, owner: Str, path: Str) -> Bool {
  @was_erased(owner, path)
    and (@copies.row((owner, path)) is none or @erasures.row((owner, path)) is not none)
}

pub fn State.is_erased(self, owner: Str, path: Str) -> Bool {
  claim result == @is_gone(owner, path)

  if @copies.has((owner, path)) { return @erasures.has((owner, path)) }
  @is_original_erased(owner, path)
}

// Wiping this item's copy would destroy that of `other`, an item that isn't erased.
pub spec fn State.shares_copy(self, owner: Str, path: Str, other: (Text, Text)) -> Bool {
  (other.0 != owner or other.1 != path)
    and @copies.row((owner, path)) is some(own)
    and @copies.row(other) is some(theirs)
    and theirs.location == own.location
    and not @is_gone(other.0, other.1)
}

// Only the copies that an earlier build recorded can share a location.
pub fn State.items_sharing_copy(self, owner: Str, path: Str) -> List<(Text, Text)> {
  claim every other: (Text, Text) { result.has(other) == @shares_copy(owner, path, other) }

  own = @copies.get((owner, path)) else return []
  @copies
    .all_with_key(it => it.location, own.location)
    .keys()
    .filter(other => (other.0 != owner or other.1 != path) and not @erasures.has(other))
}

// Returns the ids, in order, of the people that a hold is on, or none if it's on everybody.
pub fn State.people_matching(self, custodian: Custodian) -> List<Text>? {
  claim every id: Text {
    if @people.row(id) is some(person) {
      (if result is some(ids) { ids.has(id) }) == custodian.is_on(id, person)
    }
  }

  match custodian {
    :anyone => none
    :person(id) => some([id])
    :named(name) => {
      keys = name_keys(name)
      var ids = Set<Text>()
      for done, key in keys {
        invariant every id: Text {
          ids.has(id)
            == (@people.row(id) is some(person) and any own in person.names {
              any i in 0..done { name_keys(own).has(keys[i]) }
            })
        }

        ids.extend(@people.all_with_key(it => it.name, key).keys())
      }

      ids.keys().sorted()
    }
  }
}

pub spec fn State.left(self, id: Str) -> Stamp? {
  @people.row(id)?.older_departure else @departures.row(id)
}

pub fn State.departure(self, id: Str) -> Stamp? {
  claim result == @left(id)

  @people.get(id)?.older_departure else @departures.get(id)
}

pub fn State.is_employed(self, id: Str) -> Bool {
  claim result == (@people.row(id) is not none and @left(id) is none)

  @people.has(id) and @departure(id) is none
}

pub spec fn State.signs_in(self, key_id: Str) -> Bool {
  @keys.row(key_id) is some(key)
    and not key.is_revoked
    and (if key.person is some(holder) {
      @people.row(holder) is not none and @left(holder) is none
    })
}

// Returns the key with this id, if it still signs its holder in.
pub fn State.live_key(self, id: Str) -> Key? {
  claim result == if @signs_in(id) { @keys.row(id) } else { none }

  // A departed person's key never works, whatever else is stored.
  claim if result?.person is some(holder) {
    @people.row(holder) is not none and @left(holder) is none
  }

  key = try @keys.get(id)
  if key.is_revoked or (key.person is some(holder) and not @is_employed(holder)) { return none }
  key
}

// A grant ends with the key that gave it, so it outlasts neither a theft nor a departure.
pub fn State.is_in_force(self, grant: Grant, now: Moment) -> Bool {
  now < grant.expires_at
    and grant.revoked is none
    and @is_employed(grant.reviewer)
    and @live_key(grant.granted.by) is not none
    and @holds.get(grant.hold) is some(hold)
    and hold.released is none
}

pub State is saved_state.Stored {
  // A key may end while a request that used it is on its way to a change.
  fn check_caller(self, user: saved_state.AppUser, _now: Moment) {
    if user.key_hash is some(id) and @live_key(id) is none {
      fail error.new(401, "your sign-in has ended", code: "sign_in_ended")
    }
  }

  fn rules(before: State, after: State, edit tx: Tx) {
    // A new table won't compile until it's listed here.
    State {
      people,
      departures,
      keys,
      holds,
      periods,
      grants,
      entries,
      completions,
      copies,
      erasures,
      erasure_order,
      refusals,
      history,
    } = after

    people_stay = people.all_changes(before.people, (_, old_row, new_row) => {
      was = old_row else return true
      now = new_row else return false
      was.names.all(name => now.names.has(name)) and now.older_departure == was.older_departure
    }) and departures.all_changes(before.departures, (id, _, _) => before.is_employed(id))

    kept_people_stay =
      tx.keeps_rule("a person, their names and their departure are never forgotten", people_stay)
    proved require kept_people_stay

    // A key that lost its holder would outlast her departure.
    keys_stay = keys.all_changes(before.keys, (_, old_row, new_row) => {
      now = new_row else return false
      was = old_row else return now.person is not none or now.role is :directory
      now == Key { ..was, is_revoked: true }
    })

    kept_keys_stay = tx.keeps_rule("a key keeps its holder and role, and stays revoked", keys_stay)
    proved require kept_keys_stay

    grants_stay = grants.all_changes(before.grants, (_, old_row, new_row) => {
      was = old_row else return true
      now = new_row else return false
      was.revoked is none and now == Grant { ..was, revoked: now.revoked }
    })

    kept_grants_stay =
      tx.keeps_rule("a grant never changes, except that it's revoked once", grants_stay)
    proved require kept_grants_stay

    holds_stay = holds.all_changes(before.holds, (_, old_row, new_row) => {
      was = old_row else return true
      now = new_row else return false
      was.released is none and now == Hold { ..was, released: now.released }
    })

    kept_holds_stay =
      tx.keeps_rule("a hold never changes, except that it's released once", holds_stay)
    proved require kept_holds_stay

    periods_stay = periods.all_changes(before.periods, (_, _, period) => period is not none)
    kept_periods_stay =
      tx.keeps_rule("a retention period is never removed, since items name it", periods_stay)
    proved require kept_periods_stay

    unheld = prejudged.unheld(before, after)
    entries_stay = entries.all_changes(before.entries, (key, old_row, new_row) => {
      match (old_row, new_row) {
        (none, _) => true
        (some(:item(was)), some(:item(now))) =>
          now.widens(was) or unheld.has(key) or not Estate(before, key.0).is_held(was)
        else => false
      }
    })

    kept_entries_stay =
      tx.keeps_rule("an entry stays listed, and no correction takes it out of a hold", entries_stay)
    proved require kept_entries_stay

    // Whatever is in an erased container counts as erased, so an entry that came later would be
    // erased without ever having been cleared.
    erased_stay = entries.all_changes(before.entries, ((owner, path), old_row, _) => {
      if old_row is not none { return not before.is_erased(owner, path) }
      not after.is_original_erased(owner, paths.parent(path) else return true)
    })

    kept_erased_stay =
      tx.keeps_rule("what is erased is neither corrected nor added to", erased_stay)
    proved require kept_erased_stay

    listing_reopens = entries.all_changes(before.entries, ((owner, path), old_row, _) => {
      old_row is not none or not completions.has((owner, paths.top(path)))
    })

    kept_listing_reopens = tx.keeps_rule("a new entry reopens its listing", listing_reopens)
    proved require kept_listing_reopens

    left_first = completions.all_changes(before.completions, ((owner, _), _, new_row) => {
      new_row is none or not before.is_employed(owner)
    })

    kept_left_first = tx.keeps_rule("no listing is complete while its owner works here", left_first)
    proved require kept_left_first

    digests_stay = entries.all_changes(before.entries, (key, old_row, new_row) => {
      (some(:item(was)), some(:item(now))) = (old_row, new_row) else return true
      now.sha256 == was.sha256 or not copies.has(key)
    })

    kept_digests_stay = tx.keeps_rule("an item that has a copy keeps its digest", digests_stay)
    proved require kept_digests_stay

    copies_stay = copies.all_changes(before.copies, ((owner, path), old_row, new_row) => {
      (old_row is not none and new_row is not none) or not after.is_original_erased(owner, path)
    })

    kept_copies_stay =
      tx.keeps_rule("a copy is neither made nor withdrawn once its original is gone", copies_stay)
    proved require kept_copies_stay

    // The eraser has already been told where the copy is.
    erased_copies_stay = copies.all_changes(before.copies, (key, _, _) => not erasures.has(key))
    kept_erased_copies_stay = tx.keeps_rule("an erased item's copy never moves", erased_copies_stay)
    proved require kept_erased_copies_stay

    // Erasing an item destroys what's at its copy's location, which mustn't be another's copy.
    copies_apart = copies.all_new_values(
      before.copies,
      made => made.location,
      location => copies.count_by(it => it.location, location) <= 1,
    )

    kept_apart = tx.keeps_rule("no copy is put at another item's location", copies_apart)
    proved require kept_apart

    others_spared = erasures.all_changes(before.erasures, ((owner, path), _, _) => {
      before.items_sharing_copy(owner, path).is_empty()
    })

    kept_others_spared = tx.keeps_rule("no erasure takes another item's copy", others_spared)
    proved require kept_others_spared

    today = time.date(tx.now)
    cleared = prejudged.cleared(before, after, today)
    only_cleared = erasures.all_changes(before.erasures, (key, old_row, _) => {
      entry = before.entries.get(key) else return false
      old_row is none
        and (cleared.has(key) or Estate(before, key.0).verdict(key.1, entry, today) is :cleared)
    })

    kept_only_cleared =
      tx.keeps_rule("only what is cleared is erased, and that record stays", only_cleared)
    proved require kept_only_cleared

    order_stays =
      erasure_order.all_changes(before.erasure_order, (_, old_row, _) => old_row is none)
    kept_order_stays = tx.keeps_rule("the order of erasures never changes", order_stays)
    proved require kept_order_stays

    refusals_stay = refusals.all_changes(before.refusals, (_, old_row, _) => old_row is none)
    kept_refusals_stay =
      tx.keeps_rule("what the eraser was told to keep is kept for good", refusals_stay)
    proved require kept_refusals_stay

    (first_new, last_new) = (before.history.size() + 1, history.size())
    history_grows = history.all_changes(before.history, (seq, old_row, _) => {
      old_row is none and first_new <= seq <= last_new
    })

    kept_history_grows =
      tx.keeps_rule("an event is never changed or removed, and leaves no gap", history_grows)
    proved require kept_history_grows

    // These are only proved, and never run. The `if` leaves out the tests that break a rule.
    if not tx.skips_proof {
      proved require if is_tree(before) { is_tree(after) }
      proved require truthful.tells_all(before, after)
      proved require truthful.tells_only_truth(before, after)
      proof erasable.rules_lose_nothing(before, after, today)
      proved require if is_tree(before) { loses_nothing(before, after, today) }
    }
  }
}
