// What it means for one change's events to be the truth, and the whole of it. Only claims use these
// definitions, and the code must not share them.
import ./entry { Item }
import ./event {
  Act, AddedName, AtPath, CopyChange, Departure, Erasure, Event, ItemChange, OfGrant, OfHold,
  PeriodChange,
}
import ./grant { Grant }
import ./retention { Terms }
import ./review
import ./state { State }

// No event is changed or removed, and the new ones take the next numbers.
pub spec fn only_appends(before: State, after: State) -> Bool {
  (had, has) = (before.history.count_in(:all), after.history.count_in(:all))
  had <= has and every seq: Int {
    if after.history.row(seq) != before.history.row(seq) {
      before.history.row(seq) is none and had < seq <= has
    }
  }
}

pub spec fn is_told(before: State, after: State, act: Act) -> Bool {
  any seq: Int {
    before.history.row(seq) is none and after.history.row(seq) is some(event) and event.act == act
  }
}

// The change has an event for each thing of the history's kinds that it did.
pub spec fn tells_all(before: State, after: State) -> Bool {
  tells_of_people(before, after)
    and tells_of_periods(before, after)
    and tells_of_holds(before, after)
    and tells_of_grants(before, after)
    and tells_of_items(before, after)
    and tells_of_completions(before, after)
    and tells_of_copies(before, after)
    and tells_of_erasures(before, after)
}

// Registering someone leaves no event for her names.
spec fn tells_of_people(before: State, after: State) -> Bool {
  every person: Text {
    if after.people.row(person) is some(now) {
      (if after.left(person) != before.left(person) {
        is_told(before, after, :departed(Departure { person }))
      })
        and (if before.people.row(person) is some(was) {
          every name in now.names {
            was.names.has(name) or is_told(before, after, :name_added(AddedName { person, name }))
          }
        })
    }
  }
}

spec fn terms_of(state: State, period: Str) -> Terms? {
  stored = try state.periods.row(period)
  Terms { months: stored.months, counted_from: stored.counted_from }
}

spec fn tells_of_periods(before: State, after: State) -> Bool {
  every period: Text {
    was = terms_of(before, period)
    if terms_of(after, period) is some(now) and was != some(now) {
      is_told(before, after, :period_set(PeriodChange { period, before: was, after: now }))
    }
  }
}

spec fn tells_of_holds(before: State, after: State) -> Bool {
  every hold: Text {
    if after.holds.row(hold) is some(now) {
      (before.holds.row(hold) is not none or is_told(before, after, :hold_placed(OfHold { hold })))
        and (now.released == before.holds.row(hold)?.released
          or is_told(before, after, :hold_released(OfHold { hold })))
    }
  }
}

spec fn tells_of_grants(before: State, after: State) -> Bool {
  every grant: Text {
    if after.grants.row(grant) is some(now) {
      fields = OfGrant { hold: now.hold, grant, reviewer: now.reviewer }
      (before.grants.row(grant) is not none or is_told(before, after, :grant_given(fields)))
        and (now.revoked == before.grants.row(grant)?.revoked
          or is_told(before, after, :grant_revoked(fields)))
    }
  }
}

spec fn item_at(state: State, person: Str, path: Str) -> Item? {
  if state.entries.row((person, path)) is some(:item(item)) { some(item) } else { none }
}

pub spec fn tells_of_items(before: State, after: State) -> Bool {
  every key: (Text, Text) {
    was = item_at(before, key.0, key.1)
    if item_at(after, key.0, key.1) is some(now) and was != some(now) {
      change = ItemChange { person: key.0, path: key.1, before: was, after: now }
      is_told(before, after, if was is none { :listed(change) } else { :corrected(change) })
    }
  }
}

pub spec fn tells_of_completions(before: State, after: State) -> Bool {
  every key: (Text, Text) {
    if after.completions.row(key) is some(now) and before.completions.row(key) != some(now) {
      is_told(before, after, :completed(AtPath { person: key.0, path: key.1 }))
    }
  }
}

// A batch may move a copy more than once, so this asks only for an event that says where it ends
// up.
pub spec fn tells_of_copies(before: State, after: State) -> Bool {
  every key: (Text, Text) {
    now = after.copies.row(key)?.location
    if now != before.copies.row(key)?.location {
      any seq: Int {
        before.history.row(seq) is none
          and after.history.row(seq)?.act
            is some(:copy_confirmed(change) | :copy_moved(change) | :copy_withdrawn(change))
          and change.person == key.0
          and change.path == key.1
          and change.after == now
      }
    }
  }
}

pub spec fn tells_of_erasures(before: State, after: State) -> Bool {
  every key: (Text, Text) {
    if after.erasures.row(key) != before.erasures.row(key) {
      location = before.copies.row(key)?.location
      is_told(before, after, :erased(Erasure { person: key.0, path: key.1, location }))
    }
  }
}

// Each of the change's events tells of something that it did.
pub spec fn tells_only_truth(before: State, after: State) -> Bool {
  every seq: Int {
    if before.history.row(seq) is none and after.history.row(seq) is some(event) {
      happened(before, after, event)
    }
  }
}

spec fn happened(before: State, after: State, event: Event) -> Bool {
  stamp = event.stamp
  event.by_person == before.keys.row(stamp.by)?.person and match event.act {
    :departed(act) => before.left(act.person) is none and after.left(act.person) == some(stamp)
    :name_added(act) => before.people.row(act.person) is some(was)
      and after.people.row(act.person) is some(now)
      and not was.names.has(act.name)
      and now.names.has(act.name)
    :period_set(act) => act.before == terms_of(before, act.period)
      and some(act.after) == terms_of(after, act.period)
      and act.before != some(act.after)
    :hold_placed(act) =>
      before.holds.row(act.hold) is none and after.holds.row(act.hold)?.placed == some(stamp)
    :hold_released(act) => before.holds.row(act.hold)?.released is none
      and after.holds.row(act.hold)?.released == some(stamp)
    :grant_given(act) =>
      before.grants.row(act.grant) is none and grant_of(after, act)?.granted == some(stamp)
    :grant_revoked(act) =>
      before.grants.row(act.grant)?.revoked is none and grant_of(after, act)?.revoked == some(stamp)
    :listed(act) => act.before is none and is_item_change(before, after, act)
    :corrected(act) => act.before is not none and is_item_change(before, after, act)
    :completed(act) => before.completions.row((act.person, act.path)) is none
      and after.completions.row((act.person, act.path)) == some(stamp)
    :copy_withdrawn(act) =>
      act.before is not none and act.after is none and is_copy_change(before, after, act)
    :erased(act) => before.erasures.row((act.person, act.path)) is none
      and after.erasures.row((act.person, act.path)) == some(stamp)
      and act.location == before.copies.row((act.person, act.path))?.location
    :reviewed(act) => review.may_see(before, stamp.by, act.grant, stamp.at, act.person, act.path)
      and before.grants.row(act.grant)?.hold == some(act.hold)

    // A batch may leave no trace of a copy's earlier steps, so `copies.add` has a claim for each.
    :copy_confirmed(_) | :copy_moved(_) => true

    // This changes nothing else, so `retry.record_refusal` has the claim.
    :retry_refused(_) => true
  }
}

spec fn grant_of(state: State, act: OfGrant) -> Grant? {
  grant = try state.grants.row(act.grant)
  if grant.hold == act.hold and grant.reviewer == act.reviewer { some(grant) } else { none }
}

spec fn is_item_change(before: State, after: State, act: ItemChange) -> Bool {
  act.before == item_at(before, act.person, act.path)
    and some(act.after) == item_at(after, act.person, act.path)
    and act.before != some(act.after)
}

pub spec fn is_copy_change(before: State, after: State, act: CopyChange) -> Bool {
  act.before == before.copies.row((act.person, act.path))?.location
    and act.after == after.copies.row((act.person, act.path))?.location
    and act.before != act.after
}
