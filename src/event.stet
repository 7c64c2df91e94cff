// What the history records. An event is shown as it's saved, so these are also the API's names.
import format
import json { Json }
import time { Date }
import ./entry { Item }
import ./retention { Terms }
import ./stamp { Stamp }

pub type Act =
  | departed(Departure)
  | name_added(AddedName)
  | period_set(PeriodChange)
  | hold_placed(OfHold)
  | hold_released(OfHold)
  | grant_given(OfGrant)
  | grant_revoked(OfGrant)
  | listed(ItemChange)
  | corrected(ItemChange)
  | completed(AtPath)
  | copy_confirmed(CopyChange)
  | copy_moved(CopyChange)
  | copy_withdrawn(CopyChange)
  | erased(Erasure)
  | retry_refused(AtPath)
  | reviewed(Review)

pub Act is Json { tag = :member("kind") }

pub data Departure { person: Text }
pub data AddedName { person: Text, name: Text }
pub data PeriodChange { period: Text, before: Terms?, after: Terms }
pub data OfHold { hold: Text }
pub data OfGrant { hold: Text, grant: Text, reviewer: Text }
pub data ItemChange { person: Text, path: Text, before: Item?, after: Item }
pub data AtPath { person: Text, path: Text }
pub data CopyChange { person: Text, path: Text, before: Text?, after: Text? }
pub data Erasure { person: Text, path: Text, location: Text? }
pub data Review { person: Text, path: Text, hold: Text, grant: Text }

// Returns the person whom it's about, and its path if it has one.
pub fn Act.place(self) -> (Text, Text?)? {
  match self {
    :departed(Departure { person }) | :name_added(AddedName { person, .. }) => (person, none)
    :listed(ItemChange { person, path, .. })
      | :corrected(ItemChange { person, path, .. })
      | :completed(AtPath { person, path })
      | :copy_confirmed(CopyChange { person, path, .. })
      | :copy_moved(CopyChange { person, path, .. })
      | :copy_withdrawn(CopyChange { person, path, .. })
      | :erased(Erasure { person, path, .. })
      | :retry_refused(AtPath { person, path })
      | :reviewed(Review { person, path, .. }) => (person, path)
    :period_set(_) | :hold_placed(_) | :hold_released(_) | :grant_given(_) | :grant_revoked(_) =>
      none
  }
}

pub fn Act.hold(self) -> Text? {
  match self {
    :hold_placed(act) | :hold_released(act) => act.hold
    :grant_given(act) | :grant_revoked(act) => act.hold
    :reviewed(act) => act.hold
    else => none
  }
}

// Returns the owner and the path at which reviewers are shown it, and the one hold whose reviewers
// are, or "" for any. A correction of the matters alone would tell of what lies outside their hold.
pub fn Act.custody_key(self) -> (Text, Text, Text)? {
  // A correction is shown just if it changes something that a reviewer may see.
  claim if self is :corrected(act) and act.before is some(was) {
    (result is none)
      == ((was.first_date, was.last_date, was.retention, was.sha256)
        == (act.after.first_date, act.after.last_date, act.after.retention, act.after.sha256))
  }

  match self {
    :listed(act) | :corrected(act) => {
      if act.before is some(was) and Item { ..was, matters: act.after.matters } == act.after {
        return none
      }

      (act.person, act.path, "")
    }
    :copy_confirmed(act) | :copy_moved(act) | :copy_withdrawn(act) => (act.person, act.path, "")
    :erased(act) => (act.person, act.path, "")
    :reviewed(act) => (act.person, act.path, act.hold)
    else => none
  }
}

// `by_person` is the holder of the key that did it, and none for an admin.
pub data Event { stamp: Stamp, by_person: Text?, act: Act }

// There's one `reviewed` for each grant, owner, path and day.
pub fn Event.review_key(self) -> (Text, Text, Text, Date)? {
  :reviewed(act) = @act else return none
  (act.grant, act.person, act.path, time.date(@stamp.at))
}

pub data EventView is Json {
  seq: Int,
  at: Moment,
  by: Text,
  by_person: Text?,
  act: format.Flat<Act>,
}

pub fn Event.view(self, seq: Int) -> EventView {
  EventView { seq, at: @stamp.at, by: @stamp.by, by_person: @by_person, act: format.Flat(@act) }
}
