// Legal holds, and what each one covers.
import time { Date }
import server/store
import ./entry { Item }
import ./person { Person }
import ./spans { Span }
import ./spelling { is_same_name, matter_key }
import ./stamp { Stamp }

// Whose material a hold is on. A name is matched whenever the hold is applied, and not once as it's
// placed, so that it reaches someone who is registered or found to have had that name later.
pub type Custodian = anyone | person(Text) | named(Text)

// What a hold covers has to meet all of these. The dates are inclusive, and none is unbounded.
pub data Scope { custodian: Custodian, matter: Text?, from: Date?, through: Date? }
  where custodian is not :anyone or matter is not none

pub Scope is store.Row {
  version = 3
  fn upgrade(take old: ScopeV2) -> Scope {
    ScopeV2 { custodian, matter, from, through } = take old
    Scope { custodian, matter: matter.map(saved => matter_key(saved)), from, through }
  }
}

// Its matter may have dashes, full-width characters and runs of spaces.
data ScopeV2 { custodian: Custodian, matter: Text?, from: Date?, through: Date? }
  where custodian is not :anyone or matter is not none

pub ScopeV2 is store.Row {
  version = 2
  fn upgrade(take old: ScopeV1) -> ScopeV2 {
    ScopeV1 { custodian, matter, from, through } = take old
    ScopeV2 { custodian, matter: matter.map(saved => matter_key(saved)), from, through }
  }
}

// Its matter may have invisible characters.
data ScopeV1 { custodian: Custodian, matter: Text?, from: Date?, through: Date? }
  where custodian is not :anyone or matter is not none

pub ScopeV1 is store.Row

pub data Hold { scope: Scope, reason: Text, placed: Stamp, released: Stamp? = none }

pub fn Scope.days(self) -> Span {
  claim every item: Item {
    spans.meet(result, item.days())
      == ((if @from is some(from) { from <= item.last_date })
        and (if @through is some(through) { item.first_date <= through }))
  }

  Span {
    first: @from?.day_number() else Int.min_value(),
    last: @through?.day_number() else Int.max_value(),
  }
}

// Whether the item matches the matter and the dates, leaving aside whose it is.
pub fn Scope.reaches(self, item: Item) -> Bool {
  claim result == @is_about(item)

  if @matter is some(matter) and not item.matters.has(matter) { return false }
  if @from is some(from) and item.last_date < from { return false }
  if @through is some(through) and through < item.first_date { return false }
  true
}

// What a hold covers, in SPEC.md's terms. Only claims use these, and the code must not share them.
pub spec fn Custodian.is_on(self, id: Str, person: Person) -> Bool {
  self is :anyone
    or (self is :person(held_id) and held_id == id)
    or (self is :named(held) and any name in person.names { is_same_name(name, held) })
}

pub spec fn Scope.is_about(self, item: Item) -> Bool {
  (@matter is none or any matter in item.matters { @matter == some(matter) })
    and (if @from is some(from) { from <= item.last_date })
    and (if @through is some(through) { item.first_date <= through })
}

// A correction that widens an item keeps it in every hold.
pub proof fn widening_keeps_holds(scope: Scope, was: Item, now: Item) {
  claim if now.widens(was) and scope.is_about(was) { scope.is_about(now) }
}
