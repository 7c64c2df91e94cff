// Legal holds, and what each one covers.
import time { Date }
import ./entry { Item }
import ./person { Person }
import ./spelling { name_key }
import ./stamp { Stamp }

// Whose material a hold is on. A name is matched whenever the hold is applied, and not once as it's
// placed, so that it reaches someone who is registered or found to have had that name later.
pub type Custodian = anyone | person(Text) | named(Text)

// What a hold covers has to meet all of these. The dates are inclusive, and none is unbounded.
pub data Scope { custodian: Custodian, matter: Text?, from: Date?, through: Date? }
  where custodian is not :anyone or matter is not none

pub data Hold { scope: Scope, reason: Text, placed: Stamp, released: Stamp? = none }

pub fn Scope.applies_to(self, id: Str, person: Person) -> Bool {
  match @custodian {
    :anyone => true
    :person(held_id) => held_id == id
    :named(held_name) => person.names.any(name => name_key(name) == name_key(held_name))
  }
}

// Whether the item matches the matter and the dates, leaving aside whose it is.
pub fn Scope.reaches(self, item: Item) -> Bool {
  if @matter is some(matter) and not item.matters.has(matter) { return false }
  if @from is some(from) and item.last_date < from { return false }
  if @through is some(through) and through < item.first_date { return false }
  true
}
