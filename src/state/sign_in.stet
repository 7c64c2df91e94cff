// Who has left, which keys still sign in, and which grants are still in force.
part of state

pub spec fn State.left(self, id: Str) -> Stamp? {
  @people.row(id)?.older_departure else @departures.row(id)
}

pub fn State.departure(self, id: Str) -> Stamp? {
  claim result == @left(id)

  @people.get(id)?.older_departure else @departures.get(id)
}

pub fn State.is_employed(self, id: Str) -> Bool {
  claim result == (@people.row(id) is not none and @left(id) is none)

  @people.has(id) and @departure(id) is none
}

pub spec fn State.signs_in(self, key_id: Str) -> Bool {
  @keys.row(key_id) is some(key)
    and not key.is_revoked
    and (if key.person is some(holder) {
      @people.row(holder) is not none and @left(holder) is none
    })
}

// Returns the key with this id, if it still signs its holder in.
pub fn State.live_key(self, id: Str) -> Key? {
  claim result == if @signs_in(id) { @keys.row(id) } else { none }

  // A departed person's key never works, whatever else is stored.
  claim if result?.person is some(holder) {
    @people.row(holder) is not none and @left(holder) is none
  }

  key = try @keys.get(id)
  if key.is_revoked or (key.person is some(holder) and not @is_employed(holder)) { return none }
  key
}

// A grant ends with the key that gave it, so it outlasts neither a theft nor a departure.
pub fn State.is_in_force(self, grant: Grant, now: Moment) -> Bool {
  now < grant.expires_at
    and grant.revoked is none
    and @is_employed(grant.reviewer)
    and @live_key(grant.granted.by) is not none
    and @holds.get(grant.hold) is some(hold)
    and hold.released is none
}
