// These tests break each rule in `State.rules` on purpose. The routes never do, so nothing else
// would notice if a rule were weakened or removed.
import ./entry { Item, Sha256 }
import ./event { Departure }
import ./hold { Scope }

const earlier = Stamp { at: Moment.epoch(), by: "key" }

fn item(matters: List<Text>, sha256: Sha256 = "0".repeat(64)) -> Entry {
  day = time.Date.of(1960, 1, 1) else panic("that's a date")
  :item(Item { first_date: day, last_date: day, matters, retention: "none", sha256 })
}

fn departure(person: Str) -> Act { :departed(Departure { person }) }

// Jane has left "pc/held", which a hold on her former name covers, and "pc/free". Her phone is
// erased, and only a copy is left of "phone/held". "pc/copied" and "pc/gone" have copies,
// and the second is erased. Ann has left too, and Bob still works here.
fn example() -> State {
  var state = State {}
  state.people.put("jane", Person { name: "Doe", names: ["Doe", "Roe"], older_departure: earlier })
  state.people.put("ann", Person { name: "Ann", names: ["Ann"] })
  state.departures.put("ann", earlier)
  state.people.put("bob", Person { name: "Bob", names: ["Bob"] })
  state.periods.put("none", Period { months: 0, counted_from: :last_date, set: earlier })
  scope = Scope { custodian: :named("Roe"), matter: "acme", from: none, through: none }
  state.holds.put("hold", Hold { scope, reason: "r", placed: earlier })
  state.keys.put("key", Key { role: :reviewer, person: "jane" })
  state.keys.put("revoked", Key { role: :directory, person: none, is_revoked: true })
  grant = Grant { hold: "hold", reviewer: "jane", expires_at: Moment.epoch(), granted: earlier }
  state.grants.put("grant", grant)
  state.grants.put("revoked", Grant { ..grant, revoked: earlier })
  for top in ["pc", "phone"] {
    state.entries.put(("jane", top), :container(:device))
    state.entries.put(("jane", "{top}/held"), item(["acme"]))
    state.completions.put(("jane", top), earlier)
  }

  state.entries.put(("jane", "pc/free"), item(["other"]))
  state.entries.put(("jane", "pc/gone"), item([]))
  state.entries.put(("jane", "pc/copied"), item([]))
  for path in ["pc/gone", "pc/copied"] {
    state.copies.put(("jane", path), ConfirmedCopy { location: path, confirmed: earlier })
  }

  state.erasures.put(("jane", "pc/gone"), earlier)
  state.copies.put(("jane", "phone/held"), ConfirmedCopy { location: "vault", confirmed: earlier })
  state.erasures.put(("jane", "phone"), earlier)
  state.record(earlier, departure("jane"))
  state
}

fn is_allowed(make_edit: fn(edit State)) -> Bool { is_allowed_in(example(), make_edit) }

fn is_allowed_in(before: State, make_edit: fn(edit State)) -> Bool {
  var after = copy before, tx = saved_state.fake_tx("key", Moment.epoch())
  make_edit(edit after)
  saved_state.run_rules(before, after, edit tx)
  tx.broken_rule is none
}

test "a person, their names and their departure are never forgotten" {
  expect is_allowed(state => _ = state.people.update("jane", jane => jane.add_name("Poe")))
  expect not is_allowed(state => state.people.remove("jane"))
  expect not is_allowed(state => _ = state.people.update("jane", jane => { jane.names = ["Doe"] }))
  expect not is_allowed(state => _ =
    state.people.update("jane", jane => { jane.older_departure = none }))
  expect is_allowed(state => state.departures.put("bob", earlier))
  expect not is_allowed(state => state.departures.remove("ann"))
  later = Stamp { ..earlier, at: earlier.at + 1h }
  expect not is_allowed(state => state.departures.put(each("ann", "jane"), later))
}

test "a key can only be revoked, and only the directory's is nobody's" {
  expect is_allowed(state => _ = state.keys.update("key", key => { key.is_revoked = true }))
  expect not is_allowed(state => _ = state.keys.update("key", key => { key.person = none }))
  expect not is_allowed(state => _ = state.keys.update("key", key => { key.role = :counsel }))
  expect not is_allowed(state => _ =
    state.keys.update("revoked", key => { key.is_revoked = false }))
  expect not is_allowed(state => state.keys.remove("key"))
  expect is_allowed(state => state.keys.put("new", Key { role: :directory, person: none }))
  expect not is_allowed(state => state.keys.put("new", Key { role: :records, person: none }))
}

test "a grant can only be revoked" {
  expect is_allowed(state => _ = state.grants.update("grant", grant => { grant.revoked = earlier }))
  expect not is_allowed(state => _ = state.grants.update("grant", grant => { grant.hold = "x" }))
  expect not is_allowed(state => _ =
    state.grants.update("grant", grant => { grant.expires_at += 1h }))
  expect not is_allowed(state => _ =
    state.grants.update("revoked", grant => { grant.revoked = none }))
  expect not is_allowed(state => state.grants.remove("grant"))
}

test "a hold can only be released, and a retention period stays" {
  expect is_allowed(state => _ = state.holds.update("hold", held => { held.released = earlier }))
  expect not is_allowed(state => _ =
    state.holds.update("hold", held => { held.scope.matter = "x" }))
  expect not is_allowed(state => state.holds.remove("hold"))
  expect not is_allowed(state => state.periods.remove("none"))
}

test "an entry stays listed, and stays in its holds" {
  expect is_allowed(state => state.entries.put(("jane", "pc/free"), item([])))
  expect not is_allowed(state => state.entries.put(("jane", "pc/held"), item([])))
  expect not is_allowed(state => state.entries.put(("jane", "pc/held"), :container(:folder)))
  expect not is_allowed(state => state.entries.remove(("jane", "pc/held")))
}

test "what is erased is neither corrected nor added to" {
  expect is_allowed(state => state.entries.put(("jane", "phone/held"), item(["acme", "zenith"])))
  expect not is_allowed(state => state.entries.put(("jane", "pc/gone"), item(["acme"])))
  expect not is_allowed(state => {
    state.entries.put(("jane", "phone/new"), item([]))
    state.completions.remove(("jane", "phone"))
  })
}

test "a new entry reopens its listing, which is complete only after its owner has left" {
  expect not is_allowed(state => state.entries.put(("jane", "pc/new"), item([])))
  expect is_allowed(state => {
    state.entries.put(("jane", "pc/new"), item([]))
    state.completions.remove(("jane", "pc"))
  })

  expect is_allowed(state => state.completions.put(("jane", "mail"), earlier))
  expect not is_allowed(state => state.completions.put(("bob", "mail"), earlier))
}

test "an item that has a copy keeps its digest" {
  changed = item([], "1".repeat(64))
  expect is_allowed(state => state.entries.put(("jane", "pc/free"), changed))
  expect not is_allowed(state => state.entries.put(("jane", "pc/copied"), changed))
}

test "an erased item's copy never moves" {
  moved = ConfirmedCopy { location: "tape", confirmed: earlier }
  expect is_allowed(state => state.copies.put(("jane", "phone/held"), moved))
  expect not is_allowed(state => state.copies.put(("jane", "pc/gone"), moved))
}

test "a copy is neither made nor withdrawn once its original is gone" {
  late = ConfirmedCopy { location: "tape", confirmed: earlier }
  expect is_allowed(state => state.copies.put(("jane", "pc/held"), late))
  expect not is_allowed(state => state.copies.put(("jane", "phone/other"), late))
  expect not is_allowed(state => state.copies.remove(("jane", "phone/held")))
}

test "no copy is put at another item's location" {
  (owner, path) = each(("jane", "pc/held"), ("bob", "phone/held"))
  (taken, free) = (
    ConfirmedCopy { location: "vault", confirmed: earlier },
    ConfirmedCopy { location: "tape", confirmed: earlier },
  )
  expect is_allowed(state => state.copies.put((owner, path), free))
  expect not is_allowed(state => state.copies.put((owner, path), taken))

  // Both at once, by moving one copy and making the other.
  expect not is_allowed(state => {
    state.copies.put(("jane", "phone/held"), free)
    state.copies.put((owner, path), free)
  })
}

test "no erasure takes another item's copy, unless that one is erased" {
  (location, is_spared) =
    each(("tape", true), ("pc/gone", true), ("pc/copied", false), ("vault", false))
  var older = example()
  older.copies.put(("jane", "pc/free"), ConfirmedCopy { location, confirmed: earlier })
  expect is_allowed_in(older, state => state.erasures.put(("jane", "pc/free"), earlier))
    == is_spared
}

test "only what is cleared is erased, and that record stays" {
  expect is_allowed(state => state.erasures.put(("jane", "pc/free"), earlier))
  path = each("pc", "pc/held", "phone/held", "unlisted")
  expect not is_allowed(state => state.erasures.put(("jane", path), earlier))
  expect not is_allowed(state => state.erasures.remove(("jane", "phone")))
}

test "the order of erasures never changes" {
  var ordered = example()
  ordered.erasure_order.put(("jane", "phone"), 1)
  expect is_allowed_in(ordered, state => state.erasure_order.put(("jane", "pc/gone"), 2))
  expect not is_allowed_in(ordered, state => state.erasure_order.put(("jane", "phone"), 2))
  expect not is_allowed_in(ordered, state => state.erasure_order.remove(("jane", "phone")))
}

test "what the eraser was told to keep is kept for good" {
  var refused = example()
  refused.refusals.put(("jane", "phone"), earlier)
  expect is_allowed_in(refused, state => state.refusals.put(("jane", "pc/gone"), earlier))
  expect not is_allowed_in(refused, state => state.refusals.remove(("jane", "phone")))
}

test "an event is never changed or removed, and leaves no gap" {
  later = Event { stamp: earlier, by_person: none, act: departure("bob") }
  expect is_allowed(state => state.history.put(2, later))
  expect not is_allowed(state => state.history.put(each(0, 1, 3), later))
  expect not is_allowed(state => state.history.remove(1))
}
