// No scene can make this store, and a saved one's idempotency keys would run out in a day.
import time
import ./entry { ConfirmedCopy, Item }
import ./event { Erasure }
import ./hold { Hold, Scope }
import ./person { Person }
import ./stamp { Stamp }

const earlier = Stamp { at: Moment.epoch(), by: "key" }

// Ann's "pc/a" and Bob's have their copies at "v". An earlier build has recorded Bob's erasure.
fn older_store() -> State {
  var state = State {}
  day = time.Date.of(1960, 1, 1) else panic("that's a date")
  item = Item {
    first_date: day,
    last_date: day,
    matters: [],
    retention: "none",
    sha256: "0".repeat(64),
  }

  for id in ["ann", "bob"] {
    state.people.put(id, Person { name: id, names: [id], older_departure: earlier })
    state.entries.put((id, "pc"), :container(:device))
    state.entries.put((id, "pc/a"), :item(item))
    state.copies.put((id, "pc/a"), ConfirmedCopy { location: "v", confirmed: earlier })
  }

  state.erasures.put(("bob", "pc/a"), earlier)
  state
}

fn answer_to_bob(state: State) -> Text {
  refused = refusal(state, "bob", Set.of<EntryPath>(["pc/a"])) else return "204"
  "{refused.status} {refused.code}"
}

test "a retry of an earlier build's erasure doesn't take a held item's copy with it" {
  var state = older_store()
  expect answer_to_bob(state) == "204"

  scope = Scope { custodian: :person("ann"), matter: none, from: none, through: none }
  state.holds.put("hold", Hold { scope, reason: "r", placed: earlier })
  expect answer_to_bob(state) == "409 location_in_use"
  expect record_refusal(edit state, "bob", Set.of<EntryPath>(["pc/a"]), earlier) is not none
  expect state.history.get(1)?.act == :retry_refused(AtPath { person: "bob", path: "pc/a" })

  if each(true, false) {
    state.copies.put(("ann", "pc/a"), ConfirmedCopy { location: "w", confirmed: earlier })
  } else {
    state.erasures.put(("ann", "pc/a"), earlier)
  }

  expect answer_to_bob(state) == "204"
}

// All the stamps are the same, so only the events can show which came first.
test "an earlier build's container answers for an erased copy, unless the history has that first" {
  (told, is_refused) =
    each(("pc/a pc", false), ("pc", false), ("pc pc/a", true), ("pc/a", true), ("", true))
  var state = older_store()
  state.copies.remove(("ann", "pc/a"))
  state.erasures.put(("bob", "pc"), earlier)
  for path in told.words() {
    state.record(earlier, :erased(Erasure { person: "bob", path, location: none }))
    state.record(earlier, :retry_refused(AtPath { person: "bob", path }))
  }

  scope = Scope { custodian: :person("bob"), matter: none, from: none, through: none }
  state.holds.put("hold", Hold { scope, reason: "r", placed: earlier })
  wanted = Set.of<EntryPath>(["pc"])
  positions = older_order.missing_positions(state, "bob", wanted)
  for position in positions {
    expect refusal(state, "bob", wanted) is not none  // until all of them are saved
    older_order.save(edit state, "bob", [position, position])
  }

  expect (refusal(state, "bob", wanted) is not none) == is_refused
  expect older_order.missing_positions(state, "bob", wanted).is_empty()
}
