import tasks
import time
import server/scenarios { kill, move_clock, set_disk_fault, start }
import ./entry { ConfirmedCopy, Item }
import ./event { Erasure }
import ./hold { Hold, Scope }
import ./person { Person }
import ./scene { Firm, ItemBody, copy_at, is_conflict, item, old_item, paths_in, with_server }
import ./stamp { Stamp }

with scenarios

test "a retry is refused while a new hold covers what its erasure would destroy" {
  with_server(() => {
    firm = Firm()
    firm.leave_behind([item("pc/a"), item("pc/b")], "ann")
    eraser = firm.with_key("k")
    for _ in 0..2 { expect eraser.erase(["pc"], "ann").status() == 204 }

    hold = firm.hold(`"person":"ann"`)
    expect is_conflict(eraser.erase(["pc"], "ann"), "held", "pc")
    kill()
    start([])
    expect is_conflict(eraser.erase(["pc"], "ann"), "held", "pc")
    expect firm.status("pc/a", "ann") == "erased"

    _ = firm.release(hold)
    expect eraser.erase(["pc"], "ann").status() == 204
  })
}

test "a retry goes ahead if each held item has its copy, or went earlier" {
  with_server(() => {
    firm = Firm()
    firm.leave_behind([item("pc/a"), item("pc/b")], "bob")
    expect firm.confirm("bob", [copy_at("pc/a", "vault/1")]).status() == 204
    expect firm.erase(["pc/b"], "bob").status() == 204
    eraser = firm.with_key("k")
    expect eraser.erase(["pc"], "bob").status() == 204

    _ = firm.hold(`"person":"bob"`)
    expect eraser.erase(["pc"], "bob").status() == 204
  })
}

test "a retry answers for an erasure inside it that came later, and not for one before" {
  with_server(() => {
    firm = Firm()
    firm.leave_behind([item("pc/a"), item("pc/x/b")], folders: ["pc/x"])
    _ = firm.confirm_copy("pc/a")
    (earlier, outer, later) = (firm.with_key("1"), firm.with_key("2"), firm.with_key("3"))
    expect earlier.erase(["pc/x"]).status() == 204
    expect outer.erase(["pc/x", "pc"]).status() == 204
    hold = firm.hold(`"person":"jane"`)
    expect outer.erase(["pc/x", "pc"]).status() == 204
    _ = firm.release(hold)
    expect later.erase(["pc/a"], copies: [("pc/a", "vault:pc/a")]).status() == 204

    _ = firm.hold(`"person":"jane"`)
    expect is_conflict(outer.erase(["pc/x", "pc"]), "held", "pc")
    expect is_conflict(earlier.erase(["pc/x"]), "held", "pc/x")
    expect is_conflict(later.erase(["pc/a"], copies: [("pc/a", "vault:pc/a")]), "held", "pc/a")
  })
}

test "of two tries that race a hold, none that begins after it goes ahead" {
  with_server(() => {
    firm = Firm()
    firm.leave_behind([item("pc/a")])
    eraser = firm.with_key("k")
    (_, late) = simulate(
      only: [],
      () => tasks.all(
        () => eraser.erase(["pc"]).status(),
        () => {
          _ = firm.hold(`"person":"jane"`)
          eraser.erase(["pc"]).text_at("error")
        },
      ),
    )
    expect late == if firm.status("pc/a") == "erased" { "held" } else { "not_cleared" }
  })
}

test "a container is held while a hold covers an item that the eraser was told to keep" {
  with_server(() => {
    firm = Firm()
    firm.leave_behind([old_item("pc/a")])
    expect firm.with_key("k").erase(["pc/a"]).status() == 204
    hold = firm.hold(`"matter":"acme"`)
    expect is_conflict(firm.with_key("k").erase(["pc/a"]), "held", "pc/a")
    expect firm.status("pc") == "held" and firm.status("pc/a") == "erased"

    kill()
    start([])
    expect firm.status("pc") == "held" and firm.status("pc/a") == "erased"
    expect paths_in(firm.records.get("/erasure-list?person=jane")).is_empty()
    expect firm.records.get("/people/jane/progress").text_at("stage") == "preserving"
    expect is_conflict(firm.erase(["pc"]), "not_cleared", "pc")

    expect paths_in(firm.release(hold), "erasure_list.results") == ["pc"]
    expect firm.erase(["pc"]).status() == 204
  })
}

test "all that a refused retry answers for is kept for good, whichever item was held" {
  with_server(() => {
    firm = Firm()
    folders: List<Text> = ["pc", "pc/x", "pc/y", "pc/z"]
    items: List<ItemBody> = [
      old_item("pc/x/a", ["acme"]),
      old_item("pc/y/b", ["zenith"]),
      old_item("pc/z/c", ["other"]),
    ]
    firm.leave_behind(items, "cy", folders[1..])
    expect firm.with_key("k").erase(["pc/x/a", "pc/y"], "cy").status() == 204

    hold = firm.hold(`"matter":"acme"`)
    expect is_conflict(firm.with_key("k").erase(["pc/x/a", "pc/y"], "cy"), "held", "pc/x/a")
    expect folders.map(path => firm.status(path, "cy")) == ["held", "held", "erased", "cleared"]

    _ = firm.release(hold)
    expect folders.map(path => firm.status(path, "cy"))
      == ["cleared", "cleared", "erased", "cleared"]

    _ = firm.hold(`"matter":"zenith"`)
    expect folders.map(path => firm.status(path, "cy")) == ["held", "cleared", "erased", "cleared"]
  })
}

test "an erased item stops a container's retry only once it's kept" {
  with_server(() => {
    firm = Firm()
    for owner in ["di", "ed"] { firm.leave_behind([old_item("pc/a")], owner) }
    (inner, outer) = (firm.with_key("1"), firm.with_key("2"))
    expect inner.erase(["pc/a"], "di").status() == 204 and outer.erase(["pc"], "di").status() == 204
    expect firm.erase(["pc/a"], "ed").status() == 204

    _ = firm.hold(`"matter":"acme"`)
    expect firm.status("pc", "ed") == "cleared" and outer.erase(["pc"], "di").status() == 204
    expect is_conflict(inner.erase(["pc/a"], "di"), "held", "pc/a")
    expect is_conflict(outer.erase(["pc"], "di"), "held", "pc")
  })
}

test "when a retry races its container's erasure, no try that begins after the refusal goes ahead" {
  with_server(() => {
    firm = Firm()
    firm.leave_behind([old_item("pc/a")])
    (inner, outer) = (firm.with_key("1"), firm.with_key("2"))
    _ = inner.erase(["pc/a"])
    _ = firm.hold(`"matter":"acme"`)
    (_, late) = simulate(
      only: [],
      () => tasks.all(
        () => outer.erase(["pc"]).status(),
        () => [inner.erase(["pc/a"]).status(), outer.erase(["pc"]).status()],
      ),
    )

    expect late == [409, 409]
  })
}

test "whatever fails, a refused retry's item holds its container back" {
  set_time_limit(120s)
  with_server(() => {
    firm = Firm()
    firm.leave_behind([old_item("pc/a")])
    _ = firm.with_key("k").erase(["pc/a"])
    _ = firm.hold(`"matter":"acme"`)
    reply = simulate(() => firm.with_key("k").erase(["pc/a"]))
    is_told = firm.history().any(event => event.at("kind").text() == "retry_refused")
    expect (firm.status("pc") == "held") == is_told
    if reply.end is :status(409) { expect is_told }
  })
}

// Which came first mustn't be read from the clock, which may stand still or go back.
test "a container's retry answers for an item whose copy was erased after it, and not before" {
  between = each(0s, 1m, 0s - 1m)
  with_server(() => {
    firm = Firm()
    for owner in ["ann", "bob"] { firm.leave_behind([old_item("pc/a")], owner) }
    (anns, bobs) = (firm.with_key("ann"), firm.with_key("bob"))
    _ = firm.confirm("ann", [copy_at("pc/a", "v/1")])
    _ = firm.confirm("bob", [copy_at("pc/a", "v/2")])
    expect anns.erase(["pc"], "ann").status() == 204
    expect firm.erase(["pc/a"], "bob", [("pc/a", "v/2")]).status() == 204
    move_clock(between)
    expect firm.erase(["pc/a"], "ann", [("pc/a", "v/1")]).status() == 204
    expect bobs.erase(["pc"], "bob").status() == 204

    hold = firm.hold(`"matter":"acme"`)
    expect firm.events_of(() => {
      expect is_conflict(anns.erase(["pc"], "ann"), "held", "pc")
      expect bobs.erase(["pc"], "bob").status() == 204
    }) == ["retry_refused person=ann path=pc"]

    _ = firm.release(hold)
    expect anns.erase(["pc"], "ann").status() == 204
  })
}

test "a batch that erased a container and a copy in it is refused for the item's own path" {
  with_server(() => {
    firm = Firm()
    firm.leave_behind([old_item("pc/a")])
    _ = firm.confirm("jane", [copy_at("pc/a", "v/1")])
    eraser = firm.with_key("k")
    expect eraser.erase(["pc", "pc/a"], copies: [("pc/a", "v/1")]).status() == 204
    _ = firm.hold(`"matter":"acme"`)
    for _ in 0..2 {
      expect is_conflict(eraser.erase(["pc", "pc/a"], copies: [("pc/a", "v/1")]), "held", "pc/a")
    }
  })
}

test "an item in a kept folder is kept too, once its copy is erased" {
  with_server(() => {
    firm = Firm()
    items: List<ItemBody> = [old_item("pc/x/a", ["acme"]), old_item("pc/x/b", ["zenith"])]
    firm.leave_behind(items, folders: ["pc/x"])
    _ = firm.confirm("jane", [copy_at("pc/x/a", "v/1")])
    _ = firm.with_key("k").erase(["pc/x"])
    hold = firm.hold(`"person":"jane"`)
    expect is_conflict(firm.with_key("k").erase(["pc/x"]), "held", "pc/x")
    _ = firm.release(hold)

    hold_before = firm.hold(`"matter":"acme"`)
    expect firm.status("pc") == "cleared"
    _ = firm.release(hold_before)
    expect firm.erase(["pc/x/a"], copies: [("pc/x/a", "v/1")]).status() == 204
    _ = firm.hold(`"matter":"acme"`)
    expect firm.status("pc") == "held"
  })
}

test "a retry is refused for what it would destroy itself, before a kept item in its containers" {
  with_server(() => {
    firm = Firm()
    firm.leave_behind([old_item("pc/a")])
    _ = firm.list([("phone", "device")], [old_item("phone/m", ["zenith"])])
    _ = firm.complete("phone", 1)
    (inner, outer) = (firm.with_key("1"), firm.with_key("2"))
    expect inner.erase(["pc/a"]).status() == 204 and outer.erase(["pc", "phone"]).status() == 204

    _ = firm.hold(`"matter":"acme"`)
    expect is_conflict(inner.erase(["pc/a"]), "held", "pc/a")
    zenith = firm.hold(`"matter":"zenith"`)
    expect is_conflict(outer.erase(["pc", "phone"]), "held", "phone")
    _ = firm.release(zenith)
    expect is_conflict(outer.erase(["pc", "phone"]), "held", "pc")

    refusals = firm.history("person=jane").filter(it => it.at("kind").text() == "retry_refused")
    expect refusals.map(event => Text(event.at("path").text())) == ["pc/a", "phone", "pc"]
  })
}

// Returns the eraser, who has erased Jane's "pc" under a key, and the hold that came after.
fn erase_before_hold(firm: Firm) -> (Firm, Text) {
  firm.leave_behind([item("pc/a")])
  eraser = firm.with_key("k")
  expect eraser.erase(["pc"]).status() == 204
  (eraser, firm.hold(`"person":"jane"`))
}

test "a retry leaves an event each time that its check refuses it, and at no other" {
  with_server(() => {
    firm = Firm()
    (eraser, hold) = erase_before_hold(firm)
    events = firm.events_of(() => {
      for _ in 0..2 { expect is_conflict(eraser.erase(["pc"]), "held", "pc") }
      expect eraser.erase(["pc/a"]).text_at("error") == "key_reused"
      expect firm.erase(["pc"]).text_at("error") == "not_cleared"
      _ = firm.release(hold)
      expect eraser.erase(["pc"]).status() == 204
    })

    refused = "retry_refused person=jane path=pc"
    expect events == [refused, refused, "hold_released hold={hold}"]
  })
}

test "a retry whose refusal can't be saved isn't told to go ahead" {
  with_server(() => {
    firm = Firm()
    (eraser, _) = erase_before_hold(firm)
    set_disk_fault(:full)
    expect firm.events_of(() => { expect eraser.erase(["pc"]).status() == 507 }).is_empty()
  })
}

test "a retry that races a release is recorded as refused only if it was, and before the release" {
  with_server(() => {
    firm = Firm()
    (eraser, hold) = erase_before_hold(firm)
    earlier = firm.history().size
    (status, _) = simulate(
      only: [],
      () => tasks.all(() => eraser.erase(["pc"]).status(), () => firm.release(hold)),
    )

    kinds = firm.history()[earlier..].map(event => Text(event.at("kind").text())).join(" ")
    expect (status, kinds[..]) is (204, "hold_released") | (409, "retry_refused hold_released")
  })
}

const long_ago = Stamp { at: Moment.epoch(), by: "key" }

// Ann's "pc/a" and Bob's have their copies at "v". An earlier build has recorded Bob's erasure.
// No scene can make this store, and a saved one's idempotency keys would run out in a day.
fn older_store() -> State {
  var state = State {}
  day = time.Date.of(1960, 1, 1) else panic("that's a date")
  listed = Item {
    first_date: day,
    last_date: day,
    matters: [],
    retention: "none",
    sha256: "0".repeat(64),
  }

  for id in ["ann", "bob"] {
    state.people.put(id, Person { name: id, names: [id], older_departure: long_ago })
    state.entries.put((id, "pc"), :container(:device))
    state.entries.put((id, "pc/a"), :item(listed))
    state.copies.put((id, "pc/a"), ConfirmedCopy { location: "v", confirmed: long_ago })
  }

  state.erasures.put(("bob", "pc/a"), long_ago)
  state
}

fn answer_to_bob(state: State) -> Text {
  refused = refusal(state, "bob", Set.of<EntryPath>(["pc/a"])) else return "204"
  "{refused.status} {refused.code}"
}

test "a retry of an earlier build's erasure doesn't take a held item's copy with it" {
  var state = older_store()
  expect answer_to_bob(state) == "204"

  scope = Scope { custodian: :person("ann"), matter: none, from: none, through: none }
  state.holds.put("hold", Hold { scope, reason: "r", placed: long_ago })
  expect answer_to_bob(state) == "409 location_in_use"
  expect record_refusal(edit state, "bob", Set.of<EntryPath>(["pc/a"]), long_ago) is not none
  expect state.history.get(1)?.act == :retry_refused(AtPath { person: "bob", path: "pc/a" })

  if each(true, false) {
    state.copies.put(("ann", "pc/a"), ConfirmedCopy { location: "w", confirmed: long_ago })
  } else {
    state.erasures.put(("ann", "pc/a"), long_ago)
  }

  expect answer_to_bob(state) == "204"
}

// All the stamps are the same, so only the events can show which came first.
test "an earlier build's container answers for an erased copy, unless the history has that first" {
  (told, is_refused) =
    each(("pc/a pc", false), ("pc", false), ("pc pc/a", true), ("pc/a", true), ("", true))
  var state = older_store()
  state.copies.remove(("ann", "pc/a"))
  state.erasures.put(("bob", "pc"), long_ago)
  for path in told.words() {
    state.record(long_ago, :erased(Erasure { person: "bob", path, location: none }))
    state.record(long_ago, :retry_refused(AtPath { person: "bob", path }))
  }

  scope = Scope { custodian: :person("bob"), matter: none, from: none, through: none }
  state.holds.put("hold", Hold { scope, reason: "r", placed: long_ago })
  wanted = Set.of<EntryPath>(["pc"])
  positions = older_order.missing_positions(state, "bob", wanted)
  for position in positions {
    expect refusal(state, "bob", wanted) is not none  // until all of them are saved
    older_order.save(edit state, "bob", [position, position])
  }

  expect (refusal(state, "bob", wanted) is not none) == is_refused
  expect older_order.missing_positions(state, "bob", wanted).is_empty()
}
