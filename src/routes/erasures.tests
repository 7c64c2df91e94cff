import tasks
import server/scenarios { day, kill, move_clock, start }
import /src/scene {
  CopyBody, Firm, ItemBody, copy_at, digest, is_conflict, item, old_item, paths_in, with_server,
}

with scenarios

test "the erasure list takes a known person or a known hold, but not both" {
  with_server(() => {
    firm = Firm()
    firm.leave_behind([old_item("pc/a")])
    hold = firm.hold(`"matter":"acme"`)
    expect firm.records.get("/erasure-list?person=jane&hold={hold}").status() == 400
    for query in ["person=stranger", "hold=unknown"] {
      expect firm.records.get("/erasure-list?{query}").status() == 404
    }
  })
}

test "nothing in a batch is erased unless all of it is cleared" {
  with_server(() => {
    firm = Firm()
    firm.leave_behind([item("pc/a", ["acme"]), item("pc/b")])
    _ = firm.hold(`"matter":"acme"`)
    expect firm.erase(["pc/b", "pc/a"]).text_at("message") == "pc/a: its status is held"
    expect firm.erase(["pc"]).status() == 409 and firm.erase(["pc/c"]).status() == 404
    expect firm.status("pc/b") == "cleared"

    expect firm.erase(["pc/b", "pc/b"]).status() == 204 and firm.status("pc/b") == "erased"
    expect firm.erase(["pc/b"]).status() == 409 and firm.confirm_copy("pc/b").status() == 409
    expect not firm.entry("pc/b").contains("copy_erased")
  })
}

test "a held item outlives its container as a copy, until it's cleared in its turn" {
  with_server(() => {
    firm = Firm()
    firm.leave_behind([item("pc/a", ["acme"]), item("pc/b")])
    hold = firm.hold(`"matter":"acme"`)
    _ = firm.confirm_copy("pc/a")
    expect firm.erase(["pc"]).status() == 204
    expect ["pc", "pc/a", "pc/b"].map(path => firm.status(path)) == ["erased", "held", "erased"]
    expect firm.entry("pc/a").contains("original_erased")
    expect firm.list([], [item("pc/c")]).status() == 409

    // The only copy can be moved, but not disowned.
    expect firm.records.post("/people/jane/copies/withdraw", `{"path":"pc/a"}`).status() == 409
    move = `{"copies":[{"path":"pc/a","location":"tape","sha256":"SUM","moved_from":"vault:pc/a"}]}`.replace(
      "SUM",
      digest,
    )
    expect firm.records.post("/people/jane/copies", move.replace("vault", "x")).status() == 409
    expect firm.records.post("/people/jane/copies", move).status() == 204
    expect firm.entry("pc/a").text_at("copy.location") == "tape"

    _ = firm.release(hold)
    expect firm.erase(["pc/a"], copies: [("pc/a", "tape")]).status() == 204
    expect firm.status("pc/a") == "erased"
    expect firm.records.post("/people/jane/copies", move).text_at("error") == "erased"
  })
}

test "erasing a copy doesn't change when its original was erased" {
  with_server(() => {
    firm = Firm()
    firm.leave_behind([item("pc/a")])
    _ = firm.confirm_copy("pc/a")
    _ = firm.erase(["pc"])
    with_container = firm.entry("pc/a").json_at("original_erased")
    expect not firm.entry("pc/a").contains("copy_erased")

    move_clock(day)
    expect firm.erase(["pc/a"], copies: [("pc/a", "vault:pc/a")]).status() == 204
    expect firm.entry("pc/a").json_at("original_erased") == with_container
    expect firm.entry("pc/a").text_at("copy_erased.at").starts_with("2027-03-02")
  })
}

test "the location that gets the 204 stays its item's, though a list's may be another's by then" {
  with_server(() => {
    firm = Firm()
    firm.leave_behind([item("pc/held", ["acme"]), item("pc/free")])
    _ = firm.hold(`"matter":"acme"`)
    _ = firm.confirm("jane", [copy_at("pc/free", "vault/1")])
    listed = firm.records.get("/erasure-list").text_at("results.0.copy.location")

    _ = firm.confirm("jane", [copy_at("pc/free", "vault/2", listed), copy_at("pc/held", listed)])
    expect firm.erase(["pc/free"], copies: [("pc/free", "vault/2")]).status() == 204
    expect firm.entry("pc/held").text_at("copy.location") == listed
    expect firm.entry("pc/free").text_at("copy.location") == "vault/2"

    // From here on, that answer can't go stale.
    for move in [copy_at("pc/free", "vault/3", "vault/2"), copy_at("pc/held", "vault/2", listed)] {
      expect firm.confirm("jane", [move]).status() == 409
    }

    expect firm.withdraw("jane", "pc/free").status() == 409
  })
}

// Cy's "pc/a" has moved from vault/17 to vault/18, and Di's, which is held, has taken its place.
fn firm_with_moved_copy() -> Firm {
  firm = Firm()
  for id in ["cy", "di"] { firm.leave_behind([item("pc/a"), item("pc/b")], id) }
  _ = firm.hold(`"person":"di"`)
  moves: List<CopyBody> = [copy_at("pc/a", "vault/17"), copy_at("pc/a", "vault/18", "vault/17")]
  expect firm.confirm("cy", moves).status() == 204
  expect firm.confirm("di", [copy_at("pc/a", "vault/17")]).status() == 204
  firm
}

test "an erasure has to say where each copy is now" {
  with_server(() => {
    firm = firm_with_moved_copy()
    both: List<Text> = ["pc/a", "pc/b"]
    expect is_conflict(firm.erase(both, "cy"), "other_copy", "pc/a")
    expect is_conflict(firm.erase(both, "cy", [("pc/a", "vault/17")]), "other_copy", "pc/a")
    expect both.all(path => firm.status(path, "cy") == "cleared")

    expect firm.erase(both, "cy", [("pc/a", "vault/18")]).status() == 204
    expect both.all(path => firm.status(path, "cy") == "erased")
  })
}

test "an erasure names no copy that isn't there, or that it doesn't erase" {
  with_server(() => {
    firm = firm_with_moved_copy()
    for path in ["pc/b", "pc"] {
      expect is_conflict(firm.erase([path], "cy", [(path, "vault/19")]), "other_copy", path)
    }

    expect firm.erase(["pc"], "cy", [("pc/a", "vault/18")]).status() == 400
    expect firm.erase(["pc/a"], "cy", [("pc/a", "vault/18"), ("pc/a", "vault/18")]).status() == 400

    // The other refusals come first, wherever they are in the batch.
    expect is_conflict(firm.erase(["pc/b"], "di", [("pc/b", "vault/19")]), "not_cleared", "pc/b")
    expect firm.erase(["pc/a", "pc/c"], "cy").status() == 404
  })
}

test "when a copy moves as its item is erased, just one of them happens" {
  with_server(() => {
    firm = firm_with_moved_copy()
    (erased, moved) = simulate(
      only: [],
      () => tasks.all(
        () => firm.erase(["pc/a"], "cy", [("pc/a", "vault/18")]).status(),
        () => firm.confirm("cy", [copy_at("pc/a", "vault/19", "vault/18")]).status(),
      ),
    )
    expect (erased, moved) is (204, 409) | (409, 204)
  })
}

test "a late hold on what is already gone doesn't block its container" {
  with_server(() => {
    firm = Firm()
    firm.leave_behind([item("pc/x/y/a")], folders: ["pc/x", "pc/x/y"])
    expect firm.erase(["pc/x"]).status() == 204
    _ = firm.hold(`"person":"jane"`)
    expect firm.status("pc/x/y/a") == "erased" and firm.status("pc") == "cleared"
  })
}

test "when a container is erased as its item's copy is withdrawn, the item survives" {
  with_server(() => {
    firm = Firm()
    firm.leave_behind([item("pc/a")])
    _ = firm.hold(`"person":"jane"`)
    _ = firm.confirm_copy("pc/a")
    statuses = simulate(only: [], () => tasks.map_index(2, i => {
      if i == 0 { return firm.erase(["pc"]).status() }
      firm.records.post("/people/jane/copies/withdraw", `{"path":"pc/a"}`).status()
    }))

    expect statuses.sorted() == [204, 409] and firm.status("pc/a") == "held"
  })
}

test "a retry is refused while a new hold covers what its erasure would destroy" {
  with_server(() => {
    firm = Firm()
    firm.leave_behind([item("pc/a"), item("pc/b")], "ann")
    eraser = firm.with_key("k")
    for _ in 0..2 { expect eraser.erase(["pc"], "ann").status() == 204 }

    hold = firm.hold(`"person":"ann"`)
    expect is_conflict(eraser.erase(["pc"], "ann"), "held", "pc")
    kill()
    start([])
    expect is_conflict(eraser.erase(["pc"], "ann"), "held", "pc")
    expect firm.status("pc/a", "ann") == "erased"

    _ = firm.release(hold)
    expect eraser.erase(["pc"], "ann").status() == 204
  })
}

test "a retry goes ahead if each held item has its copy, or went earlier" {
  with_server(() => {
    firm = Firm()
    firm.leave_behind([item("pc/a"), item("pc/b")], "bob")
    expect firm.confirm("bob", [copy_at("pc/a", "vault/1")]).status() == 204
    expect firm.erase(["pc/b"], "bob").status() == 204
    eraser = firm.with_key("k")
    expect eraser.erase(["pc"], "bob").status() == 204

    _ = firm.hold(`"person":"bob"`)
    expect eraser.erase(["pc"], "bob").status() == 204
  })
}

test "a retry answers for an erasure inside it that came later, and not for one before" {
  with_server(() => {
    firm = Firm()
    firm.leave_behind([item("pc/a"), item("pc/x/b")], folders: ["pc/x"])
    _ = firm.confirm_copy("pc/a")
    (earlier, outer, later) = (firm.with_key("1"), firm.with_key("2"), firm.with_key("3"))
    expect earlier.erase(["pc/x"]).status() == 204
    expect outer.erase(["pc/x", "pc"]).status() == 204
    hold = firm.hold(`"person":"jane"`)
    expect outer.erase(["pc/x", "pc"]).status() == 204
    _ = firm.release(hold)
    expect later.erase(["pc/a"], copies: [("pc/a", "vault:pc/a")]).status() == 204

    _ = firm.hold(`"person":"jane"`)
    expect is_conflict(outer.erase(["pc/x", "pc"]), "held", "pc")
    expect is_conflict(earlier.erase(["pc/x"]), "held", "pc/x")
    expect is_conflict(later.erase(["pc/a"], copies: [("pc/a", "vault:pc/a")]), "held", "pc/a")
  })
}

test "of two tries that race a hold, none that begins after it goes ahead" {
  with_server(() => {
    firm = Firm()
    firm.leave_behind([item("pc/a")])
    eraser = firm.with_key("k")
    (_, late) = simulate(
      only: [],
      () => tasks.all(
        () => eraser.erase(["pc"]).status(),
        () => {
          _ = firm.hold(`"person":"jane"`)
          eraser.erase(["pc"]).text_at("error")
        },
      ),
    )
    expect late == if firm.status("pc/a") == "erased" { "held" } else { "not_cleared" }
  })
}

test "a container is held while a hold covers an item that the eraser was told to keep" {
  with_server(() => {
    firm = Firm()
    firm.leave_behind([old_item("pc/a")])
    expect firm.with_key("k").erase(["pc/a"]).status() == 204
    hold = firm.hold(`"matter":"acme"`)
    expect is_conflict(firm.with_key("k").erase(["pc/a"]), "held", "pc/a")
    expect firm.status("pc") == "held" and firm.status("pc/a") == "erased"

    kill()
    start([])
    expect firm.status("pc") == "held" and firm.status("pc/a") == "erased"
    expect paths_in(firm.records.get("/erasure-list?person=jane")).is_empty()
    expect firm.records.get("/people/jane/progress").text_at("stage") == "preserving"
    expect is_conflict(firm.erase(["pc"]), "not_cleared", "pc")

    expect paths_in(firm.release(hold), "erasure_list.results") == ["pc"]
    expect firm.erase(["pc"]).status() == 204
  })
}

test "all that a refused retry answers for is kept for good, whichever item was held" {
  with_server(() => {
    firm = Firm()
    folders: List<Text> = ["pc", "pc/x", "pc/y", "pc/z"]
    items: List<ItemBody> = [
      old_item("pc/x/a", ["acme"]),
      old_item("pc/y/b", ["zenith"]),
      old_item("pc/z/c", ["other"]),
    ]
    firm.leave_behind(items, "cy", folders[1..])
    expect firm.with_key("k").erase(["pc/x/a", "pc/y"], "cy").status() == 204

    hold = firm.hold(`"matter":"acme"`)
    expect is_conflict(firm.with_key("k").erase(["pc/x/a", "pc/y"], "cy"), "held", "pc/x/a")
    expect folders.map(path => firm.status(path, "cy")) == ["held", "held", "erased", "cleared"]

    _ = firm.release(hold)
    expect folders.map(path => firm.status(path, "cy"))
      == ["cleared", "cleared", "erased", "cleared"]

    _ = firm.hold(`"matter":"zenith"`)
    expect folders.map(path => firm.status(path, "cy")) == ["held", "cleared", "erased", "cleared"]
  })
}

test "an erased item stops a container's retry only once it's kept" {
  with_server(() => {
    firm = Firm()
    for owner in ["di", "ed"] { firm.leave_behind([old_item("pc/a")], owner) }
    (inner, outer) = (firm.with_key("1"), firm.with_key("2"))
    expect inner.erase(["pc/a"], "di").status() == 204 and outer.erase(["pc"], "di").status() == 204
    expect firm.erase(["pc/a"], "ed").status() == 204

    _ = firm.hold(`"matter":"acme"`)
    expect firm.status("pc", "ed") == "cleared" and outer.erase(["pc"], "di").status() == 204
    expect is_conflict(inner.erase(["pc/a"], "di"), "held", "pc/a")
    expect is_conflict(outer.erase(["pc"], "di"), "held", "pc")
  })
}

test "when a retry races its container's erasure, no try that begins after the refusal goes ahead" {
  with_server(() => {
    firm = Firm()
    firm.leave_behind([old_item("pc/a")])
    (inner, outer) = (firm.with_key("1"), firm.with_key("2"))
    _ = inner.erase(["pc/a"])
    _ = firm.hold(`"matter":"acme"`)
    (_, late) = simulate(
      only: [],
      () => tasks.all(
        () => outer.erase(["pc"]).status(),
        () => [inner.erase(["pc/a"]).status(), outer.erase(["pc"]).status()],
      ),
    )

    expect late == [409, 409]
  })
}

test "whatever fails, a refused retry's item holds its container back" {
  set_time_limit(120s)
  with_server(() => {
    firm = Firm()
    firm.leave_behind([old_item("pc/a")])
    _ = firm.with_key("k").erase(["pc/a"])
    _ = firm.hold(`"matter":"acme"`)
    reply = simulate(() => firm.with_key("k").erase(["pc/a"]))
    is_told = firm.history().any(event => event.at("kind").text() == "retry_refused")
    expect (firm.status("pc") == "held") == is_told
    if reply.end is :status(409) { expect is_told }
  })
}

// Which came first mustn't be read from the clock, which may stand still or go back.
test "a container's retry answers for an item whose copy was erased after it, and not before" {
  between = each(0s, 1m, 0s - 1m)
  with_server(() => {
    firm = Firm()
    for owner in ["ann", "bob"] { firm.leave_behind([old_item("pc/a")], owner) }
    (anns, bobs) = (firm.with_key("ann"), firm.with_key("bob"))
    _ = firm.confirm("ann", [copy_at("pc/a", "v/1")])
    _ = firm.confirm("bob", [copy_at("pc/a", "v/2")])
    expect anns.erase(["pc"], "ann").status() == 204
    expect firm.erase(["pc/a"], "bob", [("pc/a", "v/2")]).status() == 204
    move_clock(between)
    expect firm.erase(["pc/a"], "ann", [("pc/a", "v/1")]).status() == 204
    expect bobs.erase(["pc"], "bob").status() == 204

    hold = firm.hold(`"matter":"acme"`)
    expect firm.events_of(() => {
      expect is_conflict(anns.erase(["pc"], "ann"), "held", "pc")
      expect bobs.erase(["pc"], "bob").status() == 204
    }) == ["retry_refused person=ann path=pc"]

    _ = firm.release(hold)
    expect anns.erase(["pc"], "ann").status() == 204
  })
}

test "a batch that erased a container and a copy in it is refused for the item's own path" {
  with_server(() => {
    firm = Firm()
    firm.leave_behind([old_item("pc/a")])
    _ = firm.confirm("jane", [copy_at("pc/a", "v/1")])
    eraser = firm.with_key("k")
    expect eraser.erase(["pc", "pc/a"], copies: [("pc/a", "v/1")]).status() == 204
    _ = firm.hold(`"matter":"acme"`)
    for _ in 0..2 {
      expect is_conflict(eraser.erase(["pc", "pc/a"], copies: [("pc/a", "v/1")]), "held", "pc/a")
    }
  })
}

test "an item in a kept folder is kept too, once its copy is erased" {
  with_server(() => {
    firm = Firm()
    items: List<ItemBody> = [old_item("pc/x/a", ["acme"]), old_item("pc/x/b", ["zenith"])]
    firm.leave_behind(items, folders: ["pc/x"])
    _ = firm.confirm("jane", [copy_at("pc/x/a", "v/1")])
    _ = firm.with_key("k").erase(["pc/x"])
    hold = firm.hold(`"person":"jane"`)
    expect is_conflict(firm.with_key("k").erase(["pc/x"]), "held", "pc/x")
    _ = firm.release(hold)

    hold_before = firm.hold(`"matter":"acme"`)
    expect firm.status("pc") == "cleared"
    _ = firm.release(hold_before)
    expect firm.erase(["pc/x/a"], copies: [("pc/x/a", "v/1")]).status() == 204
    _ = firm.hold(`"matter":"acme"`)
    expect firm.status("pc") == "held"
  })
}

test "a retry is refused for what it would destroy itself, before a kept item in its containers" {
  with_server(() => {
    firm = Firm()
    firm.leave_behind([old_item("pc/a")])
    _ = firm.list([("phone", "device")], [old_item("phone/m", ["zenith"])])
    _ = firm.complete("phone", 1)
    (inner, outer) = (firm.with_key("1"), firm.with_key("2"))
    expect inner.erase(["pc/a"]).status() == 204 and outer.erase(["pc", "phone"]).status() == 204

    _ = firm.hold(`"matter":"acme"`)
    expect is_conflict(inner.erase(["pc/a"]), "held", "pc/a")
    zenith = firm.hold(`"matter":"zenith"`)
    expect is_conflict(outer.erase(["pc", "phone"]), "held", "phone")
    _ = firm.release(zenith)
    expect is_conflict(outer.erase(["pc", "phone"]), "held", "pc")

    refusals = firm.history("person=jane").filter(it => it.at("kind").text() == "retry_refused")
    expect refusals.map(event => Text(event.at("path").text())) == ["pc/a", "phone", "pc"]
  })
}
