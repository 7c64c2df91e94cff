import tasks
import server/scenarios { day, move_clock }
import /src/scene { CopyBody, Firm, copy_at, digest, is_conflict, item, old_item, with_server }

with scenarios

test "the erasure list takes a known person or a known hold, but not both" {
  with_server(() => {
    firm = Firm()
    firm.leave_behind([old_item("pc/a")])
    hold = firm.hold(`"matter":"acme"`)
    expect firm.records.get("/erasure-list?person=jane&hold={hold}").status() == 400
    for query in ["person=stranger", "hold=unknown"] {
      expect firm.records.get("/erasure-list?{query}").status() == 404
    }
  })
}

test "nothing in a batch is erased unless all of it is cleared" {
  with_server(() => {
    firm = Firm()
    firm.leave_behind([item("pc/a", ["acme"]), item("pc/b")])
    _ = firm.hold(`"matter":"acme"`)
    expect firm.erase(["pc/b", "pc/a"]).text_at("message") == "pc/a: its status is held"
    expect firm.erase(["pc"]).status() == 409 and firm.erase(["pc/c"]).status() == 404
    expect firm.status("pc/b") == "cleared"

    expect firm.erase(["pc/b", "pc/b"]).status() == 204 and firm.status("pc/b") == "erased"
    expect firm.erase(["pc/b"]).status() == 409 and firm.confirm_copy("pc/b").status() == 409
    expect not firm.entry("pc/b").contains("copy_erased")
  })
}

test "a held item outlives its container as a copy, until it's cleared in its turn" {
  with_server(() => {
    firm = Firm()
    firm.leave_behind([item("pc/a", ["acme"]), item("pc/b")])
    hold = firm.hold(`"matter":"acme"`)
    _ = firm.confirm_copy("pc/a")
    expect firm.erase(["pc"]).status() == 204
    expect ["pc", "pc/a", "pc/b"].map(path => firm.status(path)) == ["erased", "held", "erased"]
    expect firm.entry("pc/a").contains("original_erased")
    expect firm.list([], [item("pc/c")]).status() == 409

    // The only copy can be moved, but not disowned.
    expect firm.records.post("/people/jane/copies/withdraw", `{"path":"pc/a"}`).status() == 409
    move = `{"copies":[{"path":"pc/a","location":"tape","sha256":"SUM","moved_from":"vault:pc/a"}]}`.replace(
      "SUM",
      digest,
    )
    expect firm.records.post("/people/jane/copies", move.replace("vault", "x")).status() == 409
    expect firm.records.post("/people/jane/copies", move).status() == 204
    expect firm.entry("pc/a").text_at("copy.location") == "tape"

    _ = firm.release(hold)
    expect firm.erase(["pc/a"], copies: [("pc/a", "tape")]).status() == 204
    expect firm.status("pc/a") == "erased"
    expect firm.records.post("/people/jane/copies", move).text_at("error") == "erased"
  })
}

test "erasing a copy doesn't change when its original was erased" {
  with_server(() => {
    firm = Firm()
    firm.leave_behind([item("pc/a")])
    _ = firm.confirm_copy("pc/a")
    _ = firm.erase(["pc"])
    with_container = firm.entry("pc/a").json_at("original_erased")
    expect not firm.entry("pc/a").contains("copy_erased")

    move_clock(day)
    expect firm.erase(["pc/a"], copies: [("pc/a", "vault:pc/a")]).status() == 204
    expect firm.entry("pc/a").json_at("original_erased") == with_container
    expect firm.entry("pc/a").text_at("copy_erased.at").starts_with("2027-03-02")
  })
}

test "the location that gets the 204 stays its item's, though a list's may be another's by then" {
  with_server(() => {
    firm = Firm()
    firm.leave_behind([item("pc/held", ["acme"]), item("pc/free")])
    _ = firm.hold(`"matter":"acme"`)
    _ = firm.confirm("jane", [copy_at("pc/free", "vault/1")])
    listed = firm.records.get("/erasure-list").text_at("results.0.copy.location")

    _ = firm.confirm("jane", [copy_at("pc/free", "vault/2", listed), copy_at("pc/held", listed)])
    expect firm.erase(["pc/free"], copies: [("pc/free", "vault/2")]).status() == 204
    expect firm.entry("pc/held").text_at("copy.location") == listed
    expect firm.entry("pc/free").text_at("copy.location") == "vault/2"

    // From here on, that answer can't go stale.
    for move in [copy_at("pc/free", "vault/3", "vault/2"), copy_at("pc/held", "vault/2", listed)] {
      expect firm.confirm("jane", [move]).status() == 409
    }

    expect firm.withdraw("jane", "pc/free").status() == 409
  })
}

// Cy's "pc/a" has moved from vault/17 to vault/18, and Di's, which is held, has taken its place.
fn firm_with_moved_copy() -> Firm {
  firm = Firm()
  for id in ["cy", "di"] { firm.leave_behind([item("pc/a"), item("pc/b")], id) }
  _ = firm.hold(`"person":"di"`)
  moves: List<CopyBody> = [copy_at("pc/a", "vault/17"), copy_at("pc/a", "vault/18", "vault/17")]
  expect firm.confirm("cy", moves).status() == 204
  expect firm.confirm("di", [copy_at("pc/a", "vault/17")]).status() == 204
  firm
}

test "an erasure has to say where each copy is now" {
  with_server(() => {
    firm = firm_with_moved_copy()
    both: List<Text> = ["pc/a", "pc/b"]
    expect is_conflict(firm.erase(both, "cy"), "other_copy", "pc/a")
    expect is_conflict(firm.erase(both, "cy", [("pc/a", "vault/17")]), "other_copy", "pc/a")
    expect both.all(path => firm.status(path, "cy") == "cleared")

    expect firm.erase(both, "cy", [("pc/a", "vault/18")]).status() == 204
    expect both.all(path => firm.status(path, "cy") == "erased")
  })
}

test "an erasure names no copy that isn't there, or that it doesn't erase" {
  with_server(() => {
    firm = firm_with_moved_copy()
    for path in ["pc/b", "pc"] {
      expect is_conflict(firm.erase([path], "cy", [(path, "vault/19")]), "other_copy", path)
    }

    expect firm.erase(["pc"], "cy", [("pc/a", "vault/18")]).status() == 400
    expect firm.erase(["pc/a"], "cy", [("pc/a", "vault/18"), ("pc/a", "vault/18")]).status() == 400

    // The other refusals come first, wherever they are in the batch.
    expect is_conflict(firm.erase(["pc/b"], "di", [("pc/b", "vault/19")]), "not_cleared", "pc/b")
    expect firm.erase(["pc/a", "pc/c"], "cy").status() == 404
  })
}

test "when a copy moves as its item is erased, just one of them happens" {
  with_server(() => {
    firm = firm_with_moved_copy()
    (erased, moved) = simulate(
      only: [],
      () => tasks.all(
        () => firm.erase(["pc/a"], "cy", [("pc/a", "vault/18")]).status(),
        () => firm.confirm("cy", [copy_at("pc/a", "vault/19", "vault/18")]).status(),
      ),
    )
    expect (erased, moved) is (204, 409) | (409, 204)
  })
}

test "a late hold on what is already gone doesn't block its container" {
  with_server(() => {
    firm = Firm()
    firm.leave_behind([item("pc/x/y/a")], folders: ["pc/x", "pc/x/y"])
    expect firm.erase(["pc/x"]).status() == 204
    _ = firm.hold(`"person":"jane"`)
    expect firm.status("pc/x/y/a") == "erased" and firm.status("pc") == "cleared"
  })
}

test "when a container is erased as its item's copy is withdrawn, the item survives" {
  with_server(() => {
    firm = Firm()
    firm.leave_behind([item("pc/a")])
    _ = firm.hold(`"person":"jane"`)
    _ = firm.confirm_copy("pc/a")
    statuses = simulate(only: [], () => tasks.map_index(2, i => {
      if i == 0 { return firm.erase(["pc"]).status() }
      firm.records.post("/people/jane/copies/withdraw", `{"path":"pc/a"}`).status()
    }))

    expect statuses.sorted() == [204, 409] and firm.status("pc/a") == "held"
  })
}
