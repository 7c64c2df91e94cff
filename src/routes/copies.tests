import tasks
import server/scenarios { Reply, kill, start }
import /src/scene { CopyBody, Firm, copy_at, digest, is_conflict, item, leave, with_server }

with scenarios

test "a confirmed copy clears a held item's container, but not the item" {
  with_server(() => {
    firm = Firm()
    firm.leave_behind([item("pc/a", ["acme"]), item("pc/b")])
    _ = firm.hold(`"matter":"acme"`)
    expect firm.confirm_copy("pc/a", digest.replace("9", "0")).text_at("error") == "wrong_digest"
    expect firm.confirm_copy("pc").status() == 400
    expect firm.status("pc") == "held"

    for _ in 0..2 { expect firm.confirm_copy("pc/a").status() == 204 }
    expect firm.status("pc") == "cleared" and firm.status("pc/a") == "held"
    expect firm.entry("pc/a").text_at("copy.location") == "vault:pc/a"

    expect firm.records.post("/people/jane/copies/withdraw", `{"path":"pc/a"}`).status() == 204
    expect firm.status("pc") == "held"
  })
}

test "a container waits for the last item in it that has no copy, at any depth" {
  with_server(() => {
    firm = Firm()
    leave("jane")
    folders = ["pc/doc", "pc/docs", "pc/docs/old"].map(path => (Text(path), Text("folder")))
    _ = firm.list(folders + [("pc", "device")], [
      item("pc/a", retention: "seven-years"),
      item("pc/docs/old/b", retention: "seven-years", last: "2021-01-01"),
    ])
    expect firm.status("pc/doc") == "listing_incomplete"  // It might only look empty.

    _ = firm.complete("pc", 5)
    expect firm.status("pc/doc") == "cleared" and firm.status("pc/docs") == "retained"
    expect firm.entry("pc").text_at("erasable_from") == "2028-01-02"
    _ = firm.confirm_copy("pc/docs/old/b")
    expect firm.status("pc/docs") == "cleared"
    expect firm.entry("pc").text_at("erasable_from") == "2027-07-01"
  })
}

fn is_in_use(reply: Reply, path: Str) -> Bool { is_conflict(reply, "location_in_use", path) }

// Ann and Bob each have "pc/deal.pdf", and hers is held. Bob also has "pc/x" and "pc/y".
fn firm_with_held_deal() -> Firm {
  firm = Firm()
  firm.leave_behind([item("pc/deal.pdf")], "ann")
  firm.leave_behind([item("pc/deal.pdf"), item("pc/x"), item("pc/y")], "bob")
  _ = firm.hold(`"person":"ann"`)
  firm
}

test "a location names one item's copy" {
  with_server(() => {
    (firm, deal, x, y) = (firm_with_held_deal(), "pc/deal.pdf", "pc/x", "pc/y")

    for _ in 0..2 {
      expect firm.confirm("ann", [copy_at(deal, "vault/17")]).status() == 204
    }

    expect is_in_use(firm.confirm("bob", [copy_at(deal, "vault/17")]), deal)
    expect not firm.entry(deal, "bob").contains("vault/")

    // The other refusals come first.
    damaged = copy_at(deal, "vault/17", sha256: digest.replace("9", "0"))
    expect firm.confirm("bob", [damaged]).text_at("error") == "wrong_digest"
    expect firm.confirm("bob", [copy_at(deal, "vault/17", "tape")]).text_at("error") == "other_copy"

    // A batch can't use a location twice, and none of it is saved if it tries.
    expect is_in_use(firm.confirm("bob", [copy_at(x, "vault/20"), copy_at(y, "vault/20")]), y)
    for path in [x, y] { expect not firm.entry(path, "bob").contains("vault/") }
    expect firm.confirm("bob", [copy_at(x, "vault/20"), copy_at(y, "vault/21")]).status() == 204

    // Moving a copy frees its location.
    expect is_in_use(firm.confirm("bob", [copy_at(x, "vault/17", moved_from: "vault/20")]), x)
    expect firm.entry(x, "bob").text_at("copy.location") == "vault/20"
    expect firm.confirm("bob", [copy_at(x, "vault/22", moved_from: "vault/20")]).status() == 204
    expect firm.confirm("bob", [copy_at(deal, "vault/20")]).status() == 204

    // So does withdrawing it.
    expect firm.withdraw("bob", y).status() == 204
    expect firm.confirm("bob", [copy_at(x, "vault/21", moved_from: "vault/22")]).status() == 204

    // Erasing its item doesn't, and nor does a restart.
    expect firm.erase([x], "bob", [(x, "vault/21")]).status() == 204
    kill()
    start([])
    expect firm.withdraw("bob", x).text_at("error") == "erased"
    for taken in ["vault/21", "vault/17"] {
      expect is_in_use(firm.confirm("bob", [copy_at(y, taken)]), y)
    }

    expect firm.confirm("bob", [copy_at(y, "Vault/21")]).status() == 204
  })
}

test "a batch is taken in order, so it can reuse a location that it has already freed" {
  with_server(() => {
    (firm, x, y) = (firm_with_held_deal(), "pc/x", "pc/y")
    expect firm.confirm("bob", [copy_at(x, "a"), copy_at(x, "a"), copy_at(y, "b")]).status() == 204
    expect is_in_use(firm.confirm("bob", [copy_at(y, "a", "b"), copy_at(x, "c", "a")]), y)

    swap: List<CopyBody> = [copy_at(x, "c", "a"), copy_at(y, "a", "b"), copy_at(x, "b", "c")]
    expect firm.confirm("bob", swap).status() == 204
    expect [x, y].map(path => firm.entry(path, "bob").text_at("copy.location")) == ["b", "a"]
  })
}

test "when two confirmations race for a location, just one gets it" {
  with_server(() => {
    (firm, deal, owners) = (firm_with_held_deal(), "pc/deal.pdf", ["ann", "bob"])
    statuses = simulate(only: [], () => tasks.map_index(2, i => {
      firm.confirm(owners[i], [copy_at(deal, "vault/17")]).status()
    }))

    expect statuses.sorted() == [204, 409]
    for i, owner in owners {
      expect firm.entry(deal, owner).contains("vault/17") == (statuses[i] == 204)
    }
  })
}
