import server/scenarios
import /src/scene { Firm, ItemBody, copy_at, digest, item, leave, old_item, with_server }

with scenarios

test "a batch is listed whole or not at all, and can be sent again" {
  with_server(() => {
    firm = Firm()
    refused = firm.list([("pc", "device")], [item("pc/a"), item("pc/missing/b")])
    expect refused.status() == 409 and refused.text_at("field") == "pc/missing/b"
    for _ in 0..2 {
      expect firm.list([("pc/docs", "folder"), ("pc", "device")], [item("pc/docs/b")]).status()
        == 204
    }

    leave("jane")
    expect firm.complete("pc", 3).text_at("error") == "wrong_count"
    expect firm.complete("pc", 2).status() == 204
  })
}

test "an item needs a container, a retention period and dates in order" {
  with_server(() => {
    firm = Firm()
    _ = firm.list([("pc", "device")], [item("pc/a")])
    expect firm.list([], [item("loose")]).status() == 400
    expect firm.list([], [item("pc/a/b")]).text_at("error") == "no_container"
    expect firm.list([], [item("pc/b", retention: "typo")]).text_at("error") == "unknown_period"
    expect firm.list([], [item("pc/b", first: "2021-01-01")]).status() == 400
    expect firm.list([], [item("pc/b", ["acme"]), item("pc/b")]).status() == 400
    expect firm.list([("pc/a", "folder")], []).text_at("error") == "taken"
  })
}

test "a listing can't be called complete while its owner works here" {
  with_server(() => {
    firm = Firm()
    _ = firm.list([("pc", "device"), ("pc/docs", "folder")], [])
    expect firm.complete("pc", 1).text_at("error") == "in_use"
    leave("jane")
    expect firm.complete("pc/docs", 0).status() == 400
    expect firm.complete("phone", 0).status() == 404
  })
}

test "a correction can bring an item under a hold, but can't take it out" {
  with_server(() => {
    firm = Firm()
    firm.leave_behind([item("pc/a", ["typo"])])
    _ = firm.hold(`"matter":"acme"`)
    expect firm.list([], [item("pc/a", ["acme"])]).status() == 204
    expect firm.status("pc/a") == "held"

    for narrower in [
      item("pc/a", ["zenith"]),
      item("pc/a", ["acme"], first: "2020-06-02"),
      item("pc/a", ["acme"], last: "2020-06-29"),
      ItemBody { ..item("pc/a", ["acme"]), sha256: digest.replace("9", "0") },
    ] {
      expect firm.list([], [narrower]).text_at("error") == "held"
    }

    expect firm.list([], [item("pc/a", ["acme", "zenith"], last: "2020-07-01")]).status() == 204
  })
}

test "a copy doesn't stand for an item that has since changed" {
  with_server(() => {
    firm = Firm()
    firm.leave_behind([item("pc/a")])
    _ = firm.confirm_copy("pc/a")
    changed = ItemBody { ..item("pc/a"), sha256: digest.replace("9", "0") }
    expect firm.list([], [changed]).text_at("error") == "wrong_digest"
    _ = firm.erase(["pc/a"], copies: [("pc/a", "vault:pc/a")])
    expect firm.list([], [item("pc/a", ["acme"])]).text_at("error") == "erased"
  })
}

test "a held file's new version is listed as a second item, which needs a copy of its own" {
  with_server(() => {
    (firm, edited) = (Firm(), "0".repeat(64))
    firm.leave_behind([old_item("pc/a")])
    _ = firm.hold(`"matter":"acme"`)
    _ = firm.confirm("jane", [copy_at("pc/a", "v/1")])
    expect firm.status("pc") == "cleared"

    refused = firm.list([], [old_item("pc/a", sha256: edited)])
    expect (refused.status(), refused.text_at("error")) == (409, "wrong_digest")
    expect firm.list([], [old_item("pc/a (2)", sha256: edited)]).status() == 204
    expect firm.status("pc") == "listing_incomplete"
    _ = firm.complete("pc", 2)
    expect firm.status("pc") == "held"
    _ = firm.confirm("jane", [copy_at("pc/a (2)", "v/2", sha256: edited)])
    expect firm.status("pc") == "cleared"
  })
}

test "an item has up to 20 matters, and a batch or a page up to 1,000 entries" {
  set_time_limit(120s)
  with_server(() => {
    firm = Firm()
    firm.leave_behind([old_item("pc/a")])
    matters = List.filled_by(21, i => "m{i}")
    expect firm.list([], [old_item("pc/b", matters)]).status() == 400
    expect firm.list([], [old_item("pc/b", matters[..20])]).status() == 204

    items = List.filled_by(1_001, i => old_item("pc/{i}"))
    expect firm.list([], items).status() == 400 and firm.list([], items[..1_000]).status() == 204

    url = "/people/jane/inventory"
    expect firm.records.get("{url}?limit=1001").status() == 400
    expect firm.records.get("{url}?limit=1000").int_at("results.size") == 1_000
    expect firm.records.get(url).int_at("results.size") == 100
  })
}
