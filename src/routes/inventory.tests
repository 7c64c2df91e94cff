import server/scenarios
import /src/scene { Firm, item, leave, with_server }

with scenarios

test "a batch is listed whole or not at all, and can be sent again" {
  with_server(() => {
    firm = Firm()
    refused = firm.list([("pc", "device")], [item("pc/a"), item("pc/missing/b")])
    expect refused.status() == 409 and refused.text_at("field") == "pc/missing/b"
    for _ in 0..2 {
      expect firm.list([("pc/docs", "folder"), ("pc", "device")], [item("pc/docs/b")]).status()
        == 204
    }

    leave("jane")
    expect firm.complete("pc", 3).text_at("error") == "wrong_count"
    expect firm.complete("pc", 2).status() == 204
  })
}

test "an item needs a container, a retention period and dates in order" {
  with_server(() => {
    firm = Firm()
    _ = firm.list([("pc", "device")], [item("pc/a")])
    expect firm.list([], [item("loose")]).status() == 400
    expect firm.list([], [item("pc/a/b")]).text_at("error") == "no_container"
    expect firm.list([], [item("pc/b", retention: "typo")]).text_at("error") == "unknown_period"
    expect firm.list([], [item("pc/b", first: "2021-01-01")]).status() == 400
    expect firm.list([("pc/a", "folder")], []).text_at("error") == "taken"
  })
}

test "a listing can't be called complete while its owner works here" {
  with_server(() => {
    firm = Firm()
    _ = firm.list([("pc", "device"), ("pc/docs", "folder")], [])
    expect firm.complete("pc", 1).text_at("error") == "in_use"
    leave("jane")
    expect firm.complete("pc/docs", 0).status() == 400
    expect firm.complete("phone", 0).status() == 404
  })
}
