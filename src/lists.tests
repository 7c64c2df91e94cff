import server/scenarios
import ./scene { Firm, add_person, item, leave, paths_in, with_server }

with scenarios

test "releasing a hold gives what it was the last to keep" {
  with_server(() => {
    firm = Firm()
    firm.leave_behind([item("pc/a", ["acme"]), item("pc/b", ["acme", "zenith"]), item("pc/c")])
    (acme, zenith) =
      (firm.hold(`"matter":"acme"`), firm.hold(`"name":"Jane Roe","matter":"zenith"`))
    expect paths_in(firm.records.get("/erasure-list")) == ["pc/c"]
    expect paths_in(firm.counsel.get("/holds/{acme}/items")) == ["pc/a", "pc/b"]

    expect paths_in(firm.release(acme), "erasure_list.results") == ["pc/a"]
    expect paths_in(firm.release(zenith), "erasure_list.results") == ["pc", "pc/b"]
    expect paths_in(firm.records.get("/erasure-list")) == ["pc", "pc/a", "pc/b", "pc/c"]
  })
}

test "a repeated release doesn't repeat a list that a new hold has overtaken" {
  with_server(() => {
    firm = Firm()
    firm.leave_behind([item("pc/a")])
    url = "/holds/{firm.hold(`"person":"jane"`)}/release"
    counsel = firm.counsel.with_header("idempotency-key", "k")
    expect paths_in(counsel.post(url, ""), "erasure_list.results") == ["pc", "pc/a"]
    _ = firm.hold(`"name":"Jane Roe"`)
    expect counsel.post(url, "").int_at("erasure_list.results.size") == 0
  })
}

test "a list goes through namesakes a page at a time, and skips those between them" {
  with_server(() => {
    firm = Firm()
    for (id, name) in [("a", "Al Poe"), ("b", "Bo Poe"), ("c", "Al Poe")] {
      add_person(id, name)
      leave(id)
      _ = firm.list([(id, "mailbox")], [item("{id}/x")], owner: id)
      _ = firm.complete(id, 1, owner: id)
    }

    expect firm.release(firm.hold(`"name":"Nobody"`)).int_at("erasure_list.results.size") == 0
    expect paths_in(firm.records.get("/erasure-list?person=b")) == ["b", "b/x"]

    hold = firm.hold(`"name":"Al Poe"`)
    first = firm.counsel.post("/holds/{hold}/release?limit=3", "")
    expect paths_in(first, "erasure_list.results") == ["a", "a/x", "c"]
    second =
      firm.records.get("/erasure-list?hold={hold}&cursor={first.text_at("erasure_list.next")}")
    expect paths_in(second) == ["c/x"] and second.json_at("next") == "null"
  })
}

test "a person's list has her containers that have no items, and a hold's list doesn't" {
  with_server(() => {
    firm = Firm()
    firm.add_ann_and_bob()
    leave("jane")
    _ = firm.list([("phone", "device"), ("mail", "mailbox"), ("mail/Drafts", "folder")], [])
    expect firm.complete("phone", 0).status() == 204 and firm.complete("mail", 1).status() == 204

    url = "/erasure-list?person=jane"
    expect paths_in(firm.records.get(url)) == ["mail", "mail/Drafts", "phone"]
    first = firm.records.get("{url}&limit=2")
    expect paths_in(first) == ["mail", "mail/Drafts"]
    second = firm.records.get("{url}&limit=2&cursor={first.text_at("next")}")
    expect paths_in(second) == ["phone"] and second.json_at("next") == "null"

    hold = firm.hold(`"person":"jane"`)
    expect paths_in(firm.records.get(url)) == ["mail", "mail/Drafts", "phone"]
    expect paths_in(firm.release(hold), "erasure_list.results").is_empty()
    expect paths_in(firm.records.get("/erasure-list?hold={hold}")).is_empty()

    expect firm.erase(["mail", "phone"]).status() == 204
    expect paths_in(firm.records.get(url)).is_empty()
    expect firm.records.get("/people/jane/progress").text_at("stage") == "dismantled"
  })
}
