import server/scenarios { day, move_clock }
import /src/scene {
  Firm, add_person, admin, hire, holder_of, issue_key, item, leave, old_item, paths_in, with_server,
}

with scenarios

test "a reviewer sees what their hold covers, and nothing else" {
  with_server(() => {
    (firm, vera) = (Firm(), hire("vera", "reviewer"))
    firm.leave_behind([
      item("pc/held", ["acme", "zenith"]),
      item("pc/early", ["acme"], first: "2019-01-01", last: "2019-12-31"),
      item("pc/other", ["zenith"]),
    ])
    add_person("bo", "Bo")
    _ = firm.list([("pc", "device")], [item("pc/held", ["acme"])], owner: "bo")
    _ = firm.hold(`"matter":"zenith"`)
    hold = firm.hold(`"name":"Jane Roe","matter":"acme","from":"2020-01-01"`)
    url = "/reviews/{firm.grant(hold, "vera").text_at("id")}"

    items = vera.get("{url}/items")
    expect paths_in(items) == ["pc/held"] and not items.contains("zenith")
    expect vera.get("{url}/item?person=jane&path=pc/held").status() == 200
    missing = vera.get("{url}/item?person=jane&path=pc/missing")
    for query in ["jane&path=pc/early", "jane&path=pc/other", "jane&path=pc", "bo&path=pc/held"] {
      for route in ["item", "story"] {
        hidden = vera.get("{url}/{route}?person={query}")
        expect hidden.status() == 404 and hidden.body == missing.body
      }
    }

    walt = hire("walt", "reviewer")
    expect walt.get("{url}/items").status() == 404
      and walt.get("/reviews").int_at("results.size") == 0
    expect walt.get("{url}/story?person=jane&path=pc/held").status() == 404
  })
}

test "a reviewer is sent to the copy once the original is gone" {
  with_server(() => {
    (firm, vera) = (Firm(), hire("vera", "reviewer"))
    firm.leave_behind([item("pc/a"), item("pc/b")])
    _ = firm.confirm_copy("pc/a")
    _ = firm.erase(["pc"])
    grant = firm.grant(firm.hold(`"person":"jane"`), "vera").text_at("id")
    items = vera.get("/reviews/{grant}/items")
    expect paths_in(items) == ["pc/a"] and items.json_at("results.0.original_erased") == "true"
    expect items.text_at("results.0.copy_location") == "vault:pc/a"
    expect vera.get("/reviews/{grant}/story?person=jane&path=pc/b").status() == 404
  })
}

type Ending = expiry | revocation | release | reviewer_leaves | counsel_leaves

test "access ends with the grant, the hold, the reviewer or the counsel who gave it" {
  ending = each(Ending.all)
  with_server(() => {
    (firm, vera) = (Firm(), hire("vera", "reviewer"))
    firm.leave_behind([item("pc/a")])
    hold = firm.hold(`"person":"jane"`)
    grant = firm.grant(hold, "vera").text_at("id")
    move_clock(day - 1m)
    expect vera.get("/reviews").text_at("results.0.id") == grant
    match ending {
      :expiry => move_clock(1m)
      :revocation => _ = firm.counsel.delete("/grants/{grant}")
      :release => _ = firm.release(hold)
      :reviewer_leaves => leave("vera")
      :counsel_leaves => leave("cora")
    }

    status = if ending is :reviewer_leaves { 401 } else { 404 }
    expect vera.get("/reviews/{grant}/items").status() == status
    expect vera.get("/reviews/{grant}/item?person=jane&path=pc/a").status() == status
    expect vera.get("/reviews/{grant}/story?person=jane&path=pc/a").status() == status
    expect not vera.get("/reviews").contains(grant)
  })
}

test "revoking the key that gave a grant ends the grant, with no event, and leaves its hold" {
  with_server(() => {
    (firm, vic) = (Firm(), hire("vic", "reviewer"))
    firm.leave_behind([old_item("pc/a")])
    key = issue_key("cora", "counsel")
    by_that_key = Firm { ..firm, counsel: holder_of(key) }
    url = "/reviews/{by_that_key.grant(by_that_key.hold(`"matter":"acme"`), "vic").text_at("id")}"
    expect paths_in(vic.get("{url}/items")) == ["pc/a"]

    expect firm
      .events_of(() => {
        expect admin().delete("/keys/{key.text_at("id")}").status() == 204
        expect vic.get("/reviews").json_at("results") == "[]"
        for route in ["items", "item?person=jane&path=pc/a", "story?person=jane&path=pc/a"] {
          expect vic.get("{url}/{route}").status() == 404
        }
      })
      .is_empty()

    grants = firm.counsel.get("/grants")
    expect grants.json_at("results.0.active") == "false" and not grants.contains("revoked")
    expect firm.status("pc/a") == "held"
  })
}
