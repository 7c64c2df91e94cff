import server/scenarios
import /src/scene { Firm, digest, item, leave, with_server }

with scenarios

test "a confirmed copy clears a held item's container, but not the item" {
  with_server(() => {
    firm = Firm()
    firm.leave_behind([item("pc/a", ["acme"]), item("pc/b")])
    _ = firm.hold(`"matter":"acme"`)
    expect firm.confirm_copy("pc/a", digest.replace("9", "0")).text_at("error") == "wrong_digest"
    expect firm.confirm_copy("pc").status() == 400
    expect firm.status("pc") == "held"

    for _ in 0..2 { expect firm.confirm_copy("pc/a").status() == 204 }
    expect firm.status("pc") == "cleared" and firm.status("pc/a") == "held"
    expect firm.entry("pc/a").text_at("copy.location") == "vault:pc/a"

    expect firm.records.post("/people/jane/copies/withdraw", `{"path":"pc/a"}`).status() == 204
    expect firm.status("pc") == "held"
  })
}

test "a container waits for the last item in it that has no copy, at any depth" {
  with_server(() => {
    firm = Firm()
    leave("jane")
    folders = ["pc/doc", "pc/docs", "pc/docs/old"].map(path => (Text(path), Text("folder")))
    _ = firm.list(folders + [("pc", "device")], [
      item("pc/a", retention: "seven-years"),
      item("pc/docs/old/b", retention: "seven-years", last: "2021-01-01"),
    ])
    expect firm.status("pc/doc") == "listing_incomplete"  // It might only look empty.

    _ = firm.complete("pc", 5)
    expect firm.status("pc/doc") == "cleared" and firm.status("pc/docs") == "retained"
    expect firm.entry("pc").text_at("erasable_from") == "2028-01-02"
    _ = firm.confirm_copy("pc/docs/old/b")
    expect firm.status("pc/docs") == "cleared"
    expect firm.entry("pc").text_at("erasable_from") == "2027-07-01"
  })
}
