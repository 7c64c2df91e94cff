import server/scenarios { anonymous }
import ./scene { Firm, item, leave, paths_in, with_server }

with scenarios

test "a mistyped query is refused, and changes nothing" {
  with_server(() => {
    firm = Firm()
    expect firm.records.post("/people", `{"id":"di","name":"Di"}`).status() == 201
    leave("di")
    _ = firm.list([("pc", "device")], [item("pc/a", ["acme"])], "di")
    _ = firm.complete("pc", 1, "di")

    erasure = firm.records.post("/people/di/erasures?dry_run=true", `{"paths":["pc/a"]}`)
    expect (erasure.status(), erasure.text_at("field")) == (400, "dry_run")
    expect firm.status("pc/a", "di") == "cleared"

    hold = firm.counsel.post("/holds?matter=acme", `{"reason":"r","person":"di"}`)
    expect (hold.status(), hold.text_at("field")) == (400, "matter")
    expect firm.counsel.get("/holds").int_at("results.size") == 0

    for (url, field) in [
      ("/erasure-list?person=", "person"),
      ("/erasure-list?persn=di", "persn"),
      ("/history?hold=", "hold"),
      ("/history?person=di&path=", "path"),
      ("/holds?person=di", "person"),
    ] {
      reply = firm.counsel.get(url)
      expect (url, reply.status(), reply.text_at("field")) == (url, 400, field)
    }

    expect paths_in(firm.records.get("/erasure-list?person=di&limit=1&cursor=")) == ["pc"]
    expect anonymous().get("/healthz?t=1").status() == 200
    expect firm.records.get("/history?x=1").status() == 403
  })
}
