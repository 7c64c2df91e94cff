import server/scenarios { anonymous }
import ./scene {
  Firm, admin, digest, hire, issue_key, item, paths_in, try_departure_and_release, with_server,
}

with scenarios

test "a mistyped query is refused, and changes nothing" {
  with_server(() => {
    firm = Firm()
    firm.leave_behind([item("pc/a", ["acme"])], "di")

    erasure = firm.records.post("/people/di/erasures?dry_run=true", `{"paths":["pc/a"]}`)
    expect (erasure.status(), erasure.text_at("field")) == (400, "dry_run")
    expect firm.status("pc/a", "di") == "cleared"

    hold = firm.counsel.post("/holds?matter=acme", `{"reason":"r","person":"di"}`)
    expect (hold.status(), hold.text_at("field")) == (400, "matter")
    expect firm.counsel.get("/holds").int_at("results.size") == 0

    for (url, field) in [
      ("/erasure-list?person=", "person"),
      ("/erasure-list?persn=di", "persn"),
      ("/history?hold=", "hold"),
      ("/history?person=di&path=", "path"),
      ("/holds?person=di", "person"),
    ] {
      reply = firm.counsel.get(url)
      expect (url, reply.status(), reply.text_at("field")) == (url, 400, field)
    }

    expect paths_in(firm.records.get("/erasure-list?person=di&limit=1&cursor=")) == ["pc"]
    expect firm.records.call("HEAD", "/erasure-list?person=di", "").status() == 200
    expect anonymous().get("/healthz?t=1").status() == 200
    expect firm.records.get("/history?x=1").status() == 403
  })
}

fn everything(firm: Firm) -> List<Text> {
  urls: List<Text> = [
    "/history?limit=1000", "/people", "/people/jane/inventory", "/retention-periods",
  ]
  urls.map(url => Text(firm.counsel.get(url).body)) + [Text(admin().get("/keys").body)]
}

test "each write that would succeed changes nothing if its query has another name" {
  with_server(() => {
    (firm, vera) = (Firm(), hire("vera", "reviewer"))
    (counsel, records) = (firm.counsel, firm.records)
    firm.leave_behind([item("pc/a", ["acme"]), item("pc/b")])
    hold = firm.hold(`"matter":"acme"`)
    grant = firm.grant(hold, "vera").text_at("id")
    key = issue_key("rita", "records").text_at("id")
    new_grant =
      `{"hold":"HOLD","reviewer":"vera","expires_at":"2999-01-01T00:00:00Z"}`.replace("HOLD", hold)
    copies = `{"copies":[{"path":"pc/a","location":"v","sha256":"SUM"}]}`.replace("SUM", digest)
    for (client, method, url, body) in [
      (admin(), "POST", "/keys?", `{"role":"directory"}`),
      (admin(), "DELETE", "/keys/{key}?", ""),
      (records, "POST", "/people?", `{"id":"bo","name":"Bo"}`),
      (records, "POST", "/people/bo/names?", `{"name":"Bo Low"}`),
      (records, "POST", "/people/bo/departure?", ""),
      (
        records,
        "POST",
        "/people/jane/inventory?",
        `{"containers":[{"path":"mail","kind":"mailbox"}]}`,
      ),
      (records, "POST", "/people/jane/inventory/complete?", `{"path":"mail","entries":0}`),
      (records, "POST", "/people/jane/copies?", copies),
      (records, "POST", "/people/jane/copies/withdraw?", `{"path":"pc/a"}`),
      (records, "POST", "/people/jane/erasures?", `{"paths":["pc/b"]}`),
      (vera, "GET", "/reviews/{grant}/item?person=jane&path=pc/a&", ""),
      (counsel, "PUT", "/retention-periods/none?", `{"months":1,"counted_from":"last_date"}`),
      (counsel, "POST", "/holds?", `{"reason":"r","person":"bo"}`),
      (counsel, "POST", "/grants?", new_grant),
      (counsel, "DELETE", "/grants/{grant}?", ""),
      (counsel, "POST", "/holds/{hold}/release?", ""),
    ] {
      before = everything(firm)
      expect (url, client.call(method, "{url}dry_run=true", body).status()) == (url, 400)
      expect everything(firm) == before
      expect client.call(method, url, body).status() < 300 and everything(firm) != before
    }
  })
}

// `sets` is the part of a release's paging that a pair gives, if it's valid.
table Pair    | text: Str           | sets: Str {
  limit       | "limit=1"           | "limit"
  escaped     | "%6Cimit=2"         | "limit"
  cursor      | "cursor="           | "cursor"
  odd_cursor  | "cursor=a?matter=b" | "cursor"
  bad_limit   | "limit=0"           | ""
  capital     | "Limit=1"           | ""
  longer      | "limits=1"          | ""
  matter      | "matter=acme"       | ""
  empty_value | "date="             | ""
  no_value    | "dry_run"           | ""
  no_name     | "=acme"             | ""
  path_name   | "id=other"          | ""
}

type Pairs = List<Pair> where it.size <= 3

test "a departure takes no query, and a release takes only its paging" (pairs: Pairs) {
  query = if pairs.is_empty() { "" } else { "?" + pairs.map(pair => Text(pair.text)).join("&") }
  is_paging = pairs.all(pair => pair.sets != "" and pairs.count(it => it.sets == pair.sets) == 1)
  body = each("", `{"matter":"acme"}`)
  try_departure_and_release(
    query,
    body,
    :json,
    body == "" and pairs.is_empty(),
    body == "" and is_paging,
  )
}
