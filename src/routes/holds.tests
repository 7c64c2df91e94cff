import server/scenarios
import /src/scene { add_person, hire, leave, with_server }

with scenarios

test "a hold under a name finds whoever has had it, even if that's learned later" {
  with_server(() => {
    (cora, rita) = (hire("cora", "counsel"), hire("rita", "records"))
    add_person("jane", "Jane Doe")
    hold = cora.post("/holds", `{"reason":"Order 7","name":"MÜLLER, Jane"}`)
    expect hold.json_at("matched_people") == "[]"

    _ = rita.post("/people/jane/names", `{"name":"Jane Muller"}`)
    add_person("namesake", "Jane Müller")
    expect rita.get("/holds/{hold.text_at("id")}").json_at("matched_people")
      == `["jane","namesake"]`
  })
}

test "a hold that could cover nothing, or everything, is refused" {
  with_server(() => {
    cora = hire("cora", "counsel")
    for body in [
      `{"reason":"r"}`,
      `{"reason":"r","name":"--"}`,
      `{"reason":"r","matter":" "}`,
      `{"reason":"r","person":"cora","name":"Cora"}`,
      `{"reason":"r","matter":"m","from":"2020-01-02","through":"2020-01-01"}`,
    ] {
      expect cora.post("/holds", body).status() == 400
    }

    expect cora.post("/holds", `{"reason":"r","person":"stranger"}`).status() == 404
  })
}

test "only counsel releases a hold" {
  with_server(() => {
    (cora, rita) = (hire("cora", "counsel"), hire("rita", "records"))
    id = cora.post("/holds", `{"reason":"r","matter":"acme"}`).text_at("id")
    expect rita.post("/holds/{id}/release", "").status() == 403
    expect cora.post("/holds/{id}/release", "").status() == 200
    expect rita.get("/holds").contains("released")
  })
}

test "a release that's sent with a matter is refused, and the hold stands" {
  with_server(() => {
    cora = hire("cora", "counsel")
    url = "/holds/{cora.post("/holds", `{"reason":"r","person":"cora"}`).text_at("id")}"
    expect cora.post("{url}/release", `{"matter":"acme"}`).status() == 400
    expect cora.post("{url}/release?matter=acme", "").status() == 400
    expect not cora.get(url).contains("released")

    expect cora.post("{url}/release?limit=1", "").status() == 200
    expect cora.get(url).contains("released")
  })
}

test "a hold doesn't keep a departed person's sign-in alive" {
  with_server(() => {
    (cora, jane) = (hire("cora", "counsel"), hire("jane", "records"))
    expect cora.post("/holds", `{"reason":"before","person":"jane"}`).status() == 201
    leave("jane")
    expect cora.post("/holds", `{"reason":"after","name":"jane"}`).status() == 201
    expect jane.get("/holds").status() == 401
    expect hire("dan", "directory").get("/people/jane/sign-in").body == `{"allowed":false}`
  })
}
