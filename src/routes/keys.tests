import server/scenarios { count_writes_containing }
import /src/scene { admin, hire, holder_of, issue_key, add_person, with_server }

with scenarios

test "a key works until it's revoked, and its token is never stored" {
  with_server(() => {
    add_person("rita", "Rita")
    key = issue_key("rita", "records")
    expect holder_of(key).post("/people", `{"id":"a","name":"A"}`).status() == 201
    expect count_writes_containing(key.text_at("token")) == 0

    expect admin().delete("/keys/{key.text_at("id")}").status() == 204
    expect holder_of(key).post("/people", `{"id":"b","name":"B"}`).status() == 401
    expect admin().get("/keys").json_at("results.0.revoked") == "true"
  })
}

test "only an admin issues keys, and only the directory's may be nobody's" {
  with_server(() => {
    rita = hire("rita", "records")
    expect rita.post("/keys", `{"role":"counsel","person":"rita"}`).status() == 403
    expect issue_key("stranger", "counsel").status() == 404
    expect admin().post("/keys", `{"role":"counsel"}`).status() == 400
    expect admin().post("/keys", `{"role":"directory"}`).status() == 201
  })
}
