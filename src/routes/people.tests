import server/scenarios { anonymous, kill, start }
import /src/scene { admin, with_server }

with scenarios

test "a person is registered once, and survives a crash" {
  with_server(() => {
    jane = `{"id":"jane","name":"Jane Doe"}`
    expect anonymous().post("/people", jane).status() == 401
    expect admin().post("/people", `{"id":"a/b","name":"Jane Doe"}`).status() == 400
    expect admin().post("/people", jane).status() == 201

    kill()
    start([])
    expect admin().post("/people", jane).status() == 409
  })
}
