import json
import tasks
import server/scenarios { anonymous, kill, power_loss, start, wait }
import /src/scene { admin, hire, holder_of, issue_key, add_person, with_server }

with scenarios

test "a person is registered once, and survives a crash" {
  with_server(() => {
    jane = `{"id":"jane","name":"Jane Doe"}`
    expect anonymous().post("/people", jane).status() == 401
    expect admin().post("/people", `{"id":"a/b","name":"Jane Doe"}`).status() == 400
    expect admin().post("/people", jane).status() == 201

    kill()
    start([])
    expect admin().post("/people", jane).status() == 409
  })
}

test "a renamed person keeps her former names" {
  with_server(() => {
    rita = hire("rita", "records")
    _ = rita.post("/people", `{"id":"jane","name":"Jane Doe","former_names":["Jane Roe"]}`)
    _ = rita.post("/people/jane/names", `{"name":"Jane Poe","current":true}`)
    _ = rita.post("/people/jane/names", `{"name":"Jane Roe"}`)
    jane = rita.get("/people/jane")
    expect jane.text_at("name") == "Jane Poe"
    expect jane.json_at("former_names") == `["Jane Doe","Jane Roe"]`
  })
}

test "a person has up to 100 names" {
  with_server(() => {
    add_person("jane", "Jane 1")
    url = "/people/jane/names"
    for number in 2..=100 {
      expect admin().post(url, "\{\"name\":\"Jane {number}\"}").status() == 200
    }

    refused = admin().post(url, `{"name":"Jane 101"}`)
    expect (refused.status(), refused.text_at("error")) == (409, "too_many")
    expect admin().post(url, `{"name":"Jane 7"}`).status() == 200
  })
}

test "a new name's length times its readings is limited, wherever it's given" {
  marked = "a-".repeat(8)  // This gives a name 256 readings.
  (name, is_accepted) = each(
    (marked + "é".repeat(84), true),
    (marked + "é".repeat(85), false),
    (marked + "\u{fdfa}".repeat(5), false),
    ("a-".repeat(6) + "a".repeat(388), true),
    ("a-".repeat(200), true),
  )
  with_server(() => {
    add_person("jane", "Jane")
    replies = [
      admin().post("/people", json.object().put("id", "a").put("name", name).finish()),
      admin().post(
        "/people",
        json.object().put("id", "b").put("name", "B").put("former_names", [name]).finish(),
      ),
      admin().post("/people/jane/names", json.object().put("name", name).finish()),
    ]
    expect replies.map(reply => reply.status())
      == if is_accepted { [201, 201, 200] } else { [400, 400, 400] }
  })
}

test "a departure ends every sign-in at once, and for good" {
  with_server(() => {
    (directory, jane) = (hire("dan", "directory"), hire("jane", "records"))
    as_counsel = holder_of(issue_key("jane", "counsel"))
    expect directory.get("/people/jane/sign-in").body == `{"allowed":true}`

    left_at = jane.post("/people/jane/departure", "").text_at("departed.at")
    expect jane.get("/people").status() == 401 and as_counsel.get("/people").status() == 401
    expect issue_key("jane", "counsel").status() == 409

    power_loss()
    start([])
    wait(1m)
    expect directory.get("/people/jane/sign-in").body == `{"allowed":false}`
    expect directory.get("/people/stranger/sign-in").body == `{"allowed":false}`
    expect admin().post("/people/jane/departure", "").text_at("departed.at") == left_at
  })
}

test "a departure that's sent with a date is refused, and she can still sign in" {
  with_server(() => {
    (rita, eve, url) = (hire("rita", "records"), hire("eve", "records"), "/people/eve/departure")
    expect rita.post(url, `{"date":"2099-01-01"}`).status() == 400
    expect rita.post(url, "not json").status() == 400
    expect rita.post("{url}?date=2099-01-01", "").status() == 400
    expect eve.get("/people/eve/sign-in").body == `{"allowed":true}`

    expect rita.post(url, `{}`).status() == 200 and eve.get("/people").status() == 401
  })
}

test "of two people who record each other's departure at once, only one does" {
  with_server(() => {
    pairs = [(hire("ann", "records"), "bo"), (hire("bo", "records"), "ann")]
    statuses = simulate(only: [], () => tasks.map_index(2, i => {
      pairs[i].0.post("/people/{pairs[i].1}/departure", "").status()
    }))

    expect statuses.sorted() == [200, 401]
  })
}
