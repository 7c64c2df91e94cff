import json
import server/scenarios
import /src/scene { Firm, add_person, admin, hire, leave, with_server }

with scenarios

test "a departure and a new name each leave one event, and registering leaves none" {
  with_server(() => {
    firm = Firm()
    events = firm.events_of(() => {
      add_person("bob", "Bob Low")
      for _ in 0..2 { leave("jane") }
      for name in ["Jane Roe", "Jane Poe", "Jane Poe", "JANE POE"] {
        body = json.object().put("name", name).put("current", true).finish()
        expect firm.records.post("/people/jane/names", body).text_at("name") == name
      }

      expect firm.records.post("/people/bob/departure", `{"date":"2099-01-01"}`).status() == 400
    })

    expect events == [
      "departed person=jane",
      "name_added person=jane name=Jane Poe",
      "name_added person=jane name=JANE POE",
    ]
  })
}

test "an event has its change's stamp, and names the key's holder even as she leaves" {
  with_server(() => {
    firm = Firm()
    earlier = firm.history().size
    by_admin = admin().post("/people/jane/departure", "")
    by_herself = firm.records.post("/people/rita/departure", "")
    [first, second] = firm.history()[earlier..] else panic("each leaves an event")
    for (event, reply) in [(first, by_admin), (second, by_herself)] {
      expect event.at("at").text() == reply.text_at("departed.at")
      expect event.at("by").text() == reply.text_at("departed.by")
    }

    expect first.at("by").text() == "root" and not first.root().json().contains("by_person")
    expect second.at("by_person").text() == "rita"
    expect (first.at("seq").int(), second.at("seq").int()) == (earlier + 1, earlier + 2)
  })
}
