import json
import tasks
import server/scenarios { Reply, move_clock, set_disk_fault }
import /src/scene {
  act_of, Firm, Reviewing, copy_at, digest, item, add_person, admin, leave, with_server,
}

with scenarios

test "a departure and a new name each leave one event, and registering leaves none" {
  with_server(() => {
    firm = Firm()
    events = firm.events_of(() => {
      add_person("bob", "Bob Low")
      for _ in 0..2 { leave("jane") }
      for name in ["Jane Roe", "Jane Poe", "Jane Poe", "JANE POE"] {
        body = json.object().put("name", name).put("current", true).finish()
        expect firm.records.post("/people/jane/names", body).text_at("name") == name
      }

      expect firm.records.post("/people/bob/departure", `{"date":"2099-01-01"}`).status() == 400
    })

    expect events == [
      "departed person=jane",
      "name_added person=jane name=Jane Poe",
      "name_added person=jane name=JANE POE",
    ]
  })
}

test "an event has its change's stamp, and names the key's holder even as she leaves" {
  with_server(() => {
    firm = Firm()
    earlier = firm.history().size
    by_admin = admin().post("/people/jane/departure", "")
    by_herself = firm.records.post("/people/rita/departure", "")
    [first, second] = firm.history()[earlier..] else panic("each leaves an event")
    for (event, reply) in [(first, by_admin), (second, by_herself)] {
      expect event.at("at").text() == reply.text_at("departed.at")
      expect event.at("by").text() == reply.text_at("departed.by")
    }

    expect first.at("by").text() == "root" and not first.root().json().contains("by_person")
    expect second.at("by_person").text() == "rita"
    expect (first.at("seq").int(), second.at("seq").int()) == (earlier + 1, earlier + 2)
  })
}

test "a period leaves an event when its months or its start change" {
  with_server(() => {
    firm = Firm()
    events = firm.events_of(() => {
      for months in [1, 1, 2] { firm.set_period("p", months) }
      firm.set_period("p", 2, "departure")
    })

    one = `{"months":1,"counted_from":"last_date"}`
    two = `{"months":2,"counted_from":"last_date"}`
    from_departure = `{"months":2,"counted_from":"departure"}`
    expect events == [
      "period_set period=p after={one}",
      "period_set period=p before={one} after={two}",
      "period_set period=p before={two} after={from_departure}",
    ]
  })
}

test "a hold and a grant each leave one event as they begin, and one as they're ended" {
  with_server(() => {
    firm = Firm()
    add_person("vic", "Vic")
    var hold = "", grant = ""
    events = firm.events_of(() => {
      hold = firm.hold(`"matter":"acme"`)
      grant = firm.grant(hold, "vic").text_at("id")
      for _ in 0..2 { expect firm.release(hold).status() == 200 }
      expect firm.grant(hold, "vic").status() == 409
      for _ in 0..2 {
        expect firm.counsel.delete("/grants/{grant}").status() == 204
      }
    })

    expect events == [
      "hold_placed hold={hold}",
      "grant_given hold={hold} grant={grant} reviewer=vic",
      "hold_released hold={hold}",
      "grant_revoked hold={hold} grant={grant} reviewer=vic",
    ]
  })
}

// How an event shows what `scene.item` lists by default.
fn facts(matters: Str, retention: Str = "none") -> Text {
  dates = `"first_date":"2020-06-01","last_date":"2020-06-30"`
  "\{{dates},\"matters\":{matters},\"retention\":\"{retention}\",\"sha256\":\"{digest}\"}"
}

test "a batch leaves an event for each new or changed item, in the order of their paths" {
  with_server(() => {
    firm = Firm()
    events = firm.events_of(() => {
      _ = firm.list([("pc", "device")], [item("pc/c"), item("pc/b", ["ACME"])])
      _ = firm.list([], [item("pc/c", [], "seven-years"), item("pc/b", ["Acme"]), item("pc/a")])
      expect firm.list([], [item("pc/d"), item("pc/e", [], "unknown")]).status() == 409
    })

    expect events == [
      "listed person=jane path=pc/b after={facts(`["acme"]`)}",
      "listed person=jane path=pc/c after={facts("[]")}",
      "listed person=jane path=pc/a after={facts("[]")}",
      "corrected person=jane path=pc/c before={facts("[]")} after={facts("[]", "seven-years")}",
    ]
  })
}

test "calling a listing complete leaves an event, unless it's still complete" {
  with_server(() => {
    firm = Firm()
    firm.leave_behind([item("pc/a")])
    _ = firm.list([], [item("pc/a", ["acme"])])
    expect firm.events_of(() => { expect firm.complete("pc", 1).status() == 204 }).is_empty()

    events = firm.events_of(() => {
      _ = firm.list([("pc/x", "folder")], [])
      expect [1, 2, 2].map(entries => firm.complete("pc", entries).status()) == [409, 204, 204]
    })

    expect events == ["completed person=jane path=pc"]
  })
}

test "copies leave events in the order sent, even if a batch ends where it began" {
  with_server(() => {
    firm = Firm()
    firm.leave_behind([item("pc/a"), item("pc/b")])
    events = firm.events_of(() => {
      _ = firm.confirm("jane", [copy_at("pc/b", "1"), copy_at("pc/a", "2"), copy_at("pc/b", "1")])
      _ = firm.confirm("jane", [copy_at("pc/a", "3", "2"), copy_at("pc/a", "2", "3")])
      refused = firm.confirm("jane", [copy_at("pc/a", "4", "2"), copy_at("pc/b", "4", "1")])
      expect refused.status() == 409
      for _ in 0..2 { expect firm.withdraw("jane", "pc/b").status() == 204 }
    })

    expect events == [
      "copy_confirmed person=jane path=pc/b after=1",
      "copy_confirmed person=jane path=pc/a after=2",
      "copy_moved person=jane path=pc/a before=2 after=3",
      "copy_moved person=jane path=pc/a before=3 after=2",
      "copy_withdrawn person=jane path=pc/b before=1",
    ]
  })
}

test "an erasure leaves an event for each path in order, but none for an inner container" {
  with_server(() => {
    firm = Firm()
    firm.leave_behind([item("pc/a"), item("pc/f/x")], folders: ["pc/f"])
    _ = firm.confirm_copy("pc/a")
    paths: List<Text> = ["pc/f/x", "pc/f", "pc/a", "pc", "pc/a"]
    events = firm.events_of(() => {
      expect firm.erase(paths).status() == 409
      for _ in 0..2 {
        expect firm.with_key("k").erase(paths, copies: [("pc/a", "vault:pc/a")]).status() == 204
      }
    })

    expect events == [
      "erased person=jane path=pc",
      "erased person=jane path=pc/a location=vault:pc/a",
      "erased person=jane path=pc/f/x",
    ]
  })
}

// Vic may review Jane's "pc/a" and "pc/b", but not her "pc/c".
fn review_of_two() -> Reviewing {
  firm = Firm()
  firm.leave_behind([item("pc/a", ["acme"]), item("pc/b", ["acme"]), item("pc/c")])
  Reviewing(firm)
}

fn Reviewing.url(self, path: Str) -> Text { "/reviews/{@grant}/item?person=jane&path={path}" }
fn Reviewing.ask(self, path: Str) -> Reply { @vic.get(@url(path)) }

fn Reviewing.event(self, path: Str) -> Text {
  "reviewed person=jane path={path} hold={@hold} grant={@grant}"
}

test "a reviewer leaves one event for each grant, item and day, and none for a list or a 404" {
  with_server(() => {
    first = review_of_two()
    second = Reviewing { ..first, grant: first.firm.grant(first.hold, "vic").text_at("id") }
    events = first.firm.events_of(() => {
      expect first.vic.get("/reviews/{first.grant}/items").status() == 200
      expect ["pc/a", "pc/c", "pc/b", "pc/a"].map(path => first.ask(path).status())
        == [200, 404, 200, 200]
      expect second.ask("pc/a").status() == 200

      // It's now just before midnight, and then just after.
      for step in [14h + 58m, 2m] {
        move_clock(step)
        expect first.ask("pc/a").status() == 200
      }
    })

    expect events
      == [first.event("pc/a"), first.event("pc/b"), second.event("pc/a"), first.event("pc/a")]
  })
}

test "asking for an item by HEAD, or with an idempotency key, is asking like any other" {
  with_server(() => {
    var review = review_of_two()
    review.vic = review.vic.with_header("idempotency-key", "k")
    events = review.firm.events_of(() => {
      expect review.vic.call("HEAD", review.url("pc/a"), "").status() == 200
      expect review.ask("pc/b").text_at("path") == "pc/b"
    })

    expect events == [review.event("pc/a"), review.event("pc/b")]
    _ = review.firm.release(review.hold)
    expect review.ask("pc/b").status() == 404
  })
}

test "on a full disk, a reviewer gets only an item that's already on record for today" {
  with_server(() => {
    review = review_of_two()
    expect review.ask("pc/a").status() == 200
    set_disk_fault(:full)
    refused = review.ask("pc/b")
    expect refused.status() == 507 and not refused.contains(digest)
    expect review.ask("pc/a").status() == 200 and review.ask("pc/c").status() == 404
  })
}

test "whatever fails, an item that two requests ask for at once is on record once if either gets it" {
  set_time_limit(120s)
  with_server(() => {
    review = review_of_two()
    earlier = review.firm.history().size
    replies = simulate(() => tasks.map_index(2, _ => review.ask("pc/a")))
    events = review.firm.history()[earlier..].map(act_of)
    is_given = replies.any(reply => reply.end is :status(200))
    expect events == [review.event("pc/a")] or (events.is_empty() and not is_given)
  })
}

test "a person or a hold narrows it to the events with that value in that field" {
  with_server(() => {
    review = review_of_two()
    firm = review.firm
    firm.leave_behind([item("pc/a"), item("pc/b")], "jane2")
    _ = firm.hold(`"person":"jane"`)
    _ = review.ask("pc/a")
    _ = firm.counsel.delete("/grants/{review.grant}")
    _ = firm.release(review.hold)
    limit = each(1, 100)
    for (field, size) in [
      ("person=jane", 6),
      ("person=jane2", 4),
      ("person=vic", 0),
      ("person=rita", 0),
      ("hold={review.hold}", 5),
    ] {
      expected = firm.history().map(act_of).filter(act => act.words().has(field))
      expect firm.history(field, limit).map(act_of) == expected and expected.size == size
    }

    for query in ["person=x", "hold=x"] {
      expect firm.counsel.get("/history?{query}").status() == 404
    }

    expect firm.counsel.get("/history?person=jane&hold={review.hold}").status() == 400
  })
}
