import json
import server/scenarios { kill, move_clock, start }
import ./scene {
  Firm, ItemBody, Reviewing, act_of, add_person, copy_at, hire, item, leave, old_item, story_for,
  with_server,
}

with scenarios

const digest_a = "a".repeat(64)
const digest_b = "b".repeat(64)

fn shown(sha256: Str, last: Str = "2015-01-01") -> Text {
  json.object()
    .put("first_date", "2015-01-01")
    .put("last_date", last)
    .put("retention", "none")
    .put("sha256", sha256)
    .finish()
}

// Jane's "pc/a" was listed with one digest and corrected to another before the hold came.
fn review_after_correction() -> Reviewing {
  firm = Firm { counsel: hire("cora", "counsel"), records: hire("rita", "records") }
  firm.set_period("none", 0)
  add_person("jane", "Jane Doe")
  leave("jane")
  _ = firm.list([("pc", "device")], [old_item("pc/a", sha256: digest_a)])
  move_clock(1m)
  _ = firm.list([], [old_item("pc/a", sha256: digest_b)])
  _ = firm.complete("pc", 1)
  move_clock(1m)
  Reviewing(firm)
}

fn Reviewing.story(self, limit: Int = 1_000) -> List<json.Doc> {
  story_for(@vic, @grant, "pc/a", limit: limit)
}

// Returns what these steps add to Vic's story of "pc/a".
fn Reviewing.gains(self, steps: fn()) -> List<Text> {
  earlier = @story().size
  steps()
  @story()[earlier..].map(act_of)
}

fn texts_at(events: [json.Doc], field: Str) -> List<Text> {
  events.map(event => Text(event.at(field).text()))
}

test "a reviewer's story begins before her grant, with who did what and when" {
  with_server(() => {
    review = review_after_correction()
    story = review.story()
    expect story.map(act_of) == [
      "listed person=jane path=pc/a after={shown(digest_a)}",
      "corrected person=jane path=pc/a before={shown(digest_a)} after={shown(digest_b)}",
      "hold_placed hold={review.hold}",
    ]
    expect texts_at(story, "by_person") == ["rita", "rita", "cora"]
    times = texts_at(review.firm.history(), "at")
    expect texts_at(story, "at") == [times[2], times[3], times[5]]
    expect story[2].root().entries().map(member => Text(member.name)).sorted()
      == ["at", "by_person", "hold", "kind"]
  })
}

test "a reviewer's story follows an item's copies, its dates, its erasure and its review" {
  with_server(() => {
    review = review_after_correction()
    Reviewing { firm, vic, hold, grant } = review
    expect review.gains(() => {
      _ = firm.confirm("jane", [copy_at("pc/a", "vault/1", none, digest_b)])
      _ = firm.withdraw("jane", "pc/a")
      _ = firm.confirm("jane", [copy_at("pc/a", "vault/2", none, digest_b)])
      _ = firm.confirm("jane", [copy_at("pc/a", "vault/3", "vault/2", digest_b)])
    })
      == [
        "copy_confirmed person=jane path=pc/a after=vault/1",
        "copy_withdrawn person=jane path=pc/a before=vault/1",
        "copy_confirmed person=jane path=pc/a after=vault/2",
        "copy_moved person=jane path=pc/a before=vault/2 after=vault/3",
      ]

    (was, now) = (shown(digest_b), shown(digest_b, "2015-06-30"))
    expect review.gains(() => {
      _ = firm.list([], [old_item("pc/a", last: "2015-06-30", sha256: digest_b)])
      _ = firm.erase(["pc"])
    }) == ["corrected person=jane path=pc/a before={was} after={now}", "erased person=jane path=pc"]

    expect review.gains(() => {
      for _ in 0..2 { _ = vic.get("/reviews/{grant}/item?person=jane&path=pc/a") }
    }) == ["reviewed person=jane path=pc/a hold={hold} grant={grant}"]

    expect texts_at(review.story(), "by_person").last() == "vic"

    whole = review.story().map(event => Text(event.root().json()))
    expect whole.size == 10 and review.story(3).map(event => Text(event.root().json())) == whole
    kill()
    start([])
    expect review.story().map(event => Text(event.root().json())) == whole
    expect firm.history().size == 14
  })
}

test "an item that's listed under a hold has the hold first in its story" {
  with_server(() => {
    Reviewing { firm, vic, grant, .. } = review_after_correction()
    add_person("ann", "Ann")
    _ = firm.list([("mail", "mailbox")], [item("mail/m", ["acme"])], "ann")
    expect texts_at(story_for(vic, grant, "mail/m", "ann"), "kind") == ["hold_placed", "listed"]
  })
}

test "a reviewer's story takes a person and a listed path, and is for reviewers alone" {
  with_server(() => {
    Reviewing { firm, vic, grant, .. } = review_after_correction()
    url = "/reviews/{grant}/story"
    for (query, status) in [
      ("person=jane&path=pc/z", 404),
      ("person=jane&path={"a".repeat(20_000)}", 404),
      ("person=stranger&path=pc/a", 404),
      ("person=jane", 400),
      ("path=pc/a", 400),
      ("person=jane&path=pc/a&limit=0", 400),
    ] {
      expect vic.get("{url}?{query}").status() == status
    }

    for staff in [firm.counsel, firm.records] {
      expect staff.get("{url}?person=jane&path=pc/a").status() == 403
    }

    expect vic.get("/history").status() == 403
  })
}

test "a reviewer's story has every review under her hold, and nothing of another hold" {
  with_server(() => {
    review = review_after_correction()
    Reviewing { firm, vic, hold, .. } = review
    walt = hire("walt", "reviewer")
    expect review.gains(() => {
      other = firm.hold(`"person":"jane"`)
      for (id, reviewer) in [("vic", vic), ("walt", walt)] {
        grant = firm.grant(other, id).text_at("id")
        expect reviewer.get("/reviews/{grant}/item?person=jane&path=pc/a").status() == 200
      }
    }) == []

    grant = firm.grant(hold, "walt").text_at("id")
    expect review.gains(() => { _ = walt.get("/reviews/{grant}/item?person=jane&path=pc/a") })
      == ["reviewed person=jane path=pc/a hold={hold} grant={grant}"]
  })
}

test "a correction is in a reviewer's story without its matters, unless it changes nothing else" {
  with_server(() => {
    review = review_after_correction()
    wider = ItemBody { ..old_item("pc/a", sha256: digest_b), matters: ["acme", "secret"] }
    expect review.gains(() => { expect review.firm.list([], [wider]).status() == 204 }) == []

    longer = ItemBody { ..wider, matters: ["acme", "secret", "zenith"], last_date: "2016-01-01" }
    (was, now) = (shown(digest_b), shown(digest_b, "2016-01-01"))
    expect review.gains(() => { _ = review.firm.list([], [longer]) })
      == ["corrected person=jane path=pc/a before={was} after={now}"]

    review.firm.set_period("long", 84)
    kept = now.replace("none", "long")
    expect review.gains(() => {
      _ = review.firm.list([], [ItemBody { ..longer, retention: "long" }])
    }) == ["corrected person=jane path=pc/a before={now} after={kept}"]
  })
}

test "a reviewer's story has each container around the item that was erased, and no other" {
  with_server(() => {
    review = review_after_correction()
    firm = review.firm
    folders: List<(Text, Text)> = [("pc/f", "folder"), ("pc/f2", "folder")]
    _ = firm.list(folders, [item("pc/f2/x", ["acme"])])
    _ = firm.complete("pc", 4)
    _ = firm.confirm("jane", [copy_at("pc/a", "v1", none, digest_b), copy_at("pc/f2/x", "v2")])
    for path in ["pc/f", "pc/f2", "pc"] { expect firm.erase([path]).status() == 204 }
    expect story_for(review.vic, review.grant, "pc/f2/x")[3..].map(act_of)
      == ["erased person=jane path=pc/f2", "erased person=jane path=pc"]
  })
}

test "a cursor goes on from where it was, whatever has happened since" {
  with_server(() => {
    review = review_after_correction()
    url = "/reviews/{review.grant}/story?person=jane&path=pc/a&limit=2"
    first = review.vic.get(url)
    _ = review.firm.hold(`"person":"jane"`)
    _ = review.firm.confirm("jane", [copy_at("pc/a", "vault/1", none, digest_b)])
    rest = review.vic.get("{url}&cursor={first.text_at("next")}")
    expect rest.text_at("results.0.kind") == "hold_placed"
      and rest.text_at("results.1.kind") == "copy_confirmed"
      and rest.json_at("next") == "null"
    expect review.vic.get("{url}&cursor=nonsense").body == first.body
  })
}
