import json
import server/scenarios { TestClient, kill, move_clock, start }
import ./scene {
  Firm, ItemBody, act_of, add_person, copy_at, hire, item, leave, story_for, with_server,
}

with scenarios

const digest_a = "a".repeat(64)
const digest_b = "b".repeat(64)

fn version(sha256: Str, last: Str = "2015-01-01") -> ItemBody {
  ItemBody { ..item("pc/a", ["acme"], "none", "2015-01-01", last), sha256 }
}

fn shown(sha256: Str, last: Str = "2015-01-01") -> Text {
  json.object()
    .put("first_date", "2015-01-01")
    .put("last_date", last)
    .put("retention", "none")
    .put("sha256", sha256)
    .finish()
}

// Vic has a grant of the hold on "acme".
data Case { firm: Firm, vic: TestClient, hold: Text, grant: Text }

// Jane's "pc/a" was listed with one digest and corrected to another before the hold came.
fn Case.new() -> Case {
  firm = Firm { counsel: hire("cora", "counsel"), records: hire("rita", "records") }
  vic = hire("vic", "reviewer")
  firm.set_period("none", 0)
  add_person("jane", "Jane Doe")
  leave("jane")
  _ = firm.list([("pc", "device")], [version(digest_a)])
  move_clock(1m)
  _ = firm.list([], [version(digest_b)])
  _ = firm.complete("pc", 1)
  move_clock(1m)
  hold = firm.hold(`"matter":"acme"`)
  Case { firm, vic, hold, grant: firm.grant(hold, "vic").text_at("id") }
}

fn Case.story(self, limit: Int = 1_000) -> List<json.Doc> {
  story_for(@vic, @grant, "pc/a", limit: limit)
}

// Returns what these steps add to Vic's story of "pc/a".
fn Case.gains(self, steps: fn()) -> List<Text> {
  earlier = @story().size
  steps()
  @story()[earlier..].map(act_of)
}

fn texts_at(events: [json.Doc], field: Str) -> List<Text> {
  events.map(event => Text(event.at(field).text()))
}

test "a reviewer's story begins before her grant, with who did what and when" {
  with_server(() => {
    case = Case()
    story = case.story()
    expect story.map(act_of) == [
      "listed person=jane path=pc/a after={shown(digest_a)}",
      "corrected person=jane path=pc/a before={shown(digest_a)} after={shown(digest_b)}",
      "hold_placed hold={case.hold}",
    ]
    expect texts_at(story, "by_person") == ["rita", "rita", "cora"]
    times = texts_at(case.firm.history(), "at")
    expect texts_at(story, "at") == [times[2], times[3], times[5]]
    expect story[2].root().entries().map(member => Text(member.name)).sorted()
      == ["at", "by_person", "hold", "kind"]
  })
}

test "a reviewer's story follows an item's copies, its dates, its erasure and its review" {
  with_server(() => {
    case = Case()
    Case { firm, vic, hold, grant } = case
    expect case.gains(() => {
      _ = firm.confirm("jane", [copy_at("pc/a", "vault/1", none, digest_b)])
      _ = firm.withdraw("jane", "pc/a")
      _ = firm.confirm("jane", [copy_at("pc/a", "vault/2", none, digest_b)])
      _ = firm.confirm("jane", [copy_at("pc/a", "vault/3", "vault/2", digest_b)])
    })
      == [
        "copy_confirmed person=jane path=pc/a after=vault/1",
        "copy_withdrawn person=jane path=pc/a before=vault/1",
        "copy_confirmed person=jane path=pc/a after=vault/2",
        "copy_moved person=jane path=pc/a before=vault/2 after=vault/3",
      ]

    (was, now) = (shown(digest_b), shown(digest_b, "2015-06-30"))
    expect case.gains(() => {
      _ = firm.list([], [version(digest_b, "2015-06-30")])
      _ = firm.erase(["pc"])
    }) == ["corrected person=jane path=pc/a before={was} after={now}", "erased person=jane path=pc"]

    expect case.gains(() => {
      for _ in 0..2 { _ = vic.get("/reviews/{grant}/item?person=jane&path=pc/a") }
    }) == ["reviewed person=jane path=pc/a hold={hold} grant={grant}"]

    expect texts_at(case.story(), "by_person").last() == "vic"

    whole = case.story().map(event => Text(event.root().json()))
    expect whole.size == 10 and case.story(3).map(event => Text(event.root().json())) == whole
    kill()
    start([])
    expect case.story().map(event => Text(event.root().json())) == whole
    expect firm.history().size == 14
  })
}

test "an item that's listed under a hold has the hold first in its story" {
  with_server(() => {
    Case { firm, vic, grant, .. } = Case()
    add_person("ann", "Ann")
    _ = firm.list([("mail", "mailbox")], [item("mail/m", ["acme"])], "ann")
    expect texts_at(story_for(vic, grant, "mail/m", "ann"), "kind") == ["hold_placed", "listed"]
  })
}

test "a reviewer's story takes a person and a listed path, and is for reviewers alone" {
  with_server(() => {
    Case { firm, vic, grant, .. } = Case()
    url = "/reviews/{grant}/story"
    for (query, status) in [
      ("person=jane&path=pc/z", 404),
      ("person=jane&path={"a".repeat(20_000)}", 404),
      ("person=stranger&path=pc/a", 404),
      ("person=jane", 400),
      ("path=pc/a", 400),
      ("person=jane&path=pc/a&limit=0", 400),
    ] {
      expect vic.get("{url}?{query}").status() == status
    }

    for staff in [firm.counsel, firm.records] {
      expect staff.get("{url}?person=jane&path=pc/a").status() == 403
    }

    expect vic.get("/history").status() == 403
  })
}

test "a reviewer's story has every review under her hold, and nothing of another hold" {
  with_server(() => {
    case = Case()
    Case { firm, vic, hold, .. } = case
    walt = hire("walt", "reviewer")
    expect case.gains(() => {
      other = firm.hold(`"person":"jane"`)
      for (id, reviewer) in [("vic", vic), ("walt", walt)] {
        grant = firm.grant(other, id).text_at("id")
        expect reviewer.get("/reviews/{grant}/item?person=jane&path=pc/a").status() == 200
      }
    }) == []

    grant = firm.grant(hold, "walt").text_at("id")
    expect case.gains(() => { _ = walt.get("/reviews/{grant}/item?person=jane&path=pc/a") })
      == ["reviewed person=jane path=pc/a hold={hold} grant={grant}"]
  })
}

test "a correction is in a reviewer's story without its matters, unless it changes nothing else" {
  with_server(() => {
    case = Case()
    wider = ItemBody { ..version(digest_b), matters: ["acme", "secret"] }
    expect case.gains(() => { expect case.firm.list([], [wider]).status() == 204 }) == []

    longer = ItemBody { ..wider, matters: ["acme", "secret", "zenith"], last_date: "2016-01-01" }
    (was, now) = (shown(digest_b), shown(digest_b, "2016-01-01"))
    expect case.gains(() => { _ = case.firm.list([], [longer]) })
      == ["corrected person=jane path=pc/a before={was} after={now}"]

    case.firm.set_period("long", 84)
    kept = now.replace("none", "long")
    expect case.gains(() => {
      _ = case.firm.list([], [ItemBody { ..longer, retention: "long" }])
    }) == ["corrected person=jane path=pc/a before={now} after={kept}"]
  })
}

test "a reviewer's story has each container around the item that was erased, and no other" {
  with_server(() => {
    case = Case()
    firm = case.firm
    folders: List<(Text, Text)> = [("pc/f", "folder"), ("pc/f2", "folder")]
    _ = firm.list(folders, [item("pc/f2/x", ["acme"])])
    _ = firm.complete("pc", 4)
    _ = firm.confirm("jane", [copy_at("pc/a", "v1", none, digest_b), copy_at("pc/f2/x", "v2")])
    for path in ["pc/f", "pc/f2", "pc"] { expect firm.erase([path]).status() == 204 }
    expect story_for(case.vic, case.grant, "pc/f2/x")[3..].map(act_of)
      == ["erased person=jane path=pc/f2", "erased person=jane path=pc"]
  })
}

test "a cursor goes on from where it was, whatever has happened since" {
  with_server(() => {
    case = Case()
    url = "/reviews/{case.grant}/story?person=jane&path=pc/a&limit=2"
    first = case.vic.get(url)
    _ = case.firm.hold(`"person":"jane"`)
    _ = case.firm.confirm("jane", [copy_at("pc/a", "vault/1", none, digest_b)])
    rest = case.vic.get("{url}&cursor={first.text_at("next")}")
    expect rest.text_at("results.0.kind") == "hold_placed"
      and rest.text_at("results.1.kind") == "copy_confirmed"
      and rest.json_at("next") == "null"
    expect case.vic.get("{url}&cursor=nonsense").body == first.body
  })
}
