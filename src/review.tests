// Compares all that a reviewer is sent, with and without something that lies outside her holds.
import server/scenarios { Reply, TestClient }
import ./scene { Firm, add_person, hire, item, next_cursor, pages_of, with_server }

with scenarios

type Secret =
  | item_first
  | item_between
  | item_last
  | item_out_of_dates
  | other_matter
  | container
  | colleague
  | namesake_before
  | namesake_after
  | other_name
  | other_hold
  | other_release
  | other_review
  | other_grant
  | other_copy
  | other_erasure
  | retention

// Registers someone who has an item, which no hold covers unless it's on them or on that matter.
fn add_owner(firm: Firm, id: Str, name: Str, matter: Str) -> Reply {
  add_person(id, name)
  firm.list([("pc", "device")], [item("pc/a", [matter]), item("pc/b", [matter])], id)
}

fn make(firm: Firm, secret: Secret, hold: Str) -> Reply {
  match secret {
    :item_first => firm.list([], [item("pc/a", ["secret"])])
    :item_between => firm.list([], [item("pc/c", ["secret"])])
    :item_last => firm.list([], [item("pc/z", ["secret"])])
    :item_out_of_dates =>
      firm.list([], [item("pc/c", ["acme"], first: "2001-01-01", last: "2001-01-01")])
    :other_matter => firm.list([], [item("pc/b", ["acme", "secret"])])
    :container => firm.list([("pc/c", "folder")], [])
    :colleague => add_owner(firm, "kim", "Kim Low", "acme")
    :namesake_before => add_owner(firm, "aa", "Jane Roe", "secret")
    :namesake_after => add_owner(firm, "zz", "Jane Roe", "secret")
    :other_name => firm.records.post("/people/jane/names", `{"name":"Jane Poe","current":true}`)
    :other_hold => firm.counsel.post("/holds", `{"reason":"secret","person":"jane"}`)
    :other_release => firm.release(firm.hold(`"person":"jane"`))
    :other_review => {
      una = hire("una", "reviewer")
      grant = firm.grant(firm.hold(`"person":"jane"`), "una").text_at("id")
      una.get("/reviews/{grant}/item?person=jane&path=pc/b")
    }
    :other_grant => firm.grant(hold, "walt")
    :other_copy => firm.confirm_copy("pc/e")
    :other_erasure => firm.erase(["pc/e"])
    :retention =>
      firm.counsel.put("/retention-periods/none", `{"months":999,"counted_from":"departure"}`)
  }
}

// Jane's "pc/b" and "pc/d" are in the hold that this returns.
fn set_up_jane(firm: Firm) -> Text {
  add_person("walt", "Walt")
  firm.leave_behind([item("pc/b", ["acme"]), item("pc/d", ["acme"]), item("pc/e", ["secret"])])
  firm.hold(`"name":"Jane Roe","matter":"acme","from":"2020-01-01"`)
}

// Returns every reply that Vera gets as she tries each item and each cursor on each of her reviews.
fn pry(vera: TestClient, grants: [Text]) -> List<(Text, Int, Text)> {
  var lists = grants.map(id => "/reviews/{id}/items")
  lists.push("/reviews")
  cursors = lists.flat_map(list => pages_of(vera, "{list}?", 1)).filter_map(next_cursor)
  expect cursors.size == 9
  var urls = lists + lists.flat_map(list => cursors.map(cursor => "{list}?limit=1&cursor={cursor}"))
  for owner in ["aa", "jane", "kim", "zz"] {
    for path in ["pc", "pc/a", "pc/b", "pc/c", "pc/e", "pc/z"] {
      for route in ["item", "story"] {
        urls.push("/reviews/{grants[0]}/{route}?person={owner}&path={path}")
      }
    }
  }

  for limit in 1..=3 {
    urls.push("/reviews/{grants[0]}/story?person=jane&path=pc/b&limit={limit}")
  }

  urls.map(url => {
    reply = vera.get(url)
    (url, reply.status(), reply.body)
  })
}

test "no page, cursor or refusal that a reviewer gets depends on what lies outside her holds" {
  secret = each(Secret.all)
  with_server(() => {
    (firm, vera) = (Firm(), hire("vera", "reviewer"))
    var holds: List<Text> = [set_up_jane(firm)]
    for id in ["bob", "max"] { _ = add_owner(firm, id, id, "zenith") }
    for scope in [
      `"matter":"zenith"`,
      `"person":"max"`,
      `"name":"Jane Roe","matter":"zenith"`,
      `"name":"Jane Poe","matter":"zenith"`,
    ] {
      holds.push(firm.hold(scope))
    }

    grants = holds.map(hold => firm.grant(hold, "vera").text_at("id"))
    before = pry(vera, grants)
    expect make(firm, secret, holds[0]).status() < 300
    for at, reply in pry(vera, grants) { expect reply == before[at] }
  })
}

// Has an item copied and reviewed, and returns the cursors of its story.
fn cursors_once_used(firm: Firm, vera: TestClient, review: Str, path: Str) -> List<Text> {
  _ = firm.confirm_copy(path)
  _ = vera.get("{review}/item?person=jane&path={path}")
  pages_of(vera, "{review}/story?person=jane&path={path}", 1).filter_map(next_cursor)
}

test "a story's cursors don't count what happened outside her hold between its events" {
  secret = each(Secret.all)
  with_server(() => {
    (firm, vera) = (Firm(), hire("vera", "reviewer"))
    hold = set_up_jane(firm)
    url = "/reviews/{firm.grant(hold, "vera").text_at("id")}"
    untroubled = cursors_once_used(firm, vera, url, "pc/d")
    expect make(firm, secret, hold).status() < 300
    expect untroubled.size == 3 and cursors_once_used(firm, vera, url, "pc/b") == untroubled
  })
}
