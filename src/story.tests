import server/scenarios { kill, start }
import ./scene { Firm, act_of, add_person, copy_at, hire, is_conflict, item, old_item, with_server }

with scenarios

fn Firm.story(self, path: Str, owner: Str = "jane") -> List<Int> {
  @seqs("person={owner}&path={path}")
}

fn Firm.event(self, seq: Int) -> Text { act_of(@history()[seq - 1]) }

// Events 1 to 6. Doing it again adds none.
fn take_inventory(firm: Firm) {
  firm.set_period("long", 1_200)
  firm.set_period("none", 0)
  firm.leave_behind([old_item("pc/b", [], "long"), old_item("pc/a", ["acme"], "long")])
}

// Events 7 to 10. Returns the hold on "acme".
fn hold_and_review(firm: Firm) -> Text {
  vic = hire("vic", "reviewer")
  hold = firm.hold(`"matter":"acme"`)
  _ = firm.hold(`"name":"Jane Roe"`)
  url = "/reviews/{firm.grant(hold, "vic").text_at("id")}"
  expect vic.get("{url}/items").status() == 200
  expect vic.get("{url}/item?person=jane&path=pc/b").status() == 404
  expect vic.get("{url}/item?person=jane&path=pc/a").status() == 200

  kill()
  start([])
  expect firm.event(10).starts_with("reviewed person=jane path=pc/a hold={hold}")
  expect vic.get("{url}/item?person=jane&path=pc/a").status() == 200
  expect firm.seqs().size == 10 and firm.seqs("hold={hold}") == [7, 9, 10]
  hold
}

// Events 11 to 14.
fn make_copies(firm: Firm) {
  _ = firm.confirm("jane", [copy_at("pc/a", "vault/1")])
  _ = firm.confirm("jane", [copy_at("pc/a", "vault/2", "vault/1"), copy_at("pc/b", "vault/1")])
  for _ in 0..2 { _ = firm.withdraw("jane", "pc/b") }
  wrong = copy_at("pc/b", "vault/4", sha256: "0".repeat(64))
  expect firm.confirm("jane", [copy_at("pc/a", "vault/3", "vault/2"), wrong]).status() == 409
  expect firm.history()[10..].map(act_of) == [
    "copy_confirmed person=jane path=pc/a after=vault/1",
    "copy_moved person=jane path=pc/a before=vault/1 after=vault/2",
    "copy_confirmed person=jane path=pc/b after=vault/1",
    "copy_withdrawn person=jane path=pc/b before=vault/1",
  ]
}

test "a story shows that an erased item had been retained, held and reviewed" {
  with_server(() => {
    firm = Firm { counsel: hire("cora", "counsel"), records: hire("rita", "records") }
    add_person("jane", "Jane Doe")
    for _ in 0..2 { take_inventory(firm) }
    expect firm.history().map(event => event.at("by_person").opt_text() else "")
      == ["cora", "cora", "", "rita", "rita", "rita"]

    hold = hold_and_review(firm)
    make_copies(firm)

    for _ in 0..2 { _ = firm.release(hold) }
    _ = firm.list([], [old_item("pc/a", [], "none")])
    eraser = firm.with_key("k")
    for _ in 0..2 {
      expect eraser.erase(["pc/a"], copies: [("pc/a", "vault/2")]).status() == 204
    }

    expect firm.history()[15].at("before").json().contains(`["acme"],"retention":"long"`)
    expect firm.event(17) == "erased person=jane path=pc/a location=vault/2"
    expect firm.story("pc/a") == [1, 2, 3, 4, 6, 7, 10, 11, 12, 15, 16, 17]
    expect firm.story("pc/b") == [1, 3, 5, 6, 13, 14]

    _ = firm.records.post("/people/jane/names", `{"name":"Jane Roe"}`)
    expect is_conflict(eraser.erase(["pc/a"], copies: [("pc/a", "vault/2")]), "held", "pc/a")
    expect firm.event(19) == "retry_refused person=jane path=pc/a"
    expect firm.story("pc/a") == [1, 2, 3, 4, 6, 7, 8, 10, 11, 12, 15, 16, 17, 18, 19]
    expect firm.story("pc/b") == [1, 3, 5, 6, 8, 13, 14, 18]
    expect firm.seqs("person=jane") == [3, 4, 5, 6, 10, 11, 12, 13, 14, 16, 17, 18, 19]
    expect firm.seqs() == List.filled_by(19, i => i + 1)
  })
}

test "a story takes a person and the path of one of her items, and nothing else" {
  with_server(() => {
    firm = Firm()
    firm.leave_behind([item("pc/a")])
    hold = firm.hold(`"person":"jane"`)
    for (query, status) in [
      ("path=pc/a", 400),
      ("hold={hold}&path=pc/a", 400),
      ("person=jane&hold={hold}&path=pc/a", 400),
      ("person=jane&path=pc", 400),
      ("person=jane&path=pc/z", 404),
      ("person=jane&path=pc//a", 404),
      ("person=jane&path={"a".repeat(20_000)}", 404),
      ("person=rita&path=pc/a", 404),
      ("person=stranger&path=pc/a", 404),
    ] {
      expect firm.counsel.get("/history?{query}").status() == status
    }
  })
}

test "an item's story ends with the erasure of the outermost container that was named" {
  with_server(() => {
    firm = Firm()
    firm.leave_behind([item("pc/f/x")], "ann", ["pc/f"])
    events = firm.events_of(() => { expect firm.erase(["pc/f", "pc"], "ann").status() == 204 })
    expect events == ["erased person=ann path=pc"]
    expect firm.story("pc/f/x", "ann").last() == firm.seqs().last()
  })
}

test "a story has a released hold only if its whole scope fits one version of the item" {
  (scope, fits) = each(
    (`"name":"ROE, Jane"`, true),
    (`"name":"Jane Poe"`, false),
    (`"person":"jane","matter":"acme"`, true),
    (`"person":"rita","matter":"acme"`, false),
    (`"matter":"acme","through":"2015-01-01"`, true),
    (`"matter":"zenith","from":"2020-06-30"`, true),
    (`"matter":"zenith","through":"2015-01-01"`, false),
    (`"person":"jane","from":"2015-01-02","through":"2020-05-31"`, false),
  )
  with_server(() => {
    firm = Firm()
    firm.leave_behind([old_item("pc/a", ["acme"], "none")])
    _ = firm.list([], [item("pc/a", ["zenith"])])
    earlier = firm.story("pc/a")
    hold = firm.hold(scope)
    _ = firm.release(hold)
    expect firm.story("pc/a") == if fits { earlier + firm.seqs("hold={hold}") } else { earlier }
  })
}
