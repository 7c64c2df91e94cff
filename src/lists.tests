import server/scenarios
import ./paths
import ./scene {
  Firm, add_person, copy_at, item, leave, pages_of, paths_in, results_in, with_server,
}

with scenarios

test "releasing a hold gives what it was the last to keep" {
  with_server(() => {
    firm = Firm()
    firm.leave_behind([item("pc/a", ["acme"]), item("pc/b", ["acme", "zenith"]), item("pc/c")])
    (acme, zenith) =
      (firm.hold(`"matter":"acme"`), firm.hold(`"name":"Jane Roe","matter":"zenith"`))
    expect paths_in(firm.records.get("/erasure-list")) == ["pc/c"]
    expect paths_in(firm.counsel.get("/holds/{acme}/items")) == ["pc/a", "pc/b"]

    expect paths_in(firm.release(acme), "erasure_list.results") == ["pc/a"]
    expect paths_in(firm.release(zenith), "erasure_list.results") == ["pc", "pc/b"]
    expect paths_in(firm.records.get("/erasure-list")) == ["pc", "pc/a", "pc/b", "pc/c"]
  })
}

test "a repeated release doesn't repeat a list that a new hold has overtaken" {
  with_server(() => {
    firm = Firm()
    firm.leave_behind([item("pc/a")])
    url = "/holds/{firm.hold(`"person":"jane"`)}/release"
    counsel = firm.counsel.with_header("idempotency-key", "k")
    expect paths_in(counsel.post(url, ""), "erasure_list.results") == ["pc", "pc/a"]
    _ = firm.hold(`"name":"Jane Roe"`)
    expect counsel.post(url, "").int_at("erasure_list.results.size") == 0
  })
}

test "a list goes through namesakes a page at a time, and skips those between them" {
  with_server(() => {
    firm = Firm()
    for (id, name) in [("a", "Al Poe"), ("b", "Bo Poe"), ("c", "Al Poe")] {
      add_person(id, name)
      leave(id)
      _ = firm.list([(id, "mailbox")], [item("{id}/x")], owner: id)
      _ = firm.complete(id, 1, owner: id)
    }

    expect firm.release(firm.hold(`"name":"Nobody"`)).int_at("erasure_list.results.size") == 0
    expect paths_in(firm.records.get("/erasure-list?person=b")) == ["b", "b/x"]

    hold = firm.hold(`"name":"Al Poe"`)
    first = firm.counsel.post("/holds/{hold}/release?limit=3", "")
    expect paths_in(first, "erasure_list.results") == ["a", "a/x", "c"]
    second =
      firm.records.get("/erasure-list?hold={hold}&cursor={first.text_at("erasure_list.next")}")
    expect paths_in(second) == ["c/x"] and second.json_at("next") == "null"
  })
}

test "a person's list has her containers that have no items, and a hold's list doesn't" {
  with_server(() => {
    firm = Firm()
    for owner in ["ann", "bob"] { firm.leave_behind([item("pc/a")], owner) }
    _ = firm.hold(`"person":"ann"`)
    leave("jane")
    _ = firm.list([("phone", "device"), ("mail", "mailbox"), ("mail/Drafts", "folder")], [])
    expect firm.complete("phone", 0).status() == 204 and firm.complete("mail", 1).status() == 204

    url = "/erasure-list?person=jane"
    expect paths_in(firm.records.get(url)) == ["mail", "mail/Drafts", "phone"]
    first = firm.records.get("{url}&limit=2")
    expect paths_in(first) == ["mail", "mail/Drafts"]
    second = firm.records.get("{url}&limit=2&cursor={first.text_at("next")}")
    expect paths_in(second) == ["phone"] and second.json_at("next") == "null"

    hold = firm.hold(`"person":"jane"`)
    expect paths_in(firm.records.get(url)) == ["mail", "mail/Drafts", "phone"]
    expect paths_in(firm.release(hold), "erasure_list.results").is_empty()
    expect paths_in(firm.records.get("/erasure-list?hold={hold}")).is_empty()

    expect firm.erase(["mail", "phone"]).status() == 204
    expect paths_in(firm.records.get(url)).is_empty()
    expect firm.records.get("/people/jane/progress").text_at("stage") == "dismantled"
  })
}

// One id begins another, so their entries are neighbors in the store.
type Owner = jan | jane | janet
type Thing = folder | free_item | held_item | retained_item

table Place | path: Str {
  top       | "a"
  inner     | "a/b"
  innermost | "a/b/c"
  beside    | "a/d"
  other_top | "a-z"
}

type Step =
  | list(Owner, Place, Thing)
  | complete(Owner, Place)
  | copy_item(Owner, Place)
  | erase(Owner, Place)

type Steps = List<Step> where it.size <= 20
type Limit = Int where 1 <= it <= 3

// A step may be refused, since any state that the server accepts will do.
fn try_step(firm: Firm, step: Step) {
  match step {
    :list(owner, place, thing) => {
      var around = place.path
      var folders = List<(Text, Text)>()
      while paths.parent(around) is some(parent) {
        folders.push((parent, "folder"))
        around = parent
      }

      _ = match thing {
        :folder => firm.list(folders + [(place.path, "folder")], [], owner.name)
        :free_item => firm.list(folders, [item(place.path)], owner.name)
        :held_item => firm.list(folders, [item(place.path, ["acme"])], owner.name)
        :retained_item =>
          firm.list(folders, [item(place.path, retention: "seven-years")], owner.name)
      }
    }
    :complete(owner, place) => {
      top = paths.top(place.path)
      listed = paths_in(firm.records.get("/people/{owner.name}/inventory"))
      _ = firm.complete(top, listed.count(path => path.starts_with("{top}/")), owner.name)
    }
    :copy_item(owner, place) =>
      _ = firm.confirm(owner.name, [copy_at(place.path, "{owner.name}:{place.path}")])
    :erase(owner, place) => {
      // Whether or not it has a copy, one of these is right.
      _ = firm.erase([place.path], owner.name)
      _ = firm.erase([place.path], owner.name, [(place.path, "{owner.name}:{place.path}")])
    }
  }
}

test "a person's erasure list is exactly her part of the whole list, in the same order" (
  steps: Steps,
  limit: Limit,
) {
  set_time_limit(120s)
  with_server(() => {
    firm = Firm()
    for id in ["jan", "janet"] { add_person(id, "Jane Doe") }
    for owner in Owner.all { leave(owner.name) }
    _ = firm.hold(`"matter":"acme"`)

    // Nothing is cleared until its listing is complete, so the last steps see to that.
    var completions = List<Step>()
    for owner in Owner.all {
      completions += [:complete(owner, :top), :complete(owner, :other_top)]
    }

    for stage in [copy steps, completions] {
      for step in stage { try_step(firm, step) }
      whole = results_in(pages_of(firm.records, "/erasure-list?", 1_000))
      for owner in Owner.all {
        hers = results_in(pages_of(firm.records, "/erasure-list?person={owner.name}", limit))
        part = whole.filter(result => result.at("person").text() == owner.name)
        expect hers.map(it => Text(it.root().json())) == part.map(it => Text(it.root().json()))
      }
    }
  })
}
