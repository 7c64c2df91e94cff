// What survives crashes and a bad disk, and what happens when callers race.
import tasks
import server/access_test { Customer }
import server/request_search
import server/scenarios
import ./scene { Firm, admin, hire, item, leave, seqs_of, with_server }

with scenarios

test "whatever fails, an acknowledged hold and departure are kept" {
  set_time_limit(120s)
  with_server(() => {
    (firm, bo) = (Firm(), hire("bo", "records"))
    firm.leave_behind([item("pc/a")])
    (held, left) = simulate(
      () => tasks.all(
        () => firm.counsel.post("/holds", `{"reason":"r","name":"Jane Roe"}`),
        () => admin().post("/people/bo/departure", ""),
      )
    )
    if held.end is :status(201) { expect firm.erase(["pc/a"]).status() == 409 }
    if left.end is :status(200) { expect bo.get("/people").status() == 401 }
  })
}

test "whatever fails, an erasure is recorded whole, and a retry learns that it was" {
  set_time_limit(120s)
  with_server(() => {
    var firm = Firm()
    firm.leave_behind([item("pc/a"), item("pc/b")])
    firm.records = firm.records.with_header("idempotency-key", "k")
    reply = simulate(() => firm.erase(["pc/a", "pc/b"]))
    expect firm.status("pc/a") == firm.status("pc/b")
    if reply.end is :status(204) { expect firm.status("pc/a") == "erased" }
    expect firm.erase(["pc/a", "pc/b"]).status() == 204 and firm.status("pc/a") == "erased"
  })
}

test "whatever fails, changes that race are saved with their events, and leave no gap" {
  set_time_limit(120s)
  with_server(() => {
    firm = Firm()
    _ = firm.list([("pc", "device")], [])
    earlier = firm.history().size
    _ = simulate(
      () => tasks.all(
        () => firm.list([], [item("pc/a"), item("pc/b")]),
        () => firm.counsel.post("/holds", `{"reason":"r","person":"jane"}`),
        () => admin().post("/people/jane/departure", ""),
      )
    )

    var saved = List<Text>()
    if firm.counsel.get("/people/jane").contains("departed") { saved.push("departed") }
    if firm.counsel.get("/holds").contains("placed") { saved.push("hold_placed") }
    if firm.entry("pc/a").status() == 200 { saved += ["listed", "listed"] }
    events = firm.history()
    kinds = events[earlier..].map(event => Text(event.at("kind").text()))
    expect kinds.sorted() == saved and seqs_of(events) == List.filled_by(events.size, i => i + 1)
    if kinds.find("listed") is some(first) { expect kinds[first + 1] == "listed" }
  })
}

test "when a hold races an erasure, counsel is told which won" {
  with_server(() => {
    firm = Firm()
    firm.leave_behind([item("pc/a")])
    (erased, seen) = simulate(
      only: [],
      () => tasks.all(
        () => firm.erase(["pc"]).status(),
        () => firm.counsel.get("/holds/{firm.hold(`"person":"jane"`)}/items")
          .text_at("results.0.status"),
      ),
    )
    expect (erased, seen) is (204, "erased") | (409, "held")
  })
}

// Takes one person through every stage, so that the search has working requests to vary.
fn set_up_search(name: Str) -> Customer {
  firm = Firm { counsel: hire("{name}-c", "counsel"), records: hire("{name}-r", "records") }
  reviewer = hire("{name}-v", "reviewer")
  _ = hire(name, "directory")
  _ = firm.counsel.put("/retention-periods/none", `{"months":0,"counted_from":"last_date"}`)
  leave(name)
  _ = firm.list([("pc", "device")], [item("pc/a", [name]), item("pc/b"), item("pc/c")], owner: name)
  _ = firm.complete("pc", 3, owner: name)
  _ = firm.grant(firm.hold("\"matter\":\"{name}\""), "{name}-v")
  _ = firm.release(firm.hold("\"person\":\"{name}\""))
  _ = firm.confirm_copy("pc/a", owner: name)
  _ = firm.records.post("/people/{name}/copies/withdraw", `{"path":"pc/a"}`)
  _ = firm.erase(["pc/b"], owner: name)
  Customer { people: [admin(), firm.counsel, firm.records, reviewer] }
}

test "no sequence of requests breaks a rule or gets a 500" (seed: request_search.Seed) {
  set_time_limit(120s)
  request_search.run(with_server, seed, set_up_search)
}
