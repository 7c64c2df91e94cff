// What survives crashes and a bad disk, and what happens when callers race.
import tasks
import server/scenarios
import ./scene { Firm, admin, hire, item, with_server }

with scenarios

test "whatever fails, an acknowledged hold and departure are kept" {
  set_time_limit(120s)
  with_server(() => {
    (firm, bo) = (Firm(), hire("bo", "records"))
    firm.leave_behind([item("pc/a")])
    (held, left) = simulate(
      () => tasks.all(
        () => firm.counsel.post("/holds", `{"reason":"r","name":"Jane Roe"}`),
        () => admin().post("/people/bo/departure", ""),
      )
    )
    if held.end is :status(201) { expect firm.erase(["pc/a"]).status() == 409 }
    if left.end is :status(200) { expect bo.get("/people").status() == 401 }
  })
}

test "whatever fails, an erasure is recorded whole, and a retry learns that it was" {
  set_time_limit(120s)
  with_server(() => {
    var firm = Firm()
    firm.leave_behind([item("pc/a"), item("pc/b")])
    firm.records = firm.records.with_header("idempotency-key", "k")
    reply = simulate(() => firm.erase(["pc/a", "pc/b"]))
    expect firm.status("pc/a") == firm.status("pc/b")
    if reply.end is :status(204) { expect firm.status("pc/a") == "erased" }
    expect firm.erase(["pc/a", "pc/b"]).status() == 204 and firm.status("pc/a") == "erased"
  })
}

test "when a hold races an erasure, counsel is told which won" {
  with_server(() => {
    firm = Firm()
    firm.leave_behind([item("pc/a")])
    (erased, seen) = simulate(
      only: [],
      () => tasks.all(
        () => firm.erase(["pc"]).status(),
        () => firm.counsel.get("/holds/{firm.hold(`"person":"jane"`)}/items")
          .text_at("results.0.status"),
      ),
    )
    expect (erased, seen) is (204, "erased") | (409, "held")
  })
}
