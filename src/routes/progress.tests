import server/scenarios
import /src/scene { Firm, item, leave, old_item, paths_in, with_server }

with scenarios

fn stage(firm: Firm) -> Text { firm.counsel.get("/people/jane/progress").text_at("stage") }

test "an account is dismantled in stages" {
  with_server(() => {
    firm = Firm()
    hold = firm.hold(`"matter":"acme"`)
    expect stage(firm) == "employed"
    leave("jane")
    expect stage(firm) == "taking_inventory"
    firm.leave_behind([item("pc/a", ["acme"]), item("pc/b")])
    expect stage(firm) == "erasing"
    expect firm.records.get("/people/jane/progress").int_at("entries.held") == 2
    _ = firm.erase(["pc/b"])
    expect stage(firm) == "preserving"
    _ = firm.release(hold)
    expect stage(firm) == "erasing"
    _ = firm.erase(["pc"])
    expect stage(firm) == "dismantled"
  })
}

fn counts(firm: Firm) -> List<Int> {
  progress = firm.counsel.get("/people/jane/progress")
  statuses: List<Text> = ["held", "retained", "cleared", "erased", "in_use", "listing_incomplete"]
  statuses.map(status => progress.int_at("entries.{status}"))
}

test "progress counts each status, and a new container holds up no other's entries" {
  with_server(() => {
    firm = Firm()
    firm.set_period("long", 1_200)
    firm.leave_behind([
      old_item("pc/a"),
      old_item("pc/b", ["zenith"], "long"),
      old_item("pc/c", ["zenith"]),
      old_item("pc/d", ["zenith"]),
    ])
    _ = firm.erase(["pc/d"])
    _ = firm.hold(`"matter":"acme"`)
    expect stage(firm) == "erasing" and counts(firm) == [2, 1, 1, 1, 0, 0]

    _ = firm.list([("phone", "device")], [])
    expect stage(firm) == "taking_inventory" and counts(firm) == [2, 1, 1, 1, 0, 1]
    expect paths_in(firm.records.get("/erasure-list?person=jane")) == ["pc/c"]
  })
}
