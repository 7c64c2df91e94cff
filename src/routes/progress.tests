import server/scenarios
import /src/scene { Firm, item, leave, with_server }

with scenarios

fn stage(firm: Firm) -> Text { firm.counsel.get("/people/jane/progress").text_at("stage") }

test "an account is dismantled in stages" {
  with_server(() => {
    firm = Firm()
    hold = firm.hold(`"matter":"acme"`)
    expect stage(firm) == "employed"
    leave("jane")
    expect stage(firm) == "taking_inventory"
    firm.leave_behind([item("pc/a", ["acme"]), item("pc/b")])
    expect stage(firm) == "erasing"
    expect firm.records.get("/people/jane/progress").int_at("entries.held") == 2
    _ = firm.erase(["pc/b"])
    expect stage(firm) == "preserving"
    _ = firm.release(hold)
    expect stage(firm) == "erasing"
    _ = firm.erase(["pc"])
    expect stage(firm) == "dismantled"
  })
}
