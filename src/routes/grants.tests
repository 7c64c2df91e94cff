import server/scenarios
import /src/scene { Firm, add_person, leave, with_server }

with scenarios

test "a grant needs an active hold, a present reviewer and a time still to come" {
  with_server(() => {
    firm = Firm()
    add_person("vera", "Vera")
    leave("jane")
    hold = firm.hold(`"person":"jane"`)
    expect firm.grant(hold, "vera", "2027-03-01T08:00:00Z").status() == 400
    expect firm.grant(hold, "jane").text_at("error") == "departed"
    expect firm.grant("unknown", "vera").status() == 404
    expect firm.grant(hold, "vera").json_at("active") == "true"

    _ = firm.release(hold)
    expect firm.counsel.get("/grants").json_at("results.0.active") == "false"
    expect firm.grant(hold, "vera").text_at("error") == "released"
  })
}
