import server/scenarios
import /src/scene { hire, with_server }

with scenarios

test "only counsel sets a retention period" {
  with_server(() => {
    (cora, rita) = (hire("cora", "counsel"), hire("rita", "records"))
    seven_years = `{"months":84,"counted_from":"last_date"}`
    expect rita.put("/retention-periods/client", seven_years).status() == 403
    expect cora.put("/retention-periods/client", seven_years.replace("84", "-1")).status() == 400
    expect cora.put("/retention-periods/client", seven_years).status() == 200
    expect rita.get("/retention-periods").int_at("results.0.months") == 84
  })
}
