import json
import server/scenarios { day, move_clock }
import ./scene { Firm, add_person, hire, item, leave, old_item, paths_in, with_server }

with scenarios

test "nothing is cleared until its owner has left and its listing is complete" {
  with_server(() => {
    firm = Firm()
    _ = firm.list([("pc", "device")], [item("pc/a")])
    expect firm.status("pc/a") == "in_use"
    leave("jane")
    expect firm.status("pc/a") == "listing_incomplete"
    _ = firm.complete("pc", 1)
    expect firm.status("pc/a") == "cleared"
    _ = firm.list([], [item("pc/b")])
    expect firm.status("pc/a") == "listing_incomplete"
  })
}

test "an item is retained through its period's last day" {
  with_server(() => {
    firm = Firm()
    old_file = item("pc/a", retention: "seven-years", first: "2020-01-01", last: "2020-03-01")
    firm.leave_behind([old_file, item("pc/b", last: "9999-12-31")])
    expect firm.status("pc/a") == "retained"
    expect firm.entry("pc/a").text_at("erasable_from") == "2027-03-02"
    move_clock(day)
    expect firm.status("pc/a") == "cleared" and firm.status("pc/b") == "retained"
  })
}

// The item is Jane's, belongs to two matters, and runs from 2020-06-01 to 2020-06-30.
test "a hold covers what matches its person, its matter and its dates" {
  with_server(() => {
    firm = Firm()
    add_person("bo", "Bo Roe")
    firm.leave_behind([item("pc/a", ["Acme", "Zenith"])])
    for (scope, status) in [
      (`"person":"jane"`, "held"),
      (`"person":"bo"`, "cleared"),
      (`"name":"Jane Doe"`, "held"),
      (`"name":"ROE, Jane"`, "held"),
      (`"name":"Bo Roe"`, "cleared"),
      (`"matter":" zenith"`, "held"),
      (`"matter":"other"`, "cleared"),
      (`"name":"Jane Roe","matter":"ACME"`, "held"),
      (`"name":"Jane Roe","matter":"other"`, "cleared"),
      (`"person":"bo","matter":"acme"`, "cleared"),
      (`"matter":"acme","from":"2020-06-30"`, "held"),
      (`"matter":"acme","from":"2020-07-01"`, "cleared"),
      (`"person":"jane","through":"2020-06-01"`, "held"),
      (`"person":"jane","through":"2020-05-31"`, "cleared"),
      (`"person":"jane","from":"2020-06-10","through":"2020-06-10"`, "held"),
    ] {
      hold = firm.hold(scope)
      expect (scope, firm.status("pc/a")) == (scope, status)
      _ = firm.release(hold)
    }
  })
}

// The hold, the person and the reviewer's pass each match names in their own way.
test "a hold finds a name that is punctuated differently, whichever has the mark" {
  (marked, other) = each(
    ("Jane O´Neil", "Jane O'Neil"),
    ("Jane O'Neil", "Jane O Neil"),
    ("J.R. Ewing", "JR Ewing"),
    ("Jane Smith-Jones", "Jane SmithJones"),
    ("J.R. Smith-Jones", "JR Smith Jones"),
    ("Kim,Min-jun", "Minjun Kim"),
    ("ნინო", "ᲜᲘᲜᲝ"),
  )
  (recorded, held) = each((marked, other), (other, marked), (marked, marked))
  with_server(() => {
    (firm, vera) = (Firm(), hire("vera", "reviewer"))
    firm.leave_behind([item("pc/a")])
    _ = firm.records.post("/people/jane/names", json.object().put("name", recorded).finish())
    hold = firm.hold("\"name\":\"{held}\"")
    expect firm.status("pc/a") == "held" and firm.entry("pc/a").json_at("holds") == "[\"{hold}\"]"
    expect firm.counsel.get("/holds/{hold}").json_at("matched_people") == `["jane"]`
    expect paths_in(vera.get("/reviews/{firm.grant(hold, "vera").text_at("id")}/items")) == ["pc/a"]
  })
}

test "a hold finds a matter that was pasted with something that can't be seen, whichever has it" {
  pasted = each("\u{feff}Acme 1", "Acme 1\u{200b}", "Acme\u{a0}1")
  (listed, held) = each((pasted, "acme 1"), ("acme 1", pasted))
  with_server(() => {
    firm = Firm()
    firm.leave_behind([item("pc/a", [listed])])
    _ = firm.hold("\"matter\":\"{held}\"")
    expect firm.status("pc/a") == "held"
  })
}

test "a hold finds a matter with another dash, width or spacing, but no other look-alike" {
  (held, listed, status) = each(
    ("ACME–001", "acme-001", "held"),
    ("acme-001", "acme\u{2011}001", "held"),
    ("ＡＣＭＥ－００１", "acme-001", "held"),
    ("Acme  v. Zenith", "acme v. zenith", "held"),
    ("a \u{200b} b", "a b", "held"),
    ("acme 001", "acme-001", "cleared"),
    ("acme001", "acme-001", "cleared"),
    ("sıra", "sira", "cleared"),
  )
  with_server(() => {
    firm = Firm()
    firm.leave_behind([item("pc/a", [listed])])
    hold = firm.hold("\"matter\":\"{held}\"")
    expect firm.status("pc/a") == status
    shown = firm.counsel.get("/holds/{hold}").text_at("matter")
    expect (shown == firm.entry("pc/a").text_at("matters.0")) == (status == "held")
  })
}

test "a name that comes to light takes back a clearance" {
  with_server(() => {
    firm = Firm()
    firm.leave_behind([item("pc/a")])
    hold = firm.hold(`"name":"Jane Poe"`)
    expect firm.status("pc/a") == "cleared"
    _ = firm.records.post("/people/jane/names", `{"name":"Jane Poe"}`)
    _ = firm.records.post("/people/jane/names", `{"name":"Jane Poé"}`)
    expect firm.status("pc/a") == "held" and firm.entry("pc/a").json_at("holds") == "[\"{hold}\"]"
  })
}

test "an item shows each hold that covers it once, and is held until the last is released" {
  last = each(0..4)
  with_server(() => {
    firm = Firm { counsel: hire("cora", "counsel"), records: hire("rita", "records") }
    firm.set_period("none", 0)
    add_person("jane", "Jane Smith-Jones")
    _ = firm.records.post("/people/jane/names", `{"name":"Jane Smith Jones"}`)
    firm.leave_behind([old_item("pc/a", ["acme", "zenith"], last: "2015-12-31")])
    var covering: List<Text> = [
      firm.hold(`"person":"jane","through":"2015-01-01"`),
      firm.hold(`"name":"Smith-Jones, Jane"`),
      firm.hold(`"matter":"acme","from":"2015-12-31"`),
      firm.hold(`"matter":"zenith","from":"2015-06-01","through":"2015-06-01"`),
    ]
    _ = firm.hold(`"matter":"acme","through":"2014-12-31"`)
    _ = firm.hold(`"matter":"acme","from":"2016-01-01"`)
    _ = firm.hold(`"person":"jane","matter":"other"`)

    covering.swap(0, last)
    while not covering.is_empty() {
      expect firm.status("pc/a") == "held"
      expect firm.entry("pc/a").json_at("holds") == json.encode(covering.sorted())
      _ = firm.release(covering.remove(covering.size - 1))
    }

    expect firm.status("pc/a") == "cleared" and firm.entry("pc/a").json_at("holds") == "[]"
  })
}
