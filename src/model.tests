// Compares the server with a plain model, which is written from SPEC.md and README.md and calls
// none of the server's code. The model really destroys things, so it also shows what would be lost.
import json
import server/scenarios { kill, move_clock, start, day }
import ./scene { Firm, hire, item, leave, paths_in, with_server }

with scenarios

// Each file is of one day, in June of its year. A kept one has the period "seven-years".
table File | path: Str          | matter: Str | year: Int | is_kept: Bool {
  brief    | "pc/brief"         | "acme"      | 2018      | false
  memo     | "pc/docs/memo"     | "acme"      | 2020      | true
  note     | "pc/docs/old/note" | "zenith"    | 2022      | false
  photo    | "pc/docs2/photo"   | "zenith"    | 2020      | false
}

const containers: List<Text> = ["pc", "pc/docs", "pc/docs/old", "pc/docs2"]

type Who = anyone | by_id | former_name | undiscovered_name | colleague
type About = acme | zenith
type Year = Int where 2019 <= it <= 2021
data Order { who: Who, about: About?, from: Year?, through: Year? }
type Pick = Int where 0 <= it <= 3

type Action =
  | hold(Order)
  | release(Pick)
  | discover_name
  | copy_file(File)
  | lose_copy(File)
  | erase_file(File)
  | erase_container(Pick)
  | year_passes
  | crash

type Actions = List<Action> where it.size <= 24

data Placed { order: Order, id: Text, grant: Text }

type Model {
  holds: List<Placed> = [],
  is_name_known: Bool = false,
  year: Int = 2027,
  originals: List<File> = copy File.all,
  copies: List<File> = [],
  standing: List<Text> = containers,
}

fn Model.covers(self, order: Order, file: File) -> Bool {
  is_hers = order.who is not :colleague and (order.who is not :undiscovered_name or @is_name_known)
  is_hers
    and (order.about is none or order.about.map(about => about.name) == file.matter)
    and (order.from else 0) <= file.year <= (order.through else 9999)
}

fn Model.exists(self, file: File) -> Bool { @originals.has(file) or @copies.has(file) }

// The scene's date is always around March, so a period that ends in June lasts into the next year.
fn Model.must_keep(self, file: File) -> Bool {
  @holds.any(placed => @covers(placed.order, file)) or (file.is_kept and @year <= file.year + 7)
}

fn Model.may_erase_file(self, file: File) -> Bool { @exists(file) and not @must_keep(file) }

fn Model.may_erase_container(self, path: Str) -> Bool {
  @standing.has(path) and @originals.all(file => {
    not file.path.starts_with("{path}/") or @copies.has(file) or not @must_keep(file)
  })
}

fn place(edit model: Model, firm: Firm, order: Order) {
  var body = json.object().put("reason", "r")
  match order.who {
    :anyone => {}
    :by_id => body = body.put("person", "jane")
    :former_name => body = body.put("name", "Jane Roe")
    :undiscovered_name => body = body.put("name", "Jane Poe")
    :colleague => body = body.put("person", "rita")
  }

  if order.about is some(about) { body = body.put("matter", about.name) }
  if order.from is some(year) { body = body.put("from", "{year}-06-15") }
  if order.through is some(year) { body = body.put("through", "{year}-06-15") }
  reply = firm.counsel.post("/holds", body.finish())
  is_valid = (order.who is not :anyone or order.about is not none)
    and (order.from else 0) <= (order.through else 9999)
  expect reply.status() == if is_valid { 201 } else { 400 }
  if not is_valid { return }
  id = reply.text_at("id")
  model.holds.push(Placed {
    order,
    id,
    grant: firm.grant(id, "vera", "2999-01-01T00:00:00Z").text_at("id"),
  })
}

fn act(edit model: Model, firm: Firm, action: Action) {
  match action {
    :hold(order) => place(edit model, firm, order)
    :release(at) => if at < model.holds.size {
      expect firm.release(model.holds.remove(at).id).status() == 200
    }
    :discover_name => {
      _ = firm.records.post("/people/jane/names", `{"name":"Jane Poe"}`)
      model.is_name_known = true
    }
    :copy_file(file) => {
      expect (firm.confirm_copy(file.path).status() == 204) == model.exists(file)
      if model.exists(file) { model.copies.push_unique(file) }
    }
    :lose_copy(file) => {
      reply = firm.records.post(
        "/people/jane/copies/withdraw",
        json.object().put("path", file.path).finish(),
      )
      expect (reply.status() == 204) == model.originals.has(file)
      if reply.status() == 204 { model.copies.retain(other => other != file) }
    }
    :erase_file(file) => {
      is_erased = firm.erase([file.path]).status() == 204
      expect is_erased == model.may_erase_file(file)
      model.originals.retain(other => not is_erased or other != file)
      model.copies.retain(other => not is_erased or other != file)
    }
    :erase_container(at) => {
      path = containers[at]
      is_erased = firm.erase([path]).status() == 204
      expect is_erased == model.may_erase_container(path)
      model.originals.retain(file => not is_erased or not file.path.starts_with("{path}/"))
      model.standing.retain(other => not is_erased or not "{other}/".starts_with("{path}/"))
    }
    :year_passes => {
      move_clock(day * 365)
      model.year += 1
    }
    :crash => {
      kill()
      start([])
    }
  }
}

fn set_up_firm() -> Firm {
  firm = Firm()
  leave("jane")
  _ = firm.list(
    containers.map(path => (path, Text("folder"))),
    File.all.map(file => {
      date = "{file.year}-06-15"
      item(file.path, [file.matter], if file.is_kept { "seven-years" } else { "none" }, date, date)
    }),
  )
  expect firm.complete("pc", 7).status() == 204
  firm
}

fn paths_where(test: fn(File) -> Bool) -> List<Text> {
  File.all.filter(test).map(file => Text(file.path))
}

test "the server agrees with a plain model, and nothing that must be kept is lost" (
  actions: Actions,
) {
  set_time_limit(120s)
  with_server(() => {
    (firm, vera) = (set_up_firm(), hire("vera", "reviewer"))
    var model = Model {}
    for action in actions {
      precious = File.all.filter(file => model.exists(file) and model.must_keep(file))
      act(edit model, firm, action)
      expect precious.all(file => model.exists(file))

      cleared = paths_where(file => model.may_erase_file(file))
        + containers.filter(path => model.may_erase_container(path))
      expect paths_in(firm.records.get("/erasure-list")) == cleared.sorted()
      for placed in model.holds {
        visible = paths_where(file => model.exists(file) and model.covers(placed.order, file))
        expect paths_in(vera.get("/reviews/{placed.grant}/items")) == visible
      }
    }
  })
}
