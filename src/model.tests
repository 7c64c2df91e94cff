// Compares the server with a plain model, which is written from SPEC.md and README.md and calls
// none of the server's code. The model really destroys things, so it also shows what would be lost.
import json
import server/scenarios { TestClient, kill, move_clock, start, day }
import ./scene { CopyBody, Firm, add_person, copy_at, hire, item, leave, names_in, with_server }

with scenarios

// Each file is of one day, in June of its year. A kept one has the period "seven-years".
table File | owner: Str | path: Str          | matter: Str | year: Int | is_kept: Bool {
  bobs     | "bob"      | "pc/brief"         | "acme"      | 2018      | false
  brief    | "jane"     | "pc/brief"         | "acme"      | 2018      | false
  memo     | "jane"     | "pc/docs/memo"     | "acme"      | 2020      | true
  note     | "jane"     | "pc/docs/old/note" | "zenith"    | 2022      | false
  photo    | "jane"     | "pc/docs2/photo"   | "zenith"    | 2020      | false
}

table Container | owner: Str | path: Str {
  bobs_pc       | "bob"      | "pc"
  pc            | "jane"     | "pc"
  docs          | "jane"     | "pc/docs"
  old_docs      | "jane"     | "pc/docs/old"
  docs2         | "jane"     | "pc/docs2"
  empty         | "jane"     | "pc/empty"
}

// Whether this is the container itself, or something in it.
fn Container.has(self, owner: Str, path: Str) -> Bool {
  owner == @owner and "{path}/".starts_with("{@path}/")
}

// These are all different, though they look alike.
table Location | spelling: Str {
  plain        | "vault/1"
  capital      | "Vault/1"
  longer       | "vault/17"
  spaced       | "vault/1 "
  slashed      | "vault/1/"
}

data Filing { file: File, location: Location }
type Filings = List<Filing> where it.size <= 4

type Who = anyone | by_id | former_name | undiscovered_name | colleague
type About = acme | zenith
type Year = Int where 2019 <= it <= 2021
data Order { who: Who, about: About?, from: Year?, through: Year? }
type Pick = Int where 0 <= it <= 3

type Action =
  | hold(Order)
  | release(Pick)
  | discover_name
  | copy_file(Filing)
  | copy_batch(Filings)
  | lose_copy(File)
  | erase_file(File)
  | erase_container(Container)
  | year_passes
  | crash

type Actions = List<Action> where it.size <= 24

data Placed { order: Order, id: Text, grant: Text }

type Model {
  holds: List<Placed> = [],
  released: List<Placed> = [],
  is_name_known: Bool = false,
  year: Int = 2027,
  originals: List<File> = copy File.all,
  copies: List<File> = [],
  recorded: Map<File, Location> = Map(),  // This outlasts the copy of an erased file.
  standing: List<Container> = copy Container.all,
}

fn Model.covers(self, order: Order, file: File) -> Bool {
  is_on_owner = match order.who {
    :anyone => true
    :by_id | :former_name => file.owner == "jane"
    :undiscovered_name => file.owner == "jane" and @is_name_known
    :colleague => file.owner == "bob"
  }

  is_on_owner
    and (order.about is none or order.about.map(about => about.name) == file.matter)
    and (order.from else 0) <= file.year <= (order.through else 9999)
}

fn Model.exists(self, file: File) -> Bool { @originals.has(file) or @copies.has(file) }

// The scene's date is always around March, so a period that ends in June lasts into the next year.
fn Model.must_keep(self, file: File) -> Bool {
  @holds.any(placed => @covers(placed.order, file)) or (file.is_kept and @year <= file.year + 7)
}

fn Model.may_erase_file(self, file: File) -> Bool { @exists(file) and not @must_keep(file) }

fn Model.may_erase_container(self, container: Container) -> Bool {
  @standing.has(container) and @originals.all(file => {
    not container.has(file.owner, file.path) or @copies.has(file) or not @must_keep(file)
  })
}

// Returns the owner and the path of each of these, in the order of a list.
fn names(files: [File], containers: [Container] = []) -> List<(Text, Text)> {
  (
    files.map(file => (Text(file.owner), Text(file.path)))
      + containers.map(container => (Text(container.owner), Text(container.path)))
  ).sorted()
}

fn Model.erasure_list(self) -> List<(Text, Text)> {
  names(
    File.all.filter(file => @may_erase_file(file)),
    Container.all.filter(container => @may_erase_container(container)),
  )
}

fn Model.in_scope(self, order: Order) -> List<File> {
  File.all.filter(file => @covers(order, file))
}

// The cleared files in a hold's scope, and the cleared containers around any file in its scope.
fn Model.erasure_list_of(self, order: Order) -> List<(Text, Text)> {
  files = @in_scope(order)
  around =
    Container.all.filter(container => files.any(file => container.has(file.owner, file.path)))
  names(
    files.filter(file => @may_erase_file(file)),
    around.filter(container => @may_erase_container(container)),
  )
}

fn place(edit model: Model, firm: Firm, order: Order) {
  var body = json.object().put("reason", "r")
  match order.who {
    :anyone => {}
    :by_id => body = body.put("person", "jane")
    :former_name => body = body.put("name", "Jane Roe")
    :undiscovered_name => body = body.put("name", "Jane Poe")
    :colleague => body = body.put("person", "bob")
  }

  if order.about is some(about) { body = body.put("matter", about.name) }
  if order.from is some(year) { body = body.put("from", "{year}-06-15") }
  if order.through is some(year) { body = body.put("through", "{year}-06-15") }
  reply = firm.counsel.post("/holds", body.finish())
  is_valid = (order.who is not :anyone or order.about is not none)
    and (order.from else 0) <= (order.through else 9999)
  expect reply.status() == if is_valid { 201 } else { 400 }
  if not is_valid { return }
  id = reply.text_at("id")
  model.holds.push(Placed {
    order,
    id,
    grant: firm.grant(id, "vera", "2999-01-01T00:00:00Z").text_at("id"),
  })
}

// Returns the code with which a copy is refused, if it is.
fn Model.refusal(self, filing: Filing) -> Text? {
  if not @exists(filing.file) { return "erased" }
  is_taken =
    @recorded.any((other, location) => other != filing.file and location == filing.location)
  if is_taken { "location_in_use" } else { none }
}

// Confirms or moves those of the copies that are this owner's, in one batch.
fn confirm(edit model: Model, firm: Firm, owner: Str, filings: [Filing]) {
  var after = copy model, batch = List<CopyBody>(), first_refusal: (Text, Text)? = none
  for filing in filings.filter(filing => filing.file.owner == owner) {
    Filing { file, location } = filing
    batch.push(
      copy_at(file.path, location.spelling, after.recorded.get(file).map(was => Text(was.spelling)))
    )
    if first_refusal is none and after.refusal(filing) is some(code) {
      first_refusal = (code, file.path)
    }

    after.recorded[file] = location
    after.copies.push_unique(file)
  }

  reply = firm.confirm(owner, batch)
  if first_refusal is some(refusal) {
    expect reply.status() == 409
    expect (reply.text_at("error"), reply.text_at("field")) == refusal
  } else {
    expect reply.status() == 204
    model = after
  }
}

fn act(edit model: Model, firm: Firm, action: Action) {
  match action {
    :hold(order) => place(edit model, firm, order)
    :release(at) => if at < model.holds.size {
      placed = model.holds.remove(at)
      model.released.push(placed)
      reply = firm.release(placed.id)
      expect reply.status() == 200
      expect names_in(reply, "erasure_list.results") == model.erasure_list_of(placed.order)
    }
    :discover_name => {
      _ = firm.records.post("/people/jane/names", `{"name":"Jane Poe"}`)
      model.is_name_known = true
    }
    :copy_file(filing) => confirm(edit model, firm, filing.file.owner, [filing])
    :copy_batch(filings) => confirm(edit model, firm, "jane", filings)
    :lose_copy(file) => {
      is_withdrawn = firm.withdraw(file.owner, file.path).status() == 204
      expect is_withdrawn == model.originals.has(file)
      model.copies.retain(other => not is_withdrawn or other != file)
      model.recorded.retain((other, _) => not is_withdrawn or other != file)
    }
    :erase_file(file) => {
      is_erased = firm.erase([file.path], file.owner).status() == 204
      expect is_erased == model.may_erase_file(file)
      model.originals.retain(other => not is_erased or other != file)

      // The eraser destroys whatever is at the copy's location.
      if is_erased and model.recorded.get(file) is some(location) {
        model.copies = model.copies.filter(other => model.recorded.get(other) != location)
      }
    }
    :erase_container(container) => {
      is_erased = firm.erase([container.path], container.owner).status() == 204
      expect is_erased == model.may_erase_container(container)
      model.originals.retain(file => not is_erased or not container.has(file.owner, file.path))
      model.standing.retain(other => not is_erased or not container.has(other.owner, other.path))
    }
    :year_passes => {
      move_clock(day * 365)
      model.year += 1
    }
    :crash => {
      kill()
      start([])
    }
  }
}

fn set_up_firm() -> Firm {
  firm = Firm()
  add_person("bob", "Bob Low")
  for owner in ["bob", "jane"] {
    leave(owner)
    containers = Container.all.filter(container => container.owner == owner)
    files = File.all.filter(file => file.owner == owner)
    _ = firm.list(
      containers.map(container => (Text(container.path), Text("folder"))),
      files.map(file => {
        date = "{file.year}-06-15"
        item(
          file.path,
          [file.matter],
          if file.is_kept { "seven-years" } else { "none" },
          date,
          date,
        )
      }),
      owner,
    )
    expect firm.complete("pc", containers.size - 1 + files.size, owner).status() == 204
  }

  firm
}

fn compare(model: Model, firm: Firm, vera: TestClient) {
  cleared = model.erasure_list()
  expect names_in(firm.records.get("/erasure-list")) == cleared
  for owner in ["bob", "jane"] {
    part = cleared.filter(name => name.0 == owner)
    expect names_in(firm.records.get("/erasure-list?person={owner}")) == part
  }

  for Placed { order, id, .. } in model.holds + model.released {
    expect names_in(firm.records.get("/erasure-list?hold={id}")) == model.erasure_list_of(order)
    expect names_in(firm.records.get("/holds/{id}/items")) == names(model.in_scope(order))
  }

  for placed in model.holds {
    visible = model.in_scope(placed.order).filter(file => model.exists(file))
    expect names_in(vera.get("/reviews/{placed.grant}/items")) == names(visible)
  }

  for placed in model.released {
    expect vera.get("/reviews/{placed.grant}/items").status() == 404
  }
}

test "the server agrees with a plain model, and nothing that must be kept is lost" (
  actions: Actions,
) {
  set_time_limit(120s)
  with_server(() => {
    (firm, vera) = (set_up_firm(), hire("vera", "reviewer"))
    var model = Model {}
    for action in actions {
      precious = File.all.filter(file => model.exists(file) and model.must_keep(file))
      act(edit model, firm, action)
      expect precious.all(file => model.exists(file))
      compare(model, firm, vera)
    }
  })
}
