// Plays drawn actions on the real server and on the plain model, and compares what they answer.
import json
import server/scenarios { Reply, TestClient, kill, move_clock, start, day }
import ./model {
  About, Container, Correction, Facts, File, Filing, Line, Model, Order, Owner, Period, Placed,
  Refusal, Request, Sent, Target, Term, is_at_or_in, owners_and_paths,
}
import ./scene {
  CopyBody, Firm, ItemBody, act_of, add_person, copy_at, hire, item, leave, owners_and_paths_in,
  seqs_of, story_for, with_server,
}

with scenarios

type Filings = List<Filing> where it.size <= 4
type Lines = List<Line> where it.size <= 4
type Pick = Int where 0 <= it <= 3

type Action =
  | hold(Order)
  | release(Pick)
  | discover_name
  | depart(Owner)
  | list_container(Container)
  | list_file(File)
  | correct(File, Correction)
  | set_period(Period, Term)
  | complete(Container)
  | complete_all
  | copy_file(Filing)
  | copy_batch(Filings)
  | lose_copy(File)
  | erase_file(File)
  | erase_container(Container)
  | erase_batch(Lines)
  | retry(Pick)
  | review(Pick, File)
  | year_passes
  | crash

type Actions = List<Action> where it.size <= 40

// How far the firm has come when the drawn actions begin. Only they list `found` and `scan`.
type Beginning = complete | left | listed | nothing_listed

fn Beginning.actions(self) -> List<Action> {
  var actions = List<Action>()
  if self is :nothing_listed { return actions }
  for container in Container.all {
    if container is not :found { actions.push(:list_container(container)) }
  }

  for file in File.all {
    if file is not :scan { actions.push(:list_file(file)) }
  }

  if self is :left | :complete { actions += [:depart(:bob), :depart(:jane)] }
  if self is :complete { actions.push(:complete_all) }
  actions
}

fn expect_answer(reply: Reply, expected: Refusal?) {
  refusal = expected else {
    expect reply.status() == 204
    return
  }

  expect reply.status() == match refusal.code {
    "bad_request" => 400
    "not_found" => 404
    else => 409
  }

  expect reply.text_at("error") == refusal.code
  if refusal.field is some(field) { expect reply.text_at("field") == field }
}

fn place(edit model: Model, firm: Firm, order: Order) {
  var body = json.object().put("reason", "r")
  match order.who {
    :anyone => {}
    :by_id => body = body.put("person", "jane")
    :former_name => body = body.put("name", "Jane Roe")
    :undiscovered_name => body = body.put("name", "Jane Poe")
    :colleague => body = body.put("person", "bob")
  }

  if order.about is some(about) { body = body.put("matter", about.name) }
  if order.from is some(year) { body = body.put("from", "{year}-06-15") }
  if order.through is some(year) { body = body.put("through", "{year}-06-15") }
  reply = firm.counsel.post("/holds", body.finish())
  expect reply.status() == if order.is_valid() { 201 } else { 400 }
  if not order.is_valid() { return }
  id = reply.text_at("id")
  grant = firm.grant(id, "vera", "2999-01-01T00:00:00Z").text_at("id")
  model.place(Placed { order, id, grant })
}

fn release(edit model: Model, firm: Firm, placed: Placed) {
  model.release(placed)
  reply = firm.release(placed.id)
  expect reply.status() == 200
  expect owners_and_paths_in(reply, "erasure_list.results") == model.erasure_list_of(placed.order)
}

fn list_file(edit model: Model, firm: Firm, file: File, facts: Facts) {
  (first, last) = ("{facts.first}-06-15", "{facts.last}-06-15")
  body = item(file.path, facts.matters, facts.period.spelling, first, last)
  reply = firm.list([], [ItemBody { ..body, sha256: facts.sha256 }], file.owner)
  expect_answer(reply, model.list_file(file, facts))
}

fn complete(edit model: Model, firm: Firm, top: Container) {
  reply = firm.complete(top.path, model.count_inside(top), top.owner)
  expect_answer(reply, model.call_complete(top))
}

// Confirms or moves those of the copies that are this owner's, in one batch.
fn confirm(edit model: Model, firm: Firm, owner: Str, drawn: [Filing]) {
  filings = drawn.filter(filing => filing.file.owner == owner)
  var batch = List<CopyBody>(), latest = copy model.recorded
  for Filing { file, location } in filings {
    moved_from = latest.get(file).map(was => Text(was.spelling))
    batch.push(copy_at(file.path, location.spelling, moved_from, model.facts_of(file).sha256))
    latest[file] = location
  }

  expect_answer(firm.confirm(owner, batch), model.confirm(filings))
}

fn send(firm: Firm, request: Request) -> Reply {
  firm.with_key(request.key).erase(request.paths, request.owner, request.copies)
}

// Asks to erase those of the paths that are this owner's, in one batch.
fn erase(edit model: Model, firm: Firm, owner: Str, drawn: [Line]) {
  var lines = List<Line>()
  var request = Request { key: "{model.year}-{model.sent.size}", owner, paths: [], copies: [] }
  for line in drawn {
    (its_owner, path) = line.target.owner_and_path()
    if its_owner != owner or request.paths.has(path) { continue }
    lines.push(line)
    request.paths.push(path)
    if model.named_location(line) is some(at) { request.copies.push((path, at.spelling)) }
  }

  expect_answer(send(firm, request), model.erase(request, lines))
}

fn retry(edit model: Model, firm: Firm, sent: Sent) {
  (reply, held) = (send(firm, sent.request), model.stopping_retry(sent))
  expect reply.status() == if held.is_empty() { 204 } else { 409 }
  if held.is_empty() { return }
  field = reply.text_at("field")
  expect reply.text_at("error") == "held" and sent.request.paths.has(field)
  expect held.any(file => is_at_or_in(file, sent.request.owner, field))
  model.refuse_retry(sent, field)
}

fn review(edit model: Model, vera: TestClient, placed: Placed, file: File) {
  reply = vera.get("/reviews/{placed.grant}/item?person={file.owner}&path={file.path}")
  is_given = model.review(placed, file)
  expect reply.status() == if is_given { 200 } else { 404 }
}

fn act(edit model: Model, firm: Firm, vera: TestClient, action: Action) {
  match action {
    :hold(order) => place(edit model, firm, order)
    :release(at) => if at < model.holds.size { release(edit model, firm, model.holds[at]) }
    :discover_name => {
      _ = firm.records.post("/people/jane/names", `{"name":"Jane Poe"}`)
      model.discover_name()
    }
    :depart(owner) => {
      leave(owner.name)
      model.depart(owner.name)
    }
    :list_container(container) => {
      reply = firm.list([(container.path, "folder")], [], container.owner)
      expect_answer(reply, model.list_container(container))
    }
    :list_file(file) => list_file(edit model, firm, file, file.first_facts())
    :correct(file, correction) =>
      list_file(edit model, firm, file, model.facts_of(file).corrected(correction))
    :set_period(period, term) => {
      expect firm.counsel.put("/retention-periods/{period.spelling}", term.shown()).status() == 200
      model.set_period(period, term)
    }
    :complete(container) => complete(edit model, firm, container)
    :complete_all => for top in [Container.bobs_pc, :mail, :pc] { complete(edit model, firm, top) }
    :copy_file(filing) => confirm(edit model, firm, filing.file.owner, [filing])
    :copy_batch(filings) => confirm(edit model, firm, "jane", filings)
    :lose_copy(file) => {
      is_withdrawn = model.withdraw(file)
      expect (firm.withdraw(file.owner, file.path).status() == 204) == is_withdrawn
    }
    :erase_file(file) =>
      erase(edit model, firm, file.owner, [Line { target: :file(file), belief: :as_recorded }])
    :erase_container(container) => {
      line = Line { target: :container(container), belief: :nowhere }
      erase(edit model, firm, container.owner, [line])
    }
    :erase_batch(lines) => erase(edit model, firm, "jane", lines)
    :retry(at) => if model.sent.get(at) is some(sent) { retry(edit model, firm, copy sent) }
    :review(at, file) => if at < model.holds.size {
      review(edit model, vera, model.holds[at], file)
    }
    :year_passes => {
      move_clock(day * 365)
      model.pass_year()
    }
    :crash => {
      kill()
      start([])
    }
  }
}

fn statuses_in(reply: Reply) -> List<(Text, Text)> {
  List.filled_by(
    reply.int_at("results.size"),
    i => (reply.text_at("results.{i}.path"), reply.text_at("results.{i}.status")),
  )
}

fn compare(model: Model, firm: Firm, vera: TestClient) {
  cleared = model.erasure_list()
  expect owners_and_paths_in(firm.records.get("/erasure-list")) == cleared
  for owner in ["bob", "jane"] {
    part = cleared.filter(entry => entry.0 == owner)
    expect owners_and_paths_in(firm.records.get("/erasure-list?person={owner}")) == part
  }

  for owner in Owner.all {
    inventory = firm.records.get("/people/{owner.name}/inventory")
    expect statuses_in(inventory) == model.inventory(owner.name)
  }

  for Placed { order, id, .. } in model.holds + model.released {
    expect owners_and_paths_in(firm.records.get("/erasure-list?hold={id}"))
      == model.erasure_list_of(order)
    expect owners_and_paths_in(firm.records.get("/holds/{id}/items"))
      == owners_and_paths(model.in_scope(order))
  }

  for placed in model.holds {
    visible = model.files.filter(file => model.may_review(placed, file))
    expect owners_and_paths_in(vera.get("/reviews/{placed.grant}/items"))
      == owners_and_paths(visible)
  }

  for placed in model.released {
    expect vera.get("/reviews/{placed.grant}/items").status() == 404
  }
}

// No event ever changes, so it's enough to compare them after the last action.
fn compare_history(model: Model, firm: Firm) {
  expect firm.history().map(act_of) == model.history.map(told => told.text)
  fields = Owner.all.map(owner => "person={owner.name}")
    + (model.holds + model.released).map(placed => "hold={placed.id}")
  for field in fields {
    expect seqs_of(firm.history(field)) == model.seqs(told => told.text.words().has(field))
  }

  for file in model.files {
    story = firm.history("person={file.owner}&path={file.path}", limit: 10)
    expect seqs_of(story) == model.seqs(told => model.is_in_story(file, told.topic))
  }
}

fn compare_reviewers_stories(model: Model, vera: TestClient) {
  for placed in model.holds + model.released {
    for file in File.all {
      if model.may_review(placed, file) {
        story = story_for(vera, placed.grant, file.path, file.owner, limit: 3)
        expect story.map(act_of) == model.reviewers_story(placed, file)
      } else {
        url = "/reviews/{placed.grant}/story?person={file.owner}&path={file.path}"
        expect vera.get(url).status() == 404
      }
    }
  }
}

fn play(beginning: Beginning, actions: [Action], retries_all: Bool = true) {
  with_server(() => {
    (firm, vera) = (Firm(), hire("vera", "reviewer"))
    add_person("bob", "Bob Low")
    var model = Model()
    for action in beginning.actions() { act(edit model, firm, vera, action) }
    for action in actions {
      precious = File.all.filter(file => model.exists(file) and model.must_keep(file))
      held = model.holds.map(placed => (placed.order, model.in_scope(placed.order)))
      act(edit model, firm, vera, action)
      expect held.all(((order, files)) => files.all(file => model.covers(order, file)))
      expect precious.all(file => model.exists(file))
      if retries_all {
        for sent in copy model.sent { retry(edit model, firm, sent) }
      }

      compare(model, firm, vera)
    }

    compare_reviewers_stories(model, vera)
    compare_history(model, firm)
  })
}

test "the server agrees with a plain model, and nothing that must be kept is lost" (
  actions: Actions,
) {
  set_time_limit(120s)
  play(:complete, actions)
}

test "the server agrees with the model while the inventory is being taken" (
  beginning: Beginning,
  actions: Actions,
) {
  set_time_limit(120s)
  play(beginning, actions)
}

// Among all the other actions, an erasure seldom meets a copy or comes before a hold.
data Round { moved: Filing?, lines: Lines, order: Order?, released: Pick? }
type Rounds = List<Round> where it.size <= 8

test "the server agrees with the model while copies move and holds come under the eraser" (
  filings: Filings,
  rounds: Rounds,
) {
  set_time_limit(120s)
  var actions: List<Action> = [:year_passes, :year_passes]  // Every period is then over.
  for filing in filings { actions.push(:copy_file(filing)) }
  for round in rounds {
    if round.moved is some(filing) { actions.push(:copy_file(filing)) }
    actions.push(:erase_batch(round.lines))
    if round.order is some(order) { actions.push(:hold(order)) }
    if round.released is some(pick) { actions.push(:release(pick)) }
  }

  play(:complete, actions)
}

// An eraser that retried everything at once would keep all that's held. This one retries only some
// erasures, of things that lie inside one another, while holds come and go.
table Nested | target: Target {
  note       | :file(:note)
  memo       | :file(:memo)
  old_docs   | :container(:old_docs)
  docs       | :container(:docs)
  pc         | :container(:pc)
}

data Attempt { first: Nested, second: Nested?, about: About, retried: (Pick, Pick?) }
type Attempts = List<Attempt> where it.size <= 5

test "the server agrees with the model while the eraser keeps things inside one another" (
  is_note_copied: Bool,
  is_memo_copied: Bool,
  attempts: Attempts,
) {
  set_time_limit(120s)
  var actions: List<Action> = [:year_passes]  // Every period is then over.
  if is_note_copied {
    actions.push(:copy_file(Filing { file: :note, location: :plain }))
  }

  if is_memo_copied {
    actions.push(:copy_file(Filing { file: :memo, location: :longer }))
  }

  for Attempt { first, second, about, retried } in attempts {
    var lines: Lines = [Line { target: first.target, belief: :as_recorded }]
    if second is some(other) {
      lines.push(Line { target: other.target, belief: :as_recorded })
    }

    order = Order { who: :anyone, about, from: none, through: none }
    actions += [:erase_batch(lines), :hold(order), :retry(retried.0)]
    if retried.1 is some(pick) { actions.push(:retry(pick)) }
    actions.push(:release(0))
  }

  play(:complete, actions, retries_all: false)
}

// Nor does a story often have a hold that fits only an earlier version of its item.
data Turn { order: Order, file: File, corrections: (Correction, Correction), is_released: Bool }
type Turns = List<Turn> where it.size <= 5

test "the server agrees with the model while held items are reviewed, released and corrected" (
  turns: Turns,
) {
  set_time_limit(120s)
  var actions = List<Action>()
  for Turn { order, file, corrections, is_released } in turns {
    actions += [:hold(order), :review(0, file)]
    if is_released { actions.push(:release(0)) }
    actions += [:correct(file, corrections.0), :correct(file, corrections.1)]
  }

  play(:complete, actions)
}
