// Compares the server with a plain model, which is written from SPEC.md and README.md and calls
// none of the server's code. The model really destroys things, so it also shows what would be lost.
import json
import server/scenarios { Reply, TestClient, kill, move_clock, start, day }
import ./scene {
  CopyBody, Firm, ItemBody, act_of, add_person, copy_at, digest, hire, item, leave,
  owners_and_paths_in, seqs_of, story_for, with_server,
}

with scenarios

type Owner = bob | jane

table Container | owner: Str | path: Str {
  bobs_pc       | "bob"      | "pc"
  mail          | "jane"     | "mail"
  pc            | "jane"     | "pc"
  docs          | "jane"     | "pc/docs"
  old_docs      | "jane"     | "pc/docs/old"
  docs2         | "jane"     | "pc/docs2"
  empty         | "jane"     | "pc/empty"
  found         | "jane"     | "pc/docs/found"
}

// Each is first listed with one day, in June of its year. A kept one has the period "seven-years".
table File | owner: Str | path: Str          | matter: Str | year: Int | is_kept: Bool {
  bobs     | "bob"      | "pc/brief"         | "acme"      | 2018      | false
  brief    | "jane"     | "pc/brief"         | "acme"      | 2018      | false
  memo     | "jane"     | "pc/docs/memo"     | "acme"      | 2020      | true
  note     | "jane"     | "pc/docs/old/note" | "zenith"    | 2022      | false
  photo    | "jane"     | "pc/docs2/photo"   | "zenith"    | 2020      | false
  letter   | "jane"     | "mail/letter"      | "zenith"    | 2021      | true
  scan     | "jane"     | "pc/docs/old/scan" | "acme"      | 2021      | false
}

// Whether this is the container itself, or something in it.
fn Container.has(self, owner: Str, path: Str) -> Bool {
  owner == @owner and "{path}/".starts_with("{@path}/")
}

fn containers_around(owner: Str, path: Str) -> List<Container> {
  Container.all.filter(container => container.has(owner, path) and container.path != path)
}

// How far the firm has come when the drawn actions begin. Only they list `found` and `scan`.
type Beginning = complete | left | listed | nothing_listed

// These are all different, though they look alike.
table Location | spelling: Str {
  plain        | "vault/1"
  capital      | "Vault/1"
  longer       | "vault/17"
  spaced       | "vault/1 "
  slashed      | "vault/1/"
}

table Period | spelling: Str {
  short      | "none"
  long       | "seven-years"
}

type Years = Int where 0 <= it <= 9
type Start = last_date | departure
data Term { years: Years, start: Start }

// What the inventory says of a file. Its days are the 15th of June in those years.
data Facts { matters: List<Text>, first: Int, last: Int, period: Period, sha256: Text }

fn File.first_facts(self) -> Facts {
  period: Period = if @is_kept { :long } else { :short }
  Facts { matters: [@matter], first: @year, last: @year, period, sha256: digest }
}

type Correction =
  | add_matter(About)
  | drop_matter(About)
  | begin_in(Year)
  | end_in(Year)
  | keep_for(Period)
  | other_digest

fn Facts.corrected(self, correction: Correction) -> Facts {
  var facts = copy self
  match correction {
    :add_matter(about) => facts.matters.push_unique(about.name)
    :drop_matter(about) => facts.matters.retain(matter => matter != about.name)
    :begin_in(year) => facts = Facts { ..facts, first: year, last: max(@last, year) }
    :end_in(year) => facts = Facts { ..facts, first: min(@first, year), last: year }
    :keep_for(period) => facts.period = period
    :other_digest => facts.sha256 = if @sha256 == digest { "0".repeat(64) } else { digest }
  }

  facts.matters.sort()
  facts
}

data Filing { file: File, location: Location }
type Filings = List<Filing> where it.size <= 4

// One path of an erasure, and where the eraser believes that its copy is.
type Target = file(File) | container(Container)
type Belief = as_recorded | nowhere | at(Location)
data Line { target: Target, belief: Belief }
type Lines = List<Line> where it.size <= 4

fn Target.name(self) -> (Text, Text) {
  match self {
    :file(file) => (file.owner, file.path)
    :container(container) => (container.owner, container.path)
  }
}

type Who = anyone | by_id | former_name | undiscovered_name | colleague
type About = acme | zenith
type Year = Int where 2019 <= it <= 2021
data Order { who: Who, about: About?, from: Year?, through: Year? }
type Pick = Int where 0 <= it <= 3

type Action =
  | hold(Order)
  | release(Pick)
  | discover_name
  | depart(Owner)
  | list_container(Container)
  | list_file(File)
  | correct(File, Correction)
  | set_period(Period, Term)
  | complete(Container)
  | complete_all
  | copy_file(Filing)
  | copy_batch(Filings)
  | lose_copy(File)
  | erase_file(File)
  | erase_container(Container)
  | erase_batch(Lines)
  | retry(Pick)
  | review(Pick, File)
  | year_passes
  | crash

type Actions = List<Action> where it.size <= 40

data Placed { order: Order, id: Text, grant: Text }

// An erasure that got 204, and the files at or in its paths that weren't yet erased.
data Sent {
  key: Text,
  owner: Text,
  paths: List<Text>,
  copies: List<(Text, Text)>,
  reached: List<File>,
}

// Whose stories an event belongs in.
type Topic = owner(Text) | entry(Text, Text) | period(Period) | order(Order) | no_story

// The text is what `scene.act_of` gives.
data Told { topic: Topic, text: Text }

fn terms(months: Int, start: Start) -> Text {
  json.object().put("months", months).put("counted_from", start.name).finish()
}

fn Facts.shown(self) -> Text {
  json.object()
    .put("first_date", "{@first}-06-15")
    .put("last_date", "{@last}-06-15")
    .put("matters", @matters)
    .put("retention", @period.spelling)
    .put("sha256", @sha256)
    .finish()
}

type Model {
  history: List<Told> = [],
  terms: Map<Period, Text> = Map(),
  versions: List<(File, Facts)> = [],
  reviewed: Set<(Text, File, Int)> = Set(),  // a grant, a file and a year, which has just one day
  holds: List<Placed> = [],
  released: List<Placed> = [],
  is_name_known: Bool = false,
  year: Int = 2027,
  left_in: Map<Text, Int> = Map(),
  files: List<File> = [],
  facts: Map<File, Facts> = Map.of(File.all, file => (file, file.first_facts())),
  short: Term = Term { years: 0, start: :last_date },
  long: Term = Term { years: 7, start: :last_date },
  containers: List<Container> = [],
  complete: List<Container> = [],
  originals: List<File> = [],
  copies: List<File> = [],
  recorded: Map<File, Location> = Map(),  // This outlasts the copy of an erased file.
  standing: List<Container> = [],
  sent: List<Sent> = [],     // while their idempotency keys last
  refused: List<Sent> = [],  // The eraser was told to keep whatever of these it hadn't wiped.
}

fn Model.facts_of(self, file: File) -> Facts { @facts.get(file) else panic("each file has facts") }

fn Model.tell(edit self, topic: Topic, text: Str) { @history.push(Told { topic, text }) }

fn Model.tell_at(edit self, kind: Str, owner: Str, path: Str, rest: Str = "") {
  @tell(:entry(owner, path), "{kind} person={owner} path={path}{rest}")
}

fn Model.set_terms(edit self, period: Period, after: Str) {
  before = @terms.get(period)
  if before == after { return }
  was = if before is some(shown) { " before={shown}" } else { "" }
  @tell(:period(period), "period_set period={period.spelling}{was} after={after}")
  @terms[period] = after
}

fn Model.is_in_story(self, file: File, topic: Topic) -> Bool {
  versions = @versions.filter(version => version.0 == file).map(version => version.1)
  match topic {
    :owner(owner) => owner == file.owner
    :entry(owner, path) => owner == file.owner and "{file.path}/".starts_with("{path}/")
    :period(period) => versions.any(facts => facts.period == period)
    :order(order) => versions.any(facts => @fits(order, file, facts))
    :no_story => false
  }
}

fn Model.covers(self, order: Order, file: File) -> Bool { @fits(order, file, @facts_of(file)) }

fn Model.fits(self, order: Order, file: File, facts: Facts) -> Bool {
  is_on_owner = match order.who {
    :anyone => true
    :by_id | :former_name => file.owner == "jane"
    :undiscovered_name => file.owner == "jane" and @is_name_known
    :colleague => file.owner == "bob"
  }

  is_on_owner
    and (order.about is none or order.about is some(about) and facts.matters.has(about.name))
    and any year in facts.first..=facts.last {
      (order.from else 0) <= year <= (order.through else 9999)
    }
}

fn Model.exists(self, file: File) -> Bool { @originals.has(file) or @copies.has(file) }

fn Model.is_held(self, file: File) -> Bool { @holds.any(placed => @covers(placed.order, file)) }

// If the eraser has wiped nothing of this erasure, that's the last of each of these files.
fn Model.answered_by(self, sent: Sent) -> List<File> {
  sent.reached.filter(file => not @exists(file))
}

// The held files that are shown as erased, but which the eraser may have kept.
fn Model.kept_and_held(self) -> List<File> {
  @refused.flat_map(sent => @answered_by(sent)).filter(file => @is_held(file))
}

// The scene's date is always around March, and every period ends later in its year than that.
fn Model.must_keep(self, file: File) -> Bool {
  left_in = @left_in.get(file.owner) else return true
  facts = @facts_of(file)
  term = if facts.period is :long { @long } else { @short }
  start = if term.start is :departure { left_in } else { facts.last }
  @is_held(file) or @year <= start + term.years
}

// The status of what stands at this path, if erasing it would destroy these files.
fn Model.status(self, owner: Str, path: Str, at_stake: [File]) -> Text {
  if not @left_in.has(owner) { return "in_use" }
  if not @complete.any(top => top.has(owner, path)) { return "listing_incomplete" }
  if at_stake.any(file => @is_held(file)) { return "held" }
  if at_stake.any(file => @must_keep(file)) { "retained" } else { "cleared" }
}

fn Model.file_status(self, file: File) -> Text {
  if not @files.has(file) { return "unlisted" }
  if @exists(file) { @status(file.owner, file.path, [file]) } else { "erased" }
}

fn Model.container_status(self, container: Container) -> Text {
  if not @containers.has(container) { return "unlisted" }
  if not @standing.has(container) { return "erased" }
  last_ones = @originals.filter(file => not @copies.has(file)) + @kept_and_held()
  at_stake = last_ones.filter(file => container.has(file.owner, file.path))
  @status(container.owner, container.path, at_stake)
}

fn Model.may_erase_file(self, file: File) -> Bool { @file_status(file) == "cleared" }

fn Model.may_erase_container(self, container: Container) -> Bool {
  @container_status(container) == "cleared"
}

// Returns the owner and the path of each of these, in the order of a list.
fn names(files: [File], containers: [Container] = []) -> List<(Text, Text)> {
  (
    files.map(file => (Text(file.owner), Text(file.path)))
      + containers.map(container => (Text(container.owner), Text(container.path)))
  ).sorted()
}

fn Model.erasure_list(self) -> List<(Text, Text)> {
  names(
    File.all.filter(file => @may_erase_file(file)),
    Container.all.filter(container => @may_erase_container(container)),
  )
}

fn Model.in_scope(self, order: Order) -> List<File> { @files.filter(file => @covers(order, file)) }

// The cleared files in a hold's scope, and the cleared containers around any file in its scope.
fn Model.erasure_list_of(self, order: Order) -> List<(Text, Text)> {
  files = @in_scope(order)
  around =
    Container.all.filter(container => files.any(file => container.has(file.owner, file.path)))
  names(
    files.filter(file => @may_erase_file(file)),
    around.filter(container => @may_erase_container(container)),
  )
}

fn place(edit model: Model, firm: Firm, order: Order) {
  var body = json.object().put("reason", "r")
  match order.who {
    :anyone => {}
    :by_id => body = body.put("person", "jane")
    :former_name => body = body.put("name", "Jane Roe")
    :undiscovered_name => body = body.put("name", "Jane Poe")
    :colleague => body = body.put("person", "bob")
  }

  if order.about is some(about) { body = body.put("matter", about.name) }
  if order.from is some(year) { body = body.put("from", "{year}-06-15") }
  if order.through is some(year) { body = body.put("through", "{year}-06-15") }
  reply = firm.counsel.post("/holds", body.finish())
  is_valid = (order.who is not :anyone or order.about is not none)
    and (order.from else 0) <= (order.through else 9999)
  expect reply.status() == if is_valid { 201 } else { 400 }
  if not is_valid { return }
  id = reply.text_at("id")
  grant = firm.grant(id, "vera", "2999-01-01T00:00:00Z").text_at("id")
  model.holds.push(Placed { order, id, grant })
  model.tell(:order(order), "hold_placed hold={id}")
  model.tell(:no_story, "grant_given hold={id} grant={grant} reviewer=vera")
}

// Returns the code with which a copy is refused, if it is.
fn Model.refusal(self, filing: Filing) -> Text? {
  if not @files.has(filing.file) {
    around = containers_around(filing.file.owner, filing.file.path)
    return if around.any(container => @container_status(container) == "erased") {
      "erased"
    } else {
      "not_found"
    }
  }

  if not @exists(filing.file) { return "erased" }
  is_taken =
    @recorded.any((other, location) => other != filing.file and location == filing.location)
  if is_taken { "location_in_use" } else { none }
}

// Confirms or moves those of the copies that are this owner's, in one batch.
fn confirm(edit model: Model, firm: Firm, owner: Str, filings: [Filing]) {
  var after = copy model, batch = List<CopyBody>(), first_refusal: (Text, Text)? = none
  for filing in filings.filter(filing => filing.file.owner == owner) {
    Filing { file, location } = filing
    batch.push(
      copy_at(
        file.path,
        location.spelling,
        after.recorded.get(file).map(was => Text(was.spelling)),
        model.facts_of(file).sha256,
      )
    )
    if first_refusal is none and after.refusal(filing) is some(code) {
      first_refusal = (code, file.path)
    }

    to = " after={location.spelling}"
    match after.recorded.get(file) {
      none => after.tell_at("copy_confirmed", owner, file.path, to)
      some(was) => if was != location {
        after.tell_at("copy_moved", owner, file.path, " before={was.spelling}{to}")
      }
    }

    after.recorded[file] = location
    after.copies.push_unique(file)
  }

  reply = firm.confirm(owner, batch)
  if first_refusal is some(refusal) {
    expect reply.status() == if refusal.0 == "not_found" { 404 } else { 409 }
    expect (reply.text_at("error"), reply.text_at("field")) == refusal
  } else {
    expect reply.status() == 204
    model = after
  }
}

// Returns a write's error code, or "" if it was accepted.
fn code_of(reply: Reply) -> Text {
  if reply.status() == 204 { "" } else { reply.text_at("error") }
}

// Returns the code with which a new entry is refused. If there's none, its listing is reopened.
fn Model.make_room(edit self, owner: Str, path: Str) -> Text {
  around = containers_around(owner, path)
  if not around.all(container => @containers.has(container)) { return "no_container" }
  if not around.all(container => @standing.has(container)) { return "erased" }
  @complete.retain(top => not top.has(owner, path))
  ""
}

fn list_container(edit model: Model, firm: Firm, container: Container) {
  code = code_of(firm.list([(container.path, "folder")], [], container.owner))
  is_new = not model.containers.has(container)
  expect code == if is_new { model.make_room(container.owner, container.path) } else { "" }
  if is_new and code == "" {
    model.containers.push(container)
    model.standing.push(container)
  }
}

// Returns the code with which a listed file's correction is refused, or "".
fn Model.refusal_to_correct(self, file: File, now: Facts) -> Text {
  was = @facts_of(file)
  if now == was { return "" }
  if not @exists(file) { return "erased" }
  if now.sha256 != was.sha256 and @copies.has(file) { return "wrong_digest" }
  takes_away = now.sha256 != was.sha256
    or now.first > was.first
    or now.last < was.last
    or was.matters.any(matter => not now.matters.has(matter))
  if takes_away and @is_held(file) { "held" } else { "" }
}

fn list_file(edit model: Model, firm: Firm, file: File, facts: Facts) {
  body = item(
    file.path,
    facts.matters,
    facts.period.spelling,
    "{facts.first}-06-15",
    "{facts.last}-06-15",
  )
  code = code_of(firm.list([], [ItemBody { ..body, sha256: facts.sha256 }], file.owner))
  is_new = not model.files.has(file)
  expect code
    == if is_new {
      model.make_room(file.owner, file.path)
    } else {
      model.refusal_to_correct(file, facts)
    }

  if code != "" { return }
  (was, to) = (model.facts_of(file), " after={facts.shown()}")
  model.facts[file] = facts
  model.versions.push((file, facts))
  if not is_new and was != facts {
    model.tell_at("corrected", file.owner, file.path, " before={was.shown()}{to}")
  }

  if is_new {
    model.tell_at("listed", file.owner, file.path, to)
    model.files.push(file)
    model.originals.push(file)
  }
}

fn complete(edit model: Model, firm: Firm, top: Container) {
  inside = model.files.count(file => top.has(file.owner, file.path))
    + model.containers.count(other => other != top and top.has(other.owner, other.path))
  reply = firm.complete(top.path, inside, top.owner)
  if not model.containers.has(top) {
    expect reply.status() == 404
  } else if top.path.has('/') {
    expect reply.status() == 400
  } else {
    expect code_of(reply) == if model.left_in.has(top.owner) { "" } else { "in_use" }
    if reply.status() == 204 and not model.complete.has(top) {
      model.complete.push(top)
      model.tell_at("completed", top.owner, top.path)
    }
  }
}

fn Model.copy_location(self, target: Target) -> Location? {
  if target is :file(file) { @recorded.get(file) } else { none }
}

fn Model.named_location(self, line: Line) -> Location? {
  match line.belief {
    :as_recorded => @copy_location(line.target)
    :nowhere => none
    :at(location) => location
  }
}

fn goes_with_outer(target: Target, lines: [Line]) -> Bool {
  (owner, path) = target.name()
  target is :container(_)
    and containers_around(owner, path)
      .any(outer => lines.any(line => line.target == :container(outer)))
}

// Returns the code and the path with which an erasure is refused, if it is.
fn Model.refusal_to_erase(self, lines: [Line]) -> (Text, Text)? {
  for Line { target, .. } in lines {
    path = target.name().1
    status = match target {
      :file(file) => @file_status(file)
      :container(container) => @container_status(container)
    }

    if status == "unlisted" { return ("not_found", path) }
    if status != "cleared" and not goes_with_outer(target, lines) { return ("not_cleared", path) }
  }

  stale = try lines.first_where(line => @named_location(line) != @copy_location(line.target))
  ("other_copy", stale.target.name().1)
}

// Asks to erase those of the paths that are this owner's, in one batch.
fn erase(edit model: Model, firm: Firm, owner: Str, drawn: [Line]) {
  var lines = List<Line>(), copies = List<(Text, Text)>()
  for line in drawn {
    if line.target.name().0 != owner or lines.any(it => it.target == line.target) { continue }
    lines.push(line)
    if model.named_location(line) is some(location) {
      copies.push((line.target.name().1, location.spelling))
    }
  }

  (key, paths) = ("{model.year}-{model.sent.size}", lines.map(line => line.target.name().1))
  reply = firm.with_key(key).erase(paths, owner, copies)
  if model.refusal_to_erase(lines) is some(refusal) {
    expect reply.status() == if refusal.0 == "not_found" { 404 } else { 409 }
    expect (reply.text_at("error"), reply.text_at("field")) == refusal
    return
  }

  expect reply.status() == 204
  for line in lines.sorted_by(line => line.target.name()) {
    if goes_with_outer(line.target, lines) { continue }
    rest = if model.copy_location(line.target) is some(at) { " location={at.spelling}" } else { "" }
    model.tell_at("erased", owner, line.target.name().1, rest)
  }

  existed = File.all.filter(file => model.exists(file))
  for line in lines {
    match line.target {
      :file(file) => model.originals.retain(other => other != file)
      :container(container) => {
        model.originals.retain(file => not container.has(file.owner, file.path))
        model.standing.retain(other => not container.has(other.owner, other.path))
      }
    }

    // The eraser destroys whatever is at the location that it named.
    if model.named_location(line) is some(location) {
      model.copies = model.copies.filter(other => model.recorded.get(other) != location)
    }
  }

  reached = existed.filter(file => paths.any(path => is_at_or_in(file, owner, path)))
  model.sent.push(Sent { key, owner, paths, copies, reached })
}

fn is_at_or_in(file: File, owner: Str, path: Str) -> Bool {
  file.owner == owner and "{file.path}/".starts_with("{path}/")
}

// The eraser may have lost the first reply and wiped nothing, so a 204 would destroy all that the
// retry answers for, and whatever has been kept in its containers.
fn retry(edit model: Model, firm: Firm, sent: Sent) {
  reply = firm.with_key(sent.key).erase(sent.paths, sent.owner, sent.copies)
  held = model.answered_by(sent).filter(file => model.is_held(file)) + model.kept_and_held()
    .filter(file => sent.paths.any(path => is_at_or_in(file, sent.owner, path)))
  expect reply.status() == if held.is_empty() { 204 } else { 409 }
  if held.is_empty() { return }
  field = reply.text_at("field")
  expect reply.text_at("error") == "held" and sent.paths.has(field)
  expect held.any(file => is_at_or_in(file, sent.owner, field))
  model.tell_at("retry_refused", sent.owner, field)
  model.refused.push_unique(sent)
}

fn review(edit model: Model, vera: TestClient, placed: Placed, file: File) {
  reply = vera.get("/reviews/{placed.grant}/item?person={file.owner}&path={file.path}")
  may_see = model.exists(file) and model.covers(placed.order, file)
  expect reply.status() == if may_see { 200 } else { 404 }
  if may_see and model.reviewed.add((placed.grant, file, model.year)) {
    model.tell_at("reviewed", file.owner, file.path, " hold={placed.id} grant={placed.grant}")
  }
}

fn act(edit model: Model, firm: Firm, vera: TestClient, action: Action) {
  match action {
    :hold(order) => place(edit model, firm, order)
    :release(at) => if at < model.holds.size {
      placed = model.holds.remove(at)
      model.released.push(placed)
      model.tell(:order(placed.order), "hold_released hold={placed.id}")
      reply = firm.release(placed.id)
      expect reply.status() == 200
      expect owners_and_paths_in(reply, "erasure_list.results")
        == model.erasure_list_of(placed.order)
    }
    :discover_name => {
      _ = firm.records.post("/people/jane/names", `{"name":"Jane Poe"}`)
      if not model.is_name_known {
        model.tell(:owner("jane"), "name_added person=jane name=Jane Poe")
      }

      model.is_name_known = true
    }
    :depart(owner) => {
      leave(owner.name)
      if not model.left_in.has(owner.name) {
        model.left_in[owner.name] = model.year
        model.tell(:owner(owner.name), "departed person={owner.name}")
      }
    }
    :list_container(container) => list_container(edit model, firm, container)
    :list_file(file) => list_file(edit model, firm, file, file.first_facts())
    :correct(file, correction) =>
      list_file(edit model, firm, file, model.facts_of(file).corrected(correction))
    :set_period(period, term) => {
      // The extra months keep a period that starts at a departure from ending around March.
      body = terms(term.years * 12 + 3, term.start)
      expect firm.counsel.put("/retention-periods/{period.spelling}", body).status() == 200
      model.set_terms(period, body)
      if period is :long { model.long = term } else { model.short = term }
    }
    :complete(container) => complete(edit model, firm, container)
    :complete_all => for top in [Container.bobs_pc, :mail, :pc] { complete(edit model, firm, top) }
    :copy_file(filing) => confirm(edit model, firm, filing.file.owner, [filing])
    :copy_batch(filings) => confirm(edit model, firm, "jane", filings)
    :lose_copy(file) => {
      is_withdrawn = firm.withdraw(file.owner, file.path).status() == 204
      expect is_withdrawn == model.originals.has(file)
      if is_withdrawn and model.recorded.get(file) is some(was) {
        model.tell_at("copy_withdrawn", file.owner, file.path, " before={was.spelling}")
      }

      model.copies.retain(other => not is_withdrawn or other != file)
      model.recorded.retain((other, _) => not is_withdrawn or other != file)
    }
    :erase_file(file) =>
      erase(edit model, firm, file.owner, [Line { target: :file(file), belief: :as_recorded }])
    :erase_container(container) => {
      line = Line { target: :container(container), belief: :nowhere }
      erase(edit model, firm, container.owner, [line])
    }
    :erase_batch(lines) => erase(edit model, firm, "jane", lines)
    :retry(at) => if model.sent.get(at) is some(sent) { retry(edit model, firm, copy sent) }
    :review(at, file) => if at < model.holds.size {
      review(edit model, vera, model.holds[at], file)
    }
    :year_passes => {
      move_clock(day * 365)
      model.year += 1
      model.sent.clear()
    }
    :crash => {
      kill()
      start([])
    }
  }
}

fn Beginning.actions(self) -> List<Action> {
  var actions = List<Action>()
  if self is :nothing_listed { return actions }
  for container in Container.all {
    if container is not :found { actions.push(:list_container(container)) }
  }

  for file in File.all {
    if file is not :scan { actions.push(:list_file(file)) }
  }

  if self is :left | :complete { actions += [:depart(:bob), :depart(:jane)] }
  if self is :complete { actions.push(:complete_all) }
  actions
}

fn statuses_in(reply: Reply) -> List<(Text, Text)> {
  List.filled_by(
    reply.int_at("results.size"),
    i => (reply.text_at("results.{i}.path"), reply.text_at("results.{i}.status")),
  )
}

fn compare(model: Model, firm: Firm, vera: TestClient) {
  cleared = model.erasure_list()
  expect owners_and_paths_in(firm.records.get("/erasure-list")) == cleared
  for owner in ["bob", "jane"] {
    part = cleared.filter(name => name.0 == owner)
    expect owners_and_paths_in(firm.records.get("/erasure-list?person={owner}")) == part
  }

  for owner in Owner.all {
    expected = model.files
        .filter(file => file.owner == owner.name)
        .map(file => (Text(file.path), model.file_status(file)))
      + model.containers
        .filter(container => container.owner == owner.name)
        .map(container => (Text(container.path), model.container_status(container)))
    expect statuses_in(firm.records.get("/people/{owner.name}/inventory")) == expected.sorted()
  }

  for Placed { order, id, .. } in model.holds + model.released {
    expect owners_and_paths_in(firm.records.get("/erasure-list?hold={id}"))
      == model.erasure_list_of(order)
    expect owners_and_paths_in(firm.records.get("/holds/{id}/items"))
      == names(model.in_scope(order))
  }

  for placed in model.holds {
    visible = model.in_scope(placed.order).filter(file => model.exists(file))
    expect owners_and_paths_in(vera.get("/reviews/{placed.grant}/items")) == names(visible)
  }

  for placed in model.released {
    expect vera.get("/reviews/{placed.grant}/items").status() == 404
  }
}

fn Model.seqs(self, is_wanted: fn(Told) -> Bool) -> List<Int> {
  var seqs = List<Int>()
  for at, told in @history {
    if is_wanted(told) { seqs.push(at + 1) }
  }

  seqs
}

// No event ever changes, so it's enough to compare them after the last action.
fn compare_history(model: Model, firm: Firm) {
  expect firm.history().map(act_of) == model.history.map(told => told.text)
  fields = Owner.all.map(owner => "person={owner.name}")
    + (model.holds + model.released).map(placed => "hold={placed.id}")
  for field in fields {
    expect seqs_of(firm.history(field)) == model.seqs(told => told.text.words().has(field))
  }

  for file in model.files {
    story = firm.history("person={file.owner}&path={file.path}", limit: 10)
    expect seqs_of(story) == model.seqs(told => model.is_in_story(file, told.topic))
  }
}

// Returns an event of an item's story as this hold's reviewers are shown it, if they are.
fn for_reviewers_of(hold: Str, event: Str) -> Text? {
  text = without_matters(event)
  words = text.words().list()
  is_shown = match words[0] {
    "listed" | "copy_confirmed" | "copy_moved" | "copy_withdrawn" | "erased" => true
    "corrected" => words[3].strip_prefix("before=") != words[4].strip_prefix("after=")
    "hold_placed" | "reviewed" => words.has("hold={hold}")
    else => false
  }

  if is_shown { text } else { none }
}

fn without_matters(event: Str) -> Text {
  (before, rest) = event.cut_text(`"matters":[`)
  after = rest?.cut_text("],").1 else return before
  before + without_matters(after)
}

fn compare_reviewers_stories(model: Model, vera: TestClient) {
  for placed in model.holds + model.released {
    for file in File.all {
      is_in_force = model.holds.has(placed)
      if not (is_in_force and model.exists(file) and model.covers(placed.order, file)) {
        url = "/reviews/{placed.grant}/story?person={file.owner}&path={file.path}"
        expect vera.get(url).status() == 404
        continue
      }

      expected = model.history
        .filter(told => model.is_in_story(file, told.topic))
        .filter_map(told => for_reviewers_of(placed.id, told.text))
      expect story_for(vera, placed.grant, file.path, file.owner, limit: 3).map(act_of) == expected
    }
  }
}

fn play(beginning: Beginning, actions: [Action], retries_all: Bool = true) {
  with_server(() => {
    (firm, vera) = (Firm(), hire("vera", "reviewer"))
    add_person("bob", "Bob Low")
    var model = Model {}
    model.set_terms(:short, terms(0, :last_date))
    model.set_terms(:long, terms(84, :last_date))
    for action in beginning.actions() { act(edit model, firm, vera, action) }
    for action in actions {
      precious = File.all.filter(file => model.exists(file) and model.must_keep(file))
      held = model.holds.map(placed => (placed.order, model.in_scope(placed.order)))
      act(edit model, firm, vera, action)
      expect held.all(((order, files)) => files.all(file => model.covers(order, file)))
      expect precious.all(file => model.exists(file))
      if retries_all {
        for sent in copy model.sent { retry(edit model, firm, sent) }
      }

      compare(model, firm, vera)
    }

    compare_reviewers_stories(model, vera)
    compare_history(model, firm)
  })
}

test "the server agrees with a plain model, and nothing that must be kept is lost" (
  actions: Actions,
) {
  set_time_limit(120s)
  play(:complete, actions)
}

test "the server agrees with the model while the inventory is being taken" (
  beginning: Beginning,
  actions: Actions,
) {
  set_time_limit(120s)
  play(beginning, actions)
}

// Among all the other actions, an erasure seldom meets a copy or comes before a hold.
data Round { moved: Filing?, lines: Lines, order: Order?, released: Pick? }
type Rounds = List<Round> where it.size <= 8

test "the server agrees with the model while copies move and holds come under the eraser" (
  filings: Filings,
  rounds: Rounds,
) {
  set_time_limit(120s)
  var actions: List<Action> = [:year_passes, :year_passes]  // Every period is then over.
  for filing in filings { actions.push(:copy_file(filing)) }
  for round in rounds {
    if round.moved is some(filing) { actions.push(:copy_file(filing)) }
    actions.push(:erase_batch(round.lines))
    if round.order is some(order) { actions.push(:hold(order)) }
    if round.released is some(pick) { actions.push(:release(pick)) }
  }

  play(:complete, actions)
}

// An eraser that retried everything at once would keep all that's held. This one retries only some
// erasures, of things that lie inside one another, while holds come and go.
table Nested | target: Target {
  note       | :file(:note)
  memo       | :file(:memo)
  old_docs   | :container(:old_docs)
  docs       | :container(:docs)
  pc         | :container(:pc)
}

data Attempt { first: Nested, second: Nested?, about: About, retried: (Pick, Pick?) }
type Attempts = List<Attempt> where it.size <= 5

test "the server agrees with the model while the eraser keeps things inside one another" (
  is_note_copied: Bool,
  is_memo_copied: Bool,
  attempts: Attempts,
) {
  set_time_limit(120s)
  var actions: List<Action> = [:year_passes]  // Every period is then over.
  if is_note_copied {
    actions.push(:copy_file(Filing { file: :note, location: :plain }))
  }

  if is_memo_copied {
    actions.push(:copy_file(Filing { file: :memo, location: :longer }))
  }

  for Attempt { first, second, about, retried } in attempts {
    var lines: Lines = [Line { target: first.target, belief: :as_recorded }]
    if second is some(other) {
      lines.push(Line { target: other.target, belief: :as_recorded })
    }

    order = Order { who: :anyone, about, from: none, through: none }
    actions += [:erase_batch(lines), :hold(order), :retry(retried.0)]
    if retried.1 is some(pick) { actions.push(:retry(pick)) }
    actions.push(:release(0))
  }

  play(:complete, actions, retries_all: false)
}

// Nor does a story often have a hold that fits only an earlier version of its item.
data Turn { order: Order, file: File, corrections: (Correction, Correction), is_released: Bool }
type Turns = List<Turn> where it.size <= 5

test "the server agrees with the model while held items are reviewed, released and corrected" (
  turns: Turns,
) {
  set_time_limit(120s)
  var actions = List<Action>()
  for Turn { order, file, corrections, is_released } in turns {
    actions += [:hold(order), :review(0, file)]
    if is_released { actions.push(:release(0)) }
    actions += [:correct(file, corrections.0), :correct(file, corrections.1)]
  }

  play(:complete, actions)
}
