// A plain model of the service, written from SPEC.md and README.md. It calls none of the server's
// code, and it really destroys things, so it also shows what would be lost. agreement.tests
// compares the server with it.
import json
import ./scene { digest }

pub type Owner = bob | jane

pub table Container | owner: Str | path: Str {
  bobs_pc           | "bob"      | "pc"
  mail              | "jane"     | "mail"
  pc                | "jane"     | "pc"
  docs              | "jane"     | "pc/docs"
  old_docs          | "jane"     | "pc/docs/old"
  docs2             | "jane"     | "pc/docs2"
  empty             | "jane"     | "pc/empty"
  found             | "jane"     | "pc/docs/found"
}

// Each is first listed with one day, in June of its year.
pub table File | owner: Str | path: Str          | matter: Str | year: Int | period: Period {
  bobs         | "bob"      | "pc/brief"         | "acme"      | 2018      | :short
  brief        | "jane"     | "pc/brief"         | "acme"      | 2018      | :short
  memo         | "jane"     | "pc/docs/memo"     | "acme"      | 2020      | :long
  note         | "jane"     | "pc/docs/old/note" | "zenith"    | 2022      | :short
  photo        | "jane"     | "pc/docs2/photo"   | "zenith"    | 2020      | :short
  letter       | "jane"     | "mail/letter"      | "zenith"    | 2021      | :long
  scan         | "jane"     | "pc/docs/old/scan" | "acme"      | 2021      | :short
}

// Whether this is the container itself, or something in it.
fn Container.has(self, owner: Str, path: Str) -> Bool {
  owner == @owner and "{path}/".starts_with("{@path}/")
}

fn containers_around(owner: Str, path: Str) -> List<Container> {
  Container.all.filter(container => container.has(owner, path) and container.path != path)
}

// These are all different, though they look alike.
pub table Location | spelling: Str {
  plain            | "vault/1"
  capital          | "Vault/1"
  longer           | "vault/17"
  spaced           | "vault/1 "
  slashed          | "vault/1/"
}

pub table Period | spelling: Str {
  short          | "none"
  long           | "seven-years"
}

pub type Years = Int where 0 <= it <= 9
pub type Start = last_date | departure
pub data Term { years: Years, start: Start }

// The extra months keep a period that starts at a departure from ending around March.
pub fn Term.shown(self) -> Text { terms(@years * 12 + 3, @start) }

// What the inventory says of a file. Its days are the 15th of June in those years.
pub data Facts { matters: List<Text>, first: Int, last: Int, period: Period, sha256: Text }

pub fn File.first_facts(self) -> Facts {
  Facts { matters: [@matter], first: @year, last: @year, period: @period, sha256: digest }
}

pub type Correction =
  | add_matter(About)
  | drop_matter(About)
  | begin_in(Year)
  | end_in(Year)
  | keep_for(Period)
  | other_digest

pub fn Facts.corrected(self, correction: Correction) -> Facts {
  var facts = copy self
  match correction {
    :add_matter(about) => facts.matters.push_unique(about.name)
    :drop_matter(about) => facts.matters.retain(matter => matter != about.name)
    :begin_in(year) => facts = Facts { ..facts, first: year, last: max(@last, year) }
    :end_in(year) => facts = Facts { ..facts, first: min(@first, year), last: year }
    :keep_for(period) => facts.period = period
    :other_digest => facts.sha256 = if @sha256 == digest { "0".repeat(64) } else { digest }
  }

  facts.matters.sort()
  facts
}

pub data Filing { file: File, location: Location }

// One path of an erasure, and where the eraser believes that its copy is.
pub type Target = file(File) | container(Container)
pub type Belief = as_recorded | nowhere | at(Location)
pub data Line { target: Target, belief: Belief }

pub fn Target.owner_and_path(self) -> (Text, Text) {
  match self {
    :file(file) => (file.owner, file.path)
    :container(container) => (container.owner, container.path)
  }
}

pub type Who = anyone | by_id | former_name | undiscovered_name | colleague
pub type About = acme | zenith
pub type Year = Int where 2019 <= it <= 2021
pub data Order { who: Who, about: About?, from: Year?, through: Year? }

pub fn Order.is_valid(self) -> Bool {
  (@who is not :anyone or @about is not none) and (@from else 0) <= (@through else 9999)
}

pub data Placed { order: Order, id: Text, grant: Text }

// An erasure as the eraser sends it. Each copy is a path and a location.
pub data Request { key: Text, owner: Text, paths: List<Text>, copies: List<(Text, Text)> }

fn Request.reaches(self, file: File) -> Bool { @paths.any(path => is_at_or_in(file, @owner, path)) }

pub fn is_at_or_in(file: File, owner: Str, path: Str) -> Bool {
  file.owner == owner and "{file.path}/".starts_with("{path}/")
}

// An erasure that got 204, and the files at or in its paths that weren't yet erased.
pub data Sent { request: Request, reached: List<File> }

// Whose stories an event belongs in.
pub type Topic = owner(Text) | entry(Text, Text) | period(Period) | order(Order) | no_story

// The text is what `scene.act_of` gives.
pub data Told { topic: Topic, text: Text }

fn terms(months: Int, start: Start) -> Text {
  json.object().put("months", months).put("counted_from", start.name).finish()
}

fn Facts.shown(self) -> Text {
  json.object()
    .put("first_date", "{@first}-06-15")
    .put("last_date", "{@last}-06-15")
    .put("matters", @matters)
    .put("retention", @period.spelling)
    .put("sha256", @sha256)
    .finish()
}

pub data Model {
  history: List<Told> = [],
  terms: Map<Period, Text> = Map(),
  versions: List<(File, Facts)> = [],
  reviewed: Set<(Text, File, Int)> = Set(),  // a grant, a file and a year, which has just one day
  holds: List<Placed> = [],
  released: List<Placed> = [],
  is_name_known: Bool = false,
  year: Int = 2027,
  left_in: Map<Text, Int> = Map(),
  files: List<File> = [],
  facts: Map<File, Facts> = Map.of(File.all, file => (file, file.first_facts())),
  short: Term = Term { years: 0, start: :last_date },
  long: Term = Term { years: 7, start: :last_date },
  containers: List<Container> = [],
  complete: List<Container> = [],
  originals: List<File> = [],
  copies: List<File> = [],
  recorded: Map<File, Location> = Map(),  // This outlasts the copy of an erased file.
  standing: List<Container> = [],
  sent: List<Sent> = [],     // while their idempotency keys last
  refused: List<Sent> = [],  // The eraser was told to keep whatever of these it hadn't wiped.
}

// The firm has set its two periods, and done nothing else that leaves an event.
pub fn Model.new() -> Model {
  var model = Model {}
  model.set_terms(:short, terms(0, :last_date))
  model.set_terms(:long, terms(84, :last_date))
  model
}

pub fn Model.facts_of(self, file: File) -> Facts {
  @facts.get(file) else panic("each file has facts")
}

fn Model.tell(edit self, topic: Topic, text: Str) { @history.push(Told { topic, text }) }

fn Model.tell_at(edit self, kind: Str, owner: Str, path: Str, rest: Str = "") {
  @tell(:entry(owner, path), "{kind} person={owner} path={path}{rest}")
}

fn Model.set_terms(edit self, period: Period, after: Str) {
  before = @terms.get(period)
  if before == after { return }
  was = if before is some(shown) { " before={shown}" } else { "" }
  @tell(:period(period), "period_set period={period.spelling}{was} after={after}")
  @terms[period] = after
}

pub fn Model.is_in_story(self, file: File, topic: Topic) -> Bool {
  versions = @versions.filter(version => version.0 == file).map(version => version.1)
  match topic {
    :owner(owner) => owner == file.owner
    :entry(owner, path) => owner == file.owner and "{file.path}/".starts_with("{path}/")
    :period(period) => versions.any(facts => facts.period == period)
    :order(order) => versions.any(facts => @fits(order, file, facts))
    :no_story => false
  }
}

pub fn Model.covers(self, order: Order, file: File) -> Bool { @fits(order, file, @facts_of(file)) }

fn Model.fits(self, order: Order, file: File, facts: Facts) -> Bool {
  is_on_owner = match order.who {
    :anyone => true
    :by_id | :former_name => file.owner == "jane"
    :undiscovered_name => file.owner == "jane" and @is_name_known
    :colleague => file.owner == "bob"
  }

  is_on_owner
    and (order.about is none or order.about is some(about) and facts.matters.has(about.name))
    and any year in facts.first..=facts.last {
      (order.from else 0) <= year <= (order.through else 9999)
    }
}

pub fn Model.exists(self, file: File) -> Bool { @originals.has(file) or @copies.has(file) }

fn Model.is_held(self, file: File) -> Bool { @holds.any(placed => @covers(placed.order, file)) }

// If the eraser has wiped nothing of this erasure, that's the last of each of these files.
fn Model.answered_by(self, sent: Sent) -> List<File> {
  sent.reached.filter(file => not @exists(file))
}

// The held files that are shown as erased, but which the eraser may have kept.
fn Model.kept_and_held(self) -> List<File> {
  @refused.flat_map(sent => @answered_by(sent)).filter(file => @is_held(file))
}

// The scene's date is always around March, and every period ends later in its year than that.
pub fn Model.must_keep(self, file: File) -> Bool {
  left_in = @left_in.get(file.owner) else return true
  facts = @facts_of(file)
  term = if facts.period is :long { @long } else { @short }
  start = if term.start is :departure { left_in } else { facts.last }
  @is_held(file) or @year <= start + term.years
}

// The status of what stands at this path, if erasing it would destroy these files.
fn Model.status(self, owner: Str, path: Str, at_stake: [File]) -> Text {
  if not @left_in.has(owner) { return "in_use" }
  if not @complete.any(top => top.has(owner, path)) { return "listing_incomplete" }
  if at_stake.any(file => @is_held(file)) { return "held" }
  if at_stake.any(file => @must_keep(file)) { "retained" } else { "cleared" }
}

fn Model.file_status(self, file: File) -> Text {
  if not @files.has(file) { return "unlisted" }
  if @exists(file) { @status(file.owner, file.path, [file]) } else { "erased" }
}

fn Model.container_status(self, container: Container) -> Text {
  if not @containers.has(container) { return "unlisted" }
  if not @standing.has(container) { return "erased" }
  last_ones = @originals.filter(file => not @copies.has(file)) + @kept_and_held()
  at_stake = last_ones.filter(file => container.has(file.owner, file.path))
  @status(container.owner, container.path, at_stake)
}

fn Model.may_erase_file(self, file: File) -> Bool { @file_status(file) == "cleared" }

fn Model.may_erase_container(self, container: Container) -> Bool {
  @container_status(container) == "cleared"
}

// They come in the order of a list.
pub fn owners_and_paths(files: [File], containers: [Container] = []) -> List<(Text, Text)> {
  (
    files.map(file => (Text(file.owner), Text(file.path)))
      + containers.map(container => (Text(container.owner), Text(container.path)))
  ).sorted()
}

pub fn Model.erasure_list(self) -> List<(Text, Text)> {
  owners_and_paths(
    File.all.filter(file => @may_erase_file(file)),
    Container.all.filter(container => @may_erase_container(container)),
  )
}

pub fn Model.in_scope(self, order: Order) -> List<File> {
  @files.filter(file => @covers(order, file))
}

// The cleared files in a hold's scope, and the cleared containers around any file in its scope.
pub fn Model.erasure_list_of(self, order: Order) -> List<(Text, Text)> {
  files = @in_scope(order)
  around =
    Container.all.filter(container => files.any(file => container.has(file.owner, file.path)))
  owners_and_paths(
    files.filter(file => @may_erase_file(file)),
    around.filter(container => @may_erase_container(container)),
  )
}

// Returns the path and the status of each of this owner's entries, in order.
pub fn Model.inventory(self, owner: Str) -> List<(Text, Text)> {
  files = @files.filter(file => file.owner == owner)
  containers = @containers.filter(container => container.owner == owner)
  (
    files.map(file => (Text(file.path), @file_status(file)))
      + containers.map(container => (Text(container.path), @container_status(container)))
  ).sorted()
}

pub fn Model.may_review(self, placed: Placed, file: File) -> Bool {
  @holds.has(placed) and @exists(file) and @covers(placed.order, file)
}

pub fn Model.seqs(self, is_wanted: fn(Told) -> Bool) -> List<Int> {
  var seqs = List<Int>()
  for at, told in @history {
    if is_wanted(told) { seqs.push(at + 1) }
  }

  seqs
}

pub fn Model.reviewers_story(self, placed: Placed, file: File) -> List<Text> {
  @history
    .filter(told => @is_in_story(file, told.topic))
    .filter_map(told => for_reviewers_of(placed.id, told.text))
}

// Returns an event of an item's story as this hold's reviewers are shown it, if they are.
fn for_reviewers_of(hold: Str, event: Str) -> Text? {
  text = without_matters(event)
  words = text.words().list()
  is_shown = match words[0] {
    "listed" | "copy_confirmed" | "copy_moved" | "copy_withdrawn" | "erased" => true
    "corrected" => words[3].strip_prefix("before=") != words[4].strip_prefix("after=")
    "hold_placed" | "reviewed" => words.has("hold={hold}")
    else => false
  }

  if is_shown { text } else { none }
}

fn without_matters(event: Str) -> Text {
  (before, rest) = event.cut_text(`"matters":[`)
  after = rest?.cut_text("],").1 else return before
  before + without_matters(after)
}

// The rest says what each request does. One that can be refused returns how, and then does nothing.
pub data Refusal { code: Text, field: Text? = none }

pub fn Model.place(edit self, placed: Placed) {
  @holds.push(placed)
  @tell(:order(placed.order), "hold_placed hold={placed.id}")
  @tell(:no_story, "grant_given hold={placed.id} grant={placed.grant} reviewer=vera")
}

pub fn Model.release(edit self, placed: Placed) {
  @holds.retain(other => other != placed)
  @released.push(placed)
  @tell(:order(placed.order), "hold_released hold={placed.id}")
}

pub fn Model.discover_name(edit self) {
  if not @is_name_known {
    @tell(:owner("jane"), "name_added person=jane name=Jane Poe")
  }

  @is_name_known = true
}

pub fn Model.depart(edit self, owner: Str) {
  if @left_in.has(owner) { return }
  @left_in[owner] = @year
  @tell(:owner(owner), "departed person={owner}")
}

pub fn Model.set_period(edit self, period: Period, term: Term) {
  @set_terms(period, term.shown())
  if period is :long { @long = term } else { @short = term }
}

pub fn Model.pass_year(edit self) {
  @year += 1
  @sent.clear()
}

// Returns the code with which a new entry is refused. If there's none, its listing is reopened.
fn Model.make_room(edit self, owner: Str, path: Str) -> Text? {
  around = containers_around(owner, path)
  if not around.all(container => @containers.has(container)) { return "no_container" }
  if not around.all(container => @standing.has(container)) { return "erased" }
  @complete.retain(top => not top.has(owner, path))
  none
}

pub fn Model.list_container(edit self, container: Container) -> Refusal? {
  if @containers.has(container) { return none }
  if @make_room(container.owner, container.path) is some(code) {
    return Refusal { code, field: container.path }
  }

  @containers.push(container)
  @standing.push(container)
  none
}

// Returns the code with which a listed file's correction is refused, if it is.
fn Model.refusal_to_correct(self, file: File, now: Facts) -> Text? {
  was = @facts_of(file)
  if now == was { return none }
  if not @exists(file) { return "erased" }
  if now.sha256 != was.sha256 and @copies.has(file) { return "wrong_digest" }
  takes_away = now.sha256 != was.sha256
    or now.first > was.first
    or now.last < was.last
    or was.matters.any(matter => not now.matters.has(matter))
  if takes_away and @is_held(file) { "held" } else { none }
}

pub fn Model.list_file(edit self, file: File, facts: Facts) -> Refusal? {
  is_new = not @files.has(file)
  refused = if is_new {
    @make_room(file.owner, file.path)
  } else {
    @refusal_to_correct(file, facts)
  }

  if refused is some(code) { return Refusal { code, field: file.path } }

  (was, to) = (@facts_of(file), " after={facts.shown()}")
  @facts[file] = facts
  @versions.push((file, facts))
  if is_new {
    @tell_at("listed", file.owner, file.path, to)
    @files.push(file)
    @originals.push(file)
  } else if was != facts {
    @tell_at("corrected", file.owner, file.path, " before={was.shown()}{to}")
  }

  none
}

pub fn Model.count_inside(self, top: Container) -> Int {
  @files.count(file => top.has(file.owner, file.path))
    + @containers.count(other => other != top and top.has(other.owner, other.path))
}

pub fn Model.call_complete(edit self, top: Container) -> Refusal? {
  if not @containers.has(top) { return Refusal { code: "not_found" } }
  if top.path.has('/') { return Refusal { code: "bad_request" } }
  if not @left_in.has(top.owner) { return Refusal { code: "in_use" } }
  if not @complete.has(top) {
    @complete.push(top)
    @tell_at("completed", top.owner, top.path)
  }

  none
}

// Returns the code with which a copy is refused, if it is.
fn Model.refusal_to_copy(self, filing: Filing) -> Text? {
  if not @files.has(filing.file) {
    around = containers_around(filing.file.owner, filing.file.path)
    return if around.any(container => @container_status(container) == "erased") {
      "erased"
    } else {
      "not_found"
    }
  }

  if not @exists(filing.file) { return "erased" }
  is_taken =
    @recorded.any((other, location) => other != filing.file and location == filing.location)
  if is_taken { "location_in_use" } else { none }
}

// Confirms or moves these copies, in one batch.
pub fn Model.confirm(edit self, filings: [Filing]) -> Refusal? {
  var after = copy self
  for filing in filings {
    Filing { file, location } = filing
    if after.refusal_to_copy(filing) is some(code) { return Refusal { code, field: file.path } }
    to = " after={location.spelling}"
    match after.recorded.get(file) {
      none => after.tell_at("copy_confirmed", file.owner, file.path, to)
      some(was) => if was != location {
        after.tell_at("copy_moved", file.owner, file.path, " before={was.spelling}{to}")
      }
    }

    after.recorded[file] = location
    after.copies.push_unique(file)
  }

  self = after
  none
}

// Returns whether it's accepted.
pub fn Model.withdraw(edit self, file: File) -> Bool {
  if not @originals.has(file) { return false }
  if @recorded.get(file) is some(was) {
    @tell_at("copy_withdrawn", file.owner, file.path, " before={was.spelling}")
  }

  @copies.retain(other => other != file)
  @recorded.retain((other, _) => other != file)
  true
}

fn Model.copy_location(self, target: Target) -> Location? {
  if target is :file(file) { @recorded.get(file) } else { none }
}

pub fn Model.named_location(self, line: Line) -> Location? {
  match line.belief {
    :as_recorded => @copy_location(line.target)
    :nowhere => none
    :at(location) => location
  }
}

fn goes_with_outer(target: Target, lines: [Line]) -> Bool {
  (owner, path) = target.owner_and_path()
  target is :container(_)
    and containers_around(owner, path)
      .any(outer => lines.any(line => line.target == :container(outer)))
}

fn Model.refusal_to_erase(self, lines: [Line]) -> Refusal? {
  for Line { target, .. } in lines {
    path = target.owner_and_path().1
    status = match target {
      :file(file) => @file_status(file)
      :container(container) => @container_status(container)
    }

    if status == "unlisted" { return Refusal { code: "not_found", field: path } }
    if status != "cleared" and not goes_with_outer(target, lines) {
      return Refusal { code: "not_cleared", field: path }
    }
  }

  stale = try lines.first_where(line => @named_location(line) != @copy_location(line.target))
  Refusal { code: "other_copy", field: stale.target.owner_and_path().1 }
}

// `request` is how the eraser asked for these lines.
pub fn Model.erase(edit self, request: Request, lines: [Line]) -> Refusal? {
  if @refusal_to_erase(lines) is some(refusal) { return refusal }
  for line in lines.sorted_by(line => line.target.owner_and_path()) {
    if goes_with_outer(line.target, lines) { continue }
    rest = if @copy_location(line.target) is some(at) { " location={at.spelling}" } else { "" }
    @tell_at("erased", request.owner, line.target.owner_and_path().1, rest)
  }

  reached = File.all.filter(file => @exists(file) and request.reaches(file))
  for line in lines {
    match line.target {
      :file(file) => @originals.retain(other => other != file)
      :container(container) => {
        @originals.retain(file => not container.has(file.owner, file.path))
        @standing.retain(other => not container.has(other.owner, other.path))
      }
    }

    // The eraser destroys whatever is at the location that it named.
    if @named_location(line) is some(location) {
      @copies = @copies.filter(other => @recorded.get(other) != location)
    }
  }

  @sent.push(Sent { request, reached })
  none
}

// Returns the held files for which a retry is refused. The eraser may have lost the first reply and
// wiped nothing, so a 204 would destroy all that it answers for, and whatever is kept inside it.
pub fn Model.stopping_retry(self, sent: Sent) -> List<File> {
  @answered_by(sent).filter(file => @is_held(file))
    + @kept_and_held().filter(file => sent.request.reaches(file))
}

pub fn Model.refuse_retry(edit self, sent: Sent, field: Str) {
  @tell_at("retry_refused", sent.request.owner, field)
  @refused.push_unique(sent)
}

// Returns whether she's given the file.
pub fn Model.review(edit self, placed: Placed, file: File) -> Bool {
  if not @may_review(placed, file) { return false }
  if @reviewed.add((placed.grant, file, @year)) {
    @tell_at("reviewed", file.owner, file.path, " hold={placed.id} grant={placed.grant}")
  }

  true
}
