// Helpers for the tests that run the real server on a simulated network, disk and clock.
import json { Json }
import server/scenarios { BodyType, Reply, TestClient, as_user }
import ./main

const admin_token = "an-admin-token-for-the-tests"

// A scene begins on 2027-03-01, just after 09:00 UTC.
pub fn with_server(scene: fn()) {
  scenarios.run(main.main, settings: ["ADMIN_TOKENS=root:{admin_token}"], scene)
}

pub fn admin() -> TestClient {
  as_user("root").with_header("authorization", "Bearer {admin_token}")
}

pub fn add_person(id: Str, name: Str) {
  person = json.object().put("id", id).put("name", name).finish()
  expect admin().post("/people", person).status() == 201
}

pub fn issue_key(person: Str, role: Str) -> Reply {
  admin().post("/keys", json.object().put("person", person).put("role", role).finish())
}

pub fn holder_of(key: Reply) -> TestClient {
  as_user(key.text_at("person")).with_header("authorization", "Bearer {key.text_at("token")}")
}

// Registers someone, and returns them signed in with this role.
pub fn hire(id: Str, role: Str) -> TestClient {
  add_person(id, id)
  holder_of(issue_key(id, role))
}

pub fn leave(id: Str) {
  expect admin().post("/people/{id}/departure", "").status() == 200
}

// The staff of a firm whose lawyer Jane Doe, formerly Jane Roe, has the id "jane". Its retention
// periods are "none" and "seven-years".
pub data Firm { counsel: TestClient, records: TestClient }

pub fn Firm.new() -> Firm {
  (counsel, records) = (hire("cora", "counsel"), hire("rita", "records"))
  _ = records.post("/people", `{"id":"jane","name":"Jane Doe","former_names":["Jane Roe"]}`)
  _ = counsel.put("/retention-periods/none", `{"months":0,"counted_from":"last_date"}`)
  _ = counsel.put("/retention-periods/seven-years", `{"months":84,"counted_from":"last_date"}`)
  Firm { counsel, records }
}

pub const digest = "9f86d081884c7d659a2feaa0c55ad015a3bf4f1b2b0b822cd15d6c15b0f00a08"

pub data ItemBody is Json {
  path: Text,
  first_date: Text,
  last_date: Text,
  matters: List<Text>,
  retention: Text,
  sha256: Text,
}

pub fn item(
  path: Str,
  matters: [Text] = [],
  retention: Str = "none",
  first: Str = "2020-06-01",
  last: Str = "2020-06-30",
) -> ItemBody {
  ItemBody { path, first_date: first, last_date: last, matters, retention, sha256: digest }
}

// An item that begins on 2015-01-01.
pub fn old_item(
  path: Str,
  matters: [Text] = ["acme"],
  retention: Str = "none",
  last: Str = "2015-01-01",
  sha256: Str = digest,
) -> ItemBody {
  ItemBody { path, first_date: "2015-01-01", last_date: last, matters, retention, sha256 }
}

data ContainerBody is Json { path: Text, kind: Text }

// Each container is a path and a kind.
pub fn Firm.list(
  self,
  containers: [(Text, Text)],
  items: List<ItemBody>,
  owner: Str = "jane",
) -> Reply {
  bodies = containers.map(((path, kind)) => ContainerBody { path, kind })
  batch = json.object().put("containers", bodies).put("items", items).finish()
  @records.post("/people/{owner}/inventory", batch)
}

pub fn Firm.complete(self, path: Str, entries: Int, owner: Str = "jane") -> Reply {
  body = json.object().put("path", path).put("entries", entries).finish()
  @records.post("/people/{owner}/inventory/complete", body)
}

// The owner leaves, with just these on her device "pc". Anyone but Jane is registered first.
pub fn Firm.leave_behind(self, items: List<ItemBody>, owner: Str = "jane", folders: [Text] = []) {
  if owner != "jane" { add_person(owner, owner) }
  leave(owner)
  containers = folders.map(path => (path, Text("folder"))) + [("pc", "device")]
  expect @list(containers, items, owner).status() == 204
  expect @complete("pc", folders.size + items.size, owner).status() == 204
}

pub fn Firm.entry(self, path: Str, owner: Str = "jane") -> Reply {
  @records.get("/people/{owner}/entry?path={path}")
}

pub fn Firm.status(self, path: Str, owner: Str = "jane") -> Text {
  @entry(path, owner).text_at("status")
}

pub fn Firm.set_period(self, name: Str, months: Int, counted_from: Str = "last_date") {
  body = json.object().put("months", months).put("counted_from", counted_from).finish()
  expect @counsel.put("/retention-periods/{name}", body).status() == 200
}

// Places a hold with these JSON members, and returns its id.
pub fn Firm.hold(self, scope: Str) -> Text {
  @counsel.post("/holds", "\{\"reason\":\"a court order\",{scope}}").text_at("id")
}

pub fn Firm.release(self, hold: Str) -> Reply { @counsel.post("/holds/{hold}/release", "") }

pub data CopyBody is Json { path: Text, location: Text, sha256: Text, moved_from: Text? }

pub fn copy_at(
  path: Str,
  location: Str,
  moved_from: Text? = none,
  sha256: Str = digest,
) -> CopyBody {
  CopyBody { path, location, sha256, moved_from }
}

pub fn Firm.confirm(self, owner: Str, copies: List<CopyBody>) -> Reply {
  @records.post("/people/{owner}/copies", json.object().put("copies", copies).finish())
}

pub fn Firm.confirm_copy(self, path: Str, sha256: Str = digest, owner: Str = "jane") -> Reply {
  @confirm(owner, [copy_at(path, "vault:{path}", sha256: sha256)])
}

pub fn Firm.withdraw(self, owner: Str, path: Str) -> Reply {
  @records.post("/people/{owner}/copies/withdraw", json.object().put("path", path).finish())
}

data NamedCopy is Json { path: Text, location: Text }

// Each copy is a path and a location.
pub fn Firm.erase(
  self,
  paths: List<Text>,
  owner: Str = "jane",
  copies: [(Text, Text)] = [],
) -> Reply {
  var body = json.object().put("paths", paths)
  if not copies.is_empty() {
    body = body.put("copies", copies.map(((path, location)) => NamedCopy { path, location }))
  }

  @records.post("/people/{owner}/erasures", body.finish())
}

// The same firm, whose records team sends this idempotency key.
pub fn Firm.with_key(self, key: Str) -> Firm {
  Firm { ..self, records: @records.with_header("idempotency-key", key) }
}

pub fn is_conflict(reply: Reply, code: Str, path: Str) -> Bool {
  reply.status() == 409 and reply.text_at("error") == code and reply.text_at("field") == path
}

pub fn paths_in(reply: Reply, list: Str = "results") -> List<Text> {
  List.filled_by(reply.int_at("{list}.size"), i => reply.text_at("{list}.{i}.path"))
}

pub fn owners_and_paths_in(reply: Reply, list: Str = "results") -> List<(Text, Text)> {
  List.filled_by(
    reply.int_at("{list}.size"),
    i => (reply.text_at("{list}.{i}.person"), reply.text_at("{list}.{i}.path")),
  )
}

pub fn Firm.grant(self, hold: Str, reviewer: Str, until: Str = "2027-03-02T09:00:00Z") -> Reply {
  body = json.object().put("hold", hold).put("reviewer", reviewer).put("expires_at", until)
  @counsel.post("/grants", body.finish())
}

// Vic, who has a lasting grant of a new hold on "acme".
pub data Reviewing { firm: Firm, vic: TestClient, hold: Text, grant: Text }

pub fn Reviewing.new(firm: Firm) -> Reviewing {
  (vic, hold) = (hire("vic", "reviewer"), firm.hold(`"matter":"acme"`))
  grant = firm.grant(hold, "vic", "2999-01-01T00:00:00Z").text_at("id")
  Reviewing { firm, vic, hold, grant }
}

// Follows a list's cursors from its first page. The URL has to have a query, even an empty one.
pub fn pages_of(client: TestClient, url: Str, limit: Int) -> List<Reply> {
  var pages = List<Reply>(), cursor = ""
  loop {
    page = client.get("{url}&limit={limit}&cursor={cursor}")
    expect page.int_at("results.size") <= limit
    pages.push(page)
    cursor = next_cursor(page) else return pages
  }
}

pub fn next_cursor(page: Reply) -> Text? {
  if page.json_at("next") == "null" { none } else { page.text_at("next") }
}

pub fn results_in(pages: [Reply]) -> List<json.Doc> {
  var results = List<json.Doc>()
  for page in pages {
    for result in json.parse(page.body).at("results").items() {
      results.push(json.parse(result.json()))
    }
  }

  results
}

// Returns all the events that this query gives, reading `limit` of them at a time.
pub fn Firm.history(self, query: Str = "", limit: Int = 1_000) -> List<json.Doc> {
  results_in(pages_of(@counsel, "/history?{query}", limit))
}

// The same, of a reviewer's story.
pub fn story_for(
  reviewer: TestClient,
  grant: Str,
  path: Str,
  owner: Str = "jane",
  limit: Int = 1_000,
) -> List<json.Doc> {
  results_in(pages_of(reviewer, "/reviews/{grant}/story?person={owner}&path={path}", limit))
}

// Returns the numbers of the events that this query gives, which are the same two to a page.
pub fn Firm.seqs(self, query: Str = "") -> List<Int> {
  seqs = seqs_of(@history(query))
  expect seqs_of(@history(query, 2)) == seqs
  seqs
}

pub fn seqs_of(events: [json.Doc]) -> List<Int> { events.map(event => event.at("seq").int()) }

// Returns every field of an event but its number and its stamp, as in "departed person=jane".
pub fn act_of(event: json.Doc) -> Text {
  var act = Text(event.at("kind").text())
  for json.Member { name, value } in event.root().entries() {
    if name is "seq" | "at" | "by" | "by_person" | "kind" { continue }
    act.add(" {name}={value.as_text() else value.json()}")
  }

  act
}

// Returns the events that these steps leave.
pub fn Firm.events_of(self, steps: fn()) -> List<Text> {
  earlier = @history().size
  steps()
  @history()[earlier..].map(act_of)
}

// Sends this to a departure and to a release, each of which has to happen or else change nothing.
pub fn try_departure_and_release(
  query: Str,
  body: Str,
  body_type: BodyType,
  is_departure_taken: Bool,
  is_release_taken: Bool,
) {
  with_server(() => {
    firm = Firm()
    hold = "/holds/{firm.hold(`"person":"jane"`)}"
    for (client, url, subject, is_taken) in [
      (admin(), "/people/jane/departure", "/people/jane", is_departure_taken),
      (firm.counsel, "{hold}/release", hold, is_release_taken),
    ] {
      before = firm.counsel.get(subject).body
      expect client.post(url + query, body, body_type).status() == if is_taken { 200 } else { 400 }
      expect (firm.counsel.get(subject).body != before) == is_taken
    }
  })
}
