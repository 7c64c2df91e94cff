import server/scenarios { Reply, TestClient, anonymous }
import ./scene { admin, hire, with_server }

with scenarios

// Every route, who may use it, and the query names that README.md gives it.
const allowed: List<(Text, Text, Text)> = [
  ("POST /keys", "admin", ""),
  ("GET /keys", "admin", "limit cursor"),
  ("DELETE /keys/x", "admin", ""),
  ("POST /people", "admin records", ""),
  ("POST /people/x/names", "admin records", ""),
  ("POST /people/x/departure", "admin records", ""),
  ("GET /people/x/sign-in", "directory records", ""),
  ("GET /people", "records counsel", "limit cursor"),
  ("GET /people/x", "records counsel", ""),
  ("GET /people/x/progress", "records counsel", ""),
  ("GET /people/x/inventory", "records counsel", "limit cursor"),
  ("GET /people/x/entry", "records counsel", "path"),
  ("GET /retention-periods", "records counsel", "limit cursor"),
  ("GET /holds", "records counsel", "limit cursor"),
  ("GET /holds/x", "records counsel", ""),
  ("GET /holds/x/items", "records counsel", "limit cursor"),
  ("GET /erasure-list", "records counsel", "limit cursor person hold"),
  ("POST /people/x/inventory", "records", ""),
  ("POST /people/x/inventory/complete", "records", ""),
  ("POST /people/x/copies", "records", ""),
  ("POST /people/x/copies/withdraw", "records", ""),
  ("POST /people/x/erasures", "records", ""),
  ("PUT /retention-periods/x", "counsel", ""),
  ("POST /holds", "counsel", ""),
  ("POST /holds/x/release", "counsel", "limit cursor"),
  ("POST /grants", "counsel", ""),
  ("GET /grants", "counsel", "limit cursor"),
  ("DELETE /grants/x", "counsel", ""),
  ("GET /history", "counsel", "limit cursor person hold path"),
  ("GET /reviews", "reviewer", "limit cursor"),
  ("GET /reviews/x/items", "reviewer", "limit cursor"),
  ("GET /reviews/x/item", "reviewer", "person path"),
  ("GET /reviews/x/story", "reviewer", "limit cursor person path"),
]

fn send(client: TestClient, route: Str) -> Reply {
  (method, path) = route.cut(' ')
  client.call(method, path else panic("a route has a path"), "")
}

fn status(client: TestClient, route: Str) -> Int { send(client, route).status() }

test "each route admits just its own roles" {
  role = each("admin", "records", "counsel", "reviewer", "directory")
  with_server(() => {
    client = if role == "admin" { admin() } else { hire("someone", role) }
    for (route, roles, _) in allowed {
      expect (route, status(client, route) == 403) == (route, not roles.words().has(role))
      if not roles.words().has(role) { expect status(client, "{route}?x=1&person=") == 403 }
    }
  })
}

test "no route admits a stranger" {
  with_server(() => {
    guesser = anonymous().with_header("authorization", "Bearer [REDACTED]")
    for (route, _, _) in allowed {
      expect status(anonymous(), route) == 401 and status(guesser, route) == 401
      expect status(guesser, "{route}?x=1&person=") == 401
    }
  })
}

fn is_refused_for(reply: Reply, name: Str) -> Bool {
  reply.status() == 400 and reply.contains("\"field\":\"{name}\"")
}

test "each route refuses the query names that it doesn't take, and a blank filter" {
  role = each("admin", "records", "counsel", "reviewer", "directory")
  with_server(() => {
    client = if role == "admin" { admin() } else { hire("someone", role) }
    for (route, roles, names) in allowed {
      if not roles.words().has(role) { continue }
      for name in ["limit", "cursor", "person", "hold", "path", "id", "Limit", "dry_run"] {
        is_taken = names.words().has(name)
        value = if name == "cursor" { "" } else { "1" }
        reply = send(client, "{route}?{name}={value}")
        expect (route, name, is_refused_for(reply, name)) == (route, name, not is_taken)
        if name is "person" | "hold" | "path" {
          for blank in ["", "=", "=+%09", "=1&{name}="] {
            expect (route, is_refused_for(send(client, "{route}?{name}{blank}"), name))
              == (route, true)
          }
        }
      }
    }
  })
}
