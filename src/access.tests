import server/scenarios { TestClient, anonymous }
import ./scene { admin, hire, with_server }

with scenarios

// Every route, and who may use it.
const allowed: List<(Text, Text)> = [
  ("POST /keys", "admin"),
  ("GET /keys", "admin"),
  ("DELETE /keys/x", "admin"),
  ("POST /people", "admin records"),
  ("POST /people/x/names", "admin records"),
  ("POST /people/x/departure", "admin records"),
  ("GET /people/x/sign-in", "directory records"),
  ("GET /people", "records counsel"),
  ("GET /people/x", "records counsel"),
  ("GET /people/x/progress", "records counsel"),
  ("GET /people/x/inventory", "records counsel"),
  ("GET /people/x/entry", "records counsel"),
  ("GET /retention-periods", "records counsel"),
  ("GET /holds", "records counsel"),
  ("GET /holds/x", "records counsel"),
  ("GET /holds/x/items", "records counsel"),
  ("GET /erasure-list", "records counsel"),
  ("POST /people/x/inventory", "records"),
  ("POST /people/x/inventory/complete", "records"),
  ("POST /people/x/copies", "records"),
  ("POST /people/x/copies/withdraw", "records"),
  ("POST /people/x/erasures", "records"),
  ("PUT /retention-periods/x", "counsel"),
  ("POST /holds", "counsel"),
  ("POST /holds/x/release", "counsel"),
  ("POST /grants", "counsel"),
  ("GET /grants", "counsel"),
  ("DELETE /grants/x", "counsel"),
  ("GET /history", "counsel"),
  ("GET /reviews", "reviewer"),
  ("GET /reviews/x/items", "reviewer"),
  ("GET /reviews/x/item", "reviewer"),
  ("GET /reviews/x/story", "reviewer"),
]

fn status(client: TestClient, route: Str) -> Int {
  (method, path) = route.cut(' ')
  client.call(method, path else panic("a route has a path"), "").status()
}

test "each route admits just its own roles" {
  role = each("admin", "records", "counsel", "reviewer", "directory")
  with_server(() => {
    client = if role == "admin" { admin() } else { hire("someone", role) }
    for (route, roles) in allowed {
      expect (route, status(client, route) == 403) == (route, not roles.words().has(role))
    }
  })
}

test "no route admits a stranger" {
  with_server(() => {
    guesser = anonymous().with_header("authorization", "Bearer [REDACTED]")
    for (route, _) in allowed {
      expect status(anonymous(), route) == 401 and status(guesser, route) == 401
    }
  })
}
