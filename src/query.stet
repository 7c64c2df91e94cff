// The query names that each route takes. The library would ignore any other, and read a blank
// filter as no filter, so a caller who meant to narrow a request would get all of it.
import error
import url
import server/http

// A route that isn't here takes none.
table names_taken(route: Str) -> Str {
  "GET /keys" or "GET /people" or "GET /people/:id/inventory" => "limit cursor"
  "GET /retention-periods" or "GET /grants"  => "limit cursor"
  "GET /holds" or "GET /holds/:id/items" or "POST /holds/:id/release" => "limit cursor"
  "GET /reviews" or "GET /reviews/:id/items" => "limit cursor"
  "GET /people/:id/entry"                    => "path"
  "GET /erasure-list"                        => "limit cursor person hold"
  "GET /history"                             => "limit cursor person hold path"
  "GET /reviews/:id/item"                    => "person path"
  "GET /reviews/:id/story"                   => "limit cursor person path"
  else                                       => ""
}

// Fails with 400 if the query has a name that its route doesn't take, or a blank filter.
pub fn check(request: http.Request) {
  query = request.target().cut('?').1 else return
  method = if request.method == "HEAD" { "GET" } else { request.method }
  taken = names_taken("{method} {request.route()}")
  for param in url.parse_query(query) {
    if not taken.words().has(param.name) {
      fail error.with_field(error.bad_request("this route takes no such parameter"), param.name)
    }

    if param.name is "person" | "hold" | "path" and param.value.is_blank() {
      fail error.with_field(error.bad_request("can't be blank"), param.name)
    }
  }
}
