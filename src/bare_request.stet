// For a route that takes no input and can't be undone. The library would ignore whatever else it's
// sent, so a caller who meant to narrow or postpone the act would get all of it at once.
import error
import json { Json }
import url
import server/http

data NoMembers is Json {}

// Fails with 400 unless the body is empty or `{}`, and the query has no names but these.
pub fn check(request: http.Request, body: http.Body, allowed_names: [Str] = []) {
  if not body.bytes.is_empty() {
    _ = json.decode_strict<NoMembers>(body.bytes) catch _ {
      fail error.bad_request("the body has to be empty, or an empty JSON object")
    }
  }

  query = request.target().cut('?').1 else return
  for param in url.parse_query(query) {
    if not allowed_names.has(param.name) {
      fail error.with_field(error.bad_request("this route takes no such parameter"), param.name)
    }
  }
}
