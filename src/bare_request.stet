// For a route that takes no body and can't be undone. The library would ignore whatever body it's
// sent, so a caller who meant to narrow or postpone the act would get all of it at once.
import error
import json { Json }
import server/http

data NoMembers is Json {}

// Fails with 400 unless the body is empty or `{}`.
pub fn check(body: http.Body) {
  if body.bytes.is_empty() { return }
  _ = json.decode_strict<NoMembers>(body.bytes) catch _ {
    fail error.bad_request("the body has to be empty, or an empty JSON object")
  }
}
