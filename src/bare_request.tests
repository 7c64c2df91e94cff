// A departure's or a release's body is either understood in full or changes nothing.
import server/scenarios
import ./scene { try_departure_and_release }

with scenarios

table Sent      | text: Str             | is_empty: Bool {
  nothing       | ""                    | true
  empty_object  | `{}`                  | true
  spaced_object | " \{\r\n\t} \n"       | true
  blank         | " "                   | false
  member        | `{"matter":"acme"}`   | false
  null_member   | `{"date":null}`       | false
  nameless      | `{"":{}}`             | false
  paging_member | `{"limit":1}`         | false
  null          | "null"                | false
  list          | "[]"                  | false
  quoted        | `"{}"`                | false
  unclosed      | `{`                   | false
  second_object | `{}{"matter":"acme"}` | false
  form          | "date=2099-01-01"     | false
}

test "only an empty body or an empty object is taken, whatever type it's said to have" {
  sent = each(Sent.all)
  try_departure_and_release("", sent.text, each(:json, :form, :text), sent.is_empty, sent.is_empty)
}
