// Whatever a departure or a release is sent, it's either understood in full or changes nothing.
import server/scenarios { BodyType }
import /src/scene { Firm, admin, with_server }

with scenarios

table Sent      | text: Str             | is_empty: Bool {
  nothing       | ""                    | true
  empty_object  | `{}`                  | true
  spaced_object | " \{\r\n\t} \n"       | true
  blank         | " "                   | false
  member        | `{"matter":"acme"}`   | false
  null_member   | `{"date":null}`       | false
  nameless      | `{"":{}}`             | false
  paging_member | `{"limit":1}`         | false
  null          | "null"                | false
  list          | "[]"                  | false
  quoted        | `"{}"`                | false
  unclosed      | `{`                   | false
  second_object | `{}{"matter":"acme"}` | false
  form          | "date=2099-01-01"     | false
}

// `sets` is the part of a release's paging that a pair gives, if it's valid.
table Pair    | text: Str           | sets: Str {
  limit       | "limit=1"           | "limit"
  escaped     | "%6Cimit=2"         | "limit"
  cursor      | "cursor="           | "cursor"
  odd_cursor  | "cursor=a?matter=b" | "cursor"
  bad_limit   | "limit=0"           | ""
  capital     | "Limit=1"           | ""
  longer      | "limits=1"          | ""
  matter      | "matter=acme"       | ""
  empty_value | "date="             | ""
  no_value    | "dry_run"           | ""
  no_name     | "=acme"             | ""
  path_name   | "id=other"          | ""
}

type Pairs = List<Pair> where it.size <= 3

fn check_both(sent: Sent, body_type: BodyType, pairs: [Pair]) {
  query = if pairs.is_empty() { "" } else { "?" + pairs.map(pair => Text(pair.text)).join("&") }
  is_paging = pairs.all(pair => pair.sets != "" and pairs.count(it => it.sets == pair.sets) == 1)
  with_server(() => {
    firm = Firm()
    hold = "/holds/{firm.hold(`"person":"jane"`)}"
    for (client, url, subject, is_accepted) in [
      (admin(), "/people/jane/departure", "/people/jane", sent.is_empty and pairs.is_empty()),
      (firm.counsel, "{hold}/release", hold, sent.is_empty and is_paging),
    ] {
      before = firm.counsel.get(subject).body
      status = client.post(url + query, sent.text, body_type).status()
      expect status == if is_accepted { 200 } else { 400 }
      expect (firm.counsel.get(subject).body != before) == is_accepted
    }
  })
}

test "only an empty body or an empty object is taken, whatever type it's said to have" {
  check_both(each(Sent.all), each(:json, :form, :text), [])
}

test "only a release's paging is taken in a query" (pairs: Pairs) {
  check_both(each(:nothing, :member), :json, pairs)
}
