// The people whom the firm employs or has employed.
import error
import server/store
import ./spelling { has_key, matching_cost, name_key, name_keys }
import ./stamp { Stamp }

const id_characters = ascii_set_where(c => c is 'a'..='z' | 'A'..='Z' | '0'..='9' | '-' | '_')

// The firm's own identifier for a person, such as an employee number.
pub type PersonId = Text
  where 1 <= it.size <= 64 and it.bytes.all(byte => id_characters.has(byte)),
    "must have 1 to 64 letters, digits, hyphens or underscores"

pub type Name = Text
  where it.size <= 400 and not name_key(it).is_empty(), "must have a letter, and at most 400 bytes"

const max_names = 100

// This is for new names alone, since saved ones have to go on passing `Name`.
const max_matching_cost = 25_600

pub type Names = List<Name> where it.size <= max_names

// `names` has every name that they've been known by, including the current one. Only earlier builds
// saved a departure here, so ask `State.departure`.
pub data Person { name: Name, names: Names, older_departure: Stamp? = none }

pub Person is store.Row { older_departure as "departed" }

pub fn Person.add_name(edit self, name: Name) {
  if @names.has(name) { return }
  if matching_cost(name) > max_matching_cost {
    fail error.bad_request("that name is too long to have so many marks inside its words")
  }

  if @names.size == max_names {
    fail error.conflict("a person has at most {max_names} names", code: "too_many")
  }

  @names.push(name)
}

// This is costly, so a request should ask for it once, and not for each item.
pub fn Person.keys(self) -> Set<Text> {
  claim every key: Text {
    result.has(key) == any name in @names { has_key(name, key) }
  }

  var keys = Set<Text>()
  for name in @names { keys.extend(name_keys(name)) }

  keys
}
