// Whom a hold finds, and which holds find a person. Both ask the indexes of names, since matching
// each name in turn would cost far more.
import ./hold { Custodian }
import ./person { Person }
import ./spelling { name_keys }
import ./state { State }

// Returns the ids, in order, of the people that a hold is on, or none if it's on everybody.
pub fn people_matching(state: State, custodian: Custodian) -> List<Text>? {
  claim every id: Text {
    if state.people.row(id) is some(person) {
      (if result is some(ids) { ids.has(id) }) == custodian.is_on(id, person)
    }
  }

  match custodian {
    :anyone => none
    :person(id) => some([id])
    :named(name) => {
      keys = name_keys(name)
      var ids = Set<Text>()
      for done, key in keys {
        invariant every id: Text {
          ids.has(id)
            == (state.people.row(id) is some(person) and any own in person.names {
              any i in 0..done { name_keys(own).has(keys[i]) }
            })
        }

        ids.extend(state.people.all_with_key(it => it.name, key).keys())
      }

      ids.keys().sorted()
    }
  }
}

// This hold is stored and active, and is on her id or on one of her names.
pub spec fn is_personal(state: State, id: Str, owner: Str, person: Person) -> Bool {
  state.holds.row(id) is some(hold)
    and hold.released is none
    and hold.scope.custodian is not :anyone
    and hold.scope.custodian.is_on(owner, person)
}

// Returns the active holds on her id or her names. Many readings of those may find the same hold.
pub fn holds_on_person(state: State, owner: Str, person: Person) -> Set<Text> {
  claim every id: Text { result.has(id) == is_personal(state, id, owner, person) }

  var ids = Set.of(state.holds.all_with_key(it => it.person, owner).keys())
  spec by_id = ids
  keys = person.keys().keys()
  for done, key in keys {
    invariant every id: Text {
      ids.has(id) == (by_id.has(id) or any i in 0..done { is_under_key(state, id, keys[i]) })
    }

    ids.extend(holds_under(state, key))
  }

  ids
}

// This hold is stored and active, and is on a name that has this key.
spec fn is_under_key(state: State, id: Str, key: Text) -> Bool {
  state.holds.row(id) is some(hold)
    and hold.released is none
    and hold.scope.custodian is :named(held)
    and spelling.has_key(held, key)
}

fn holds_under(state: State, key: Text) -> List<Text> {
  claim every id: Text { result.has(id) == is_under_key(state, id, key) }

  state.holds.all_with_key(it => it.name, key).keys()
}
