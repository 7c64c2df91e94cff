// How the rows of the tables in memory are found, other than by their keys.
part of state

pub data PersonIndexes { name: store.Index<Text> }

pub PersonIndexes is store.Indexes<Text, Person> {
  fn add_keys(edit self, _id: Text, person: Person) {
    claim every key: Text {
      @name.has(key)
        == (old @name.has(key) or any name in person.names { name_keys(name).has(key) })
    }

    keys = person.keys()
    for key in keys {
      invariant every added: Text {
        @name.has(added) == (old @name.has(added) or (keys.has(added) and not _rest.has(added)))
      }

      @name.add(key)
    }
  }
}

// Each active hold is in exactly one of the first three.
pub data HoldIndexes {
  person: store.Index<Text>,
  name: store.Index<Text>,
  matter: store.Index<Text>,
  released_name: store.Index<Text>,
}

pub HoldIndexes is store.Indexes<Text, Hold> {
  fn add_keys(edit self, _id: Text, hold: Hold) {
    claim every key: Text {
      @person.has(key)
        == (old @person.has(key)
          or (hold.released is none and hold.scope.custodian == :person(key)))
    }

    claim every key: Text {
      @name.has(key)
        == (old @name.has(key)
          or (hold.released is none
            and hold.scope.custodian is :named(name)
            and name_keys(name).has(key)))
    }

    claim every key: Text {
      @matter.has(key)
        == (old @matter.has(key)
          or (hold.released is none
            and hold.scope.custodian is :anyone
            and hold.scope.matter == some(key)))
    }

    if hold.released is not none {
      :named(name) = hold.scope.custodian else return
      for key in name_keys(name) { @released_name.add(key) }
      return
    }

    match hold.scope.custodian {
      :person(id) => @person.add(id)
      :named(name) => {
        keys = name_keys(name)
        for done, key in keys {
          // The proof is found without this, but only by a long search.
          invariant every added: Text {
            @name.has(added) == (old @name.has(added) or any i in 0..done { keys[i] == added })
          }

          @name.add(key)
        }
      }
      :anyone => if hold.scope.matter is some(matter) { @matter.add(matter) }
    }
  }
}

pub data GrantIndexes { reviewer: store.Index<Text> }

pub GrantIndexes is store.Indexes<Text, Grant> {
  fn add_keys(edit self, _id: Text, grant: Grant) { @reviewer.add(grant.reviewer) }
}

// This can't be a unique index, since a store wouldn't open if its older copies shared a location.
pub data CopyIndexes { location: store.Index<Text> }

pub CopyIndexes is store.Indexes<(Text, Text), ConfirmedCopy> {
  fn add_keys(edit self, _item: (Text, Text), made: ConfirmedCopy) { @location.add(made.location) }
}
