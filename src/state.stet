// The stored data, and the rules that every change to it has to pass.
import server/saved_state { Tx }
import server/store
import ./person { Person }

pub type State { pub people: store.Table<Text, Person> = store.Table() }
pub State is store.Tables

pub const database = saved_state.Database<State>.new()

pub State is saved_state.Stored {
  fn rules(before: State, after: State, edit tx: Tx) {
    // A new table won't compile until it's listed here.
    State { people } = after

    people_stay = people.all_changes(before.people, (_, _, person) => person is not none)
    tx.guard_rule("a person is never forgotten", people_stay)
  }
}
