// Verdicts that rule.stet needs, worked out for a whole change with one `Estates`. A rule can't
// share one itself, since the prover doesn't follow a rule's closure that edits something.
import time { Date }
import server/store
import ./clearance
import ./erasable { is_unheld, may_erase }
import ./estate { Estates }
import ./state { State }

// Returns newly erased entries that were cleared.
pub fn cleared(before: State, after: State, today: Date) -> Set<(Text, Text)> {
  claim every key in result {
    before.entries.row(key) is some(entry) and may_erase(before, key.0, key.1, entry, today)
  }

  var estates = Estates(before), passed = Set<(Text, Text)>()
  for key in changed_keys(before.erasures, after.erasures) {
    entry = before.entries.get(key) else continue
    if clearance.verdict(edit estates.of(key.0), key.1, entry, today) is :cleared {
      passed.add(key)
    }
  }

  passed
}

// Returns items that the change narrows, and that weren't held.
pub fn unheld(before: State, after: State) -> Set<(Text, Text)> {
  claim every key in result {
    before.entries.row(key) is some(:item(was)) and is_unheld(before, key.0, was)
  }

  var estates = Estates(before), passed = Set<(Text, Text)>()
  for key in changed_keys(before.entries, after.entries) {
    (some(:item(was)), some(:item(now))) =
      (before.entries.get(key), after.entries.get(key)) else continue
    if not now.widens(was) and not estates.of(key.0).is_held(was) { passed.add(key) }
  }

  passed
}

fn changed_keys<V: Copy + Owned + Equal>(
  before: store.Table<(Text, Text), V>,
  after: store.Table<(Text, Text), V>,
) -> List<(Text, Text)> {
  var keys = List<(Text, Text)>()
  _ = after.all_changes(before, (key, _, _) => {
    keys.push(key)
    true
  })

  keys
}
