// The lists that run across people's inventories.
import time { Date }
import server/store
import ./clearance
import ./custodians
import ./entry { Entry }
import ./entry_view { EntryView }
import ./estate { Estate, Estates }
import ./hold { Scope }
import ./paging { Page, Wanted }
import ./state { State }

// How much of the erasure list is wanted. A person's part is all that she owns. A hold's is the
// items in its scope, and the containers around them.
pub type Part = whole | of_person(Text) | of_hold(Scope)

// Returns a page of what may be erased today.
pub fn erasure_list(state: State, part: Part, wanted: Wanted, today: Date) -> Page<EntryView> {
  people: List<Text>? = match part {
    :whole => none
    :of_person(id) => some([id])
    :of_hold(scope) => custodians.people_matching(state, scope.custodian)
  }

  page_of(state, people, wanted, today, (estate, path, entry) => {
    if part is :of_hold(scope) and not touches(state, scope, estate.owner, path, entry) {
      return false
    }

    clearance.verdict(edit estate, path, entry, today, :first_obstacle) is :cleared
  })
}

// Returns a page of the items in a hold's scope, including any that were erased before it came.
pub fn items_in(state: State, scope: Scope, wanted: Wanted, today: Date) -> Page<EntryView> {
  people = custodians.people_matching(state, scope.custodian)
  page_of(
    state,
    people,
    wanted,
    today,
    (_, _, entry) => entry is :item(item) and scope.reaches(item),
  )
}

fn touches(state: State, scope: Scope, owner: Str, path: Str, entry: Entry) -> Bool {
  if entry is :item(item) { return scope.reaches(item) }
  for row in state.contents(owner, path) {
    if row.value() is :item(item) and scope.reaches(item) { return true }
  }

  false
}

// Returns a walk that has all the entries of these people, who are in order, and of anyone between
// them. With none, it has everybody's.
pub fn walk(state: State, people: List<Text>?) -> store.Iter<(Text, Text), Entry> {
  claim every key: (Text, Text) {
    if result.plan.rows.get(key) is some(entry) { state.entries.row(key) == some(entry) }
  }

  ids = people else return state.entries.all()
  if ids.is_empty() { return state.entries.all().limit(0) }
  state.entries.all().from(ids[0]).through(ids[ids.size - 1])
}

fn page_of(
  state: State,
  people: List<Text>?,
  wanted: Wanted,
  today: Date,
  is_listed: fn(edit Estate, Str, Entry) -> Bool,
) -> Page<EntryView> {
  var estates = Estates(state)
  paging.reply(walk(state, people).page(wanted.cursor, wanted.limit, ((owner, path), entry) => {
    if people is some(ids) and not ids.has(owner) { return none }
    edit estate = estates.of(owner)
    if is_listed(edit estate, path, entry) {
      entry_view.of(edit estate, path, entry, today)
    } else {
      none
    }
  }))
}
