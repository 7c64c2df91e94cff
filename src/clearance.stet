// What may be erased, and when. Verdicts are worked out from the stored facts whenever they're
// asked for, and never saved, so a new hold or a newly found name counts at once.
import time { Date }
import ./entry { ConfirmedCopy, Entry, Item }
import ./erasable { is_all_expendable, is_expendable, is_free, is_unheld, may_erase }
import ./hold { Hold }
import ./kept
import ./paths
import ./person { Person }
import ./spelling { is_same_name, name_keys }
import ./stamp { Stamp }
import ./state { State }

// `retained` has the first day on which it may be erased, or none if that day never comes.
pub type Verdict = erased | in_use | listing_incomplete | held | retained(Date?) | cleared

// One person's things, with what applies to all of them looked up once.
pub type Estate {
  pub readonly state: read State,
  pub readonly owner: Text,
  departed_on: Date?,
  personal_holds: List<(Text, Hold)>,  // the active ones on the owner's id or any of their names
}
  claim @state.people.row(@owner) is some(person)
    and @departed_on == @state.left(@owner).map(left => time.date(left.at))
    and are_all_on(@state, @personal_holds, @owner, person)
    and has_each_on(@state, @personal_holds, @owner)
    and every name in person.names { has_each_under(@state, @personal_holds, name) }

// Whether `found` has every active hold on this id.
spec fn has_each_on(state: State, found: [(Text, Hold)], owner: Str) -> Bool {
  every id: Text {
    if state.holds.row(id) is some(hold)
        and hold.released is none
        and hold.scope.custodian is :person(held)
        and held == owner {
      any pair in found { pair.1 == hold }
    }
  }
}

// Whether `found` has every active hold under this name.
spec fn has_each_under(state: State, found: [(Text, Hold)], name: Str) -> Bool {
  every id: Text {
    if state.holds.row(id) is some(hold)
        and hold.released is none
        and hold.scope.custodian is :named(held)
        and is_same_name(name, held) {
      any pair in found { pair.1 == hold }
    }
  }
}

// Whether each of `found` is a stored and active hold on this person.
spec fn are_all_on(state: State, found: [(Text, Hold)], owner: Str, person: Person) -> Bool {
  every pair in found {
    state.holds.row(pair.0) == some(pair.1)
      and pair.1.released is none
      and pair.1.scope.is_on(owner, person)
  }
}

// Whether each of `found` is a stored and active hold under this name.
spec fn are_all_under(state: State, found: [(Text, Hold)], name: Str) -> Bool {
  every pair in found {
    state.holds.row(pair.0) == some(pair.1)
      and pair.1.released is none
      and pair.1.scope.custodian is :named(held)
      and is_same_name(name, held)
  }
}

pub fn Estate.new(state: State, owner: Str) -> Estate {
  claim result.owner == owner and identical(result.state, state)

  person = state.people.get(owner) else panic("an estate's owner is registered")
  var personal_holds = state.holds.all_with_key(it => it.person, owner).to_list()
  for done, name in person.names {
    invariant are_all_on(state, personal_holds, owner, person)
    invariant has_each_on(state, personal_holds, owner)
    invariant every i in 0..done { has_each_under(state, personal_holds, person.names[i]) }

    personal_holds.append(holds_under(state, name))
  }

  Estate {
    state,
    owner,
    departed_on: state.departure(owner).map(left => time.date(left.at)),
    personal_holds,
  }
}

// Returns the active holds under any spelling of this name.
fn holds_under(state: State, name: Str) -> List<(Text, Hold)> {
  claim has_each_under(state, result, name)
  claim are_all_under(state, result, name)

  keys = name_keys(name)
  var found = List<(Text, Hold)>()
  for done, key in keys {
    invariant are_all_under(state, found, name)
    invariant every id: Text {
      if state.holds.row(id) is some(hold)
          and hold.released is none
          and hold.scope.custodian is :named(held)
          and any i in 0..done { name_keys(held).has(keys[i]) } {
        any pair in found { pair.1 == hold }
      }
    }

    found.append(state.holds.all_with_key(it => it.name, key).to_list())
  }

  found
}

pub fn Estate.is_held(self, item: Item) -> Bool {
  claim result == not is_unheld(@state, @owner, item)

  @personal_holds.any(((_, hold)) => hold.scope.reaches(item))
    or item.matters.any(
      matter => @matter_holds(matter).any(((_, hold)) => hold.scope.reaches(item))
    )
}

// Returns the ids of the active holds that cover the item.
pub fn Estate.holds_on(self, item: Item) -> List<Text> {
  holds = @personal_holds + item.matters.flat_map(matter => @matter_holds(matter))
  var ids = holds.filter(((_, hold)) => hold.scope.reaches(item)).map(((id, _)) => id).sorted()
  ids.dedup()  // Two of the owner's names may find the same hold.
  ids
}

// Returns the active holds that are on this matter whoever the owner is.
fn Estate.matter_holds(self, matter: Str) -> List<(Text, Hold)> {
  claim every pair in result {
    @state.holds.row(pair.0) == some(pair.1)
      and pair.1.released is none
      and pair.1.scope.custodian is :anyone
  }

  @state.holds.all_with_key(it => it.matter, matter).to_list()
}

// If all that matters is whether it's cleared, the first obstacle in a container settles that.
pub type Search = longest_wait | first_obstacle

pub fn Estate.verdict(
  self,
  path: Str,
  entry: Entry,
  today: Date,
  search: Search = :longest_wait,
) -> Verdict {
  claim (result is :cleared) == may_erase(@state, @owner, path, entry, today)

  if @state.is_erased(@owner, path) { return :erased }
  departed_on = @departed_on else return :in_use
  if not @state.completions.has((@owner, paths.top(path))) { return :listing_incomplete }
  match entry {
    :item(item) => @item_verdict(item, departed_on, today)
    :container(_) if kept.has_held(self, path) => :held
    :container(_) => @container_verdict(path, departed_on, today, search)
  }
}

fn Estate.item_verdict(self, item: Item, departed_on: Date, today: Date) -> Verdict {
  proved require @departed_on == some(departed_on)
  claim (result is :cleared) == is_free(@state, @owner, item, today)

  if @is_held(item) { return :held }
  period = @state.periods.get(item.retention) else panic("an item's retention period is stored")
  day = period.erasable_from(item.last_date, departed_on) else return :retained(none)
  if today < day { :retained(day) } else { :cleared }
}

// A container waits for each item in it, at any depth, that would be lost with it.
fn Estate.container_verdict(
  self,
  path: Str,
  departed_on: Date,
  today: Date,
  search: Search,
) -> Verdict {
  proved require @departed_on == some(departed_on)
  claim (result is :cleared) == is_all_expendable(@state, @owner, path, today)

  var verdict: Verdict = :cleared
  for row in @state.contents(@owner, path) {
    invariant if verdict is :cleared {
      every inner: Text {
        if inner.starts_with(path + "/")
            and _rest.rows_left().get((@owner, inner)) is none
            and @state.entries.row((@owner, inner)) is some(entry) {
          is_expendable(@state, @owner, inner, entry, today)
        }
      }
    }

    verdict = @also_waiting_for(row.key().1, row.value(), verdict, departed_on, today)
    if verdict is :held or (search is :first_obstacle and verdict is not :cleared) { break }
  }

  verdict
}

// Returns a container's verdict, given its verdict so far and one more entry that's in it.
fn Estate.also_waiting_for(
  self,
  path: Str,
  entry: Entry,
  so_far: Verdict,
  departed_on: Date,
  today: Date,
) -> Verdict {
  proved require @departed_on == some(departed_on)
  claim (result is :cleared)
    == (so_far is :cleared and is_expendable(@state, @owner, path, entry, today))

  :item(item) = entry else return so_far
  if @state.copies.has((@owner, path)) { return so_far }
  wait = longer_wait(so_far, @item_verdict(item, departed_on, today))

  // Asking whether it's already gone costs the most, so that's left until it matters.
  if wait == so_far or @state.is_erased(@owner, path) { so_far } else { wait }
}

fn longer_wait(a: Verdict, b: Verdict) -> Verdict {
  claim (result is :cleared) == (a is :cleared and b is :cleared)

  match (a, b) {
    (:retained(some(a_day)), :retained(some(b_day))) => if a_day < b_day { b } else { a }
    (:cleared, _) | (_, :held) | (:retained(_), :retained(none)) => b
    else => a
  }
}

pub fn Estate.copy_of(self, path: Str) -> ConfirmedCopy? { @state.copies.get((@owner, path)) }

// A copy goes only when its item is erased by its own path.
pub fn Estate.copy_erasure(self, path: Str) -> Stamp? {
  if @state.copies.has((@owner, path)) { @state.erasures.get((@owner, path)) } else { none }
}

pub fn Estate.original_erasure(self, path: Str) -> Stamp? { @state.original_erasure(@owner, path) }
