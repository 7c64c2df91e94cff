// What may be erased, and when. Verdicts are worked out from the stored facts whenever they're
// asked for, and never saved, so a new hold or a newly found name counts at once.
import time { Date }
import ./entry { ConfirmedCopy, Entry, Item }
import ./hold { Hold }
import ./paths
import ./spelling { name_key }
import ./stamp { Stamp }
import ./state { State }

// `retained` has the first day on which it may be erased, or none if that day never comes.
pub type Verdict = erased | in_use | listing_incomplete | held | retained(Date?) | cleared

// One person's things, with what applies to all of them looked up once.
pub type Estate {
  state: read State,
  pub readonly owner: Text,
  departed_on: Date?,
  personal_holds: List<(Text, Hold)>,  // the active ones on the owner's id or any of their names
}

pub fn Estate.new(state: State, owner: Str) -> Estate {
  person = state.people.get(owner) else panic("an estate's owner is registered")
  var personal_holds = state.holds.all_with_key(it => it.person, owner).to_list()
  for name in person.names {
    personal_holds.append(state.holds.all_with_key(it => it.name, name_key(name)).to_list())
  }

  Estate {
    state,
    owner,
    departed_on: person.departed.map(left => time.date(left.at)),
    personal_holds,
  }
}

pub fn Estate.is_held(self, item: Item) -> Bool {
  @personal_holds.any(((_, hold)) => hold.scope.reaches(item))
    or item.matters.any(
      matter => @matter_holds(matter).any(((_, hold)) => hold.scope.reaches(item))
    )
}

// Returns the ids of the active holds that cover the item.
pub fn Estate.holds_on(self, item: Item) -> List<Text> {
  holds = @personal_holds + item.matters.flat_map(matter => @matter_holds(matter))
  var ids = holds.filter(((_, hold)) => hold.scope.reaches(item)).map(((id, _)) => id).sorted()
  ids.dedup()  // Two of the owner's names may find the same hold.
  ids
}

// Returns the active holds that are on this matter whoever the owner is.
fn Estate.matter_holds(self, matter: Str) -> List<(Text, Hold)> {
  @state.holds.all_with_key(it => it.matter, matter).to_list()
}

// If all that matters is whether it's cleared, the first obstacle in a container settles that.
pub type Search = longest_wait | first_obstacle

pub fn Estate.verdict(
  self,
  path: Str,
  entry: Entry,
  today: Date,
  search: Search = :longest_wait,
) -> Verdict {
  if @state.is_erased(@owner, path) { return :erased }
  departed_on = @departed_on else return :in_use
  if not @state.completions.has((@owner, paths.top(path))) { return :listing_incomplete }
  match entry {
    :item(item) => @item_verdict(item, departed_on, today)
    :container(_) => @container_verdict(path, departed_on, today, search)
  }
}

fn Estate.item_verdict(self, item: Item, departed_on: Date, today: Date) -> Verdict {
  if @is_held(item) { return :held }
  period = @state.periods.get(item.retention) else panic("an item's retention period is stored")
  day = period.erasable_from(item.last_date, departed_on) else return :retained(none)
  if today < day { :retained(day) } else { :cleared }
}

// A container waits for each item in it, at any depth, that would be lost with it.
fn Estate.container_verdict(
  self,
  path: Str,
  departed_on: Date,
  today: Date,
  search: Search,
) -> Verdict {
  var verdict: Verdict = :cleared
  for row in @state.entries.all().with_prefix((@owner, paths.inside(path))) {
    :item(item) = row.value() else continue
    if @state.copies.has(row.key()) { continue }
    wait = longer_wait(verdict, @item_verdict(item, departed_on, today))
    if wait != verdict and not @state.is_erased(@owner, row.key().1) { verdict = wait }
    if verdict is :held or (search is :first_obstacle and verdict is not :cleared) { break }
  }

  verdict
}

fn longer_wait(a: Verdict, b: Verdict) -> Verdict {
  claim (result is :cleared) == (a is :cleared and b is :cleared)

  match (a, b) {
    (:retained(some(a_day)), :retained(some(b_day))) => if a_day < b_day { b } else { a }
    (:cleared, _) | (_, :held) | (:retained(_), :retained(none)) => b
    else => a
  }
}

pub fn Estate.copy_of(self, path: Str) -> ConfirmedCopy? { @state.copies.get((@owner, path)) }

pub fn Estate.original_erasure(self, path: Str) -> Stamp? { @state.original_erasure(@owner, path) }
