// What may be erased, and when. Verdicts are worked out from the stored facts whenever they're
// asked for, and never saved, so a new hold or a newly found name counts at once.
import time { Date }
import ./custodians { holds_on_person, is_personal }
import ./entry { ConfirmedCopy, Entry, Item }
import ./erasable { is_all_expendable, is_expendable, is_free, is_unheld, may_erase }
import ./hold { Scope }
import ./matter_days { MatterDays }
import ./paths
import ./retry
import ./spans { Span, Spans }
import ./stamp { Stamp }
import ./state { State }

// `retained` has the first day on which it may be erased, or none if that day never comes.
pub type Verdict = erased | in_use | listing_incomplete | held | retained(Date?) | cleared

// One person's things, with what applies to all of them looked up once.
pub type Estate {
  pub readonly state: read State,
  pub readonly owner: Text,
  departed_on: Date?,
  personal_holds: List<(Text, Scope)>,  // the active ones on the owner's id or any of their names
  personal_days: MatterDays,

  // The days that are held in a matter, whoever the owner is. A matter is added as it's first met,
  // unless it has no holds, since her items may have millions of those.
  firm_wide_days: MatterDays,
}
  claim @state.people.row(@owner) is some(person)
    and @departed_on == @state.left(@owner).map(left => time.date(left.at))
    and (every pair in @personal_holds {
      is_personal(@state, pair.0, @owner, person)
        and @state.holds.row(pair.0)?.scope == some(pair.1)
    })
    and every id: Text {
      if is_personal(@state, id, @owner, person) {
        any pair in @personal_holds { pair.0 == id }
      }
    }
  claim every item: Item {
    @personal_days.includes(item) == any pair in @personal_holds { pair.1.is_about(item) }
  }
  claim every matter, days in @firm_wide_days.by_matter {
    every span: Span { days.meets(span) == is_matter_held(@state, matter, span) }
  }

// An active hold is on this matter, whoever the owner is, and has one of these days.
spec fn is_matter_held(state: State, matter: Str, days: Span) -> Bool {
  any id: Text {
    state.holds.row(id) is some(hold)
      and hold.released is none
      and hold.scope.custodian is :anyone
      and hold.scope.matter is some(held)
      and held == matter
      and spans.meet(hold.scope.days(), days)
  }
}

pub fn Estate.new(state: State, owner: Str) -> Estate {
  claim result.owner == owner and identical(result.state, state)

  person = state.people.get(owner) else panic("an estate's owner is registered")
  personal_holds = holds_on_person(state, owner, person).keys().map(id => (id, scope_of(state, id)))
  Estate {
    state,
    owner,
    departed_on: state.departure(owner).map(left => time.date(left.at)),
    personal_holds,
    personal_days: matter_days.of_scopes(personal_holds.map(((_, scope)) => scope)),
    firm_wide_days: matter_days.empty(),
  }
}

fn scope_of(state: State, id: Str) -> Scope {
  state.holds.read(id, hold => copy hold.scope) else panic("a hold is never removed")
}

// Making an Estate matches all of its owner's names. So work that goes from entry to entry gets its
// estates here, which makes another only when the owner changes.
pub type Estates { pub readonly state: read State, latest: Estate? }
  claim if @latest is some(estate) { identical(estate.state, @state) }

pub fn Estates.new(state: State) -> Estates { Estates { state, latest: none } }

pub fn Estates.of(edit self, owner: Str) -> edit Estate {
  if @latest?.owner != owner { @latest = Estate(@state, owner) }
  @latest else panic("it was just set")
}

pub fn Estate.is_held(edit self, item: Item) -> Bool {
  claim result == not is_unheld(@state, @owner, item)

  if @personal_days.meets_item(item) { return true }
  for matter in item.matters {
    if @has_matter_hold(matter, item.days()) { return true }
  }

  false
}

fn Estate.has_matter_hold(edit self, matter: Str, span: Span) -> Bool {
  claim result == is_matter_held(@state, matter, span)

  if @firm_wide_days.by_matter.get(matter) is some(known) { return known.overlaps(span) }
  held = @state.holds.all_with_key(it => it.matter, matter).values().map(hold => hold.scope.days())
  if held.is_empty() { return false }
  days = Spans(held)
  is_held = days.overlaps(span)
  @firm_wide_days.put(matter, days)
  is_held
}

// Returns the ids of the active holds that cover the item.
pub fn Estate.holds_on(edit self, item: Item) -> List<Text> {
  if not @is_held(item) { return [] }
  var ids = @personal_holds.filter(((_, scope)) => scope.reaches(item)).map(((id, _)) => id)
  for matter in item.matters {
    for row in @state.holds.all_with_key(it => it.matter, matter) {
      if row.value().scope.reaches(item) { ids.push(row.key()) }
    }
  }

  ids.sorted()
}

// If all that matters is whether it's cleared, the first obstacle in a container settles that.
pub type Search = longest_wait | first_obstacle

pub fn Estate.verdict(
  edit self,
  path: Str,
  entry: Entry,
  today: Date,
  search: Search = :longest_wait,
) -> Verdict {
  claim (result is :cleared) == may_erase(@state, @owner, path, entry, today)

  if @state.is_erased(@owner, path) { return :erased }
  departed_on = @departed_on else return :in_use
  if not @state.completions.has((@owner, paths.top(path))) { return :listing_incomplete }
  match entry {
    :item(item) => @item_verdict(item, departed_on, today)
    :container(_) if retry.contains_held_kept_item(edit self, path) => :held
    :container(_) => @container_verdict(path, departed_on, today, search)
  }
}

fn Estate.item_verdict(edit self, item: Item, departed_on: Date, today: Date) -> Verdict {
  proved require @departed_on == some(departed_on)
  claim (result is :cleared) == is_free(@state, @owner, item, today)

  if @is_held(item) { return :held }
  period = @state.periods.get(item.retention) else panic("an item's retention period is stored")
  day = period.erasable_from(item.last_date, departed_on) else return :retained(none)
  if today < day { :retained(day) } else { :cleared }
}

// A container waits for each item in it, at any depth, that would be lost with it.
fn Estate.container_verdict(
  edit self,
  path: Str,
  departed_on: Date,
  today: Date,
  search: Search,
) -> Verdict {
  proved require @departed_on == some(departed_on)
  claim (result is :cleared) == is_all_expendable(@state, @owner, path, today)

  (state, owner) = (@state, copy @owner)
  var verdict: Verdict = :cleared
  for row in state.contents(owner, path) {
    invariant if verdict is :cleared {
      every inner: Text {
        if inner.starts_with(path + "/")
            and _rest.rows_left().get((@owner, inner)) is none
            and @state.entries.row((@owner, inner)) is some(entry) {
          is_expendable(@state, @owner, inner, entry, today)
        }
      }
    }

    verdict = @also_waiting_for(row.key().1, row.value(), verdict, departed_on, today)
    if verdict is :held or (search is :first_obstacle and verdict is not :cleared) { break }
  }

  verdict
}

// Returns a container's verdict, given its verdict so far and one more entry that's in it.
fn Estate.also_waiting_for(
  edit self,
  path: Str,
  entry: Entry,
  so_far: Verdict,
  departed_on: Date,
  today: Date,
) -> Verdict {
  proved require @departed_on == some(departed_on)
  claim (result is :cleared)
    == (so_far is :cleared and is_expendable(@state, @owner, path, entry, today))

  :item(item) = entry else return so_far
  if @state.copies.has((@owner, path)) { return so_far }
  wait = longer_wait(so_far, @item_verdict(item, departed_on, today))

  // Asking whether it's already gone costs the most, so that's left until it matters.
  if wait == so_far or @state.is_erased(@owner, path) { so_far } else { wait }
}

fn longer_wait(a: Verdict, b: Verdict) -> Verdict {
  claim (result is :cleared) == (a is :cleared and b is :cleared)

  match (a, b) {
    (:retained(some(a_day)), :retained(some(b_day))) => if a_day < b_day { b } else { a }
    (:cleared, _) | (_, :held) | (:retained(_), :retained(none)) => b
    else => a
  }
}

pub fn Estate.copy_of(self, path: Str) -> ConfirmedCopy? { @state.copies.get((@owner, path)) }

// A copy goes only when its item is erased by its own path.
pub fn Estate.copy_erasure(self, path: Str) -> Stamp? {
  if @state.copies.has((@owner, path)) { @state.erasures.get((@owner, path)) } else { none }
}

pub fn Estate.original_erasure(self, path: Str) -> Stamp? { @state.original_erasure(@owner, path) }
