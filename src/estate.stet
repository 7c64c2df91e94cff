// Which holds cover one person's items.
import time { Date }
import ./custodians { holds_on_person, is_personal }
import ./entry { Item }
import ./erasable { is_unheld }
import ./hold { Scope }
import ./matter_days { MatterDays }
import ./spans { Span, Spans }
import ./state { State }

// One person's things, with what applies to all of them looked up once.
pub type Estate {
  pub readonly state: read State,
  pub readonly owner: Text,
  pub readonly departed_on: Date?,
  personal_holds: List<(Text, Scope)>,  // the active ones on the owner's id or any of their names
  personal_days: MatterDays,

  // The days that are held in a matter, whoever the owner is. A matter is added as it's first met,
  // unless it has no holds, since her items may have millions of those.
  firm_wide_days: MatterDays,
}
  claim @state.people.row(@owner) is some(person)
    and @departed_on == @state.left(@owner).map(left => time.date(left.at))
    and (every pair in @personal_holds {
      is_personal(@state, pair.0, @owner, person)
        and @state.holds.row(pair.0)?.scope == some(pair.1)
    })
    and every id: Text {
      if is_personal(@state, id, @owner, person) {
        any pair in @personal_holds { pair.0 == id }
      }
    }
  claim every item: Item {
    @personal_days.includes(item) == any pair in @personal_holds { pair.1.is_about(item) }
  }
  claim every matter, days in @firm_wide_days.by_matter {
    every span: Span { days.meets(span) == is_matter_held(@state, matter, span) }
  }

// An active hold is on this matter, whoever the owner is, and has one of these days.
spec fn is_matter_held(state: State, matter: Str, days: Span) -> Bool {
  any id: Text {
    state.holds.row(id) is some(hold)
      and hold.released is none
      and hold.scope.custodian is :anyone
      and hold.scope.matter is some(held)
      and held == matter
      and spans.meet(hold.scope.days(), days)
  }
}

pub fn Estate.new(state: State, owner: Str) -> Estate {
  claim result.owner == owner and identical(result.state, state)

  person = state.people.get(owner) else panic("an estate's owner is registered")
  personal_holds = holds_on_person(state, owner, person).keys().map(id => (id, scope_of(state, id)))
  Estate {
    state,
    owner,
    departed_on: state.departure(owner).map(left => time.date(left.at)),
    personal_holds,
    personal_days: matter_days.of_scopes(personal_holds.map(((_, scope)) => scope)),
    firm_wide_days: matter_days.empty(),
  }
}

fn scope_of(state: State, id: Str) -> Scope {
  state.holds.read(id, hold => copy hold.scope) else panic("a hold is never removed")
}

// Making an Estate matches all of its owner's names. So work that goes from entry to entry gets its
// estates here, which makes another only when the owner changes.
pub type Estates { pub readonly state: read State, latest: Estate? }
  claim if @latest is some(estate) { identical(estate.state, @state) }

pub fn Estates.new(state: State) -> Estates { Estates { state, latest: none } }

pub fn Estates.of(edit self, owner: Str) -> edit Estate {
  if @latest?.owner != owner { @latest = Estate(@state, owner) }
  @latest else panic("it was just set")
}

pub fn Estate.is_held(edit self, item: Item) -> Bool {
  claim result == not is_unheld(@state, @owner, item)

  if @personal_days.meets_item(item) { return true }
  for matter in item.matters {
    if @has_matter_hold(matter, item.days()) { return true }
  }

  false
}

fn Estate.has_matter_hold(edit self, matter: Str, span: Span) -> Bool {
  claim result == is_matter_held(@state, matter, span)

  if @firm_wide_days.by_matter.get(matter) is some(known) { return known.overlaps(span) }
  held = @state.holds.all_with_key(it => it.matter, matter).values().map(hold => hold.scope.days())
  if held.is_empty() { return false }
  days = Spans(held)
  is_held = days.overlaps(span)
  @firm_wide_days.put(matter, days)
  is_held
}

// Returns the ids of the active holds that cover the item.
pub fn Estate.holds_on(edit self, item: Item) -> List<Text> {
  if not @is_held(item) { return [] }
  var ids = @personal_holds.filter(((_, scope)) => scope.reaches(item)).map(((id, _)) => id)
  for matter in item.matters {
    for row in @state.holds.all_with_key(it => it.matter, matter) {
      if row.value().scope.reaches(item) { ids.push(row.key()) }
    }
  }

  ids.sorted()
}
