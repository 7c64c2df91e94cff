// The days and matters that an item has had in any of its versions. A story tries every hold
// against these, and trying each version in turn would be too slow if there were many of both.
import time { DayNumber }
import ./entry { Item }
import ./hold { Scope }

data Span { first: DayNumber, last: DayNumber }

// What a story needs of an item's versions, which takes far less memory than they would.
pub type Versions {
  pub readonly periods: Set<Text> = Set(),
  in_any_matter: List<Span> = [],
  by_matter: Map<Text, List<Span>> = Map(),
}

pub fn Versions.new() -> Versions { Versions {} }

pub fn Versions.add(edit self, version: Item) {
  span = Span { first: version.first_date.day_number(), last: version.last_date.day_number() }
  @periods.add(version.retention)
  @in_any_matter.push(span)
  for matter in version.matters { @by_matter.get_or_insert(matter, []).push(span) }
}

// Each list has both of its spans' ends in order.
pub type Footprint { in_any_matter: List<Span>, by_matter: Map<Text, List<Span>> }

pub fn Footprint.new(versions: Versions) -> Footprint {
  var by_matter = Map<Text, List<Span>>()
  for matter, spans in versions.by_matter { by_matter[matter] = in_order(spans) }
  Footprint { in_any_matter: in_order(versions.in_any_matter), by_matter }
}

// This leaves out a span that lies inside an earlier one.
fn in_order(spans: [Span]) -> List<Span> {
  var kept = List<Span>()
  for span in spans.sorted_by(each => each.first) {
    if kept.last() is some(latest) and span.last <= latest.last { continue }
    kept.push(span)
  }

  kept
}

// Whether the scope reaches any one of the versions, leaving aside whose item it is.
pub fn Footprint.fits(self, scope: Scope) -> Bool {
  matter = scope.matter else return overlaps(@in_any_matter, scope)
  @by_matter.get(matter) is some(spans) and overlaps(spans, scope)
}

// Of the spans that don't end too early, the first begins soonest, so it's the only one to try.
fn overlaps(spans: [Span], scope: Scope) -> Bool {
  (from, through) = (scope.from?.day_number(), scope.through?.day_number())
  too_early = spans.partition_point(span => from is some(day) and span.last < day)
  span = spans.get(too_early) else return false
  not (through is some(day) and day < span.first)
}
