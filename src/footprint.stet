// The days and matters that an item has had in any of its versions. A story tries every hold
// against these, and trying each version in turn would be too slow if there were many of both.
import ./entry { Item }
import ./hold { Scope }
import ./spans { Span, Spans }

// What a story needs of an item's versions, which takes far less memory than they would.
pub type Versions {
  pub readonly periods: Set<Text> = Set(),
  in_any_matter: List<Span> = [],
  by_matter: Map<Text, List<Span>> = Map(),
}

pub fn Versions.new() -> Versions { Versions {} }

pub fn Versions.add(edit self, version: Item) {
  span = version.days()
  @periods.add(version.retention)
  @in_any_matter.push(span)
  for matter in version.matters { @by_matter.get_or_insert(matter, []).push(span) }
}

pub type Footprint { in_any_matter: Spans, by_matter: Map<Text, Spans> }

pub fn Footprint.new(versions: Versions) -> Footprint {
  var by_matter = Map<Text, Spans>()
  for matter, days in versions.by_matter { by_matter[matter] = Spans(days) }
  Footprint { in_any_matter: Spans(versions.in_any_matter), by_matter }
}

// Whether the scope reaches any one of the versions, leaving aside whose item it is.
pub fn Footprint.fits(self, scope: Scope) -> Bool {
  matter = scope.matter else return @in_any_matter.overlaps(scope.days())
  @by_matter.get(matter) is some(days) and days.overlaps(scope.days())
}
