// The days and matters that an item has had in any of its versions. A story tries every hold
// against these, and trying each version in turn would be too slow if there were many of both.
import time { Date }
import ./entry { Item }
import ./hold { Scope }

pub type Footprint { in_any_matter: Spans = Spans {}, by_matter: Map<Text, Spans> = Map() }

pub fn Footprint.new(take versions: List<Item>) -> Footprint {
  var footprint = Footprint {}
  versions.sort_by(version => version.first_date)
  for version in versions {
    footprint.in_any_matter.add(version)
    for matter in version.matters {
      footprint.by_matter.get_or_insert(matter, Spans {}).add(version)
    }
  }

  footprint
}

// Whether the scope reaches any one of the versions, leaving aside whose item it is.
pub fn Footprint.fits(self, scope: Scope) -> Bool {
  matter = scope.matter else return @in_any_matter.overlap(scope)
  @by_matter.get(matter) is some(spans) and spans.overlap(scope)
}

data Span { first: Date, last: Date }

// Both ends are in order, since a span that lies inside an earlier one is left out.
type Spans { list: List<Span> = [] }

// Versions have to be added in the order of their first dates.
fn Spans.add(edit self, version: Item) {
  if @list.last() is some(latest) and version.last_date <= latest.last { return }
  @list.push(Span { first: version.first_date, last: version.last_date })
}

// Of the spans that don't end too early, the first begins soonest, so it's the only one to try.
fn Spans.overlap(self, scope: Scope) -> Bool {
  too_early = @list.partition_point(span => scope.from is some(from) and span.last < from)
  span = @list.get(too_early) else return false
  not (scope.through is some(through) and through < span.first)
}
