// Many spans of days, kept so that one binary search tells whether another overlaps any of them.

// Its ends are the numbers of its first and last days.
pub data Span { first: Int, last: Int }

pub spec fn meet(a: Span, b: Span) -> Bool { a.first <= b.last and b.first <= a.last }

pub type Spans { pub readonly ordered: List<Span> }
  claim is_in_order(@ordered)

spec fn is_in_order(spans: [Span]) -> Bool {
  every j in 0..spans.size {
    every i in 0..j {
      spans[i].first <= spans[j].first and spans[i].last <= spans[j].last
    }
  }
}

pub spec fn Spans.meets(self, other: Span) -> Bool {
  any span in @ordered { meet(span, other) }
}

// This leaves out a span that lies inside an earlier one, so both of the others' ends are in order.
pub fn Spans.new(spans: [Span]) -> Spans {
  claim every other: Span {
    result.meets(other) == any span in spans { meet(span, other) }
  }

  by_first = spans.sorted_by(each => each.first)
  var ordered = List<Span>()
  for done, span in by_first {
    invariant every kept in ordered {
      any i in 0..done { by_first[i] == kept }
    }

    invariant every i in 0..done {
      any kept in ordered {
        kept.first <= by_first[i].first and by_first[i].last <= kept.last
      }
    }

    if ordered.last() is some(latest) and span.last <= latest.last { continue }
    ordered.push(span)
  }

  Spans { ordered }
}

// Of the spans that don't end too early, the first begins soonest, so it's the only one to try.
pub fn Spans.overlaps(self, other: Span) -> Bool {
  claim result == @meets(other)

  too_early = @ordered.partition_point(span => span.last < other.first)
  @ordered.get(too_early) is some(span) and span.first <= other.last
}
