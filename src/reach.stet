// What some holds cover between them, leaving aside whose items they are. Trying each hold on each
// item would be too slow if there were many of both.
import ./entry { Item }
import ./hold { Scope }
import ./spans { Span, Spans }

pub type Reach { in_any_matter: Spans, by_matter: Map<Text, Spans> }

pub spec fn Reach.includes(self, item: Item) -> Bool {
  @in_any_matter.meets(item.days()) or any matter in item.matters {
    @by_matter.get(matter) is some(days) and days.meets(item.days())
  }
}

pub fn Reach.new(scopes: [Scope]) -> Reach {
  claim every item: Item {
    result.includes(item) == any scope in scopes { scope.is_about(item) }
  }

  var in_any_matter = List<Span>(), gathered = Map<Text, List<Span>>()
  for done, scope in scopes {
    invariant every span: Span {
      in_any_matter.has(span)
        == any i in 0..done { scopes[i].matter is none and scopes[i].days() == span }
    }

    invariant every matter: Text {
      every span: Span {
        (gathered.get(matter) is some(days) and days.has(span)) == any i in 0..done {
          scopes[i].matter == some(matter) and scopes[i].days() == span
        }
      }
    }

    match scope.matter {
      none => in_any_matter.push(scope.days())
      some(matter) => gathered.get_or_insert(matter, []).push(scope.days())
    }
  }

  var by_matter = Map<Text, Spans>()
  for matter, days in gathered {
    invariant every done: Text {
      every span: Span {
        (by_matter.get(done) is some(made) and made.meets(span))
          == (not _rest.has(done)
            and gathered.get(done) is some(all)
            and any one in all { spans.meet(one, span) })
      }
    }

    by_matter[matter] = Spans(days)
  }

  Reach { in_any_matter: Spans(in_any_matter), by_matter }
}

pub fn Reach.has(self, item: Item) -> Bool {
  claim result == @includes(item)

  own = item.days()
  @in_any_matter.overlaps(own)
    or item.matters.any(matter => @by_matter.get(matter) is some(days) and days.overlaps(own))
}
