// Spans of days, filed by matter. Trying each hold on each item, or on each version of one, would
// be too slow if there were many of both. So one side is filed here, and the other is looked up.
//
// A scope's days go under its matter, or under none if it names none. An item's go under each of
// its matters, and under none too. So a scope reaches an item just if their days meet under one of
// those headings.
import ./entry { Item }
import ./hold { Scope }
import ./spans { Span, Spans }

pub type MatterDays { under_none: Spans, pub readonly by_matter: Map<Text, Spans> }

// Days that have yet to be put in order. They take far less memory than their items would.
pub type Draft { under_none: List<Span> = [], by_matter: Map<Text, List<Span>> = Map() }

pub fn Draft.new() -> Draft { Draft {} }

pub fn Draft.add_item(edit self, item: Item) {
  days = item.days()
  @under_none.push(days)
  for matter in item.matters { @by_matter.get_or_insert(matter, []).push(days) }
}

fn Draft.add_scope(edit self, scope: Scope) {
  match scope.matter {
    none => @under_none.push(scope.days())
    some(matter) => @by_matter.get_or_insert(matter, []).push(scope.days())
  }
}

pub fn MatterDays.new(draft: Draft) -> MatterDays {
  claim every span: Span {
    result.under_none.meets(span) == any one in draft.under_none { spans.meet(one, span) }
  }

  claim every matter: Text {
    every span: Span {
      (result.by_matter.get(matter) is some(made) and made.meets(span))
        == (draft.by_matter.get(matter) is some(all) and any one in all { spans.meet(one, span) })
    }
  }

  var by_matter = Map<Text, Spans>()
  for matter, days in draft.by_matter {
    invariant every done: Text {
      every span: Span {
        (by_matter.get(done) is some(made) and made.meets(span))
          == (not _rest.has(done)
            and draft.by_matter.get(done) is some(all)
            and any one in all { spans.meet(one, span) })
      }
    }

    by_matter[matter] = Spans(days)
  }

  MatterDays { under_none: Spans(draft.under_none), by_matter }
}

pub fn empty() -> MatterDays { MatterDays { under_none: Spans([]), by_matter: Map() } }

pub fn of_scopes(scopes: [Scope]) -> MatterDays {
  claim every item: Item {
    result.includes(item) == any scope in scopes { scope.is_about(item) }
  }

  var draft = Draft()
  for done, scope in scopes {
    invariant every span: Span {
      draft.under_none.has(span)
        == any i in 0..done { scopes[i].matter is none and scopes[i].days() == span }
    }

    invariant every matter: Text {
      every span: Span {
        (draft.by_matter.get(matter) is some(days) and days.has(span)) == any i in 0..done {
          scopes[i].matter == some(matter) and scopes[i].days() == span
        }
      }
    }

    draft.add_scope(scope)
  }

  filed = MatterDays(draft)
  prove every span: Span {
    filed.under_none.meets(span)
      == any scope in scopes { scope.matter is none and spans.meet(scope.days(), span) }
  }

  prove every matter: Text {
    every span: Span {
      (filed.by_matter.get(matter) is some(days) and days.meets(span)) == any scope in scopes {
        scope.matter == some(matter) and spans.meet(scope.days(), span)
      }
    }
  }

  filed
}

// Files all of one matter's days at once.
pub fn MatterDays.put(edit self, matter: Str, take days: Spans) { @by_matter[matter] = days }

pub spec fn MatterDays.includes(self, item: Item) -> Bool {
  @under_none.meets(item.days()) or any matter in item.matters {
    @by_matter.get(matter) is some(days) and days.meets(item.days())
  }
}

// Whether one of the scopes that were filed reaches this item, leaving aside whose it is.
pub fn MatterDays.meets_item(self, item: Item) -> Bool {
  claim result == @includes(item)

  days = item.days()
  @under_none.overlaps(days) or item.matters.any(matter => @overlaps_in(matter, days))
}

// Whether this scope reaches one of the items that were filed, leaving aside whose they are.
pub fn MatterDays.meets_scope(self, scope: Scope) -> Bool {
  matter = scope.matter else return @under_none.overlaps(scope.days())
  @overlaps_in(matter, scope.days())
}

fn MatterDays.overlaps_in(self, matter: Str, days: Span) -> Bool {
  @by_matter.get(matter) is some(filed) and filed.overlaps(days)
}
