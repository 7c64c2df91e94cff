// How the records team and counsel are shown an entry. Reviewers never get this.
import json { Json }
import time { Date }
import ./clearance { Verdict }
import ./entry { ConfirmedCopy, Entry }
import ./erasable { may_erase }
import ./estate { Estate }
import ./stamp { Stamp }

pub data EntryView {
  person: Text,
  path: Text,
  kind: Text,
  status: Text,
  erasable_from: Date?,
  original_erased: Stamp?,  // If its status isn't "erased" too, only its copy is left.

  // Only an item has these.
  holds: List<Text>? = none,
  first_date: Date? = none,
  last_date: Date? = none,
  matters: List<Text>? = none,
  retention: Text? = none,
  sha256: Text? = none,
  confirmed_copy: ConfirmedCopy? = none,
  copy_erased: Stamp? = none,
}

pub EntryView is Json { confirmed_copy as "copy" }

pub table status(verdict: Verdict) -> Literal {
  :erased             => "erased"
  :in_use             => "in_use"
  :listing_incomplete => "listing_incomplete"
  :held               => "held"
  :retained(_)        => "retained"
  :cleared            => "cleared"
}

pub fn of(edit estate: Estate, path: Str, entry: Entry, today: Date) -> EntryView {
  claim result.person == estate.owner and result.path == path
  claim (result.status == "cleared") == may_erase(estate.state, estate.owner, path, entry, today)

  verdict = clearance.verdict(edit estate, path, entry, today)
  var view = EntryView {
    person: estate.owner,
    path,
    kind: entry.kind_name(),
    status: status(verdict),
    erasable_from: if verdict is :retained(day) { day } else { none },
    original_erased: estate.state.original_erasure(estate.owner, path),
  }

  if entry is :item(item) {
    view.holds = estate.holds_on(item)
    view.first_date = item.first_date
    view.last_date = item.last_date
    view.matters = item.matters
    view.retention = item.retention
    view.sha256 = item.sha256
    view.confirmed_copy = estate.state.copies.get((estate.owner, path))
    view.copy_erased = estate.state.copy_erasure(estate.owner, path)
  }

  view
}
