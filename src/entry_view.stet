// How the records team and counsel are shown an entry. Reviewers never get this.
import json { Json }
import time { Date }
import ./clearance { Estate, Verdict }
import ./entry { Entry }

pub data EntryView is Json {
  person: Text,
  path: Text,
  kind: Text,
  status: Text? = none,
  erasable_from: Date? = none,
  holds: List<Text>? = none,
  first_date: Date? = none,
  last_date: Date? = none,
  matters: List<Text>? = none,
  retention: Text? = none,
  sha256: Text? = none,
}

pub table status(verdict: Verdict) -> Str {
  :in_use             => "in_use"
  :listing_incomplete => "listing_incomplete"
  :held               => "held"
  :retained(_)        => "retained"
  :cleared            => "cleared"
}

pub fn of(estate: Estate, path: Str, entry: Entry, today: Date) -> EntryView {
  match entry {
    :container(kind) => EntryView { person: estate.owner, path, kind: kind.name }
    :item(item) => {
      verdict = estate.verdict(path, item, today)
      EntryView {
        person: estate.owner,
        path,
        kind: "item",
        status: status(verdict),
        erasable_from: if verdict is :retained(day) { day } else { none },
        holds: estate.holds_on(item),
        first_date: item.first_date,
        last_date: item.last_date,
        matters: item.matters,
        retention: item.retention,
        sha256: item.sha256,
      }
    }
  }
}
