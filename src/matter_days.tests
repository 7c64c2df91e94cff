import time { Date }

type Day = Int where 1 <= it <= 9
type Matter = acme | zenith
data Version { one_end: Day, other_end: Day, matters: List<Matter> }

fn date(day: Day) -> Date { Date.of(2020, 1, day) else panic("that's a date") }

fn Version.item(self) -> Item {
  Item {
    first_date: date(min(@one_end, @other_end)),
    last_date: date(max(@one_end, @other_end)),
    matters: @matters.map(matter => Text(matter.name)),
    retention: "none",
    sha256: "0".repeat(64),
  }
}

test "a scope meets the filed versions just if it reaches one of them" (drawn: List<Version>) {
  versions = drawn.map(version => version.item())
  var draft = Draft()
  for version in versions { draft.add_item(version) }
  filed = MatterDays(draft)
  var ends: List<Date?> = [none]
  for day in 1..=9 { ends.push(date(day)) }
  matters: List<Text?> = [none, "acme", "zenith"]
  for from in ends {
    for through in ends {
      for matter in matters {
        scope = Scope { custodian: :person("jane"), matter, from, through }
        expect filed.meets_scope(scope) == versions.any(version => scope.reaches(version))
      }
    }
  }
}
