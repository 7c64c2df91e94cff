// How events are added to the history, and found in it.
part of state

// Adds an event to the history. Call it in the change that does what the event tells of.
pub fn State.record(edit self, stamp: Stamp, take act: Act) {
  // This isn't `live_key`, since its holder may just have recorded her own departure.
  by_person = @keys.get(stamp.by)?.person
  @history.insert(@history.size() + 1, Event { stamp, by_person, act })
}

pub fn State.event(self, seq: Int) -> Event {
  @history.get(seq) else panic("an event is never removed")
}

// These are saved on disk. After any edit to them, to `add_keys` or to what that calls, even a new
// name, the next start goes through the whole history while requests wait.
pub data EventIndexes {
  person: store.Index<Text>,
  hold: store.Index<Text>,
  review: store.Index<(Text, Text, Text, Date)>,

  // An item's story is gathered from these.
  place: store.Index<(Text, Text)>,  // an owner and a path, which is "" for the person herself
  correction: store.Index<(Text, Text)>,
  period: store.Index<Text>,
  placing_or_release: store.Index<Text>,

  // This lets a reviewer's story count its events without reading them.
  custody: store.Index<(Text, Text, Text)>,  // a place and a hold, which is "" for any
}

pub EventIndexes is store.Indexes<Int, Event> {
  fn add_keys(edit self, _seq: Int, event: Event) {
    // No change of an item's digest, dates or copy is kept from any of its reviewers.
    claim match event.act {
      :listed(act) | :corrected(act) => @custody.has((act.person, act.path, ""))
        or (act.before is some(was)
          and was.sha256 == act.after.sha256
          and (was.first_date, was.last_date) == (act.after.first_date, act.after.last_date))
      :copy_confirmed(act) | :copy_moved(act) | :copy_withdrawn(act) =>
        @custody.has((act.person, act.path, ""))
      else => true
    }

    if event.act.place() is some((person, path)) {
      @person.add(person)
      @place.add((person, path else ""))
    }

    if event.act.hold() is some(id) { @hold.add(id) }
    if event.review_key() is some(key) { @review.add(key) }
    if event.act.custody_key() is some(key) { @custody.add(key) }
    match event.act {
      :corrected(act) => @correction.add((act.person, act.path))
      :period_set(act) => @period.add(act.period)
      :hold_placed(act) | :hold_released(act) => @placing_or_release.add(act.hold)
      else => {}
    }
  }
}

// The rest return events' numbers. Ask them, so that no other file has to know what "" stands for.

// Her departure, and the names that were added to hers.
pub fn State.events_of_person_herself(self, owner: Str) -> List<Int> {
  @history.all_with_key(it => it.place, (owner, "")).keys()
}

// All that happened at this path, or at a container around it.
pub fn State.events_over(self, owner: Str, path: Str) -> List<Int> {
  paths.at_and_around(path)
    .flat_map(at => @history.all_with_key(it => it.place, (owner, at)).keys())
}

// Those of them that are shown to the reviewers of any hold.
pub fn State.custody_over(self, owner: Str, path: Str) -> List<Int> {
  paths.at_and_around(path).flat_map(at => {
    @history.all_with_key(it => it.custody, (owner, at, "")).keys()
  })
}

pub fn State.reviews_under(self, hold: Str, owner: Str, path: Str) -> List<Int> {
  @history.all_with_key(it => it.custody, (owner, path, hold)).keys()
}
