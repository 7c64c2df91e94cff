// Whether the eraser may still go ahead with an erasure that's already recorded. It may have lost
// the first reply and wiped nothing, so what the records call erased may all still be there.
//
// A retry answers for the items of which it would destroy the last. Once it's refused, the eraser
// keeps those items, and while a hold covers one, no container around it may go.
import error
import server/http { Request, SignedIn }
import ./erasable { answers_for, is_unheld, keeps_none_held, takes_none_held, went_apart }
import ./erasure { is_inner_container, stands_alone }
import ./estate { Estate }
import ./event { AtPath }
import ./older_order
import ./paths { EntryPath }
import ./stamp { Stamp }
import ./state { database, State }
import ./truthful { is_told, only_appends, tells_only_truth }

// Fails unless the erasure of `wanted`, which was accepted earlier, may be carried out now.
pub fn check(request: Request, caller: SignedIn<Text>, owner: Str, wanted: Set<EntryPath>) {
  // A retry that may go ahead saves nothing, so no other writer has to wait for its check.
  if database.read(request, state => refusal(state, owner, wanted)) is none { return }

  older_order.fill_in(request, caller, owner, wanted)
  recorded = database.change(caller, (state, tx) => {
    tx.allow_when_full()
    record_refusal(edit state, owner, wanted, stamp.of(tx))
  })

  // The hold may have been released meanwhile, or the history may show that the item went first.
  if recorded is some(refused) { fail refused }
}

fn refusal(state: State, owner: Str, wanted: Set<EntryPath>) -> error.Error? {
  claim (result is none) == spares_all(state, owner, wanted)

  // A refusal names just one path. One whose own erasure would destroy a held item comes first,
  // wherever it is in the batch, so the whole batch is searched for each danger in turn.
  var estate = Estate(state, owner)
  held = first_with(edit estate, wanted, :destroys_held_item)
    else first_with(edit estate, wanted, :contains_held_kept_item)
  if held is some(sent) {
    refused = error.conflict("a hold has come, so keep whatever isn't wiped yet", code: "held")
    return error.with_field(refused, sent)
  }

  // An earlier build may have recorded an erasure whose copy shares its location.
  for sent in wanted {
    if state.items_sharing_copy(owner, sent).any(other => is_held_item(state, other)) {
      refused = error.conflict("a held item's copy is recorded there", code: "location_in_use")
      return error.with_field(refused, sent)
    }
  }

  none
}

type Danger = destroys_held_item | contains_held_kept_item

// Returns the first path of the batch that has this danger.
fn first_with(edit estate: Estate, wanted: Set<EntryPath>, danger: Danger) -> Text? {
  claim (result is none) == every sent in wanted {
    is_clear_of(estate.state, estate.owner, wanted, sent, danger)
  }

  for sent in wanted {
    if is_inner_container(estate.state, estate.owner, wanted, sent) { continue }
    has_danger = match danger {
      :destroys_held_item => destroys_held_item(edit estate, sent)
      :contains_held_kept_item => contains_held_kept_item(edit estate, sent)
    }

    if has_danger { return sent }
  }

  none
}

fn is_held_item(state: State, key: (Text, Text)) -> Bool {
  some(:item(item)) = state.entries.get(key) else return false
  var estate = Estate(state, key.0)
  estate.is_held(item)
}

// Whether a hold covers an item that the erasure of this path answers for.
fn destroys_held_item(edit estate: Estate, erased: Str) -> Bool {
  claim result == not takes_none_held(estate.state, estate.owner, erased)

  (state, owner) = (estate.state, copy estate.owner)
  entry = state.entries.get((owner, erased)) else panic("what was erased is listed")
  if entry is :item(item) { return estate.is_held(item) }
  for row in state.contents(owner, erased) {
    invariant identical(estate.state, state) and estate.owner == owner
    invariant every inner: Text {
      if state.entries.row((owner, inner)) is some(:item(item))
          and answers_for(state, owner, erased, inner)
          and _rest.rows_left().get((owner, inner)) is none {
        is_unheld(state, owner, item)
      }
    }

    if row.value() is :item(item)
        and estate.is_held(item)
        and is_last_in(state, owner, erased, row.key().1) {
      return true
    }
  }

  false
}

// Whether nothing is left of this item but what the container's erasure was to wipe.
fn is_last_in(state: State, owner: Str, container: Str, path: Str) -> Bool {
  proved require path.starts_with(container + "/")
  proved require state.entries.row((owner, container)) is some(:container(_))
  claim result == answers_for(state, owner, container, path)

  if not state.copies.has((owner, path)) {
    return not original_went_earlier(state, owner, container, path)
  }

  if not state.erasures.has((owner, path)) { return false }
  outer = state.erasure_order.get((owner, container)) else return true
  state.erasure_order.get((owner, path)) is some(own) and outer < own
}

// Whether it was erased before the container was, by itself or with a folder inside that.
fn original_went_earlier(state: State, owner: Str, container: Str, path: Str) -> Bool {
  proved require path.starts_with(container + "/")
  claim result == went_apart(state, owner, container, path)

  var around = path
  while around != container {
    invariant around == container or around.starts_with(container + "/")

    if state.erasures.has((owner, around)) { return true }
    around = paths.parent(around) else panic("it's inside the container")
  }

  false
}

// Whether a hold covers an item that was kept by a refused erasure inside this container.
pub fn contains_held_kept_item(edit estate: Estate, container: Str) -> Bool {
  claim result == not keeps_none_held(estate.state, estate.owner, container)

  refused = refused_inside(estate.state, estate.owner, container)
  for done, erased in refused {
    invariant every i in 0..done { takes_none_held(estate.state, estate.owner, refused[i]) }

    if destroys_held_item(edit estate, erased) { return true }
  }

  false
}

fn refused_inside(state: State, owner: Str, container: Str) -> List<Text> {
  claim every path: Text {
    result.has(path)
      == (path.starts_with(container + "/") and state.refusals.row((owner, path)) is not none)
  }

  // `under` narrows nothing more, but the proof needs it to know whose the rows are.
  rows = state.refusals.all().under(owner).with_prefix((owner, paths.inside(container)))
  prove every path: Text {
    if path.starts_with(container + "/") {
      rows.rows_left().get((owner, path)) == state.refusals.row((owner, path))
    }
  }

  prove every path: Text {
    if rows.rows_left().get((owner, path)) is not none { path.starts_with(container + "/") }
  }

  prove every key: (Text, Text) {
    if rows.rows_left().get(key) is not none { key.0 == owner }
  }

  rows.keys().map(((_, path)) => path)
}

// This returns the refusal, if there is one, since failing with it would undo its event.
fn record_refusal(
  edit state: State,
  owner: Str,
  wanted: Set<EntryPath>,
  stamp: Stamp,
) -> error.Error? {
  claim (result is none) == spares_all(old state, owner, wanted)
  claim if result is none { identical(state, old state) }
  claim if result is some(refused) {
    is_told(old state, state, :retry_refused(AtPath {
      person: owner,
      path: error.field_of(refused),
    }))
  }

  // From then on, all that this erasure answers for is kept, and nothing else is added to that.
  claim if result is not none { is_marked(old state, state, owner, wanted) }
  claim only_appends(old state, state)
  claim tells_only_truth(old state, state)

  refused = try refusal(state, owner, wanted)
  mark_kept(edit state, owner, wanted, stamp)
  state.record(stamp, :retry_refused(AtPath { person: owner, path: error.field_of(refused) }))
  refused
}

fn mark_kept(edit state: State, owner: Str, wanted: Set<EntryPath>, stamp: Stamp) {
  claim is_marked(old state, state, owner, wanted)

  for sent in wanted {
    invariant every key: (Text, Text) {
      if (old state).refusals.row(key) is none
          and key.0 == owner
          and wanted.has(key.1)
          and not _rest.has(key.1)
          and stands_alone(old state, owner, wanted, key.1) {
        state.refusals.row(key) is not none
      } else {
        state.refusals.row(key) == (old state).refusals.row(key)
      }
    }

    if not is_inner_container(state, owner, wanted, sent)
        and not state.refusals.has((owner, sent)) {
      state.refusals.insert((owner, sent), stamp)
    }
  }
}

// The claims above use these, with erasable.stet's definitions, and the code must not share them.
spec fn spares_all(state: State, owner: Str, wanted: Set<EntryPath>) -> Bool {
  every sent in wanted {
    (if stands_alone(state, owner, wanted, sent) {
      takes_none_held(state, owner, sent) and keeps_none_held(state, owner, sent)
    }) and spares_others(state, owner, sent)
  }
}

spec fn is_clear_of(
  state: State,
  owner: Str,
  wanted: Set<EntryPath>,
  sent: Str,
  danger: Danger,
) -> Bool {
  if stands_alone(state, owner, wanted, sent) {
    match danger {
      :destroys_held_item => takes_none_held(state, owner, sent)
      :contains_held_kept_item => keeps_none_held(state, owner, sent)
    }
  }
}

// No held item would lose its copy along with that of `sent`.
spec fn spares_others(state: State, owner: Str, sent: Str) -> Bool {
  every other: (Text, Text) {
    if state.shares_copy(owner, sent, other) and state.entries.row(other) is some(:item(item)) {
      is_unheld(state, other.0, item)
    }
  }
}

// The erasures of `wanted` are now among the refused ones, and nothing else about those has
// changed.
spec fn is_marked(before: State, after: State, owner: Str, wanted: Set<EntryPath>) -> Bool {
  every key: (Text, Text) {
    if before.refusals.row(key) is none
        and key.0 == owner
        and wanted.has(key.1)
        and stands_alone(before, owner, wanted, key.1) {
      after.refusals.row(key) is not none
    } else {
      after.refusals.row(key) == before.refusals.row(key)
    }
  }
}
