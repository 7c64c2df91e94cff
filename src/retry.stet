// Whether the eraser may still go ahead with an erasure that's already recorded. It may have lost
// the first reply and wiped nothing, so what the records call erased may all still be there.
import error
import server/http { Request, SignedIn }
import ./clearance { Estate }
import ./erasable { is_unheld, keeps_none_held, takes_none_held }
import ./erasure { is_inner_container, stands_alone }
import ./event { AtPath }
import ./kept
import ./older_order
import ./paths { EntryPath }
import ./stamp { Stamp }
import ./state { database, State }
import ./truthful { is_told, only_appends, tells_only_truth }

// Fails unless the erasure of `wanted`, which was accepted earlier, may be carried out now.
pub fn check(request: Request, caller: SignedIn<Text>, owner: Str, wanted: Set<EntryPath>) {
  // A retry that may go ahead saves nothing, so no other writer has to wait for its check.
  if database.read(request, state => refusal(state, owner, wanted)) is none { return }

  older_order.fill_in(request, caller, owner, wanted)
  recorded = database.change(caller, (state, tx) => {
    tx.allow_when_full()
    record_refusal(edit state, owner, wanted, stamp.of(tx))
  })

  // The hold may have been released meanwhile, or the history may show that the item went first.
  if recorded is some(refused) { fail refused }
}

// No held item would lose its copy along with that of `sent`.
spec fn spares_others(state: State, owner: Str, sent: Str) -> Bool {
  every other: (Text, Text) {
    if state.shares_copy(owner, sent, other) and state.entries.row(other) is some(:item(item)) {
      is_unheld(state, other.0, item)
    }
  }
}

spec fn spares_all(state: State, owner: Str, wanted: Set<EntryPath>) -> Bool {
  every sent in wanted {
    (if stands_alone(state, owner, wanted, sent) {
      takes_none_held(state, owner, sent) and keeps_none_held(state, owner, sent)
    }) and spares_others(state, owner, sent)
  }
}

fn require_spared(state: State, owner: Str, wanted: Set<EntryPath>) {
  claim succeeds == spares_all(state, owner, wanted)

  var estate = Estate(state, owner)
  for sent in wanted {
    invariant identical(estate.state, state) and estate.owner == owner
    invariant every done in wanted {
      if not _rest.has(done) and stands_alone(state, owner, wanted, done) {
        takes_none_held(state, owner, done)
      }
    }

    if not is_inner_container(state, owner, wanted, sent)
        and kept.answers_for_held(edit estate, sent) {
      fail held(sent)
    }
  }

  for sent in wanted {
    invariant identical(estate.state, state) and estate.owner == owner
    invariant every done in wanted {
      if not _rest.has(done) and stands_alone(state, owner, wanted, done) {
        keeps_none_held(state, owner, done)
      }
    }

    if not is_inner_container(state, owner, wanted, sent) and kept.has_held(edit estate, sent) {
      fail held(sent)
    }
  }

  // An earlier build may have recorded an erasure whose copy shares its location.
  for sent in wanted {
    if state.items_sharing_copy(owner, sent).any(other => is_held_item(state, other)) {
      refused = error.conflict("a held item's copy is recorded there", code: "location_in_use")
      fail error.with_field(refused, sent)
    }
  }
}

fn held(sent: Str) -> error.Error {
  refused = error.conflict("a hold has come, so keep whatever isn't wiped yet", code: "held")
  error.with_field(refused, sent)
}

fn refusal(state: State, owner: Str, wanted: Set<EntryPath>) -> error.Error? {
  require_spared(state, owner, wanted) catch refused { return refused }
  none
}

// This returns the refusal, if there is one, since failing with it would undo its event.
fn record_refusal(
  edit state: State,
  owner: Str,
  wanted: Set<EntryPath>,
  stamp: Stamp,
) -> error.Error? {
  claim (result is none) == spares_all(old state, owner, wanted)
  claim if result is none { identical(state, old state) }
  claim if result is some(refused) {
    is_told(old state, state, :retry_refused(AtPath {
      person: owner,
      path: error.field_of(refused),
    }))
  }

  // From then on, all that this erasure answers for is kept, and nothing else is added to that.
  claim if result is not none { is_marked(old state, state, owner, wanted) }
  claim only_appends(old state, state)
  claim tells_only_truth(old state, state)

  refused = try refusal(state, owner, wanted)
  mark_kept(edit state, owner, wanted, stamp)
  state.record(stamp, :retry_refused(AtPath { person: owner, path: error.field_of(refused) }))
  refused
}

fn mark_kept(edit state: State, owner: Str, wanted: Set<EntryPath>, stamp: Stamp) {
  claim is_marked(old state, state, owner, wanted)

  for sent in wanted {
    invariant every key: (Text, Text) {
      if (old state).refusals.row(key) is none
          and key.0 == owner
          and wanted.has(key.1)
          and not _rest.has(key.1)
          and stands_alone(old state, owner, wanted, key.1) {
        state.refusals.row(key) is not none
      } else {
        state.refusals.row(key) == (old state).refusals.row(key)
      }
    }

    if not is_inner_container(state, owner, wanted, sent)
        and not state.refusals.has((owner, sent)) {
      state.refusals.insert((owner, sent), stamp)
    }
  }
}

// The erasures of `wanted` are now among the refused ones, and nothing else about those has
// changed.
spec fn is_marked(before: State, after: State, owner: Str, wanted: Set<EntryPath>) -> Bool {
  every key: (Text, Text) {
    if before.refusals.row(key) is none
        and key.0 == owner
        and wanted.has(key.1)
        and stands_alone(before, owner, wanted, key.1) {
      after.refusals.row(key) is not none
    } else {
      after.refusals.row(key) == before.refusals.row(key)
    }
  }
}

fn is_held_item(state: State, key: (Text, Text)) -> Bool {
  some(:item(item)) = state.entries.get(key) else return false
  var estate = Estate(state, key.0)
  estate.is_held(item)
}
