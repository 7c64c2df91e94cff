// Fills in `State.erasure_order` for the erasures that an earlier build recorded. Without its
// position there, a container's retry answers for every erased copy in it, even one that went
// first.
import server/http { Request, SignedIn }
import ./erasure { is_inner_container }
import ./paths { EntryPath }
import ./state { database, State }

// Saves the positions that a retry of `wanted` needs, as far as the history has them.
pub fn fill_in(request: Request, caller: SignedIn<Text>, owner: Str, wanted: Set<EntryPath>) {
  missing = database.read(request, state => missing_positions(state, owner, wanted))

  // A large container's positions could be more than one change may write.
  for positions in missing.chunks(5_000) {
    database.change(caller, (state, tx) => {
      tx.allow_when_full()
      save(edit state, owner, positions)
    })
  }
}

// Returns paths and their positions. A container comes after its items, so that it's safe to save
// only the start of the list.
pub fn missing_positions(state: State, owner: Str, wanted: Set<EntryPath>) -> List<(Text, Int)> {
  var positions = List<(Text, Int)>()
  for sent in wanted {
    if state.entries.get((owner, sent)) is not some(:container(_))
        or is_inner_container(state, owner, wanted, sent)
        or state.erasure_order.has((owner, sent)) {
      continue
    }

    outer = erased_event(state, owner, sent) else continue
    for row in state.erasures.all().with_prefix((owner, paths.inside(sent))) {
      key = row.key()
      if state.copies.has(key) and erased_event(state, owner, key.1) is some(seq) {
        positions.push((key.1, seq))
      }
    }

    positions.push((sent, outer))
  }

  positions
}

pub fn save(edit state: State, owner: Str, positions: [(Text, Int)]) {
  for (path, seq) in positions {
    if not state.erasure_order.has((owner, path)) { state.erasure_order.insert((owner, path), seq) }
  }
}

// Returns the `seq` of this path's `erased`, or none if that came before the history began.
fn erased_event(state: State, owner: Str, path: Str) -> Int? {
  for row in state.history.all_with_key(it => it.place, (owner, path)).reversed() {
    if row.value().act is :erased(_) { return row.key() }
  }

  none
}
