// The rules that every change to the tables has to pass.
part of state

pub State is saved_state.Stored {
  // A key may end while a request that used it is on its way to a change.
  fn check_caller(self, user: saved_state.AppUser, _now: Moment) {
    if user.key_hash is some(id) and @live_key(id) is none {
      fail error.new(401, "your sign-in has ended", code: "sign_in_ended")
    }
  }

  fn rules(before: State, after: State, edit tx: Tx) {
    // A new table won't compile until it's listed here.
    State {
      people,
      departures,
      keys,
      holds,
      periods,
      grants,
      entries,
      completions,
      copies,
      erasures,
      erasure_order,
      refusals,
      history,
    } = after

    people_stay = people.all_changes(before.people, (_, old_row, new_row) => {
      was = old_row else return true
      now = new_row else return false
      was.names.all(name => now.names.has(name)) and now.older_departure == was.older_departure
    }) and departures.all_changes(before.departures, (id, _, _) => before.is_employed(id))

    kept_people_stay =
      tx.keeps_rule("a person, their names and their departure are never forgotten", people_stay)
    proved require kept_people_stay

    // A key that lost its holder would outlast her departure.
    keys_stay = keys.all_changes(before.keys, (_, old_row, new_row) => {
      now = new_row else return false
      was = old_row else return now.person is not none or now.role is :directory
      now == Key { ..was, is_revoked: true }
    })

    kept_keys_stay = tx.keeps_rule("a key keeps its holder and role, and stays revoked", keys_stay)
    proved require kept_keys_stay

    grants_stay = grants.all_changes(before.grants, (_, old_row, new_row) => {
      was = old_row else return true
      now = new_row else return false
      was.revoked is none and now == Grant { ..was, revoked: now.revoked }
    })

    kept_grants_stay =
      tx.keeps_rule("a grant never changes, except that it's revoked once", grants_stay)
    proved require kept_grants_stay

    holds_stay = holds.all_changes(before.holds, (_, old_row, new_row) => {
      was = old_row else return true
      now = new_row else return false
      was.released is none and now == Hold { ..was, released: now.released }
    })

    kept_holds_stay =
      tx.keeps_rule("a hold never changes, except that it's released once", holds_stay)
    proved require kept_holds_stay

    periods_stay = periods.all_changes(before.periods, (_, _, period) => period is not none)
    kept_periods_stay =
      tx.keeps_rule("a retention period is never removed, since items name it", periods_stay)
    proved require kept_periods_stay

    unheld = prejudged.unheld(before, after)
    entries_stay = entries.all_changes(before.entries, (key, old_row, new_row) => {
      match (old_row, new_row) {
        (none, _) => true
        (some(:item(was)), some(:item(now))) =>
          now.widens(was) or unheld.has(key) or not Estate(before, key.0).is_held(was)
        else => false
      }
    })

    kept_entries_stay =
      tx.keeps_rule("an entry stays listed, and no correction takes it out of a hold", entries_stay)
    proved require kept_entries_stay

    // Whatever is in an erased container counts as erased, so an entry that came later would be
    // erased without ever having been cleared.
    erased_stay = entries.all_changes(before.entries, ((owner, path), old_row, _) => {
      if old_row is not none { return not before.is_erased(owner, path) }
      not after.is_original_erased(owner, paths.parent(path) else return true)
    })

    kept_erased_stay =
      tx.keeps_rule("what is erased is neither corrected nor added to", erased_stay)
    proved require kept_erased_stay

    listing_reopens = entries.all_changes(before.entries, ((owner, path), old_row, _) => {
      old_row is not none or not completions.has((owner, paths.top(path)))
    })

    kept_listing_reopens = tx.keeps_rule("a new entry reopens its listing", listing_reopens)
    proved require kept_listing_reopens

    left_first = completions.all_changes(before.completions, ((owner, _), _, new_row) => {
      new_row is none or not before.is_employed(owner)
    })

    kept_left_first = tx.keeps_rule("no listing is complete while its owner works here", left_first)
    proved require kept_left_first

    digests_stay = entries.all_changes(before.entries, (key, old_row, new_row) => {
      (some(:item(was)), some(:item(now))) = (old_row, new_row) else return true
      now.sha256 == was.sha256 or not copies.has(key)
    })

    kept_digests_stay = tx.keeps_rule("an item that has a copy keeps its digest", digests_stay)
    proved require kept_digests_stay

    copies_stay = copies.all_changes(before.copies, ((owner, path), old_row, new_row) => {
      (old_row is not none and new_row is not none) or not after.is_original_erased(owner, path)
    })

    kept_copies_stay =
      tx.keeps_rule("a copy is neither made nor withdrawn once its original is gone", copies_stay)
    proved require kept_copies_stay

    // The eraser has already been told where the copy is.
    erased_copies_stay = copies.all_changes(before.copies, (key, _, _) => not erasures.has(key))
    kept_erased_copies_stay = tx.keeps_rule("an erased item's copy never moves", erased_copies_stay)
    proved require kept_erased_copies_stay

    // Erasing an item destroys what's at its copy's location, which mustn't be another's copy.
    copies_apart = copies.all_new_values(
      before.copies,
      made => made.location,
      location => copies.count_by(it => it.location, location) <= 1,
    )

    kept_apart = tx.keeps_rule("no copy is put at another item's location", copies_apart)
    proved require kept_apart

    others_spared = erasures.all_changes(before.erasures, ((owner, path), _, _) => {
      before.items_sharing_copy(owner, path).is_empty()
    })

    kept_others_spared = tx.keeps_rule("no erasure takes another item's copy", others_spared)
    proved require kept_others_spared

    today = time.date(tx.now)
    cleared = prejudged.cleared(before, after, today)
    only_cleared = erasures.all_changes(before.erasures, (key, old_row, _) => {
      entry = before.entries.get(key) else return false
      old_row is none
        and (cleared.has(key) or Estate(before, key.0).verdict(key.1, entry, today) is :cleared)
    })

    kept_only_cleared =
      tx.keeps_rule("only what is cleared is erased, and that record stays", only_cleared)
    proved require kept_only_cleared

    order_stays =
      erasure_order.all_changes(before.erasure_order, (_, old_row, _) => old_row is none)
    kept_order_stays = tx.keeps_rule("the order of erasures never changes", order_stays)
    proved require kept_order_stays

    refusals_stay = refusals.all_changes(before.refusals, (_, old_row, _) => old_row is none)
    kept_refusals_stay =
      tx.keeps_rule("what the eraser was told to keep is kept for good", refusals_stay)
    proved require kept_refusals_stay

    (first_new, last_new) = (before.history.size() + 1, history.size())
    history_grows = history.all_changes(before.history, (seq, old_row, _) => {
      old_row is none and first_new <= seq <= last_new
    })

    kept_history_grows =
      tx.keeps_rule("an event is never changed or removed, and leaves no gap", history_grows)
    proved require kept_history_grows

    // These are only proved, and never run. The `if` leaves out the tests that break a rule.
    if not tx.skips_proof {
      proved require if is_tree(before) { is_tree(after) }
      proved require truthful.tells_all(before, after)
      proved require truthful.tells_only_truth(before, after)
      proof erasable.rules_lose_nothing(before, after, today)
      proved require if is_tree(before) { loses_nothing(before, after, today) }
    }
  }
}
