// The rules that every change to the tables has to pass. Each is checked on every write, and proved
// of every route. src/rule.stet has what each one tests.
part of state

pub State is saved_state.Stored {
  // A key may end while a request that used it is on its way to a change.
  fn check_caller(self, user: saved_state.AppUser, _now: Moment) {
    if user.key_hash is some(id) and @live_key(id) is none {
      fail error.new(401, "your sign-in has ended", code: "sign_in_ended")
    }
  }

  fn rules(before: State, after: State, edit tx: Tx) {
    // A new table won't compile until it's listed here, so that its rules aren't forgotten.
    State {
      people: _,
      departures: _,
      keys: _,
      holds: _,
      periods: _,
      grants: _,
      entries: _,
      completions: _,
      copies: _,
      erasures: _,
      erasure_order: _,
      refusals: _,
      history: _,
    } = after

    // People, and what they may do.
    people_stay = tx.keeps_rule(
      "a person, their names and their departure are never forgotten",
      rule.people_stay(before, after),
    )
    proved require people_stay

    keys_stay = tx.keeps_rule(
      "a key keeps its holder and role, and stays revoked",
      rule.keys_stay(before, after),
    )
    proved require keys_stay

    grants_stay = tx.keeps_rule(
      "a grant never changes, except that it's revoked once",
      rule.grants_stay(before, after),
    )
    proved require grants_stay

    // Holds and retention periods.
    holds_stay = tx.keeps_rule(
      "a hold never changes, except that it's released once",
      rule.holds_stay(before, after),
    )
    proved require holds_stay

    periods_stay = tx.keeps_rule(
      "a retention period is never removed, since items name it",
      rule.periods_stay(before, after),
    )
    proved require periods_stay

    // Entries, and their listings.
    entries_stay = tx.keeps_rule(
      "an entry stays listed, and no correction takes it out of a hold",
      rule.entries_stay(before, after),
    )
    proved require entries_stay

    erased_stay = tx.keeps_rule(
      "what is erased is neither corrected nor added to",
      rule.erased_stay(before, after),
    )
    proved require erased_stay

    listing_reopens =
      tx.keeps_rule("a new entry reopens its listing", rule.listing_reopens(before, after))
    proved require listing_reopens

    left_first = tx.keeps_rule(
      "no listing is complete while its owner works here",
      rule.left_first(before, after),
    )
    proved require left_first

    digests_stay =
      tx.keeps_rule("an item that has a copy keeps its digest", rule.digests_stay(before, after))
    proved require digests_stay

    // Copies.
    copies_stay = tx.keeps_rule(
      "a copy is neither made nor withdrawn once its original is gone",
      rule.copies_stay(before, after),
    )
    proved require copies_stay

    erased_copies_stay =
      tx.keeps_rule("an erased item's copy never moves", rule.erased_copies_stay(before, after))
    proved require erased_copies_stay

    copies_apart =
      tx.keeps_rule("no copy is put at another item's location", rule.copies_apart(before, after))
    proved require copies_apart

    // Erasures.
    today = time.date(tx.now)
    others_spared =
      tx.keeps_rule("no erasure takes another item's copy", rule.others_spared(before, after))
    proved require others_spared

    only_cleared = tx.keeps_rule(
      "only what is cleared is erased, and that record stays",
      rule.only_cleared(before, after, today),
    )
    proved require only_cleared

    order_stays =
      tx.keeps_rule("the order of erasures never changes", rule.order_stays(before, after))
    proved require order_stays

    refusals_stay = tx.keeps_rule(
      "what the eraser was told to keep is kept for good",
      rule.refusals_stay(before, after),
    )
    proved require refusals_stay

    // The history.
    history_grows = tx.keeps_rule(
      "an event is never changed or removed, and leaves no gap",
      rule.history_grows(before, after),
    )
    proved require history_grows

    // These are only proved, and never run. The `if` leaves out the tests that break a rule.
    if not tx.skips_proof {
      proved require if is_tree(before) { is_tree(after) }
      proved require truthful.tells_all(before, after)
      proved require truthful.tells_only_truth(before, after)
      proof erasable.rules_lose_nothing(before, after, today)
      proved require if is_tree(before) { loses_nothing(before, after, today) }
    }
  }
}
