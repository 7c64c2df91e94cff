// What counts as erased, and whose copies an erasure would take.
part of state

// An erasure is recorded for this path, or for a container around it.
pub spec fn State.was_erased(self, owner: Str, path: Str) -> Bool {
  any erased: Text {
    @erasures.row((owner, erased)) is not none
      and (path == erased or path.starts_with(erased + "/"))
  }
}

pub fn State.is_original_erased(self, owner: Str, path: Str) -> Bool {
  claim result == @was_erased(owner, path)

  var around = path
  loop {
    // No erasure was recorded for the paths that have been passed.
    invariant @was_erased(owner, path) == @was_erased(owner, around)

    if @erasures.has((owner, around)) { return true }
    around = paths.parent(around) else return false
  }
}

// The erasure that is recorded for `erased`, if that is this path or a container around it.
spec fn State.erasure_over(self, owner: Str, erased: Str, path: Str) -> Stamp? {
  if path == erased or path.starts_with(erased + "/") {
    @erasures.row((owner, erased))
  } else {
    none
  }
}

// Returns when what was at this path was erased, by itself or with a container around it.
pub fn State.original_erasure(self, owner: Str, path: Str) -> Stamp? {
  claim terminates
  claim (result is not none) == @was_erased(owner, path)

  // It's the first of the erasures that took it, since nothing can be erased twice.
  claim if result is some(first) {
    any erased: Text { @erasure_over(owner, erased, path) == some(first) }
  }

  claim every erased: Text {
    if @erasure_over(owner, erased, path) is some(other) {
      result is some(first) and first.at <= other.at
    }
  }

  own = @erasures.get((owner, path))

  // allow(deep-input): a path has at most 32 parts.
  outer = @original_erasure(owner, paths.parent(path) else return own) else return own
  if own is some(alone) and alone.at <= outer.at { alone } else { outer }
}

// Returns when this item's copy was erased, which is only ever by the item's own path.
pub fn State.copy_erasure(self, owner: Str, path: Str) -> Stamp? {
  if @copies.has((owner, path)) { @erasures.get((owner, path)) } else { none }
}

// Nothing is left of an entry. A copy goes only when its item is erased by its own path.
pub spec fn State.is_gone(self, owner: Str, path: Str) -> Bool {
  @was_erased(owner, path)
    and (@copies.row((owner, path)) is none or @erasures.row((owner, path)) is not none)
}

pub fn State.is_erased(self, owner: Str, path: Str) -> Bool {
  claim result == @is_gone(owner, path)

  if @copies.has((owner, path)) { return @erasures.has((owner, path)) }
  @is_original_erased(owner, path)
}

// Wiping this item's copy would destroy that of `other`, an item that isn't erased.
pub spec fn State.shares_copy(self, owner: Str, path: Str, other: (Text, Text)) -> Bool {
  (other.0 != owner or other.1 != path)
    and @copies.row((owner, path)) is some(own)
    and @copies.row(other) is some(theirs)
    and theirs.location == own.location
    and not @is_gone(other.0, other.1)
}

// Only the copies that an earlier build recorded can share a location.
pub fn State.items_sharing_copy(self, owner: Str, path: Str) -> List<(Text, Text)> {
  claim every other: (Text, Text) { result.has(other) == @shares_copy(owner, path, other) }

  own = @copies.get((owner, path)) else return []
  @copies
    .all_with_key(it => it.location, own.location)
    .keys()
    .filter(other => (other.0 != owner or other.1 != path) and not @erasures.has(other))
}
