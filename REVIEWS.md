# Reviews

## 2027-01-09, of commit 55199a5

Tried, on the built server: odd and longest paths, names and matters; the edges of dates and of a grant's
expiry; each role on a reviewer's story; 300 erasures racing holds and reviews, then a kill and retries; data
files cut, removed and damaged; full memory; a million entries under 500 holds; and the gaps listed below.
I found two bugs, and no fault in a reviewer's story.

In each case Jane has left, and an item is of "acme", dated 2015-01-01 and past retention, with no copy.

### Bug 1. A container is cleared around a held item that the eraser was told to keep
1. List the device `pc` with `pc/a`, and call it complete.
2. Post the erasure `{"paths":["pc/a"]}` with the idempotency key `k1`. It gets 204. Say that this reply is
   lost, so nothing is wiped.
3. Place a hold on "acme".
4. Retry with `k1`. It gets 409 `held`, "keep whatever isn't wiped yet", and leaves `retry_refused`.
5. Read `/erasure-list`, and post the erasure `{"paths":["pc"]}` with a new key.

**Right answer:** while the hold stands, `pc` isn't cleared, and its erasure gets a 409. Wiping the device
destroys the last of a held item, which the service itself has just told the eraser to keep. NOTES.md's rule 11
says that the eraser is never told to go ahead then, "at first or on a retry". README.md's "Items that were
erased earlier don't count" is only about retries, and doesn't cover this first request.

**What it did:** the list has `pc` as `cleared`. Its erasure gets 204, as does a retry of that, and Jane is
`dismantled`. A retry with `k1` still gets 409 `held`. The item can't be saved by a copy first, since that gets
409 `erased`. The same happens if step 2 erases a folder around the item.

### Bug 2. With many holds on one matter, a large cleared container can't be erased
List `pc` with 99,000 items, and call it complete. Place 300 holds on "acme", with reasons of 200 bytes and each
`from` a different month of 2016 or later, so that none covers an item. Post the erasure `{"paths":["pc"]}`.
That's a lot of holds for one matter, but it's within every quota.

**Right answer:** 204, since `pc` is shown as `cleared`, and in about the second that it takes under 1,000 holds
on her name and other matters.

**What it did:** 422 `over_cpu`, "ask for less at once", after 10 s, on each try. A departure that was sent
meanwhile waited those 10 s. Asking for less doesn't help: after all 99,000 items are erased by their own paths,
`pc` still gets 422, and Jane stays at `erasing`.

Lists slow down too. With the items in the innermost of six nested containers, the first page of `/erasure-list`
took 3 s under 10 such holds, 10 s under 30 and 23 s under 100. With 31 nested containers, ten such people and
300 holds with 4,000-byte reasons, a release ran for 120 s and got 500 `unsure`, with no list.

### For the owner to decide
I saw each of these, and each could hurt a user. README.md or NOTES.md already names those in the first list.

- A container's retry gets 204 under a new hold, if its item had a copy and has since been erased by its own
  path. If the container was never wiped, that destroys the last of a held item, which rule 11 forbids.
- One damaged history file in time stops departures and holds (503), and the leaver can still sign in.
- A hold on the matter "o’neil" misses "o'neil", and "アクメ" misses "ｱｸﾒ". A hold under "Vanderberg" misses
  "Van der Berg", and "Jane Doe (née Roe)" misses "Jane Doe".
- Records alone can move an unheld item from a 100-year period to one of 0 months, and erase it at once. It can
  shorten a held item's period too.
- A held item's only copy can't be withdrawn if it turns out to be lost, so the item goes on showing a copy.
- `v/1` and `V/1` are accepted for two items' copies, though some vaults would take them for one place.
- In older data, a held item's container can be erased though its copy shares a location with an erased item's.
- A reviewer's story leaves out reviews under another hold, and nothing in the reply says so.
- Her story has dates and a digest from before her hold covered the item. It doesn't show when a correction of
  the matters brought the item under her hold, so an earlier change of digest looks as if it was made under it.

These aren't named there:

- Her story gives a copy's earlier location, which may now have the copy of an item outside her hold. She can't
  get that item so long as the vault asks first.
- An empty or misspelled filter is ignored. `/erasure-list?person=`, `?hold=` and `?persn=jane` each give the
  whole firm's list, and `/history?person=jane&path=` gives all her events. An erasure that's posted with
  `?dry_run=true` is recorded.
- A retry gets 204 though counsel has since lengthened its items' retention period to 100 years.
- Once memory is full, an erasure can get 507, and erasing frees no entry.
