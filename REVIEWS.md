# Reviews

## 2027-01-09, of commit 55199a5

Tried, on the built server: odd and longest paths, names and matters; the edges of dates and of a grant's
expiry; each role on a reviewer's story; 300 erasures racing holds and reviews, then a kill and retries; data
files cut, removed and damaged; full memory; a million entries under 500 holds; and the gaps listed below.
I found two bugs, and no fault in a reviewer's story.

In each case Jane has left, and an item is of "acme", dated 2015-01-01 and past retention, with no copy.

### Bug 1. A container is cleared around a held item that the eraser was told to keep
1. List the device `pc` with `pc/a`, and call it complete.
2. Post the erasure `{"paths":["pc/a"]}` with the idempotency key `k1`. It gets 204. Say that this reply is
   lost, so nothing is wiped.
3. Place a hold on "acme".
4. Retry with `k1`. It gets 409 `held`, "keep whatever isn't wiped yet", and leaves `retry_refused`.
5. Read `/erasure-list`, and post the erasure `{"paths":["pc"]}` with a new key.

**Right answer:** while the hold stands, `pc` isn't cleared, and its erasure gets a 409. Wiping the device
destroys the last of a held item, which the service itself has just told the eraser to keep. NOTES.md's rule 11
says that the eraser is never told to go ahead then, "at first or on a retry". README.md's "Items that were
erased earlier don't count" is only about retries, and doesn't cover this first request.

**What it did:** the list has `pc` as `cleared`. Its erasure gets 204, as does a retry of that, and Jane is
`dismantled`. A retry with `k1` still gets 409 `held`. The item can't be saved by a copy first, since that gets
409 `erased`. The same happens if step 2 erases a folder around the item.

### Bug 2. With many holds on one matter, a large cleared container can't be erased
List `pc` with 99,000 items, and call it complete. Place 300 holds on "acme", with reasons of 200 bytes and each
`from` a different month of 2016 or later, so that none covers an item. Post the erasure `{"paths":["pc"]}`.
That's a lot of holds for one matter, but it's within every quota.

**Right answer:** 204, since `pc` is shown as `cleared`, and in about the second that it takes under 1,000 holds
on her name and other matters.

**What it did:** 422 `over_cpu`, "ask for less at once", after 10 s, on each try. A departure that was sent
meanwhile waited those 10 s. Asking for less doesn't help: after all 99,000 items are erased by their own paths,
`pc` still gets 422, and Jane stays at `erasing`.

Lists slow down too. With the items in the innermost of six nested containers, the first page of `/erasure-list`
took 3 s under 10 such holds, 10 s under 30 and 23 s under 100. With 31 nested containers, ten such people and
300 holds with 4,000-byte reasons, a release ran for 120 s and got 500 `unsure`, with no list.

### For the owner to decide
I saw each of these, and each could hurt a user. README.md or NOTES.md already names those in the first list.

- A container's retry gets 204 under a new hold, if its item had a copy and has since been erased by its own
  path. If the container was never wiped, that destroys the last of a held item, which rule 11 forbids.
- One damaged history file in time stops departures and holds (503), and the leaver can still sign in.
- A hold on the matter "o’neil" misses "o'neil", and "アクメ" misses "ｱｸﾒ". A hold under "Vanderberg" misses
  "Van der Berg", and "Jane Doe (née Roe)" misses "Jane Doe".
- Records alone can move an unheld item from a 100-year period to one of 0 months, and erase it at once. It can
  shorten a held item's period too.
- A held item's only copy can't be withdrawn if it turns out to be lost, so the item goes on showing a copy.
- `v/1` and `V/1` are accepted for two items' copies, though some vaults would take them for one place.
- In older data, a held item's container can be erased though its copy shares a location with an erased item's.
- A reviewer's story leaves out reviews under another hold, and nothing in the reply says so.
- Her story has dates and a digest from before her hold covered the item. It doesn't show when a correction of
  the matters brought the item under her hold, so an earlier change of digest looks as if it was made under it.

These aren't named there:

- Her story gives a copy's earlier location, which may now have the copy of an item outside her hold. She can't
  get that item so long as the vault asks first.
- An empty or misspelled filter is ignored. `/erasure-list?person=`, `?hold=` and `?persn=jane` each give the
  whole firm's list, and `/history?person=jane&path=` gives all her events. An erasure that's posted with
  `?dry_run=true` is recorded.
- A retry gets 204 though counsel has since lengthened its items' retention period to 100 years.
- Once memory is full, an erasure can get 507, and erasing frees no entry.

## 2027-01-09, second review, of commit f12a7f4

The code is the same as above, so I didn't try bugs 1 and 2 again. Tried, on the built server: 41 pairs of names in
many scripts, and the costliest names; odd JSON, time zones and period names; cursors and idempotency keys used on
another person; 3,138 retention dates against a calendar; the order of lists with look-alike ids and paths; counsel's
story among 100,000 released holds; 30 callers at once; an upgrade that's killed part-way, undone and redone; a
second server on the same data; data that's linked, swapped or removed while in use; files that can't grow; and full
memory. I didn't try a change of day or of the clock. I found one more bug.

### Bug 3. Someone with a records key can make a departure impossible, even her own
1. As Rita, who is records, post names to `/people/rita/names` until one is refused. Name number N is
   `"a-a-a-a-a-a-a-a-a " + "ﷺ" * 125 + " N"`, where "ﷺ" is U+FDFA. Eleven were accepted.
2. As an admin, post `/people/rita/departure`.

Registering someone with 12 such `former_names` does the same. The count depends on the machine's speed. Nobody has
such names by accident, but they're within the quotas of 100 names and 400 bytes, and the service accepted them.

**Right answer:** 200, and she can't sign in, since SPEC.md says that a leaver's sign-in ends at once. Or else the
names are refused. A leaver mustn't be able to stop her own departure.

**What it did:** 422 `over_cpu`, "ask for less at once", on each of eight tries and after a restart, in each of three
new stores. `/people/rita/sign-in` still says `"allowed": true`, and her key still writes. An admin can revoke the
key, but the directory is still told to let her in. Names are never removed, so no request undoes it.

Such names slow other routes too. For an owner with 100 names like `"é-" * 8 + "é " + "ü " * 120 + "N"`, a reviewer's
page of 1,000 items under a hold on one of them got 504 after 120 s, and erasing 1,000 items got 422 after 10 s.

### For the owner to decide
I saw each of these, and the first review lists none of them. README.md or NOTES.md names those in the first list.

- A held file that its owner edits can't be given its new digest. Its earlier copy still counts, so once she has
  left, the device is cleared and the newer version goes with it.
- A copy's location may be the item's own path, `pc/a`, and `pc` is then erased under a hold. A held item's copy may
  be at `v/1/a` while another's is at `v/1`, and the eraser is told to wipe `v/1`.
- An admin can issue a key in Cora's name, release a hold with it and revoke it. The history says that Cora did it,
  and has nothing on the key. An admin who has left can still issue keys.
- Adding a held name to the wrong person shows her items to that hold's reviewers, and the name can't be removed.
- A retry that's sent with a new records key, as after a key is replaced, gets 409 `not_cleared` under a new hold, and
  leaves no `retry_refused`. The eraser keeps the held item, and counsel's history says only that it was erased.

These aren't named there:

- If records learns, between a lost 204 and its retry, that the container has a held file or that an item is of a held
  matter, it can't say so (409 `erased`), and the retry gets 204.
- With memory full, a hold with a 1,500-byte reason got 507, as did one under the name "Marie-Hélène
  d'Aubigné-Saint-Just", while short ones were accepted. It isn't steady, and a later try may pass. README.md says
  only that a hold is accepted then.
- `pc/acme` is cleared though `pc/Acme/a` is held, and an empty `pc/Acme` though `pc/Acme\a` is. On Windows, erasing
  either folder would take the held file.
- Lengthening the period `None` when `none` was meant gets 200 and makes a second period, so the items stay cleared.
  Likewise "jane" and "Jane" can both be registered, and one's departure leaves the other's sign-in.
- `/healthz` says `ok` while no file can be written, and departures get 507.
