# Departed Accounts Under Hold

This is an HTTP service for a law firm. When a lawyer leaves, her sign-in has to end at once, and her mailboxes,
folders and devices are erased in time. But a court may have ordered some of her files to be preserved. The
service works out what may be erased and when, and gives reviewers expiring access to the preserved files alone.
It keeps a history of all that, which counsel can show a court.

The service keeps the records and makes the decisions. It stores no file's contents, erases nothing itself and
calls no other system. The firm's own systems ask it, and act on its answers.

## Who uses it

Every request but `/healthz` needs a bearer token. An admin's comes from the setting `ADMIN_TOKENS`. Any other
belongs to a *key*, which an admin issues with one role.

| Role | What its holder does |
|-|-|
| An admin | She issues and revokes keys, and can register people and record that they've left. |
| `records` | The records team registers people, lists what they leave behind, and records copies and erasures. |
| `counsel` | The firm's lawyers place and release holds, set retention periods, appoint reviewers and read the history. |
| `reviewer` | A reviewer sees the items under a hold that counsel has granted her, and nothing else. |
| `directory` | The firm's sign-in system asks whether someone still works here. |

Three of the firm's systems have to ask before they act:

- **The directory** asks `GET /people/:id/sign-in` before it lets someone in or keeps a session open.
- **The eraser** is whatever wipes the files, and it has a `records` key. It reads `GET /erasure-list`. A list goes
  stale, so it posts to `/people/:id/erasures` just *before* it erases, and goes ahead only on a 204.
- **The vault** is where the preserved files are stored. It asks `GET /reviews/:id/item`, with the reviewer's
  token, before it hands one over.

## The words that it uses

- A person's **inventory** lists her **entries**, each by a path such as `laptop/brief.docx`. An entry is either a
  **container**, which is a mailbox, a folder or a device, or an **item**, which is a message or a file.
- An item has its dates, its **matters** (the cases that it belongs to) and a **digest**, which is the SHA-256 of
  its contents. It also names a **retention period**, and it's **retained** until that is over.
- A top-level container's listing is **complete** once its owner has left and records has said that all of it is
  listed. Adding an entry to it reopens the listing.
- A **hold** is an order to preserve items. It gives a person (by id or by name), a matter or both, and may give
  dates. The items that it covers are **held** until counsel **releases** it.
- A **copy** is a duplicate of an item at a **location** outside the inventory, which records has read back and
  confirmed. The item in its container is the **original**.
- An entry is **cleared** when it may be erased today. Its owner has to have left, and its listing has to be
  complete. An item then has to be neither held nor retained. A container needs each item in it to be cleared,
  erased or copied. So a held item's container can go, while the item lives on as its copy.
- An entry is **erased** once the service has told the eraser to go ahead with it. Erasing a container takes the
  originals in it and leaves their copies. Erasing an item takes its original and its copy.
- A **retry** is an erasure that the eraser sends again because it lost the reply. If a hold has come since, the
  retry is refused. Its items are then **kept**: they're recorded as erased, but the eraser may still have them.
  While a hold covers one, no container around it is cleared.
- A **grant** lets one reviewer see what one hold covers, until a set time.
- The **history** is the list of **events** that say what was done, when and by whom. An item's **story** is the
  part of the history that concerns it.

## Running it

`stet build` writes the server to tmp/main. It listens on `HOST` and `PORT`, which are 127.0.0.1 and 8080 unless you
set them. It saves its data in the folder `DATA`, or else in data, and sets aside up to 350 MB there for when the disk
fills. `ADMIN_TOKENS` has the form `name:token,name:token`. If an earlier build wrote your data, first read
"Data from an earlier build", below.

This example takes one lawyer from her departure to her last erasure. Run it in bash from the project's top. It needs
Python 3 and curl 7.82 or later. It puts the data and the server's log in a new temporary folder.

```sh
stet build
TRIAL=$(mktemp -d)
ADMIN=$(python3 -c 'import secrets; print(secrets.token_hex(24))')
ADMIN_TOKENS=root:$ADMIN DATA=$TRIAL/data tmp/main > $TRIAL/log 2>&1 &
curl -s -o /dev/null --retry 30 --retry-delay 1 --retry-connrefused 127.0.0.1:8080/healthz

# `ask TOKEN METHOD PATH [BODY]` prints the reply's status, and `show` prints part of the last reply.
ask() {
  curl -s -o $TRIAL/reply -w "%{http_code} $2 $3\n" -X $2 "127.0.0.1:8080$3" \
    -H "Authorization: Bearer $1" ${4:+--json "$4"}
}
show() { python3 -c "import json; reply = json.load(open('$TRIAL/reply')); print($1)"; }

# An admin gives Cora and Rita their keys.
ask $ADMIN POST /people '{"id":"cora","name":"Cora Lee"}'
ask $ADMIN POST /people '{"id":"rita","name":"Rita Shah"}'
ask $ADMIN POST /keys '{"person":"cora","role":"counsel"}'; COUNSEL=$(show 'reply["token"]')
ask $ADMIN POST /keys '{"person":"rita","role":"records"}'; RECORDS=$(show 'reply["token"]')

# Counsel sets a period of seven years, and places a hold under Jane's former name.
ask $COUNSEL PUT /retention-periods/client '{"months":84,"counted_from":"last_date"}'
ask $COUNSEL POST /holds '{"reason":"Order 7","name":"Jane Roe","matter":"acme"}'
HOLD=$(show 'reply["id"]')

# Jane leaves, and her laptop is listed.
SUM=9f86d081884c7d659a2feaa0c55ad015a3bf4f1b2b0b822cd15d6c15b0f00a08
ask $RECORDS POST /people '{"id":"jane","name":"Jane Doe","former_names":["Jane Roe"]}'
ask $RECORDS POST /people/jane/departure
ask $RECORDS POST /people/jane/inventory '{"containers":[{"path":"laptop","kind":"device"}],
  "items":[{"path":"laptop/brief.docx","first_date":"2015-01-05","last_date":"2015-02-01",
            "matters":["acme"],"retention":"client","sha256":"'$SUM'"}]}'
ask $RECORDS POST /people/jane/inventory/complete '{"path":"laptop","entries":1}'

# The brief is held, so the laptop can be erased only once the brief has a copy.
ask $RECORDS POST /people/jane/erasures '{"paths":["laptop"]}'; show 'reply["message"]'
ask $RECORDS POST /people/jane/copies \
  '{"copies":[{"path":"laptop/brief.docx","location":"vault/17","sha256":"'$SUM'"}]}'
ask $RECORDS POST /people/jane/erasures '{"paths":["laptop"]}'

# Releasing the hold gives the next erasure list, and the copy can go too.
ask $COUNSEL POST /holds/$HOLD/release
show '[entry["path"] for entry in reply["erasure_list"]["results"]]'
ask $RECORDS POST /people/jane/erasures \
  '{"paths":["laptop/brief.docx"],"copies":[{"path":"laptop/brief.docx","location":"vault/17"}]}'
ask $RECORDS GET /people/jane/progress; show 'reply["stage"]'

# Counsel reads the brief's story.
ask $COUNSEL GET '/history?person=jane&path=laptop/brief.docx'
show '*[event["kind"] for event in reply["results"]]'
kill $!
```

After the build's own lines, it prints this, with the hold's id in place of HOLD:

```text
201 POST /people
201 POST /people
201 POST /keys
201 POST /keys
200 PUT /retention-periods/client
201 POST /holds
201 POST /people
200 POST /people/jane/departure
204 POST /people/jane/inventory
204 POST /people/jane/inventory/complete
409 POST /people/jane/erasures
laptop: its status is held
204 POST /people/jane/copies
204 POST /people/jane/erasures
200 POST /holds/HOLD/release
['laptop/brief.docx']
204 POST /people/jane/erasures
200 GET /people/jane/progress
dismantled
200 GET /history?person=jane&path=laptop/brief.docx
period_set hold_placed departed listed completed copy_confirmed erased hold_released erased
```

## Routes

Bodies are JSON, and `?` marks an optional field. A list takes `limit`, which is 100 unless it's given, and `cursor`.
It returns `results` and the `next` cursor. An error has an `error` code and a `message`. Send an `idempotency-key`
header to retry a write safely. A reply says when something was done with a *stamp*, which has the time as `at`, and
the key's id or the admin's name as `by`.

| Route | Who | Body or query |
|-|-|-|
| `POST /keys`, `GET /keys`, `DELETE /keys/:id` | admin | `role`, `person` (optional for `directory`). The token is shown once |
| `POST /people` | admin, records | `id`, `name`, `former_names?` |
| `POST /people/:id/names` | admin, records | `name`, `current?` |
| `POST /people/:id/departure` | admin, records | Nothing |
| `GET /people/:id/sign-in` | directory, records | |
| `GET /people`, `/people/:id`, `/people/:id/progress` | records, counsel | |
| `PUT /retention-periods/:name` | counsel | `months`, `counted_from` (`last_date` or `departure`) |
| `POST /people/:id/inventory` | records | `containers?` of `path`, `kind` (`mailbox`, `folder` or `device`), and `items?` as in the example |
| `POST /people/:id/inventory/complete` | records | a top-level `path`, and how many `entries` are in it at any depth |
| `GET /people/:id/inventory`, `/people/:id/entry?path=` | records, counsel | |
| `POST /people/:id/copies` | records | `copies` of `path`, `location`, the `sha256` read back, `moved_from?` |
| `POST /people/:id/copies/withdraw` | records | `path` |
| `POST /holds` | counsel | `reason`, `person?` (an id) or `name?`, `matter?`, `from?`, `through?` |
| `POST /holds/:id/release` | counsel | Nothing but the query's `limit?` and `cursor?`. It returns a page of `/erasure-list?hold=:id` |
| `GET /holds`, `/holds/:id`, `/holds/:id/items`, `/retention-periods` | records, counsel | |
| `GET /erasure-list` | records, counsel | `person?` or `hold?` |
| `POST /people/:id/erasures` | records | `paths`, and `copies?` of `path`, `location` |
| `POST /grants`, `GET /grants`, `DELETE /grants/:id` | counsel | `hold`, `reviewer` (an id), `expires_at` |
| `GET /reviews`, `/reviews/:id/items`, `/reviews/:id/item?person=&path=` | reviewer | The id is a grant's |
| `GET /reviews/:id/story` | reviewer | `person` and `path` |
| `GET /history` | counsel | Nothing, `person`, `hold`, or `person` and `path` |

A query name that a route doesn't take gets 400, with that name as `field`, and changes nothing. So does a
`person`, `hold` or `path` that's empty or all spaces. A wrong token or role is refused first, and `/healthz`
ignores its query.

A departure or a release is final, and can't be narrowed or dated. So it gets 400, and changes nothing,
if its body is anything but empty or `{}`.

An entry's `status` is the first of these that applies: `erased`, `in_use` (its owner hasn't left),
`listing_incomplete`, `held`, `retained` (with `erasable_from`, unless that's never) or `cleared`. A
person's `stage` is `employed`, `taking_inventory`, `erasing`, `preserving` or `dismantled`.
An entry's `original_erased` and `copy_erased` say when each was erased, and by which key.

A person's erasure list is her part of the whole list, including containers that have no items. A
hold's has the cleared items in its scope, and the cleared containers around items in its scope.

## Erasing

A batch is recorded whole or not at all. It gets the first of these refusals that applies to any of its
paths, and a 404 or a 409 has that path as `field`.

| Refusal | When |
|-|-|
| 400 | A path is in `copies` twice, or is there but not in `paths` |
| 404, or 409 `not_cleared` | An entry isn't listed, or isn't cleared |
| 409 `other_copy` | `copies` leaves out an item's copy, gives another location than the recorded one, or gives one for an entry that has no copy |
| 409 `location_in_use` | Another item that isn't erased has its copy at that location, held or not, even if it's in the batch |

An item's erasure has to say where its copy is, and the eraser wipes no location but those that it named. Erasing a
container needs no locations for what's in it.

An erasure that's sent again is refused, unless it repeats an idempotency key within a day, which makes it a retry.
A retry *answers for* each item that its erasure left with neither original nor copy. A container's retry also
answers for an item that it left with a copy, once that copy is erased. Items that were erased before the container
don't count, unless they're kept.

A retry gets 409 `held` if an unreleased hold now covers an item that it answers for, or a kept item in one of
its containers. `field` is the request's path for that item or around it, and a path that answers for a held item comes
before one that only has a kept item in it. Other retries get 204 again.

**After a 409 on a retry, the eraser has to keep whatever it hasn't wiped.** All that the retry answers
for then count as *kept*, for good. The erasure stays on record, so they're shown as `erased`, no reviewer
gets them, and no list brings them back. But while an unreleased hold covers one, each unerased container around it
is `held`. Other erased items hold nothing back, so **the eraser has to get an answer to an erasure, a 204 or a 409,
before it posts one for a container around it.**

Once the hold is released, a retry gets 204, but only in the day that the key lasts. After that, the eraser
has to remember what it kept, and ask counsel, who finds each refusal in the history as `retry_refused`. A
refusal that can't be saved there gets a 5xx in place of the 409, until the store can save again.

## Where copies are

A location names one item's copy. Confirming or moving a copy to a location that's recorded for
another item, whoever owns it, gets 409 with the code `location_in_use` and the refused path as
`field`. An item can be confirmed again at its own location. Withdrawing or moving a copy frees its
location. Erasing its item doesn't, since the eraser may still be at work there.

Locations are compared exactly as written, so `vault/21` and `Vault/21` are two. The service can't see
into the vault, so **a vault that shares or bundles files must give each item a reference that can be
erased alone.**

## Which matters are the same

Matters match whatever their case, outer spaces and invisible characters. The dashes U+2010 to U+2015
and U+2212 are a hyphen, the full-width characters U+FF01 to U+FF5E are their plain ones, and a run of
spaces of any kind is one space. Matters are shown that way, in lower case.

**Other look-alikes stay different, and a hold misses them without warning.** Turkish's "sıra" isn't
"sira", nor is "IŞIK" "Işık", and a Cyrillic "а" isn't a Latin "a". "acme 001", "acme001" and
"acme-001" are three matters. Place a hold on each spelling that's in use.

## How long a name can be

A name has a reading for each way to take the marks inside its words, such as hyphens and apostrophes: up to
256 for eight marks, and two if it has more. **A person's new name gets 400 if its characters times its
readings come to over 25,600.** Characters are counted in Unicode's NFKC, so a ligature counts as all its
letters. Any name of up to 100 characters passes, and with six marks or fewer, any of up to 400, though no
name may take over 400 bytes.

## The history

`GET /history` lists events, oldest first. Each has `seq` (1, 2, 3… across the firm, without gaps),
`at` and `by` as in a stamp, `by_person` (the key's holder, absent for an admin), `kind`, and its kind's fields.

| Kind | Fields |
|-|-|
| `departed` | `person` |
| `name_added` | `person`, `name` |
| `period_set` | `period`, `before?`, `after` (each has `months` and `counted_from`) |
| `hold_placed`, `hold_released` | `hold` |
| `grant_given`, `grant_revoked` | `hold`, `grant`, `reviewer` |
| `listed`, `corrected` (items only) | `person`, `path`, `before?`, `after` (each has `first_date`, `last_date`, `matters`, `retention` and `sha256`) |
| `completed` (a listing) | `person`, `path` |
| `copy_confirmed`, `copy_moved`, `copy_withdrawn` | `person`, `path`, `before?`, `after?` (each is a location) |
| `erased` | `person`, `path`, `location?` (of its copy) |
| `retry_refused` | `person`, `path` (the refusal's `field`) |
| `reviewed` | `person`, `path`, `hold`, `grant` |

- A batch's events are consecutive. Copies come in the order sent, and others in the order of their
  paths. An erasure has one for each path, except a container inside another that it names.
- A refusal leaves none, except that a retry leaves `retry_refused` each time that its check refuses it.
  Nor does repeating what's already so, registering a person, or issuing or revoking a key.
- `reviewed` is saved before a reviewer is given one item, once for each grant, item and UTC day. If it
  can't be saved, she gets a 5xx and no item. Her lists leave none.

`?person=` or `?hold=` gives the events with that value in that field. `?person=&path=` gives one item's
story:

- the events at its path, and at the containers around it;
- its owner's `departed` and `name_added`;
- each `period_set` of a period that it names or has named;
- the placing and release of each hold whose scope fits the item as it's listed now or as any event shows
  it, under any of its owner's names. So a hold may be there though it never covered the item while it
  was in force.

An unknown person, hold or path gets 404. A container's path, or another mix of the three, gets 400.

The history is kept on disk, in the store's files, so it can outgrow memory. That part of Stet's store is
experimental. If one of those files is damaged, whatever leaves an event is soon refused, even a
departure or a hold, until the data is restored. The leaver's keys go on working meanwhile.

## A reviewer's story

`GET /reviews/:id/story?person=&path=` gives a reviewer an item's chain of custody, oldest first,
including what came before her grant. Each event has `at`, `by_person`, `kind` and its kind's fields, as
in the history. Reading it leaves no event.

| Kind | Which she's shown |
|-|-|
| `listed`, `corrected` | The item's, without `matters` in `before` or `after`. A correction that changed only the matters is left out |
| `hold_placed` | Her grant's hold's |
| `copy_confirmed`, `copy_moved`, `copy_withdrawn` | All of the item's |
| `erased` | Those of the containers around it |
| `reviewed` | The item's under her grant's hold, whoever the reviewer was |

**It tells her nothing of another hold, so it doesn't show who had the item under one.** Only counsel's
story does. Her events have no `seq`, and her cursors count only the events that she's shown.

She has a story just when she could be given the item. So an item outside her hold, one of which nothing
is left, a container, and anything under a grant that has ended get the same 404 as a path that isn't
listed. A request without `person` or `path` gets 400.

## Limits

- A held file that's edited keeps its digest, so list its new version as a second item, such as `pc/a (2)`. That item
  needs a copy of its own before its container can go.
- A cursor that isn't the list's own gives the first page, and no error. But one from the same list under another
  filter, or from another item's story, may be taken as a place to go on from, so that results are skipped.
- Ids, paths and periods' names that differ only in case are different. So "jane" and "Jane" are two people, and
  setting the period `None` leaves `none` as it was.
- A retry is checked for new holds, and not for a retention period that has been lengthened since.
- With memory full, a hold with a long reason or a much-punctuated name may get 507.
- `/healthz` says `ok` even while nothing can be saved.

## Data from an earlier build

This build opens the data of every earlier one. **Take a backup first,** since an earlier build may not open it again.

**Before the eraser runs on older data, look for these two things:**

1. Look for an `erased` item and an unerased one with the same `copy.location`. An earlier build let copies share a
   location, and let one of them be erased, so the other has probably been wiped. It still counts as a copy, so its
   container may go even if it's held. Withdraw that copy unless it's really there.
2. Look for `retry_refused` in the history. A refusal by an earlier build doesn't mark its items as kept, unless the
   retry is refused again. So keep the eraser from the containers around what it kept.

Older data also differs in these ways:

- **Copies that share a location stay as they are.** Erasing one such item would destroy the others' copy too, so it's
  refused, though the item is still listed as `cleared`. Moving or withdrawing either copy lifts that. If an earlier
  build recorded such an erasure, its retry gets 409 `location_in_use` while a held item has its copy there.
- **The history begins when a build that keeps one first opens the data,** and nothing is filled in. So a story doesn't
  show an earlier hold's placing, an earlier review or erasure, or what the item was before an earlier correction. An
  older item's story may be empty.
- If a container and the copy of an item in it were both erased before the history began, the container's retry answers
  for that item.
- The first start on a history from before reviewers had stories has to index it, and requests wait meanwhile. That took
  16 s for 400,000 of the largest events.
- Saved matters are matched and shown as today's are. Saved names stay, even if they'd now be too long, and a hold may be
  placed under any of them.

## What's proved, and what's only tested

A rule that's *proved* has been shown by the compiler to hold for every input. One that's *tested* has been tried on
examples, many of them drawn at random. `stet prove --thorough` and `stet test --thorough --scripts` check them all.

SPEC.md has three rules, and this is how sure each one is:

1. **Nothing is cleared for erasure while any hold covers it, even one under a former name.** This is proved, and
   each erasure is checked for it again as it's saved. Which spellings count as the same name or matter is only tested.
2. **A hold never keeps a departed person's sign-in alive.** It's proved that her keys no longer sign in and that she
   doesn't count as employed, whatever is held. That each request and the directory's route act on those answers is
   only tested. An admin's token isn't a key, and has to be taken out of `ADMIN_TOKENS` by hand.
3. **A container is cleared only when everything in it is cleared or has a confirmed copy.** This is proved of every
   item that's listed in it and isn't already erased, and it's checked again in the same way. That the inventory is
   true, and that a copy is where it's said to be, are taken on trust.

The proofs are about the records, where "erased" means recorded as erased, and "kept" that a refused retry
answers for the item. What the eraser really has is taken on trust.

### Proved of the functions that decide

These hold for any stored data. src/erasable.stet has the definitions that they use.

- An entry is cleared if and only if it isn't erased, its owner has left, its top-level container's listing
  is complete, and:
  - for an item, its retention period is over, and no unreleased hold covers it, by its owner's id, by
    any of her recorded names or by its matter;
  - for a container, each item listed in it, at any depth, is unheld and past retention, has a
    confirmed copy, or is already erased, and no hold covers an item that was kept by an erasure inside it.
- A key signs in if and only if it's unrevoked and its holder, if it has one, hasn't left. A departed
  person doesn't count as employed. No hold changes either. An admin's token isn't a key, and outlasts a
  departure. Recording a departure doesn't save anyone's names again.
- A reviewer is given an item, or its story, if and only if her own grant is in force, its hold covers the
  item, and something is left of it. Her list has only such items.
- She's given an item only if that day's `reviewed` for her grant and that item is on record. Her lists and
  stories need none, though they show digests and copies' locations too.
- When she asks for an item that she may not see, she gets the same refusal as for one that doesn't exist.
  For one that she may see, the reply depends only on its dates, its digest, its copy's location and whether
  its original is erased.
- Each event in her story is one from the history, with some fields left out. It's about her hold, that item
  or a container around it, and names no other hold, which is checked on every call.
- Each recorded change of an item's digest, dates or copy is indexed for its reviewers. That their stories
  then show it is only tested.
- A copy is confirmed only if the digest that was sent is its item's.
- A `copy_confirmed` or a `copy_moved` says rightly where the copy was and is, at that step of its batch.
- An item's erasure is recorded only if the request gave its copy's recorded location, or gave none for an
  item with no copy.
- A retry is refused if and only if a hold now covers an item that it answers for, an item that was kept by an
  erasure inside one of its containers, or an unerased item whose copy it would wipe. It answers for every item
  of which its own erasure left nothing. Whether a copy was erased after its container goes by their saved
  positions in the history, and a new erasure is given the next position.
- Recording a retry's refusal leaves `retry_refused` with its `field`, and marks just its own erasures as
  kept. It changes nothing if the retry passes.
- An entry's `original_erased` is the earliest erasure of it or of a container around it.

### Proved of every route, and checked on every write

These are `State.rules`, in src/state/rules.stet.

- Only what is cleared is recorded as erased, and that record stays. An entry whose status is `erased` is
  neither corrected nor added to, and its copy doesn't move.
- People, names, departures, retention periods and entries are never removed. The only change to a hold is
  its release, and to a key or a grant its revocation. Every key but a directory's has a holder.
- No correction takes a matter or a day from a held item, or changes the digest of one that is held or
  has a copy. A held item's retention period can be changed.
- A new entry reopens its listing, and no listing is called complete while its owner works here.
- A copy is neither made nor withdrawn once its original is gone, and no new or moved copy is left at
  a location that's recorded for another item.
- No item is erased while another that isn't erased has its copy at the same location.
- An erasure that's marked as kept stays so, and its position in the order of erasures never changes.
- An event is never changed or removed, and new events take the next numbers.

### Proved of every route, and not checked as it runs

- None of these is saved without its event: a departure, an added name, a change of a period's terms, a
  hold's placing or release, a grant or its revocation, a listed or corrected item, a completed listing and
  an erasure. Nor is a copy made, moved or withdrawn without an event that says where it ends up.
- Each event tells of something that its write did, with the right fields for its kind. A `reviewed` is of
  an item that the reviewer could see. For `copy_confirmed`, `copy_moved` and `retry_refused`, only what the
  first list says is proved.
- An event's `by_person` is the holder of the key in its `by`.
- No write takes the last of an item, original or copy, while it's held or retained, or its owner works
  here. Each write is judged alone, so one can shorten an unheld item's retention, and the next erase it.

### Where the proofs stop

- The proofs don't cover how a request is read or a reply is written, or that a route passes on the real caller
  and time. So it's only tested that an event's `by` and `at` are right.
- They take it as given which spellings are the same name or matter, and how months are added to a date.
- The rules on retries and on the last of an item assume that everything around an entry is listed as a
  container. That's proved of a new store, and every route keeps it so.
- They take the store's library at its word, and say nothing of a request that panics or runs out of time.

### Only tested

Several of these are compared with a *plain model* in src/model.tests, which is a second and much simpler version of the
service. The tests play drawn actions on both, as people leave, listings reopen, items are corrected and periods change.

- Which spellings match is tested on drawn names, and on each letter, common accent, punctuation mark and space
  in Unicode's first two planes. Matters are tested on every character there. Rarer combining marks,
  such as Cyrillic's titlo, do tell names apart.
- Each route admits just its roles, and a valid write is accepted.
- Every retry is checked for holds, it comes to answer for just the copies that are erased after it, and an item stays
  kept through later writes. The model retries each erasure after each later action. Which path a refusal names, and
  finding an earlier build's order of erasures in the history, have tests of their own.
- No name stops a departure. An erasure, a reviewer's page, the erasure list and a person's progress take under 3 s
  in the built server, with the costliest names that were tried, or under 7,000 holds.
- The model checks what is in a story, or in a person's or a hold's events. It also checks the order of a batch's events,
  that no event is left twice, and that a copy's earlier steps in a batch have theirs.
- The model checks that a reviewer's story leaves nothing out, repeats nothing, is in the history's order, and has no
  correction of the matters alone.
- The model checks what is on each erasure list, including a hold's and a release's. It also checks the statuses other
  than `cleared`, and that a reviewer's list leaves nothing out.
- An event is on disk before its item or its 409 is sent, and it survives with its change.
- In the built server, a page of the history or of a reviewer's story takes under a second among 230,000 events. A
  departure, and a hold on a matter with a reason of 1,325 bytes, are accepted once memory is full. A real disk that's
  full isn't tried.
- A query name that its route doesn't take, a blank filter, and a departure or a release with another
  body are refused, and change nothing.
- A reviewer's lists, stories and cursors don't depend on what lies outside her holds, for 17 kinds of
  change. Headers and timing aren't compared, and a list does take longer when it has more to skip.
- A listing's count has to match, a batch of copies is taken in order, and a person's erasure list is her part of the
  whole list.
- Acknowledged writes survive crashes and disk faults. The largest container and the stores of earlier builds are tried
  in the built server.

### Taken on trust

Nothing checks that the inventory is true, that a copy is where it's said to be and outside the inventory, or that erasing
one location leaves the others. Nor does anything check that the firm's systems ask first, or that the eraser gets an
erasure's answer before it posts one for a container around it.
