# Notes

## Open questions
- **Is an item kept if its copy is erased only after its container's retry was refused?** Taken as yes. The
  eraser still has that container, so the original in it is then the last of the item, which rule 11 protects.

## Rules that must always hold
1. Nothing is cleared for erasure while any hold covers it, even one under a former name.
2. A departed person can't sign in, whatever is held.
3. A container is cleared only when everything in it is cleared or has a confirmed copy.
4. Nothing is cleared while its owner works here, before its listing is complete, or before its
   retention period is over.
5. A reviewer sees only what their hold covers, and only until their grant or the hold ends. No reply
   to them depends on what lies outside it.
6. Only what is cleared can be recorded as erased, and that record is never lost.
7. No location is accepted for one item's copy while it's recorded for another's. Where older copies
   share one, no item is erased while another that isn't erased has its copy there.
8. A person's erasure list is exactly her part of the whole list, in the same order.
9. A release or a departure that's refused changes nothing.
10. An item's erasure is recorded only if the request named where its copy is, if it has one.
11. The eraser is never told to go ahead, at first or on a retry, where that would destroy the last
    of an item that's now held.
12. No change of a kind that the history records is saved, and no reviewer is given one item, unless
    its event is on record. No event tells of something that didn't happen.
13. An event is never changed or removed, even once its item is erased. Events are numbered from 1,
    across the firm, without gaps.
14. Each event in a reviewer's story is one that the history has, and they're in the history's order.
15. No recorded change of an item's digest, its dates or its copy is missing from a reviewer's story.
16. The eraser is never told to go ahead with a container, at first or on a retry, while a hold covers a
    kept item in it.
17. No name that the service accepted can stop a departure.
18. A request with a query name that its route doesn't take changes nothing.

## Other rules
- The service neither holds nor erases the files. It keeps the inventory and decides. The firm's
  directory, eraser and vault ask it, and act on the answer.
- A container may go while something in it is held, once that item has a confirmed copy. The item
  itself isn't cleared, and lives on as the copy.
- A person's hold covers what she owns, and not her messages in a colleague's mailbox. A hold on the
  matter alone reaches everybody's.
- A hold doesn't undo an erasure that's recorded, and can only stop its retry. The hold's list of
  items shows what was erased before it came, and when.
- A departure takes effect as it's recorded, and is final. Someone who comes back gets a new id.
- An admin's token is nobody's key, so it's taken out of `ADMIN_TOKENS` by hand when its holder leaves.
  Until then she can still issue keys.
- A hold reaches only the name or the id that it gives. "Müller" misses "Mueller", and "山田 花子" misses
  "山田花子", until those are recorded as her names. A hold on the id of someone who came back misses
  what she owns under her old one.
- Names are never removed, even one that was added to the wrong person.
- Names match whatever their case, accents, punctuation and word order, but
  "Jane A. Doe" isn't "Jane Doe". Each mark is read as nothing or as a space, so "J.R. Ewing" is both
  "JR Ewing" and "J R Ewing", though those two aren't each other. If a name has over eight marks inside
  its words, they're all read the same way. A hold's `matched_people` shows whom it has found.
- A hold under a name covers every namesake, and its reviewers see their items too. Use an id to
  avoid that. A name that matches nobody yet is accepted.
- A hold needs a person, a name or a matter, and an item has to match all that it gives. Its dates are
  inclusive, and cover an item that overlaps them. A hold can't be edited, and a release is final.
- A release makes its list after it's saved. If the server is too busy for the list (a 5xx), the hold
  may be released all the same, and releasing it again gives the list.
- Days are in UTC. An item is retained through the day that is its period's months after the start.
- Counsel may lengthen or shorten a retention period, which applies to its items at once.
- A listing can be called complete only after its owner has left. Adding an entry reopens it.
- An entry can't be removed, and stays on record once it's erased. Listing an item again corrects it,
  but a held item can only gain matters and days, and keeps its digest, as does one with a copy.
  Its retention period can be corrected even while it's held.
- Records may correct an unheld item's retention period or dates, even if that clears it. The history
  keeps the old values.
- A confirmed copy also lets a container go ahead of an item that is only retained.
- An item has one copy, which has to be outside the inventory. It can be withdrawn while the original
  exists, and only moved after that, even if it's damaged. A withdrawn copy is left only in the history.
- A copy still counts after an earlier build has erased another item at its location, though the eraser
  has probably wiped it. So its container may go, even if it's held. README.md says how to find these.
- A batch of copies is taken in order, so it can use a location that it has already freed, and its
  first refused copy gives the answer. A copy's other refusals come before `location_in_use`.
- A batch is saved whole or not at all. An erasure that's sent again is refused, unless it repeats an
  idempotency key within a day.
- A container's retry answers for an item whose copy was erased after it, even if the original had already
  gone with a folder inside it.
- A kept item is shown as erased. Reviewers can't get it, and no list names it once the hold is released.
  Counsel finds it by the history's `retry_refused`. Only a hold makes it stop a container, and its
  retention period doesn't. A retry that's refused with `location_in_use` keeps its items too.
- A refused retry whose `retry_refused` can't be saved gets a 5xx, so that the eraser keeps nothing that
  counsel couldn't find. It gets the 409 once the store can save again, in the day that its key lasts.
- A departure or a hold is refused while the history's files are damaged, since neither may be saved
  without its event. Her keys then work until the data is restored.
- A name is known only if it's spelled exactly as recorded, so "JANE DOE" leaves `name_added` for Jane
  Doe. Making a known name the current one leaves no event.
- Setting a period to what it already is renews its `set` stamp, though it leaves no event.
- A grant leaves `grant_revoked` only when counsel revokes it, even if it had already ended in another way.
- A grant also ends when its reviewer leaves, or when the key that gave it is revoked or its holder
  leaves. Reviewers aren't shown an item's matters or its other holds.
- A reviewer's story shows no more than rule 5 allows: only her own hold's placing and the reviews under
  it, no `matters`, and no correction of the matters alone. She has to ask counsel who had the item under
  another hold.
- Her story does show an item's `retention`, and who else reviewed it under her hold. No other route shows
  her either.
- A reviewer has an item's story just when she could be given the item. It goes back to the item's first
  listing, even if her hold wouldn't have covered it then, and has a container's erasure even if the
  original had already gone with one inside it.
- Quotas: 100,000 entries in a top-level container, paths of 32 parts and 1,024 bytes, 1,000 entries
  in a batch or a page, 20 matters for an item and 100 names for a person.
