# Notes

## Rules that must always hold
1. Nothing is cleared for erasure while any hold covers it, even one under a former name.
2. A departed person can't sign in, whatever is held, and no name that the service accepted can stop her
   departure.
3. A container is cleared only when everything in it is cleared or has a confirmed copy.
4. Nothing is cleared while its owner works here, before its listing is complete, or before its
   retention period is over.
5. Only what is cleared can be recorded as erased, and an item only if the request named where its copy is,
   if it has one. That record is never lost.
6. The eraser is never told to go ahead, at first or on a retry, where that would destroy the last of an item
   that's now held. That includes a kept item in a container.
7. No location is accepted for one item's copy while it's recorded for another's. Where older copies
   share one, no item is erased while another that isn't erased has its copy there.
8. A person's erasure list is exactly her part of the whole list, in the same order.
9. A refused release or departure changes nothing, and nor does any request with a query name that its route
   doesn't take.
10. A reviewer sees only what her hold covers, and only until her grant or the hold ends. No reply
    to her depends on what lies outside it.
11. No change of a kind that the history records is saved, and no reviewer is given one item, unless
    its event is on record. No event tells of something that didn't happen.
12. An event is never changed or removed, even once its item is erased. Events are numbered from 1,
    across the firm, without gaps.
13. A reviewer's story has only events that the history has, in the history's order, and misses no recorded
    change of the item's digest, its dates or its copy.

## Other rules

### People and names
- A departure takes effect as it's recorded. Someone who comes back gets a new id.
- Names match whatever their case, accents, punctuation and word order, but "Jane A. Doe" isn't "Jane Doe".
  Each mark is read as nothing or as a space, so "J.R. Ewing" is both "JR Ewing" and "J R Ewing", though those
  two aren't each other. If a name has over eight marks inside its words, they're all read the same way.
- A name is known only if it's spelled exactly as recorded, so "JANE DOE" leaves `name_added` for Jane
  Doe. Making a known name the current one leaves no event.

### Holds and grants
- An item has to match all that a hold gives. A hold's dates are inclusive, and cover an item that overlaps them.
- A person's hold covers what she owns, and not her messages in a colleague's mailbox. A hold on the
  matter alone reaches everybody's.
- A hold reaches only the name or the id that it gives. "Müller" misses "Mueller", and "山田 花子" misses
  "山田花子", until those are recorded as her names. A hold on the id of someone who came back misses
  what she owns under her old one.
- A hold under a name covers every namesake, and its reviewers see their items too. Its `matched_people` shows
  whom it has found. A name that matches nobody yet is accepted.
- A hold doesn't undo an erasure that's recorded, and can only stop its retry. The hold's list of
  items shows what was erased before it came, and when.
- A release makes its list after it's saved. If the server is too busy for the list (a 5xx), the hold
  may be released all the same, and releasing it again gives the list.
- A grant also ends when its reviewer leaves, or when the key that gave it is revoked or its holder leaves.
  It leaves `grant_revoked` only when counsel revokes it, even if it had already ended in another way.
- A reviewer isn't shown an item's matters or its other holds. Only its story shows her its `retention`, and who
  else reviewed it.
- Her story goes back to the item's first listing, even if her hold wouldn't have covered it then.

### The inventory and its retention
- Days are in UTC. An item is retained through the day that is its period's months after the start.
- Counsel may lengthen or shorten a retention period, which applies to its items at once. Setting one to what
  it already is renews its `set` stamp.
- Listing an item again corrects it. Records may correct an unheld item's retention period or dates, even if
  that clears it.
- An inventory's batch, or a batch of copies, is saved whole or not at all.
- Quotas: 100,000 entries in a top-level container, paths of 32 parts and 1,024 bytes, 1,000 entries
  in a batch or a page, 20 matters for an item and 100 names for a person.

### Copies and erasures
- An item has one copy. Once its original is gone, that can only be moved, even if it's damaged. A withdrawn
  copy is left only in the history.
- A batch of copies can use a location that it has already freed, and its first refused copy gives the answer.
  A copy's other refusals come before `location_in_use`.
- An item that a container left with a copy is kept even if that copy is erased only after the container's retry
  was refused.
- A container's retry answers for an item whose copy was erased after it, even if the original had already
  gone with a folder inside it. A reviewer's story has both of those containers' erasures.
- A kept item's retention period doesn't stop a container.
