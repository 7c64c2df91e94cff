#!/usr/bin/env python3
"""Opens stores that earlier builds saved."""
from client import DIGEST, call, grant_review, hire, issue_key, item, older_store, send, serving

PATH = "mail/deal.pdf"


def confirm(person, location, moved_from=None):
    """Returns 204, or the code of the refusal."""
    copy = {"path": PATH, "location": location, "sha256": DIGEST, "moved_from": moved_from}
    status, reply = send(records, "POST", f"/people/{person}/copies", {"copies": [copy]})
    return status if status == 204 else reply["error"]


def copy_of(person):
    return call(records, "GET", f"/people/{person}/entry?path={PATH}")["copy"]


# The build of commit ff8061a wrote this, when two copies could still share a location. Ann, Bob and
# Cy have left, each with mail/deal.pdf. Ann is under a hold, and her mailbox is erased. Her copy and
# Bob's are at vault/17, and Cy has none.
with serving(older_store("shared_location")):
    records = issue_key("records")

    # Each of the two keeps its copy, and can confirm it again. Nobody else can join them.
    for person in ["ann", "bob"]:
        recorded = copy_of(person)
        assert recorded["location"] == "vault/17"
        assert confirm(person, "vault/17") == 204 and copy_of(person) == recorded
    assert confirm("cy", "vault/17") == "location_in_use"

    # The location isn't free until both have left it, and neither can come back before that.
    assert confirm("ann", "vault/18", moved_from="vault/17") == 204
    assert confirm("ann", "vault/17", moved_from="vault/18") == "location_in_use"
    assert confirm("cy", "vault/17") == "location_in_use"
    call(records, "POST", "/people/bob/copies/withdraw", {"path": PATH}, status=204)
    assert confirm("cy", "vault/17") == 204

# The build of commit 2a3ad3d wrote this, and cleared all of J.R. Smith-Jones's items but pc/c.
#   pc/a is in "acme", and its hold is on "\ufeffAcme".
#   pc/b is in "Zenith\u200b" and "zen\u00adith", and its hold is on "zenith".
#   pc/c and its hold are both in "Case\u00a01".
#   pc/d is in "named", and its hold is under "JR Smith Jones".
#   pc/e has no hold.
with serving(older_store("old_spellings")):
    records = issue_key("records")
    new = item("pc/f", ["Case\u00a01"], "2020-01-01")
    call(records, "POST", "/people/jane/inventory", {"items": [new]}, status=204)
    complete = {"path": "pc", "entries": 6}
    call(records, "POST", "/people/jane/inventory/complete", complete, status=204)
    items = call(records, "GET", "/people/jane/inventory")["results"][1:]
    assert [(it["matters"], it["status"]) for it in items] == [
        (["acme"], "held"), (["zenith"], "held"), (["case 1"], "held"), (["named"], "held"),
        (["other"], "cleared"), (["case 1"], "held")], items

# The build of commit 3ad2d9b wrote this, and cleared all of Jane's items but pc/c.
#   pc/a is in "ACME\u2013001", and its hold is on "acme-001".
#   pc/b is in "x-1", and its hold is on "X\u20131".
#   pc/c and its hold are both in "Case  \uff12".
#   pc/d is in "Y\u20111", "y-1" and "y,1", and pc/e is in "acme 001". They have no hold.
with serving(older_store("look_alikes")):
    records = issue_key("records")
    items = call(records, "GET", "/people/jane/inventory")["results"][1:]
    assert [(it["matters"], it["status"]) for it in items] == [
        (["acme-001"], "held"), (["x-1"], "held"), (["case 2"], "held"),
        (["y,1", "y-1"], "cleared"), (["acme 001"], "cleared")], items
    holds = call(records, "GET", "/holds")["results"]
    assert sorted(hold["matter"] for hold in holds) == ["acme-001", "case 2", "x-1"], holds


def erase(person, *paths, copies={}):
    """Returns 204, or the code and the field of the refusal."""
    named = [{"path": path, "location": location} for path, location in copies.items()]
    status, reply = send(records, "POST", f"/people/{person}/erasures", {"paths": paths, "copies": named})
    return status if status == 204 else (reply["error"], reply["field"])


# The build of commit ff8061a wrote this too. Ann, Bob, Cy and Di have left, each with pc/a and pc/b.
#   Ann is under a hold, and her pc/a and Bob's have their copies at v.
#   Both of Cy's have theirs at u.
#   Both of Di's have theirs at t, and her pc/a is erased.
with serving(older_store("shared_copies")):
    records = issue_key("records")
    listed = call(records, "GET", "/erasure-list?person=bob")["results"]
    assert [entry["path"] for entry in listed] == ["pc", "pc/a", "pc/b"]
    assert erase("bob", "pc/a", copies={"pc/a": "v"}) == ("location_in_use", "pc/a")
    assert erase("bob", "pc/a", "pc/b", copies={"pc/a": "v", "pc/b": "x"}) == ("other_copy", "pc/b")
    assert erase("bob", "pc") == 204
    assert erase("bob", "pc/a", copies={"pc/a": "v"}) == ("location_in_use", "pc/a")
    moved = {"path": "pc/a", "location": "w", "sha256": DIGEST, "moved_from": "v"}
    call(records, "POST", "/people/bob/copies", {"copies": [moved]}, status=204)
    assert erase("bob", "pc/a", copies={"pc/a": "w"}) == 204

    # The other item needn't be held, and may be in the same batch.
    assert erase("cy", "pc/b", copies={"pc/b": "u"}) == ("location_in_use", "pc/b")
    assert erase("cy", "pc/a", "pc/b", copies={"pc/a": "u", "pc/b": "u"}) == ("location_in_use", "pc/a")
    call(records, "POST", "/people/cy/copies/withdraw", {"path": "pc/a"}, status=204)
    assert erase("cy", "pc/b", copies={"pc/b": "u"}) == 204

    # One that's erased is in nobody's way.
    assert erase("di", "pc/b", copies={"pc/b": "t"}) == 204


def reviewers_story(counsel, hold):
    """Grants the hold to someone new, and returns her story of Jane's pc/a."""
    vic = hire("reviewer", "vic")
    grant = grant_review(counsel, hold["id"], "vic")
    return call(vic, "GET", f"/reviews/{grant}/story?person=jane&path=pc/a")


# The build of commit dc63f1d wrote this. Jane has left pc/a, which is in "acme", as is the one hold.
with serving(older_store("no_history")):
    records = issue_key("records")
    counsel = issue_key("counsel")
    assert call(counsel, "GET", "/history") == {"results": [], "next": None}
    [hold] = call(counsel, "GET", "/holds")["results"]
    call(counsel, "POST", f"/holds/{hold['id']}/release")
    again = item("pc/a", [], "2020-01-01")
    call(records, "POST", "/people/jane/inventory", {"items": [again]}, status=204)
    story = call(counsel, "GET", "/history?person=jane&path=pc/a")["results"]
    assert [(event["seq"], event["kind"]) for event in story] == [(1, "hold_released"), (2, "corrected")]
    assert story[1]["before"]["matters"] == ["acme"] and story[1]["after"]["matters"] == []

# Nothing that its hold covers has an event.
with serving(older_store("no_history")):
    counsel = issue_key("counsel")
    [hold] = call(counsel, "GET", "/holds")["results"]
    assert reviewers_story(counsel, hold) == {"results": [], "next": None}

# The build of commit 1eb4e69 wrote this, with a history that had no index for a reviewer's story.
# Jane's pc/a was listed in "acme", given another digest, and added to "zenith". Then each of those
# matters got a hold, and the item got a copy.
with serving(older_store("no_custody_index")):
    counsel = issue_key("counsel")
    [hold] = [hold for hold in call(counsel, "GET", "/holds")["results"] if hold["matter"] == "acme"]
    story = reviewers_story(counsel, hold)["results"]
    assert [event["kind"] for event in story] == ["listed", "corrected", "hold_placed", "copy_confirmed"]
