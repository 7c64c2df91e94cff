#!/usr/bin/env python3
"""Takes the largest container through the built server, under many holds and across a kill.

Set PEOPLE to give more than one person such a container.
"""
import os
import time

from client import (DIGEST, SLOW_NAME, batches, call, grant_review, hire, item, leave_behind, open_firm, serving,
                    slowest)

FOLDERS = ["pc" + "/folder" * depth for depth in range(1, 31)]
ITEMS = [f"{FOLDERS[-1]}/{number:06}" for number in range(100_000 - len(FOLDERS))]
PEOPLE = [f"p{number}" for number in range(int(os.environ.get("PEOPLE", "1")))]
HELD = set(ITEMS[-2000:])


def firm_item(path):
    return item(path, ["acme" if path in HELD else "other", "firm"], "2020-01-01")


def copy(path):
    """Its location is as long as one can be, and differs from the others only at the end."""
    return {"path": path, "location": path.rjust(2000, "v"), "sha256": DIGEST}


def leave_largest(person):
    call(records, "POST", "/people",
         {"id": person, "name": f"Jane {person}", "former_names": [f"Roe {person}"]})
    leave_behind(records, person, FOLDERS, [firm_item(path) for path in ITEMS])
    refusal = call(records, "POST", f"/people/{person}/inventory", {"items": [item("pc/extra")]}, status=409)
    assert refusal["error"] == "too_many", refusal


def erase_widest_batch():
    """Erases as many items as a batch can have, each with the longest path and location."""
    paths = ["pc/" + f"{number}".rjust(1021, "w") for number in range(1000)]
    copies = [copy(path) for path in paths]
    call(records, "POST", "/people", {"id": "wide", "name": "Wide"})
    call(records, "POST", "/people/wide/departure")
    url = "/people/wide/inventory"
    call(records, "POST", url, {"containers": [{"path": "pc", "kind": "device"}]})
    for letter in "ab":  # The second batch's events have all of these matters twice over.
        matters = [f"{number}".rjust(200, letter) for number in range(20)]
        call(records, "POST", url, {"items": [item(path, matters) for path in paths]})
    call(records, "POST", url, {"items": [item(path, []) for path in paths]})
    call(records, "POST", f"{url}/complete", {"path": "pc", "entries": 1000})
    call(records, "POST", "/people/wide/copies", {"copies": copies})
    named = [{"path": made["path"], "location": made["location"]} for made in copies]
    refusal = call(records, "POST", "/people/wide/erasures",
                   {"paths": paths, "copies": named[:-1]}, status=409)
    assert (refusal["error"], refusal["field"]) == ("other_copy", paths[-1]), refusal
    for _ in range(2):
        call(records, "POST", "/people/wide/erasures", {"paths": paths, "copies": named}, key="w", status=204)

    call(counsel, "POST", "/holds", {"reason": "r", "person": "wide"})
    call(records, "POST", "/people/wide/erasures", {"paths": paths, "copies": named}, key="w", status=409)
    assert call(records, "GET", "/people/wide/entry?path=pc")["status"] == "held"
    story = call(counsel, "GET", f"/history?person=wide&path={paths[0]}")["results"]
    assert [event["kind"] for event in story] == [
        "period_set", "departed", "listed", "corrected", "corrected", "completed", "copy_confirmed",
        "erased", "hold_placed", "retry_refused"], story


def review(**scope):
    """Places a hold, and returns its reviewer's first two paths, and the time that they took."""
    hold = call(counsel, "POST", "/holds", {"reason": "r", **scope})["id"]
    grant = grant_review(counsel, hold)
    began = time.monotonic()
    page = call(reviewer, "GET", f"/reviews/{grant}/items?limit=2")
    return [entry["path"] for entry in page["results"]], time.monotonic() - began


def check_reviews(narrowing, by_matter, by_name, by_id):
    """A hold on a name or an id shows these paths, in little more time than one on the matter."""
    paths, usual = review(**narrowing)
    assert paths == by_matter, (narrowing, paths)
    for custodian, expected in [({"name": SLOW_NAME}, by_name), ({"person": "p0"}, by_id)]:
        paths, seconds = review(**custodian, **narrowing)
        assert paths == expected and seconds < 3 * usual + 1, (custodian, narrowing, paths, seconds)


with serving():
    records, counsel = open_firm()
    reviewer = hire("reviewer")
    for person in PEOPLE:
        leave_largest(person)

    # Everybody else's entries lie between these namesakes'.
    for person in ["a", "z"]:
        call(records, "POST", "/people", {"id": person, "name": SLOW_NAME})
        call(records, "POST", f"/people/{person}/inventory",
             {"containers": [{"path": "pc", "kind": "device"}], "items": [firm_item(f"pc/{person}")]})
    paths, seconds = review(name=SLOW_NAME)
    assert paths == ["pc/a", "pc/z"] and seconds < 3 * review(matter="unknown")[1] + 1, seconds

    # None of these covers anything, so each item has to be checked against all that might.
    for number in range(1000):
        call(counsel, "POST", "/holds", {"reason": "r", "matter": f"m{number}"})
    for number in range(20):
        call(counsel, "POST", "/holds", {"reason": "r", "name": "Roe p0", "matter": f"m{number}"})
    for number in range(3):
        call(counsel, "POST", "/holds", {"reason": "r", "matter": "firm", "from": "2024-01-01"})

    hold = call(counsel, "POST", "/holds", {"reason": "r", "matter": "acme"})["id"]
    grant = grant_review(counsel, hold)
    for token, url in [(reviewer, f"/reviews/{grant}/items"), (counsel, f"/holds/{hold}/items")]:
        page = call(token, "GET", f"{url}?limit=1000")
        assert [entry["path"] for entry in page["results"]] == ITEMS[-2000:-1000]
    assert call(records, "GET", "/people/p0/inventory")["results"][0]["status"] == "held"
    assert call(records, "GET", "/people/p0/entry?path=pc")["status"] == "held"
    cleared = call(records, "GET", "/erasure-list")["results"]
    assert cleared[0]["path"] == ITEMS[0]
    assert call(records, "GET", "/erasure-list?person=p0")["results"] == cleared

    call(records, "POST", "/people/p0/erasures", {"paths": ITEMS[:1000]})
    call(records, "POST", "/people/p0/erasures", {"paths": ["pc"]}, status=409)
    for batch in batches(sorted(HELD)):
        call(records, "POST", "/people/p0/copies", {"copies": [copy(path) for path in batch]})
    assert call(records, "GET", "/people/p0/progress")["entries"]["held"] == 2000
    call(records, "POST", "/people/p0/erasures", {"paths": ["pc"] + FOLDERS}, key="k")

# That server was killed.
with serving() as server:
    call(records, "POST", "/people/p0/erasures", {"paths": ["pc"] + FOLDERS}, key="k", status=204)
    move = {**copy(ITEMS[-2]), "path": ITEMS[-1], "moved_from": copy(ITEMS[-1])["location"]}
    refusal = call(records, "POST", "/people/p0/copies", {"copies": [move]}, status=409)
    assert (refusal["error"], refusal["field"]) == ("location_in_use", ITEMS[-1]), refusal
    progress = call(records, "GET", "/people/p0/progress")
    assert progress["stage"] == "preserving" and progress["entries"]["erased"] == 98_001, progress
    page = call(counsel, "POST", f"/holds/{hold}/release?limit=1000")["erasure_list"]
    released = page["results"]
    while page["next"]:  # Locations this long end a page before its limit.
        page = call(records, "GET", f"/erasure-list?hold={hold}&limit=1000&cursor={page['next']}")
        released += page["results"]
    assert [entry["path"] for entry in released] == ITEMS[-2000:]

    # A reviewer's list passes over an item for its matter, its dates or its erasure.
    call(records, "POST", "/people/p0/names", {"name": SLOW_NAME})
    check_reviews({"matter": "unknown"}, [], [], [])
    check_reviews({"matter": "firm", "through": "2019-12-31"}, [], [], [])
    check_reviews({"matter": "firm"}, ["pc/a", ITEMS[-2000]], ["pc/a", ITEMS[-2000]],
                  ITEMS[-2000:-1998])

    # Those holds cover every item, and the first 1,000 went earlier.
    refusal = call(records, "POST", "/people/p0/erasures", {"paths": ["pc"] + FOLDERS}, key="k", status=409)
    assert (refusal["error"], refusal["field"]) == ("held", "pc"), refusal

    erase_widest_batch()

    server.terminate()
    assert server.wait(30) == 0

for route, seconds in slowest.items():
    print(f"{seconds:6.2f} s  {route}")
