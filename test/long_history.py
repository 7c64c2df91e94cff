#!/usr/bin/env python3
"""Reads a history of over 200,000 events from the built server, which has a second for each page.

Set SINGLES to have more holds and corrections, each of which takes a request of its own.
"""
import concurrent.futures
import datetime
import os
import time

from client import DIGEST, SLOW_NAME, call, grant_review, hire, item, open_firm, serving

SINGLES = int(os.environ.get("SINGLES", "15000"))


def each(step, values):
    with concurrent.futures.ThreadPoolExecutor(16) as pool:
        return list(pool.map(step, values))


def day(number):
    return str(datetime.date(1000, 1, 1) + datetime.timedelta(number))


def list_items(paths, on=0):
    matters = [f"m{number}" for number in range(20)]
    call(records, "POST", "/people/jane/inventory", {"items": [item(path, matters, day(on)) for path in paths]})


def hold(**scope):
    return call(counsel, "POST", "/holds", {"reason": "r", **scope})["id"]


def read_pages(token, url, most):
    """Returns the first events. Large ones end a page before its limit."""
    events, cursor, slowest = [], "", 0
    while cursor is not None and len(events) < most:
        began = time.monotonic()
        page = call(token, "GET", f"{url}&limit=1000&cursor={cursor}")
        slowest = max(slowest, time.monotonic() - began)
        events += page["results"]
        cursor = page["next"]
    print(f"{slowest:6.2f} s  {url}")
    assert slowest < 1, url
    return events[:most]


def read(query, most=5000):
    return [event["seq"] for event in read_pages(counsel, f"/history?{query}", most)]


def review(path):
    """Returns the whole of the reviewer's story."""
    return read_pages(reviewer, f"/reviews/{grant}/story?person=jane&path={path}", total)


def kinds(events):
    return [event["kind"] for event in events]


with serving():
    records, counsel = open_firm()
    call(records, "POST", "/people", {"id": "jane", "name": "Jane", "former_names": [SLOW_NAME]})
    call(records, "POST", "/people/jane/inventory", {"containers": [{"path": "pc", "kind": "device"}]})
    for batch in range(100):
        list_items([f"pc/{batch * 1000 + number:05}" for number in range(1000)])

    # One item's copy moves 100,000 times, and another item is listed on each of many even days.
    for batch in range(100):
        moves = [{"path": "pc/00000", "location": f"v{number + 1}", "sha256": DIGEST,
                  "moved_from": f"v{number}" if number else None}
                 for number in range(batch * 1000, batch * 1000 + 1000)]
        call(records, "POST", "/people/jane/copies", {"copies": moves})
    each(lambda number: list_items(["pc/00001"], on=2 * number + 2), range(SINGLES))

    # These are on the odd days between, and on a name that's slow to match.
    each(lambda number: hold(matter="m9", **{"from": day(2 * number + 1), "through": day(2 * number + 1)}),
         range(SINGLES))
    each(lambda _: hold(name=SLOW_NAME + " II"), range(1000))
    last = hold(name=SLOW_NAME)
    total = 1 + 200_000 + 2 * SINGLES + 1001

    assert read("", total + 1) == list(range(1, total + 1))
    assert read("person=jane") == list(range(2, 5002))
    assert read("person=records") == []
    assert read(f"hold={last}") == [total]
    assert read("person=jane&path=pc/99999") == [1, 100_001, total]
    assert read("person=jane&path=pc/00000") == [1, 2] + list(range(100_002, 105_000))
    corrections = list(range(200_002, 200_002 + SINGLES))
    assert read("person=jane&path=pc/00001") == ([1, 3] + corrections + [total])[:5000]

    reviewer = hire("reviewer")
    grant = grant_review(counsel, last)
    assert kinds(review("pc/99999")) == ["listed", "hold_placed"]
    assert kinds(review("pc/00001")) == ["listed"] + ["corrected"] * SINGLES + ["hold_placed"]
    assert [move["after"] for move in review("pc/00000")[1:-1]] == [f"v{n + 1}" for n in range(100_000)]
