#!/usr/bin/env python3
"""Erases a large container under many holds that nearly cover its items. They mustn't slow anything."""
import datetime

from client import call, item, leave_behind, open_firm, quickly, serving

FOLDERS = ["pc" + "/f" * depth for depth in range(1, 6)]
PATHS = [f"{FOLDERS[-1]}/{number:05}" for number in range(99_000)]


def hold(**scope):
    return call(counsel, "POST", "/holds", {"reason": "r" * 200, **scope})["id"]


def status(path):
    return call(records, "GET", f"/people/jane/entry?path={path}")["status"]


def firm_left_with(items):
    records, counsel = open_firm()
    call(records, "POST", "/people", {"id": "jane", "name": "Jane Doe"})
    leave_behind(records, "jane", FOLDERS, items)
    return records, counsel


def check_list_and_progress():
    assert quickly(records, "GET", "/erasure-list")["results"][0]["path"] == "pc"
    assert quickly(records, "GET", "/people/jane/progress")["stage"] == "erasing"


with serving("one_matter"):
    records, counsel = firm_left_with([item(path) for path in PATHS])
    for month in range(500):
        hold(matter="acme", **{"from": f"{2016 + month // 12}-{month % 12 + 1:02}-01"})
    check_list_and_progress()

    covering = hold(matter="acme", through="2015-01-01")
    assert status("pc") == "held"
    call(counsel, "POST", f"/holds/{covering}/release")
    quickly(records, "POST", "/people/jane/erasures", {"paths": ["pc"]})


def day(number):
    return str(datetime.date(1400, 1, 1) + datetime.timedelta(number))


# Each item has a day of its own, and holds of every kind lie in the gaps between those days.
with serving("every_kind"):
    records, counsel = firm_left_with([item(path, ["acme", f"m{at}"], day(2 * at)) for at, path in enumerate(PATHS)])
    kinds = [{"matter": "acme"}] + [{**who, **what} for who in [{"person": "jane"}, {"name": "Doe, Jane"}]
                                    for what in [{}, {"matter": "acme"}, {"matter": "other"}]]
    for number in range(7_000):
        gap = day(28 * number + 1)
        last = hold(**kinds[number % len(kinds)], **{"from": gap, "through": gap})
    check_list_and_progress()
    quickly(records, "GET", "/people/jane/inventory?limit=1000")
    quickly(counsel, "POST", f"/holds/{last}/release")

    corrected = [item(path, ["acme"], day(2 * at)) for at, path in enumerate(PATHS[:1000])]
    quickly(records, "POST", "/people/jane/inventory", {"items": corrected})
    for paths, key in [(PATHS[:1000], "items"), (["pc"], "pc"), (["pc"], "pc")]:
        quickly(records, "POST", "/people/jane/erasures", {"paths": paths}, key=key)

    hold(matter="acme")
    assert len(quickly(records, "GET", "/people/jane/inventory?limit=1000")["results"][-1]["holds"]) == 1
