#!/usr/bin/env python3
"""Gives people the names that cost the most to match, which mustn't stop or slow anything."""
from client import (call, grant_review, hire, issue_key, item, leave_behind, older_store, open_firm, quickly, send,
                    serving)

PATHS = [f"pc/{number:03}" for number in range(1000)]


def ligatures(number):
    return "a-a-a-a-a-a-a-a-a " + "\ufdfa" * 125 + f" {number}"


def many_words(number):
    return "é-" * 8 + "é " + "ü " * 120 + str(number)


def offer_names(person, names):
    """Returns the last name that she then has."""
    last = person
    for name in names:
        status, body = send(records, "POST", f"/people/{person}/names", {"name": name})
        assert status in (200, 400), (name, status, body)
        last = name if status == 200 else last
    return last


def longest_accepted(person, marks, filler):
    """Returns 99 names with this many marks, each with as much filler as the service will take."""
    def name(count, number):
        return "\u10a0-" * marks + "\u10a0" + filler * count + " " + number

    call(records, "POST", "/people", {"id": f"{person}-trial", "name": "trial"})
    count = 400
    while send(records, "POST", f"/people/{person}-trial/names", {"name": name(count, person + "99")})[0] == 400:
        count -= 1
    return [name(count, f"{person}{number:02}") for number in range(1, 100)]


def check_departure(person):
    key = issue_key("records", person)
    quickly(key, "POST", f"/people/{person}/departure")
    assert call(records, "GET", f"/people/{person}/sign-in") == {"allowed": False}
    assert send(key, "GET", "/people")[0] == 401


def check_review_and_erasure(person, name):
    leave_behind(records, person, [], [item(path, ["acme", "zenith"]) for path in PATHS])
    quickly(records, "POST", f"/people/{person}/inventory", {"items": [item(path) for path in PATHS]})
    hold = call(counsel, "POST", "/holds", {"reason": "r", "name": name})["id"]
    grant = grant_review(counsel, hold)
    page = quickly(reviewer, "GET", f"/reviews/{grant}/items?limit=1000")["results"]
    assert [(entry["person"], entry["path"]) for entry in page] == [(person, path) for path in PATHS]
    quickly(reviewer, "GET", f"/reviews/{grant}/item?person={person}&path={PATHS[0]}")
    quickly(counsel, "POST", f"/holds/{hold}/release?limit=1000")
    quickly(records, "POST", f"/people/{person}/erasures", {"paths": PATHS})


with serving():
    records, counsel = open_firm()
    reviewer = hire("reviewer")
    call(records, "POST", "/people", {"id": "rita", "name": "rita"})
    offer_names("rita", map(ligatures, range(1, 100)))
    check_departure("rita")

    call(records, "POST", "/people", {"id": "marie", "name": "Marie-Hélène d'Aubigné-Saint-Just"})
    hold = call(counsel, "POST", "/holds", {"reason": "r", "name": "Marie Helene dAubigne Saint Just"})
    assert hold["matched_people"] == ["marie"], hold

    call(records, "POST", "/people", {"id": "jane", "name": "jane"})
    check_review_and_erasure("jane", offer_names("jane", map(many_words, range(1, 100))))

    # Whatever the limit is, these go right up to it. The fillers grow as they're matched, or make many words,
    # or have accents to sort.
    fillers = ["\ufdfa", "\u3316", "\u1f86", " \u10a0", "\uac01", "\u0301\u0316"]
    for number, (marks, filler) in enumerate([(8, filler) for filler in fillers] + [(7, fillers[-1]), (4, fillers[0])]):
        person = f"p{number}"
        names = longest_accepted(person, marks, filler)
        quickly(records, "POST", "/people", {"id": person, "name": person, "former_names": names[:-1]})
        quickly(records, "POST", f"/people/{person}/names", {"name": names[-1]})
        check_departure(person)
        check_review_and_erasure(person, names[-1])

    # Every reading of each of these names finds each of these holds.
    twins = ["a-b-c-d-e-f-g-h-i" + " " * number for number in range(50)]
    call(records, "POST", "/people", {"id": "twin", "name": "twin", "former_names": twins})
    for _ in range(100):
        call(counsel, "POST", "/holds", {"reason": "r" * 4000, "name": twins[0], "from": "2016-01-01"})
    check_review_and_erasure("twin", twins[0])

# The build of commit eafa527 wrote this. Rita has the first 19 names from `ligatures`, which is as many
# as it would save, and it refused her departure.
with serving(older_store("costly_names")):
    records = issue_key("records")
    counsel = hire("counsel")
    check_departure("rita")
    hold = call(counsel, "POST", "/holds", {"reason": "r", "name": ligatures(19).replace("a-a", "aa")})
    assert hold["matched_people"] == ["rita"], hold

    # She can still be given a plain name, or go by one that she has.
    call(records, "POST", "/people/rita/names", {"name": "Rita Roe"})
    call(records, "POST", "/people/rita/names", {"name": ligatures(1), "current": True})
