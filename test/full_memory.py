#!/usr/bin/env python3
"""Fills the built server's memory, which then has to accept what it did before it kept a history."""
import itertools

from client import ADMIN, call, item, leave_behind, open_firm, send, serving


def fill(batch_size):
    """Lists items until a batch is refused, and returns its status."""
    for batch in itertools.count():
        items = [item(f"pc/{batch_size}-{batch}-{number}".ljust(900, "x"), []) for number in range(batch_size)]
        status, _ = send(records, "POST", "/people/jane/inventory", {"items": items})
        if status != 204:
            return status


with serving(STET_MEMORY="64M"):
    records, counsel = open_firm()
    call(records, "POST", "/people", {"id": "jane", "name": "Jane"})
    call(records, "POST", "/people/jane/inventory", {"containers": [{"path": "pc", "kind": "device"}]})
    call(records, "POST", "/people", {"id": "ann", "name": "Ann"})
    leave_behind(records, "ann", [], [item("pc/a", ["m"])])
    erasure = (records, "POST", "/people/ann/erasures", {"paths": ["pc/a"]})
    call(*erasure, key="k")
    fill(100)
    fill(10)
    assert fill(1) == 507

    # The build of commit dc63f1d accepted a reason of up to about 1,325 bytes here.
    hold = call(counsel, "POST", "/holds", {"reason": "r" * 1_325, "matter": "m"})["id"]
    call(records, "POST", "/people/jane/departure")
    events = call(counsel, "GET", f"/history?hold={hold}")["results"]
    assert [event["kind"] for event in events] == ["hold_placed"], events
    call(ADMIN, "POST", "/keys", {"role": "directory"})
    call(*erasure, key="k", status=409)
    assert call(records, "GET", "/people/ann/entry?path=pc")["status"] == "held"
