#!/usr/bin/env python3
"""Fills the built server's memory, which then has to accept what it did before it kept a history."""
import http.client
import itertools
import json
import os
import subprocess

ADMIN = "an-admin-token-for-this-script"


def send(token, method, path, body=None, key=None):
    connection = http.client.HTTPConnection("127.0.0.1", int(os.environ["PORT"]), timeout=60)
    headers = {"authorization": f"Bearer {token}", "content-type": "application/json"}
    if key:
        headers["idempotency-key"] = key
    connection.request(method, path, None if body is None else json.dumps(body), headers)
    response = connection.getresponse()
    text = response.read()
    connection.close()
    return response.status, json.loads(text) if text else None


def call(*request):
    status, body = send(*request)
    assert status < 300, (request[2], body)
    return body


def hire(role):
    call(ADMIN, "POST", "/people", {"id": role, "name": role})
    return call(ADMIN, "POST", "/keys", {"role": role, "person": role})["token"]


def fill(batch_size):
    """Lists items until a batch is refused, and returns its status."""
    for batch in itertools.count():
        items = [{"path": f"pc/{batch_size}-{batch}-{number}".ljust(900, "x"), "matters": [],
                  "first_date": "2020-01-01", "last_date": "2020-01-01", "retention": "none",
                  "sha256": "ab" * 32} for number in range(batch_size)]
        status, _ = send(records, "POST", "/people/jane/inventory", {"items": items})
        if status != 204:
            return status


environment = {**os.environ, "ADMIN_TOKENS": f"root:{ADMIN}", "STET_MEMORY": "64M"}
with open("server.log", "a") as log:
    server = subprocess.Popen([os.environ["PROGRAM"]], env=environment, stdout=subprocess.PIPE, stderr=log)
try:
    assert server.stdout.readline(), "the server didn't start"
    records, counsel = hire("records"), hire("counsel")
    call(counsel, "PUT", "/retention-periods/none", {"months": 0, "counted_from": "last_date"})
    call(records, "POST", "/people", {"id": "jane", "name": "Jane"})
    call(records, "POST", "/people/jane/inventory", {"containers": [{"path": "pc", "kind": "device"}]})
    call(records, "POST", "/people", {"id": "ann", "name": "Ann"})
    call(records, "POST", "/people/ann/departure")
    kept = {"path": "pc/a", "matters": ["m"], "first_date": "2020-01-01", "last_date": "2020-01-01",
            "retention": "none", "sha256": "ab" * 32}
    call(records, "POST", "/people/ann/inventory",
         {"containers": [{"path": "pc", "kind": "device"}], "items": [kept]})
    call(records, "POST", "/people/ann/inventory/complete", {"path": "pc", "entries": 1})
    erasure = (records, "POST", "/people/ann/erasures", {"paths": ["pc/a"]}, "k")
    call(*erasure)
    fill(100)
    fill(10)
    assert fill(1) == 507

    # The build of commit dc63f1d accepted a reason of up to about 1,325 bytes here.
    hold = call(counsel, "POST", "/holds", {"reason": "r" * 1_325, "matter": "m"})["id"]
    call(records, "POST", "/people/jane/departure")
    events = call(counsel, "GET", f"/history?hold={hold}")["results"]
    assert [event["kind"] for event in events] == ["hold_placed"], events
    call(ADMIN, "POST", "/keys", {"role": "directory"})
    assert send(*erasure)[0] == 409
    assert call(records, "GET", "/people/ann/entry?path=pc")["status"] == "held"
finally:
    server.kill()
