"""How every script here starts the built server and calls it."""
import contextlib
import http.client
import json
import os
import pathlib
import select
import shutil
import subprocess
import threading
import time

ADMIN = "an-admin-token-for-this-script"
DIGEST = "ab" * 32
SLOW_NAME = "J.R.R. Müller-Saint-Jean-de-Luz-O'Neil"  # It has the most readings that a name can.

slowest = {}  # the longest that each route has taken, in seconds
thread = threading.local()


@contextlib.contextmanager
def serving(data="data", **settings):
    """Runs the server on this folder, and gives its process. It's killed at the end."""
    environment = {**os.environ, "ADMIN_TOKENS": f"root:{ADMIN}", "DATA": data, **settings}
    with open("server.log", "a") as log:
        server = subprocess.Popen([os.environ["PROGRAM"]], env=environment, stdout=subprocess.PIPE, stderr=log)
    try:
        assert server.stdout.readline(), "the server didn't start"
        yield server
    finally:
        server.kill()
        server.wait()


def older_store(name):
    """Unpacks a fresh copy of one of the stores in data/, and returns its folder."""
    shutil.rmtree(name, ignore_errors=True)
    shutil.unpack_archive(pathlib.Path(__file__).parent / f"data/{name}.tar.gz", name)
    return f"{name}/data"


def connection():
    """Each thread keeps one open, since a script may send more requests than there are ports."""
    if not hasattr(thread, "connection"):
        thread.connection = http.client.HTTPConnection("127.0.0.1", int(os.environ["PORT"]), timeout=150)
    if thread.connection.sock and select.select([thread.connection.sock], [], [], 0)[0]:
        thread.connection.close()  # The server has closed its end, so the next request connects again.
    return thread.connection


def send(token, method, path, body=None, key=None):
    """Returns the reply's status and its JSON. `key` is an idempotency key."""
    headers = {"authorization": f"Bearer {token}", "content-type": "application/json"}
    if key:
        headers["idempotency-key"] = key
    server, began = connection(), time.monotonic()
    server.request(method, path, None if body is None else json.dumps(body, ensure_ascii=False).encode(), headers)
    response = server.getresponse()
    text = response.read()
    route = f"{method} {path.split('?')[0].split('/')[-1]}"
    slowest[route] = max(slowest.get(route, 0), time.monotonic() - began)
    return response.status, json.loads(text) if text else None


def call(*request, key=None, status=None):
    """Returns the JSON of a reply that has to have this status, or else to succeed."""
    got, body = send(*request, key=key)
    assert got == status if status else got < 300, (request[1:3], got, body)
    return body


def quickly(*request, key=None):
    """The same, for a request that has 3 s."""
    began = time.monotonic()
    body = call(*request, key=key)
    seconds = time.monotonic() - began
    print(f"{seconds:6.2f} s  {request[1]} {request[2]}")
    assert seconds < 3, request[1:3]
    return body


def issue_key(role, person=None):
    """Returns a new key's token. Its holder's id is the role, unless another is given."""
    return call(ADMIN, "POST", "/keys", {"role": role, "person": person or role})["token"]


def hire(role, person=None):
    """The same, for someone who has yet to be registered."""
    person = person or role
    call(ADMIN, "POST", "/people", {"id": person, "name": person})
    return issue_key(role, person)


def open_firm():
    """Sets the retention period "none", and returns the tokens of records and counsel."""
    records, counsel = hire("records"), hire("counsel")
    call(counsel, "PUT", "/retention-periods/none", {"months": 0, "counted_from": "last_date"})
    return records, counsel


def grant_review(counsel, hold, reviewer="reviewer"):
    """Returns the id of a new grant of this hold."""
    terms = {"hold": hold, "reviewer": reviewer, "expires_at": "9000-01-01T00:00:00Z"}
    return call(counsel, "POST", "/grants", terms)["id"]


def item(path, matters=("acme",), day="2015-01-01"):
    return {"path": path, "first_date": day, "last_date": day, "matters": matters, "retention": "none",
            "sha256": DIGEST}


def batches(values):
    return [values[at:at + 1000] for at in range(0, len(values), 1000)]


def leave_behind(records, person, folders, items):
    """She leaves, and these are all that's in her container pc."""
    url = f"/people/{person}/inventory"
    call(records, "POST", f"/people/{person}/departure")
    call(records, "POST", url, {"containers": [{"path": path, "kind": "folder"} for path in ["pc"] + folders]})
    for batch in batches(items):
        call(records, "POST", url, {"items": batch})
    call(records, "POST", f"{url}/complete", {"path": "pc", "entries": len(folders) + len(items)})
