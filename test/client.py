"""What the scripts that time the built server have in common."""
import contextlib
import http.client
import json
import os
import subprocess
import time

ADMIN = "an-admin-token-for-this-script"


@contextlib.contextmanager
def serving(data):
    environment = {**os.environ, "ADMIN_TOKENS": f"root:{ADMIN}", "DATA": data}
    with open("server.log", "a") as log:
        server = subprocess.Popen([os.environ["PROGRAM"]], env=environment, stdout=subprocess.PIPE, stderr=log)
    try:
        assert server.stdout.readline(), "the server didn't start"
        yield
    finally:
        server.kill()
        server.wait()


def send(token, method, path, body=None, key=None):
    connection = http.client.HTTPConnection("127.0.0.1", int(os.environ["PORT"]), timeout=150)
    headers = {"authorization": f"Bearer {token}", "content-type": "application/json"}
    if key:
        headers["idempotency-key"] = key
    connection.request(method, path, None if body is None else json.dumps(body, ensure_ascii=False).encode(), headers)
    response = connection.getresponse()
    text = response.read()
    connection.close()
    return response.status, json.loads(text) if text else None


def call(*request):
    status, body = send(*request)
    assert status < 300, (request[1:3], status, body)
    return body


def quickly(*request):
    """The same, for a request that has 3 s."""
    began = time.monotonic()
    body = call(*request)
    seconds = time.monotonic() - began
    print(f"{seconds:6.2f} s  {request[1]} {request[2]}")
    assert seconds < 3, request[1:3]
    return body


def hire(role, person=None):
    person = person or role
    call(ADMIN, "POST", "/people", {"id": person, "name": person})
    return call(ADMIN, "POST", "/keys", {"role": role, "person": person})["token"]


def item(path, matters=("acme",), day="2015-01-01"):
    return {"path": path, "first_date": day, "last_date": day, "matters": matters, "retention": "none",
            "sha256": "ab" * 32}


def leave_behind(records, person, folders, items):
    """She leaves, and these are all that's in her container pc."""
    url = f"/people/{person}/inventory"
    call(records, "POST", f"/people/{person}/departure")
    call(records, "POST", url, {"containers": [{"path": path, "kind": "folder"} for path in ["pc"] + folders]})
    for at in range(0, len(items), 1000):
        call(records, "POST", url, {"items": items[at:at + 1000]})
    call(records, "POST", f"{url}/complete", {"path": "pc", "entries": len(folders) + len(items)})
