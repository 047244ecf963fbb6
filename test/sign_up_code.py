#!/usr/bin/env python3
"""Starts the built server with SIGN_UP_CODE too short, long enough, and then dropped."""
import contextlib
import http.client
import json
import os
import subprocess


def environment(code):
    others = {name: value for name, value in os.environb.items() if name != b"SIGN_UP_CODE"}
    return others if code is None else {**others, b"SIGN_UP_CODE": code}


@contextlib.contextmanager
def running(code):
    server = subprocess.Popen([os.environ["PROGRAM"]], env=environment(code), stdout=subprocess.PIPE)
    try:
        assert server.stdout.readline(), "the server didn't start"
        yield
    finally:
        server.kill()
        server.wait()


def post(path, body, status=200, member=None):
    connection = http.client.HTTPConnection("127.0.0.1", int(os.environ["PORT"]))
    headers = {"content-type": "application/json"}
    if member:
        headers["authorization"] = "Bearer " + member["token"]
    connection.request("POST", path, json.dumps(body), headers)
    reply = connection.getresponse()
    text = reply.read()
    assert reply.status == status, (path, reply.status, text)
    return json.loads(text)


def login(name, **more):
    return {"name": name, "password": "a long password", **more}


for code in [b"", b"fifteen-bytes-x", b"not-utf-8-\xff\xff\xff\xff\xff"]:
    ended = subprocess.run(
        [os.environ["PROGRAM"]], env=environment(code), capture_output=True, timeout=30)
    said = ended.stdout + ended.stderr
    assert ended.returncode == 2 and b"SIGN_UP_CODE" in said, ended
    assert not code or code[:9] not in said, said
    assert not os.path.exists(os.environ.get("DATA", "data"))

with running(None):
    ann = post("/join", login("ann"))

# Each is 16 bytes.
for i, code in enumerate(["sixteen-bytes-xy", "é" * 8, "  with  spaces  "]):
    with running(code.encode()):
        post("/teams", {"name": "North"}, 201, ann)
        post("/login", login("ann"))
        post("/join", login(f"bob{i}"), 403)
        bob = post("/join", login(f"bob{i}", sign_up_code=code))

with running(None):
    for member in [ann, bob]:
        post("/teams", {"name": "South"}, 201, member)
    post("/join", login("cy"))
    post("/join", login("dee", sign_up_code="wrong"))
