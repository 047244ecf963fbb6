#!/usr/bin/env python3
"""Starts the built server with SIGN_UP_CODE too short, long enough, and then dropped."""
import os
import subprocess
import sys

sys.dont_write_bytecode = True
from support.server import Client, Member, environment, login, new_server

for code in [b"", b"fifteen-bytes-x", b"not-utf-8-\xff\xff\xff\xff\xff"]:
    ended = subprocess.run(
        [os.environ["PROGRAM"]], env=environment({"SIGN_UP_CODE": code}), capture_output=True, timeout=30)
    said = ended.stdout + ended.stderr
    assert ended.returncode == 2 and b"SIGN_UP_CODE" in said, ended
    assert not code or code[:9] not in said, said
    assert not os.path.exists(os.environ.get("DATA", "data"))

with new_server() as server:
    ann, stranger = Member(server, "ann"), Client(server)

    # Each is 16 bytes.
    for i, code in enumerate(["sixteen-bytes-xy", "é" * 8, "  with  spaces  "]):
        server.restart(SIGN_UP_CODE=code.encode())
        ann.found_team()
        stranger.call("POST", "/login", login("ann"))
        stranger.call("POST", "/join", login(f"bob{i}"), 403)
        bob = Member(server, f"bob{i}", sign_up_code=code)

    server.restart(SIGN_UP_CODE=None)
    for member in [ann, bob]:
        member.found_team()
    stranger.call("POST", "/join", login("cy"))
    stranger.call("POST", "/join", login("dee", sign_up_code="wrong"))
