#!/usr/bin/env python3
"""Runs the built server with a team at its limits, and retracts a reply that canceled 1,000
follow-ups, which the other 9,000 name. slow/retraction.py goes further."""
import contextlib
import datetime
import http.client
import json
import os
import subprocess
import tempfile
import threading
import time
from concurrent.futures import ThreadPoolExecutor

MAX_OPEN = 10_000
MAX_WAITING = 1_000
WAKE_BY = str(datetime.date.today() + datetime.timedelta(days=30))
KINDS = [f"{i:064}" for i in range(48)]


def timed(label, work):
    began = time.monotonic()
    result = work()
    print(f"{label}: {time.monotonic() - began:.2f} s", flush=True)
    return result


def for_each(items, work, threads=8):
    with ThreadPoolExecutor(threads) as pool:
        return list(pool.map(work, items))


def account(i):
    return f"{i:0200}"


def events(kinds):
    return [{"event": kind} for kind in kinds]


class Team:
    def __init__(self):
        self.connections, self.token, self.path = {}, None, ""
        self.token = self.call("POST", "/join", {"name": "ann", "password": "a long password"})["token"]
        settings = {"name": "n", "time_zone": "Europe/Paris"}
        self.path = "/teams/" + self.call("POST", "/teams", settings, 201)["id"]

    def call(self, method, path, body=None, status=200, headers={}):
        connection = self.connections.setdefault(
            threading.get_ident(), http.client.HTTPConnection("127.0.0.1", int(os.environ["PORT"])))
        headers = {"content-type": "application/json", **headers}
        if self.token:
            headers["authorization"] = "Bearer " + self.token
        connection.request(method, self.path + path, body and json.dumps(body), headers)
        reply = connection.getresponse()
        text = reply.read()
        assert reply.status == status, (method, path, reply.status, text)
        return json.loads(text or "null")

    def add(self, account):
        return self.call("POST", "/follow-ups", {"title": "t" * 200, "account": account}, 201)["id"]

    def sleeper(self, account, until):
        id = self.add(account)
        self.call("POST", f"/follow-ups/{id}/snooze", {"wake_by": WAKE_BY, "until": until})
        return id

    def log(self, account, kind, **more):
        return self.call("POST", "/events", {"account": account, "kind": kind, **more}, 201)["id"]

    def retract(self, event, status=200):
        key = {"idempotency-key": event}
        return self.call("POST", f"/events/{event}/retract", None, status, key).get("reopened")

    def oldest(self, status):
        items = self.call("GET", f"/follow-ups?status={status}&limit=1")["items"]
        return items[0]["id"] if items else None

    def wait_until_ended(self, oldest_sleepers):
        deadline = time.monotonic() + 480
        while self.oldest("asleep") in oldest_sleepers:
            assert time.monotonic() < deadline, "some are still asleep"
            time.sleep(0.2)


@contextlib.contextmanager
def new_team():
    with tempfile.TemporaryDirectory() as data:
        server = subprocess.Popen(
            [os.environ["PROGRAM"]], env={**os.environ, "DATA": data},
            stdout=subprocess.PIPE, stderr=subprocess.DEVNULL)
        try:
            assert server.stdout.readline(), "the server didn't start"
            yield Team()
        finally:
            server.kill()
            server.wait()


def reopen_a_crowd(team, condition_for, before_reply=lambda: None):
    """`condition_for(i, chasers)` is what the i-th of the other 9,000 waits for."""
    until = {"unless": {"wait_for": {"all": events(KINDS[1:])}, "cancel_if": {"event": KINDS[0]}}}
    chasers = sorted(for_each(range(MAX_WAITING), lambda _: team.sleeper(account(0), until)))
    others = timed("snooze them", lambda: for_each(
        range(MAX_OPEN - MAX_WAITING),
        lambda i: team.sleeper(account(1 + i // MAX_WAITING), condition_for(i, chasers))))
    before_reply()
    reply = team.log(account(0), KINDS[0])
    timed("cancel them", lambda: team.wait_until_ended(chasers))

    extra = team.add("one too many")
    timed("refuse to go over the quota", lambda: team.retract(reply, 409))
    team.call("POST", f"/follow-ups/{extra}/done")
    assert sorted(timed("reopen them", lambda: team.retract(reply))) == chasers
    assert sorted(team.retract(reply)) == chasers
    assert team.oldest("canceled") is None
    return chasers, others


def many_waiters(named_by_each):
    def any_of_them(i, chasers):
        named = [chasers[(i + j) % MAX_WAITING] for j in range(named_by_each)]
        return {"any": [{"done": id} for id in named] + [{"event": "order"}]}

    with new_team() as team:
        chasers, others = reopen_a_crowd(team, any_of_them)
        team.call("POST", f"/follow-ups/{chasers[0]}/done")
        assert team.call("GET", f"/follow-ups/{others[0]}")["status"] == "awake"


if __name__ == "__main__":
    many_waiters(named_by_each=3)
