#!/usr/bin/env python3
"""Runs the built server with a team at its limits: 10,000 open follow-ups, each with a condition of
50 parts. It then has to search, wake, cancel and reassign all of them."""
import datetime
import http.client
import json
import os
import subprocess
import threading
import time
from concurrent.futures import ThreadPoolExecutor

MAX_OPEN = 10_000
MAX_WAITING = 1_000
WAKE_BY = str(datetime.date.today() + datetime.timedelta(days=30))
connections = {}


def start():
    connections.clear()
    server = subprocess.Popen(
        [os.environ["PROGRAM"]], stdout=subprocess.PIPE, stderr=open("server.log", "a"))
    assert server.stdout.readline(), "the server didn't start"
    return server


def call(member, method, path, body=None, status=200):
    connection = connections.setdefault(
        threading.get_ident(), http.client.HTTPConnection("127.0.0.1", int(os.environ["PORT"])))
    headers = {"content-type": "application/json"}
    if member:
        headers["authorization"] = "Bearer " + member["token"]
    connection.request(method, path, body and json.dumps(body), headers)
    reply = connection.getresponse()
    text = reply.read()
    assert reply.status == status, (method, path, reply.status, text)
    return json.loads(text or "null")


def timed(label, work):
    began = time.monotonic()
    result = work()
    print(f"{label}: {time.monotonic() - began:.2f} s", flush=True)
    return result


def for_each(items, work):
    with ThreadPoolExecutor(8) as pool:
        return list(pool.map(work, items))


def account(i):
    return f"{i // MAX_WAITING:0200}"


def add(i, status=201):
    body = {"title": "t" * 200, "account": account(i)}
    return call(manager, "POST", f"{team}/follow-ups", body, status).get("id")


def snooze(id, until, status=200):
    call(lead, "POST", f"{team}/follow-ups/{id}/snooze", {"wake_by": WAKE_BY, "until": until}, status)


def count_today(half, cursor_name):
    count, cursor = 0, ""
    while cursor is not None:
        page = call(lead, "GET", f"{team}/today?limit=200&{cursor_name}={cursor}")[half]
        count, cursor = count + len(page["items"]), page["next"]
    return count


def wait_until_none_sleep():
    deadline = time.monotonic() + 120
    while call(lead, "GET", f"{team}/follow-ups?status=asleep&limit=1")["items"]:
        assert time.monotonic() < deadline, "some are still asleep"
        time.sleep(0.2)


server = start()
try:
    lead, manager = (
        call(None, "POST", "/join", {"name": name, "password": "a long password"})
        for name in ["ann", "bob"])
    team = "/teams/" + call(lead, "POST", "/teams", {"name": "n", "time_zone": "Europe/Paris"}, 201)["id"]
    code = call(lead, "POST", f"{team}/invitations", {"role": "manager"}, 201)["code"]
    call(manager, "POST", "/invitations/accept", {"code": code})
    ids = timed("add them", lambda: for_each(range(MAX_OPEN), add))
    add(0, status=409)

    kinds = [f"{i:064}" for i in range(49)]
    any_event = {"any": [{"event": kind} for kind in kinds]}
    timed("snooze them on events", lambda: for_each(ids, lambda id: snooze(id, any_event)))
    timed("reassign them", lambda: call(lead, "DELETE", f"{team}/members/{manager['id']}", None, 204))
    for i in range(0, MAX_OPEN, MAX_WAITING):
        event = {"account": account(i), "kind": kinds[-1], "note": "n" * 2000}
        timed("wake an account's", lambda: call(lead, "POST", f"{team}/events", event, 201))
    assert timed("list them", lambda: count_today("awake", "from")) == MAX_OPEN

    # Each waits on the next 47. Finishing the last cancels 900, and the rest wait on those too.
    def chain(i):
        until = {"all": [{"done": id} for id in ids[i + 1:i + 48]]}
        if i >= MAX_OPEN - 902:
            until = {"unless": {"wait_for": until, "cancel_if": {"done": ids[-1]}}}
        else:
            until["all"].append({"done": ids[-3 - i % 900]})
        snooze(ids[i], until)

    timed("chain them", lambda: for_each(range(MAX_OPEN - 1), chain))
    timed("refuse a circle", lambda: snooze(ids[-1], {"done": ids[0]}, 409))
    timed("search the whole chain", lambda: snooze(ids[0], {"all": [{"done": ids[1]}, {"done": ids[-3]}]}))
    server.kill()
    server.wait()
    server = timed("restart", start)
    timed("finish the last", lambda: call(lead, "POST", f"{team}/follow-ups/{ids[-1]}/done"))
    timed("the timer ends the rest", wait_until_none_sleep)
    assert count_today("canceled", "canceled_from") == 900
    assert count_today("awake", "from") == MAX_OPEN - 901
finally:
    server.kill()
