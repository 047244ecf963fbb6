#!/usr/bin/env python3
"""Ends a large team's linked snoozes over two midnights, and then again after an outage that missed
both. Meanwhile another team goes on working.

This takes minutes, so the gate doesn't run it: PROGRAM=tmp/main PORT=8080 slow/outage.py"""
import os
import sys
import time
from concurrent.futures import ThreadPoolExecutor

sys.dont_write_bytecode = True
sys.path.insert(0, os.path.join(os.path.dirname(__file__), "..", "test"))
from support.dated import DatedServer, march, start_of_march
from support.inputs import MAX_OPEN, MAX_WAITING, unless
from support.load import for_each
from support.server import new_server, teams_of_ann_and_bob


def link_snoozes(ann):
    """Returns how each should end."""
    chasers = [ann.sleeper("0", unless({"event": "order"}, march(2))) for _ in range(MAX_WAITING)]

    def add_waiter(i):
        named = [{"done": chasers[(i + j) % MAX_WAITING]} for j in range(47)]
        return ann.sleeper(f"{1 + i // MAX_WAITING}", {"any": [march(3), {"all": named}]})

    waiters = for_each(range(MAX_OPEN - MAX_WAITING), add_waiter)
    return {**{id: ("canceled", start_of_march(2)) for id in chasers},
            **{id: ("awake", start_of_march(3)) for id in waiters}}


def work_until_ended(ann, bob, ids):
    """Bob logs an event every half second, until those follow-ups of Ann's have ended."""
    began, longest, pending = time.monotonic(), 0, sorted(ids)
    while pending:
        if ann.show(pending[-1])["status"] != "asleep":
            pending.pop()
            continue
        sent = time.monotonic()
        bob.log("Acme", "note")
        longest = max(longest, time.monotonic() - sent)
        assert longest < 2, f"Bob waited {longest:.1f} s"
        assert sent - began < 480, "some are still asleep"
        time.sleep(0.5)
    print(f"ended in {time.monotonic() - began:.1f} s, and Bob waited {longest:.2f} s at most", flush=True)
    return time.monotonic() - began


def retry_until_logged(ann):
    while (status := ann.send("POST", "/events", {"account": "Acme", "kind": "note"})[0]) == 503:
        time.sleep(1)
    assert status == 201, status


def with_no_outage():
    with new_server(DatedServer) as server:
        ann, bob = teams_of_ann_and_bob(server)
        endings, seconds = link_snoozes(ann), 0
        for day in [2, 3]:
            server.set_clock(f"2027-03-0{day}T00:00:00")
            due = [id for id, (_, since) in endings.items() if since == start_of_march(day)]
            seconds += work_until_ended(ann, bob, due)
        assert ann.standings() == endings
        return seconds


def after_an_outage(retrying):
    """That many of Ann's own clients keep trying to log an event."""
    with ThreadPoolExecutor(50) as clients, new_server(DatedServer) as server:
        ann, bob = teams_of_ann_and_bob(server)
        endings, call = link_snoozes(ann), bob.sleeper("Acme", march(2))
        server.restart_at("2027-03-03T08:00:00")
        retries = [clients.submit(retry_until_logged, ann) for _ in range(retrying)]
        bobs_own = clients.submit(bob.wait_until_none_sleep, 5)
        seconds = work_until_ended(ann, bob, endings)
        for client in retries + [bobs_own]:
            client.result()
        assert ann.standings() == endings
        assert bob.standings() == {call: ("awake", start_of_march(2))}
        return seconds


after = [after_an_outage(retrying) for retrying in [0, 40]]
assert max(after) <= 2 * with_no_outage()
