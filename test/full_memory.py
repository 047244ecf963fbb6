#!/usr/bin/env python3
"""Fills the built server's memory, and then lets midnight end 10,000 snoozes. slow/full_memory.py
goes further."""
import itertools
import sys
import time

sys.dont_write_bytecode = True
from dated import Team, march, new_server, start_of_march, unless
from support.inputs import MAX_OPEN, MAX_WAITING, events
from support.load import for_each, timed


def log_until_full(team):
    event = {"account": "Acme", "kind": "note", "note": "n" * 2000}

    def log_some(_):
        for count in itertools.count():
            status, reply = team.send("POST", "/events", event)
            if status == 507:
                return count
            assert status == 201, (status, reply)

    print("events that fit:", sum(for_each(range(8), log_some)), flush=True)


def fill(server, until):
    ann, bob = Team(server, "ann"), Team(server, "bob")
    ids = for_each(range(MAX_OPEN), lambda i: ann.sleeper(f"Account {i // MAX_WAITING}", until))
    for i in range(MAX_OPEN // MAX_WAITING):
        ann.log(f"Account {i}", "sample_arrived")
    call = bob.sleeper("Acme", {"event": "reply"}, wake_by="2027-03-02")
    log_until_full(ann)
    return ann, ids, bob, call


def check_ended(ann, ids, bob, call, status):
    timed("end them", lambda: ann.wait_until_none_sleep(120))
    assert ann.standings() == {id: (status, start_of_march(2)) for id in ids}
    assert [item["id"] for item in bob.call("GET", "/today")["awake"]["items"]] == [call]


def cancel_them_all():
    with new_server(STET_MEMORY="128M") as server:
        filled = fill(server, unless({"all": events(["sample_arrived", "order"])}, march(2)))
        server.set_clock("2027-03-02T00:00:00")
        check_ended(*filled, "canceled")
        server.kill()
        server.start("2027-03-02T00:02:00")
        check_ended(*filled, "canceled")


def wake_them_through_a_kill(before_kill):
    with new_server(STET_MEMORY="128M") as server:
        ann, ids, bob, call = fill(server, unless(march(2), {"event": "reply"}))
        server.set_clock("2027-03-02T00:00:00")
        before_kill(ann)
        server.kill()
        server.start("2027-03-02T00:00:05")
        check_ended(ann, ids, bob, call, "awake")
        assert set(for_each(ids, lambda id: len(ann.call("GET", f"/follow-ups/{id}/history")["items"]))) == {1}


if __name__ == "__main__":
    cancel_them_all()
    wake_them_through_a_kill(lambda ann: time.sleep(5))
