"""Fills a server's memory while 10,000 follow-ups sleep, for test/full_memory.py and
slow/full_memory.py. This sets the clock."""
import itertools

from .dated import DatedServer, march, start_of_march
from .inputs import LONGEST_NOTE, MAX_OPEN, MAX_WAITING, unless
from .load import for_each, timed
from .server import new_server, teams_of_ann_and_bob


def log_until_full(team):
    event = {"account": "Acme", "kind": "note", "note": LONGEST_NOTE}

    def log_some(_):
        for count in itertools.count():
            status, reply = team.send("POST", "/events", event)
            if status == 507:
                return count
            assert status == 201, (status, reply)

    print("events that fit:", sum(for_each(range(8), log_some)), flush=True)


def fill(server, until):
    ann, bob = teams_of_ann_and_bob(server)
    ids = for_each(range(MAX_OPEN), lambda i: ann.sleeper(f"Account {i // MAX_WAITING}", until))
    for i in range(MAX_OPEN // MAX_WAITING):
        ann.log(f"Account {i}", "sample_arrived")
    call = bob.sleeper("Acme", {"event": "reply"}, wake_by="2027-03-02")
    log_until_full(ann)
    return ann, ids, bob, call


def check_ended(ann, ids, bob, call, status):
    timed("end them", lambda: ann.wait_until_none_sleep(120))
    assert ann.standings() == {id: (status, start_of_march(2)) for id in ids}
    assert [item["id"] for item in bob.call("GET", "/today")["awake"]["items"]] == [call]


def wake_them_through_a_kill(before_kill):
    with new_server(DatedServer, STET_MEMORY="128M") as server:
        ann, ids, bob, call = fill(server, unless(march(2), {"event": "reply"}))
        server.set_clock("2027-03-02T00:00:00")
        before_kill(ann)
        server.restart_at("2027-03-02T00:00:05")
        check_ended(ann, ids, bob, call, "awake")
        assert set(for_each(ids, lambda id: len(ann.call("GET", f"/follow-ups/{id}/history")["items"]))) == {1}
