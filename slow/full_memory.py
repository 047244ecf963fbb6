#!/usr/bin/env python3
"""Whatever snoozes the server has accepted, and whichever route has then filled its memory, they
all end when they're due. The snoozes are drawn, and so is how much of the memory they take.

This takes minutes, so the gate doesn't run it: PROGRAM=tmp/main PORT=8080 slow/full_memory.py"""
import itertools
import os
import random
import sys

sys.dont_write_bytecode = True
sys.path.insert(0, os.path.join(os.path.dirname(__file__), "..", "test"))
from support.dated import DatedServer, march
from support.full_server import wake_them_through_a_kill
from support.inputs import LONGEST_NOTE, LONGEST_TITLE, MAX_OPEN, MAX_WAITING, events, longest_kinds, unless
from support.load import for_each, timed
from support.server import login, new_server, teams_of_ann_and_bob


def delayed(parts):
    return {"all": [{"delay": {"days": 1, "after": part}} for part in parts[:24]]}


# Each gives as many reasons as it can. It's made of some kinds of event, and some follow-ups that
# will be canceled.
SHAPES = {
    "a date": lambda kinds, ids: march(2),
    "dates": lambda kinds, ids: {"all": [march(2) for _ in kinds]},
    "delays": lambda kinds, ids: delayed(events(kinds)),
    "met": lambda kinds, ids: {"all": events(kinds) + [march(2)]},
    "quiet": lambda kinds, ids: unless(march(2), {"all": events(kinds + ["never"])}),
    "unnecessary": lambda kinds, ids: unless({"event": "never"}, {"all": events(kinds) + [march(2)]}),
    "impossible": lambda kinds, ids: {"any": [{"done": id} for id in ids]},
}

# Each sends its i-th request, given an open follow-up.
FILLERS = {
    "events": lambda team, id, i: team.send(
        "POST", "/events", {"account": "a" * 200, "kind": "note", "note": LONGEST_NOTE}),
    "follow-ups": lambda team, id, i: team.send(
        "POST", "/follow-ups", {"title": LONGEST_TITLE, "account": "a" * 200}),
    "history": lambda team, id, i: team.send(
        "POST", f"/follow-ups/{id}/snooze", {"wake_by": "2027-03-02", "until": {"all": [march(9)] * 49}}),
    "repeats": lambda team, id, i: team.send(
        "PUT", f"/follow-ups/{id}/owner", {"owner": team.member.id}, {"idempotency-key": f"{i}"}),
}


def send_until_refused(send, most, threads=32):
    """Returns how many were accepted. 409 and 429 are quotas."""
    numbers = itertools.count()

    def send_some(_):
        accepted = 0
        while (i := next(numbers)) < most and (status := send(i)[0]) not in (409, 429, 507):
            assert status in (200, 201), status
            accepted += 1
        return accepted

    return sum(for_each(range(threads), send_some, threads))


def try_drawn(rng, shape, filler):
    size, step = rng.choice([1, 9, 17, 33, 45, 45]), rng.choice([0, 1])
    kinds = [f"{j * step}".zfill(rng.choice([1, 64]) if step else 64) for j in range(size)]
    try_one(shape, filler, kinds, step, most=rng.choice([1_500, 2_500, MAX_OPEN]), chaser_count=500)


def try_one(shape, filler, kinds, step, most, chaser_count):
    """Each sleeper names chasers that are `step` apart, so 0 repeats one."""
    size = len(kinds)
    with new_server(DatedServer, STET_MEMORY="128M") as server:
        ann, bob = teams_of_ann_and_bob(server)
        chasers = for_each(range(chaser_count), lambda _: ann.sleeper("x", unless({"event": "never"}, march(2))))
        spare = bob.sleeper("x", {"all": events(longest_kinds(18))}, wake_by="2027-03-02")

        def add_sleeper(i):
            status, item = ann.send("POST", "/follow-ups", {"title": "t", "account": f"{i // MAX_WAITING}"})
            until = SHAPES[shape](kinds, [chasers[(i + j * step) % chaser_count] for j in range(size)])
            if status != 201:
                return status, item
            return ann.send("POST", f"/follow-ups/{item['id']}/snooze", {"wake_by": "2027-03-31", "until": until})

        count = send_until_refused(add_sleeper, most)
        for i, kind in itertools.product(range(count // MAX_WAITING + 1), set(kinds)):
            assert ann.send("POST", "/events", {"account": f"{i}", "kind": kind})[0] in (201, 507)
        for fill in [FILLERS[filler], FILLERS["events"]]:
            send_until_refused(lambda i: fill(bob, spare, i), sys.maxsize)

        server.set_clock("2027-03-31T00:00:00")
        timed(f"{count} of {shape} ({size}), then {filler}", lambda: ann.wait_until_none_sleep(120))
        bob.wait_until_none_sleep(5)
        assert server.send("POST", "/login", login("ann"))[0] == 200


def wait_until_one_wakes(team):
    assert any(team.call("GET", "/today?limit=1")["awake"]["items"] for _ in range(100_000))


wake_them_through_a_kill(wait_until_one_wakes)
for seed, shape, filler in zip(range(14), itertools.cycle(SHAPES), itertools.cycle(FILLERS)):
    try_drawn(random.Random(seed), shape, filler)

# A change needs memory while it's made, too. The last few to end have the least to spare, and a
# cancellation has to tell all who wait on it in one change.
for shape, most, filler in itertools.product(
        ["unnecessary", "impossible"], [200, MAX_WAITING], ["events", "repeats"]):
    size = 46 if shape == "unnecessary" else 49
    try_one(shape, filler, longest_kinds(size), 1, most, chaser_count=size)
