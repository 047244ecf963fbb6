#!/usr/bin/env python3
"""Runs the built server with a team at its limits: 10,000 open follow-ups, each with a condition of
50 parts. It then has to search, wake, cancel and reassign all of them."""
import sys

sys.dont_write_bytecode = True
from support.inputs import (
    LONGEST_NOTE, LONGEST_TITLE, MAX_OPEN, MAX_WAITING, account, events, longest_kinds, unless)
from support.load import for_each, timed
from support.server import Member, new_server


def count_today(team, half, cursor_name):
    count, cursor = 0, ""
    while cursor is not None:
        page = team.call("GET", f"/today?limit=200&{cursor_name}={cursor}")[half]
        count, cursor = count + len(page["items"]), page["next"]
    return count


with new_server() as server:
    team, bob = Member(server, "ann").found_team("Europe/Paris", LONGEST_TITLE), Member(server, "bob")
    bob.accept(team.invite("manager"))
    bobs = team.used_by(bob)
    ids = timed("add them", lambda: for_each(range(MAX_OPEN), lambda i: bobs.add(account(i // MAX_WAITING))))
    bobs.add(account(0), status=409)

    kinds = longest_kinds(49)
    any_event = {"any": events(kinds)}
    timed("snooze them on events", lambda: for_each(ids, lambda id: team.snooze(id, any_event)))
    timed("reassign them", lambda: team.remove(bob))
    for i in range(MAX_OPEN // MAX_WAITING):
        timed("wake an account's", lambda: team.log(account(i), kinds[-1], note=LONGEST_NOTE))
    assert timed("list them", lambda: count_today(team, "awake", "from")) == MAX_OPEN

    # Each waits on the next 47. Finishing the last cancels 900, and the rest wait on those too.
    def chain(i):
        until = {"all": [{"done": id} for id in ids[i + 1:i + 48]]}
        if i >= MAX_OPEN - 902:
            until = unless(until, {"done": ids[-1]})
        else:
            until["all"].append({"done": ids[-3 - i % 900]})
        team.snooze(ids[i], until)

    timed("chain them", lambda: for_each(range(MAX_OPEN - 1), chain))
    timed("refuse a circle", lambda: team.snooze(ids[-1], {"done": ids[0]}, status=409))
    timed("search the whole chain", lambda: team.snooze(ids[0], {"all": [{"done": ids[1]}, {"done": ids[-3]}]}))
    timed("restart", server.restart)
    timed("finish the last", lambda: team.call("POST", f"/follow-ups/{ids[-1]}/done"))
    timed("the timer ends the rest", lambda: team.wait_until_none_sleep(120))
    assert count_today(team, "canceled", "canceled_from") == 900
    assert count_today(team, "awake", "from") == MAX_OPEN - 901
