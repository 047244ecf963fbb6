#!/usr/bin/env python3
"""Retracts events in a team whose 10,000 snoozes each name all the follow-ups that they can, in one
where each has heard all that it can, and in one that has logged a million events on one account.

This takes minutes, so the gate doesn't run it: PROGRAM=tmp/main PORT=8080 slow/retraction.py"""
import datetime
import os
import sys

sys.dont_write_bytecode = True
sys.path.insert(0, os.path.join(os.path.dirname(__file__), "..", "test"))
from support.crowds import KINDS, reopen_a_crowd, reopen_for_many_waiters, team_on_new_server
from support.inputs import MAX_EVENTS, MAX_OPEN, MAX_WAITING, account, events, unless
from support.load import for_each, repeat_in_processes, timed


def largest_rows():
    def one_or_all(i, chasers):
        return {"any": [{"done": chasers[i % MAX_WAITING]}, {"all": events(KINDS[1:])}]}

    def hear_all_but_one():
        timed("tell them", lambda: [
            team.log(account(i), kind) for i in range(MAX_OPEN // MAX_WAITING) for kind in KINDS[2:]])

    with team_on_new_server() as team:
        reopen_a_crowd(team, one_or_all, hear_all_but_one)
        heard = team.call("GET", f"/events?account={account(1)}&limit=1")["items"][0]["id"]
        assert timed("have an account's sleepers forget", lambda: team.retract(heard)) == []


def longest_log():
    """Every later event is dated in time to count, so each snooze has to pass over all of them."""
    with team_on_new_server() as team:
        until = unless({"date": team.wake_by}, {"event": KINDS[0]})
        chasers = for_each(range(MAX_WAITING), lambda _: team.sleeper(account(0), until))
        now = datetime.datetime.now(datetime.timezone.utc).isoformat()
        reply = team.log(account(0), KINDS[0])
        timed("fill the log", lambda: repeat_in_processes(
            MAX_EVENTS - 1, lambda _: team.log(account(0), KINDS[0], happened_at=now)))
        team.server.reconnect()
        team.log("Acme", "reply", 409)
        timed("list an account's", lambda: team.call("GET", f"/events?account={account(0)}&limit=200"))
        assert sorted(timed("reopen them", lambda: team.retract(reply))) == sorted(chasers)


reopen_for_many_waiters(named_by_each=48)
largest_rows()
longest_log()
