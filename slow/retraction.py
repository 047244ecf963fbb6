#!/usr/bin/env python3
"""Retracts events in a team whose 10,000 snoozes each name all the follow-ups that they can, in one
where each has heard all that it can, and in one that has logged a million events on one account.

This takes minutes, so the gate doesn't run it: PROGRAM=tmp/main PORT=8080 slow/retraction.py"""
import datetime
import multiprocessing
import os
import sys

sys.dont_write_bytecode = True
sys.path.insert(0, os.path.join(os.path.dirname(__file__), "..", "test"))
from retraction import (
    KINDS, MAX_OPEN, MAX_WAITING, WAKE_BY, account, events, for_each, many_waiters, new_team,
    reopen_a_crowd, timed)

MAX_EVENTS = 1_000_000


def largest_rows():
    def one_or_all(i, chasers):
        return {"any": [{"done": chasers[i % MAX_WAITING]}, {"all": events(KINDS[1:])}]}

    def hear_all_but_one():
        timed("tell them", lambda: [
            team.log(account(i), kind) for i in range(MAX_OPEN // MAX_WAITING) for kind in KINDS[2:]])

    with new_team() as team:
        reopen_a_crowd(team, one_or_all, hear_all_but_one)
        heard = team.call("GET", f"/events?account={account(1)}&limit=1")["items"][0]["id"]
        assert timed("correct an account's sleepers", lambda: team.retract(heard)) == []


def log_many(team, count, happened_at):
    team.connections = {}
    for_each(range(count), lambda _: team.log(account(0), KINDS[0], happened_at=happened_at), 16)


def longest_log():
    """Every later event is dated in time to count, so each snooze has to pass over all of them."""
    with new_team() as team:
        until = {"unless": {"wait_for": {"date": WAKE_BY}, "cancel_if": {"event": KINDS[0]}}}
        chasers = for_each(range(MAX_WAITING), lambda _: team.sleeper(account(0), until))
        now = datetime.datetime.now(datetime.timezone.utc).isoformat()
        reply = team.log(account(0), KINDS[0])
        team.connections = {}
        with multiprocessing.Pool(3) as pool:
            timed("fill the log", lambda: pool.starmap(log_many, [(team, (MAX_EVENTS - 1) // 3, now)] * 3))
        team.call("POST", "/events", {"account": "Acme", "kind": "reply"}, 409)
        timed("list an account's", lambda: team.call("GET", f"/events?account={account(0)}&limit=200"))
        assert sorted(timed("reopen them", lambda: team.retract(reply))) == sorted(chasers)


many_waiters(named_by_each=48)
largest_rows()
longest_log()
