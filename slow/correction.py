#!/usr/bin/env python3
"""Corrects a sleeper to an account that has had almost a million events since it was snoozed. They're
of the kinds that it waits for, and are backdated in no order, so all of them have to be sorted.

This takes minutes, so the gate doesn't run it: PROGRAM=tmp/main PORT=8080 slow/correction.py"""
import datetime
import multiprocessing
import os
import random
import sys
import time

sys.dont_write_bytecode = True
sys.path.insert(0, os.path.join(os.path.dirname(__file__), "..", "test"))
from correction import cancel_for_a_crowd
from retraction import KINDS, account, for_each, timed

MAX_EVENTS = 1_000_000
LOGGED_ALREADY = 3 * len(KINDS[2:]) + 1


def log_many(team, count, since):
    def log(_):
        happened_at = since + datetime.timedelta(milliseconds=random.randrange(10_000))
        team.log(account(1), random.choice(KINDS[1:]), happened_at=happened_at.isoformat())

    team.connections = {}
    for_each(range(count), log, 16)


def fill_the_log(team):
    since = datetime.datetime.now(datetime.timezone.utc)
    time.sleep(10)
    team.connections = {}
    with multiprocessing.Pool(3) as pool:
        share = (team, (MAX_EVENTS - LOGGED_ALREADY) // 3, since)
        timed("fill the log", lambda: pool.starmap(log_many, [share] * 3))
    team.call("POST", "/events", {"account": "Acme", "kind": "reply"}, 409)


cancel_for_a_crowd(fill_the_log)
