#!/usr/bin/env python3
"""Corrects a sleeper to an account that has had almost a million events since it was snoozed. They're
of the kinds that it waits for, and are backdated in no order, so all of them have to be sorted.

This takes minutes, so the gate doesn't run it: PROGRAM=tmp/main PORT=8080 slow/correction.py"""
import datetime
import os
import random
import sys
import time

sys.dont_write_bytecode = True
sys.path.insert(0, os.path.join(os.path.dirname(__file__), "..", "test"))
from support.crowds import KINDS, correct_for_a_crowd
from support.inputs import MAX_EVENTS, account
from support.load import repeat_in_processes, timed

LOGGED_ALREADY = 3 * len(KINDS[2:]) + 1


def fill_the_log(team):
    since = datetime.datetime.now(datetime.timezone.utc)
    time.sleep(10)

    def log(_):
        happened_at = since + datetime.timedelta(milliseconds=random.randrange(10_000))
        team.log(account(1), random.choice(KINDS[1:]), happened_at=happened_at.isoformat())

    timed("fill the log", lambda: repeat_in_processes(MAX_EVENTS - LOGGED_ALREADY, log))
    team.server.reconnect()
    team.log("Acme", "reply", 409)


correct_for_a_crowd(fill_the_log)
