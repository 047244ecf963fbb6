#!/usr/bin/env python3
"""Runs the built server with 1,000 of the largest snoozes on one account, which all wait on a
mistyped follow-up, and corrects that. slow/correction.py does it with a million events."""
import sys

sys.dont_write_bytecode = True
from retraction import KINDS, MAX_WAITING, account, events, for_each, new_team, timed


def correct(team, id, status=200, **body):
    return team.call("PATCH", f"/follow-ups/{id}", body, status)


def cancel_for_a_crowd(before_correcting=lambda team: None):
    with new_team() as team:
        until = {"unless": {"wait_for": {"event": "order"}, "cancel_if": {"all": events(KINDS[1:])}}}
        mistyped = team.sleeper(account(0), until)
        until = {"all": events(KINDS) + [{"done": mistyped}]}
        crowd = for_each(range(MAX_WAITING), lambda _: team.sleeper(account(2), until))
        for kind in KINDS[2:]:
            for i in range(3):
                team.log(account(i), kind)
        team.log(account(1), KINDS[1])
        before_correcting(team)

        timed("refuse to join the crowd", lambda: correct(team, mistyped, 409, account=account(2)))
        corrected = timed("cancel it", lambda: correct(team, mistyped, title="c" * 200, account=account(1)))
        assert corrected["status"] == "canceled"
        timed("wake the crowd", lambda: team.wait_until_ended(crowd))
        assert "c" * 200 in team.call("GET", f"/follow-ups/{crowd[-1]}")["reasons"][1]


if __name__ == "__main__":
    cancel_for_a_crowd()
