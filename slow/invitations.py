#!/usr/bin/env python3
"""Removes a member from a team with all the invitations that the quotas allow, 1,000 from each of
1,000 leads, and then from teams on a server whose memory is full.

This takes minutes, so the gate doesn't run it: PROGRAM=tmp/main PORT=8080 slow/invitations.py"""
import os
import sys

sys.dont_write_bytecode = True
sys.path.insert(0, os.path.join(os.path.dirname(__file__), "..", "test"))
from support.inputs import LONGEST_NOTE, MAX_INVITATIONS, MAX_MEMBERS, account
from support.load import for_each, timed
from support.server import Member, new_server

THREADS = 32


def use_up_invitations(team):
    return [team.invite("lead") for _ in range(MAX_INVITATIONS)]


def remove_with_the_most_invitations():
    with new_server(STET_MEMORY="4G") as server:
        # An address gets 600 sign-ups an hour, and a restart forgets them.
        leads = [Member(server, f"person{i}") for i in range(MAX_MEMBERS // 2)]
        server.restart()
        leads += [Member(server, f"person{i}") for i in range(len(leads), MAX_MEMBERS)]

        ann, bob = leads[:2]
        team = ann.found_team()
        for_each(leads[1:], lambda lead: lead.accept(team.invite("lead")), THREADS)
        codes = for_each(leads, lambda lead: use_up_invitations(team.used_by(lead)), THREADS)
        server.reconnect()
        team.invite("lead", 409)
        timed("end a million invitations", lambda: team.remove(bob))
        for_each(codes, lambda sent: bob.accept(sent[0], 404), THREADS)

        server.restart()
        for_each(codes, lambda sent: bob.accept(sent[-1], 404), THREADS)
        fresh = use_up_invitations(team)
        team.invite("lead", 409)
        bob.accept(fresh[0])
        team.used_by(bob).call("PUT", f"/members/{ann.id}", {"role": "manager"})
        for_each(fresh, lambda code: bob.accept(code, 404), THREADS)


def remove_when_full():
    with new_server(STET_MEMORY="128M") as server:
        ann, bob = Member(server, "ann"), Member(server, "bob")
        teams = [ann.found_team() for _ in range(20)]
        for team in teams:
            bob.accept(team.invite("lead"))
        spares = [team.invite("lead") for team in teams]

        def fill(_):
            event = {"account": account(0), "kind": "reply", "note": LONGEST_NOTE}
            for _ in range(10_000):
                if teams[0].send("POST", "/events", event)[0] == 507:
                    return
            raise AssertionError("the memory didn't fill")

        for_each(range(THREADS), fill, THREADS)
        for team, spare in zip(teams, spares):
            team.remove(bob)
            bob.accept(spare, 404)
        print("removed members from a full server", flush=True)


remove_when_full()
remove_with_the_most_invitations()
