#!/usr/bin/env python3
"""Removes a member from a team with all the invitations that the quotas allow, 1,000 from each of
1,000 leads, and then from teams on a server whose memory is full.

This takes minutes, so the gate doesn't run it: PROGRAM=tmp/main PORT=8080 slow/invitations.py"""
import contextlib
import http.client
import json
import os
import subprocess
import tempfile
import threading
import time
from concurrent.futures import ThreadPoolExecutor

MAX_MEMBERS = 1_000
MAX_UNUSED = 1_000
connections = {}


@contextlib.contextmanager
def running(data, memory):
    connections.clear()
    server = subprocess.Popen(
        [os.environ["PROGRAM"]], env={**os.environ, "DATA": data, "STET_MEMORY": memory},
        stdout=subprocess.PIPE, stderr=subprocess.DEVNULL)
    try:
        assert server.stdout.readline(), "the server didn't start"
        yield
    finally:
        server.kill()
        server.wait()


def send(member, method, path, body=None):
    connection = connections.setdefault(
        threading.get_ident(), http.client.HTTPConnection("127.0.0.1", int(os.environ["PORT"])))
    headers = {"content-type": "application/json"}
    if member:
        headers["authorization"] = "Bearer " + member["token"]
    connection.request(method, path, body and json.dumps(body), headers)
    reply = connection.getresponse()
    return reply.status, json.loads(reply.read() or "null")


def call(member, method, path, body=None, status=200):
    actual, reply = send(member, method, path, body)
    assert actual == status, (method, path, actual, reply)
    return reply


def for_each(items, work):
    with ThreadPoolExecutor(32) as pool:
        return list(pool.map(work, items))


def join(number):
    return call(None, "POST", "/join", {"name": f"person{number}", "password": "a long password"})


def found(lead):
    return "/teams/" + call(lead, "POST", "/teams", {"name": "n"}, 201)["id"]


def invite(lead, team, status=201):
    return call(lead, "POST", f"{team}/invitations", {"role": "lead"}, status).get("code")


def accept(member, code, status=200):
    call(member, "POST", "/invitations/accept", {"code": code}, status)


def remove(lead, team, member):
    call(lead, "DELETE", f"{team}/members/{member['id']}", None, 204)


def remove_with_the_most_invitations(data):
    # An address gets 600 sign-ups an hour, and a restart forgets them.
    with running(data, "4G"):
        leads = [join(i) for i in range(MAX_MEMBERS // 2)]

    with running(data, "4G"):
        leads += [join(i) for i in range(len(leads), MAX_MEMBERS)]
        ann, bob = leads[:2]
        team = found(ann)
        for_each(leads[1:], lambda lead: accept(lead, invite(ann, team)))
        codes = for_each(leads, lambda lead: [invite(lead, team) for _ in range(MAX_UNUSED)])
        connections.clear()  # The server closes one that has been idle for five minutes.
        invite(ann, team, 409)
        began = time.monotonic()
        remove(ann, team, bob)
        print(f"end a million invitations: {time.monotonic() - began:.3f} s", flush=True)
        for_each(codes, lambda sent: accept(bob, sent[0], 404))

    with running(data, "4G"):
        for_each(codes, lambda sent: accept(bob, sent[-1], 404))
        fresh = [invite(ann, team) for _ in range(MAX_UNUSED)]
        invite(ann, team, 409)
        accept(bob, fresh[0])
        call(bob, "PUT", f"{team}/members/{ann['id']}", {"role": "manager"})
        for_each(fresh, lambda code: accept(bob, code, 404))


def remove_when_full(data):
    with running(data, "128M"):
        ann, bob = join(0), join(1)
        teams = [found(ann) for _ in range(20)]
        for team in teams:
            accept(bob, invite(ann, team))
        spares = [invite(ann, team) for team in teams]

        def fill(_):
            event = {"account": "a" * 200, "kind": "reply", "note": "n" * 2000}
            for _ in range(10_000):
                if send(ann, "POST", f"{teams[0]}/events", event)[0] == 507:
                    return
            raise AssertionError("the memory didn't fill")

        for_each(range(32), fill)
        for team, spare in zip(teams, spares):
            remove(ann, team, bob)
            accept(bob, spare, 404)
        print("removed members from a full server", flush=True)


for case in [remove_when_full, remove_with_the_most_invitations]:
    with tempfile.TemporaryDirectory() as folder:
        case(os.path.join(folder, "data"))
