"""Helpers for the scripts that need midnight to come. They run the built server on a clock that
they can set, which begins at 09:00 on 1 March 2027."""
import contextlib
import ctypes
import datetime
import http.client
import json
import os
import platform
import struct
import subprocess
import sys
import tempfile
import threading
import time

# The program is linked statically, so its clock is set by replacing `clock_gettime` in the copy of
# the vDSO that Linux gives that one process. This makes the system call, and for a wall clock adds
# the eight bytes that follow it to the seconds.
SHIFTED = bytes.fromhex("b8e4000000 0f05 85ff 7405 83ff05 750a 488b0d09000000 48010e c3 9090909090")
PTRACE_TRACEME, PTRACE_DETACH = 0, 17
libc = ctypes.CDLL(None)


def may_trace():
    child = os.fork()
    if child == 0:
        os._exit(libc.ptrace(PTRACE_TRACEME, 0, 0, 0) != 0)
    return os.waitpid(child, 0)[1] == 0


if (platform.system(), platform.machine()) != ("Linux", "x86_64") or not may_trace():
    with open(os.environ.get("SKIP_FILE", "/dev/stderr"), "w") as skip:
        skip.write("setting the server's clock needs Linux on x86-64, and ptrace\n")
    sys.exit(0)


def vdso(pid):
    with open(f"/proc/{pid}/maps") as maps:
        span = next(line for line in maps if "[vdso]" in line).split()[0]
    return [int(address, 16) for address in span.split("-")]


class Server:
    def __init__(self, settings):
        self.settings = settings

    def start(self, now):
        self.process = subprocess.Popen(
            [os.environ["PROGRAM"]], env={**os.environ, **self.settings}, stdout=subprocess.PIPE,
            stderr=open(self.settings["DATA"] + ".log", "a"),
            preexec_fn=lambda: libc.ptrace(PTRACE_TRACEME, 0, 0, 0))
        os.waitpid(self.process.pid, 0)  # It stops before its first instruction.
        begin, end = vdso(self.process.pid)
        own = ctypes.cast(ctypes.CDLL("linux-vdso.so.1")["__vdso_clock_gettime"], ctypes.c_void_p)
        entry, spare = begin + own.value - vdso("self")[0], end - len(SHIFTED) - 8
        self.write(entry, b"\xe9" + struct.pack("i", spare - entry - 5))  # A jump.
        self.write(spare, SHIFTED)
        self.set_clock(now)
        libc.ptrace(PTRACE_DETACH, self.process.pid, 0, 0)
        assert self.process.stdout.readline(), "the server didn't start"

    def write(self, address, data):
        with open(f"/proc/{self.process.pid}/mem", "r+b", buffering=0) as memory:
            memory.seek(address)
            memory.write(data)

    def set_clock(self, now):
        shift = int(datetime.datetime.fromisoformat(now + "+00:00").timestamp()) - int(time.time())
        self.write(vdso(self.process.pid)[1] - 8, struct.pack("q", shift))
        self.connections = {}

    def kill(self):
        self.process.kill()
        self.process.wait()

    def send(self, method, path, body=None, headers={}):
        connection = self.connections.setdefault(
            threading.get_ident(), http.client.HTTPConnection("127.0.0.1", int(os.environ["PORT"])))
        connection.request(
            method, path, body and json.dumps(body), {"content-type": "application/json", **headers})
        reply = connection.getresponse()
        return reply.status, json.loads(reply.read() or "null")


@contextlib.contextmanager
def new_server(**settings):
    with tempfile.TemporaryDirectory() as folder:
        server = Server({"DATA": os.path.join(folder, "data"), **settings})
        server.start("2027-03-01T09:00:00")
        try:
            yield server
        finally:
            server.kill()


class Team:
    """A team on UTC, as its founder uses it."""

    def __init__(self, server, name):
        self.server, self.path = server, ""
        self.login = {"name": name, "password": "a long password"}
        joined = server.send("POST", "/join", self.login)[1]
        self.member, self.headers = joined["id"], {"authorization": "Bearer " + joined["token"]}
        self.path = "/teams/" + self.call("POST", "/teams", {"name": name}, 201)["id"]

    def send(self, method, path, body=None, headers={}):
        return self.server.send(method, self.path + path, body, {**self.headers, **headers})

    def call(self, method, path, body=None, status=200):
        actual, reply = self.send(method, path, body)
        assert actual == status, (method, path, actual, reply)
        return reply

    def sleeper(self, account, until, wake_by="2027-03-31"):
        id = self.call("POST", "/follow-ups", {"title": "Call", "account": account}, 201)["id"]
        self.call("POST", f"/follow-ups/{id}/snooze", {"wake_by": wake_by, "until": until})
        return id

    def log(self, account, kind):
        self.call("POST", "/events", {"account": account, "kind": kind}, 201)

    def standings(self):
        """Each follow-up's status, and since when, by its id."""
        found, cursor = {}, ""
        while cursor is not None:
            page = self.call("GET", f"/follow-ups?limit=200&from={cursor}")
            found.update({item["id"]: (item["status"], item.get("since")) for item in page["items"]})
            cursor = page["next"]
        return found

    def wait_until_none_sleep(self, seconds):
        deadline = time.monotonic() + seconds
        while self.call("GET", "/follow-ups?status=asleep&limit=1")["items"]:
            assert time.monotonic() < deadline, "some are still asleep"
            time.sleep(0.5)


def march(day):
    return {"date": f"2027-03-{day:02}"}


def start_of_march(day):
    return f"2027-03-{day:02}T00:00:00.000Z"


def unless(wait_for, cancel_if):
    return {"unless": {"wait_for": wait_for, "cancel_if": cancel_if}}
