"""Starts the built server and calls it. PROGRAM is its path, and PORT is a free port."""
import contextlib
import datetime
import http.client
import json
import os
import subprocess
import sys
import tempfile
import threading
import time


def environment(settings):
    """A setting of None is left unset, as a sign-up code is unless it's given."""
    merged = {**os.environ, "SIGN_UP_CODE": None, **settings}
    return {name: value for name, value in merged.items() if value is not None}


class Server:
    def __init__(self, folder, settings):
        self.settings = {"DATA": os.path.join(folder, "data"), **settings}
        self.log = os.path.join(folder, "server.log")
        self.first_day = datetime.date.today()

    def launch(self, **options):
        with open(self.log, "a") as log:
            self.process = subprocess.Popen(
                [os.environ["PROGRAM"]], env=environment(self.settings),
                stdout=subprocess.PIPE, stderr=log, **options)

    def start(self):
        self.launch()
        assert self.process.stdout.readline(), "the server didn't start"
        self.reconnect()

    def kill(self):
        self.process.kill()
        self.process.wait()

    def restart(self, **settings):
        """Kills it, and starts it on the same data, with any changes to its settings."""
        self.kill()
        self.settings.update(settings)
        self.start()

    def reconnect(self):
        """Each thread keeps a connection, which the server closes after five idle minutes."""
        self.thread = threading.local()

    def send(self, method, path, body=None, headers={}):
        if not hasattr(self.thread, "connection"):
            self.thread.connection = http.client.HTTPConnection("127.0.0.1", int(os.environ["PORT"]))
        connection = self.thread.connection
        connection.request(
            method, path, body and json.dumps(body), {"content-type": "application/json", **headers})
        reply = connection.getresponse()
        return reply.status, json.loads(reply.read() or "null")


@contextlib.contextmanager
def new_server(kind=Server, **settings):
    """Runs a server on empty data. If the script fails, this shows the end of the server's log."""
    with tempfile.TemporaryDirectory() as folder:
        server = kind(folder, settings)
        try:
            server.start()
            yield server
        except Exception:
            subprocess.run(["tail", server.log], stdout=sys.stderr)
            raise
        finally:
            server.kill()


class Client:
    """Calls the paths under `prefix`. With no `headers`, it isn't signed in."""

    def __init__(self, server, headers={}, prefix=""):
        self.server, self.headers, self.prefix = server, headers, prefix

    def send(self, method, path, body=None, headers={}):
        """Returns the reply's status and JSON."""
        return self.server.send(method, self.prefix + path, body, {**self.headers, **headers})

    def call(self, method, path, body=None, status=200, headers={}):
        """Returns the JSON of a reply that has to have that status."""
        actual, reply = self.send(method, path, body, headers)
        assert actual == status, (method, path, actual, reply)
        return reply


def login(name, **more):
    return {"name": name, "password": "a long password", **more}


class Member(Client):
    """Someone who has just signed up."""

    def __init__(self, server, name, **more):
        joined = Client(server).call("POST", "/join", login(name, **more))
        super().__init__(server, {"authorization": "Bearer " + joined["token"]})
        self.id = joined["id"]

    def found_team(self, time_zone="UTC", title="Call"):
        id = self.call("POST", "/teams", {"name": "North", "time_zone": time_zone}, 201)["id"]
        return Team(self, f"/teams/{id}", title)

    def accept(self, code, status=200):
        self.call("POST", "/invitations/accept", {"code": code}, status)


class Team(Client):
    """A team's routes, as one member calls them. Each follow-up that they add gets `title`."""

    def __init__(self, member, prefix, title):
        super().__init__(member.server, member.headers, prefix)
        self.member, self.title = member, title
        self.wake_by = str(self.server.first_day + datetime.timedelta(days=30))

    def used_by(self, member):
        return Team(member, self.prefix, self.title)

    def invite(self, role, status=201):
        return self.call("POST", "/invitations", {"role": role}, status).get("code")

    def remove(self, member):
        self.call("DELETE", f"/members/{member.id}", None, 204)

    def add(self, account, status=201):
        body = {"title": self.title, "account": account}
        return self.call("POST", "/follow-ups", body, status).get("id")

    def snooze(self, id, until, wake_by=None, status=200):
        body = {"wake_by": wake_by or self.wake_by, "until": until}
        self.call("POST", f"/follow-ups/{id}/snooze", body, status)

    def sleeper(self, account, until, wake_by=None):
        id = self.add(account)
        self.snooze(id, until, wake_by)
        return id

    def correct(self, id, status=200, **body):
        return self.call("PATCH", f"/follow-ups/{id}", body, status)

    def log(self, account, kind, status=201, **more):
        body = {"account": account, "kind": kind, **more}
        return self.call("POST", "/events", body, status).get("id")

    def retract(self, event, status=200):
        """Returns the follow-ups that came back. A second call is a repeat of the first."""
        key = {"idempotency-key": event}
        return self.call("POST", f"/events/{event}/retract", None, status, key).get("reopened")

    def show(self, id):
        return self.call("GET", f"/follow-ups/{id}")

    def oldest(self, status):
        items = self.call("GET", f"/follow-ups?status={status}&limit=1")["items"]
        return items[0]["id"] if items else None

    def standings(self):
        """Each follow-up's status, and since when, by its id."""
        found, cursor = {}, ""
        while cursor is not None:
            page = self.call("GET", f"/follow-ups?limit=200&from={cursor}")
            found.update({item["id"]: (item["status"], item.get("since")) for item in page["items"]})
            cursor = page["next"]
        return found

    def wait_until_none_sleep(self, seconds):
        wait_until(lambda: self.oldest("asleep") is None, seconds)

    def wait_until_ended(self, oldest_sleepers):
        wait_until(lambda: self.oldest("asleep") not in oldest_sleepers, 480)


def teams_of_ann_and_bob(server):
    """Each founds one of their own."""
    return [Member(server, name).found_team() for name in ["ann", "bob"]]


def wait_until(have_ended, seconds):
    deadline = time.monotonic() + seconds
    while not have_ended():
        assert time.monotonic() < deadline, "some are still asleep"
        time.sleep(0.2)
