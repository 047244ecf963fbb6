"""Retractions and corrections that reach a crowd of the largest snoozes. The scripts in test/ run
these at a size that suits the gate, and those in slow/ go further."""
import contextlib

from .inputs import LONGEST_TITLE, MAX_OPEN, MAX_WAITING, account, events, longest_kinds, unless
from .load import for_each, timed
from .server import Member, new_server

KINDS = longest_kinds(48)


@contextlib.contextmanager
def team_on_new_server():
    with new_server() as server:
        yield Member(server, "ann").found_team("Europe/Paris", LONGEST_TITLE)


def reopen_a_crowd(team, condition_for, before_reply=lambda: None):
    """Retracts a reply that canceled 1,000 chasers. `condition_for(i, chasers)` is what the i-th of
    the other 9,000 waits for."""
    until = unless({"all": events(KINDS[1:])}, {"event": KINDS[0]})
    chasers = sorted(for_each(range(MAX_WAITING), lambda _: team.sleeper(account(0), until)))
    others = timed("snooze them", lambda: for_each(
        range(MAX_OPEN - MAX_WAITING),
        lambda i: team.sleeper(account(1 + i // MAX_WAITING), condition_for(i, chasers))))
    before_reply()
    reply = team.log(account(0), KINDS[0])
    timed("cancel them", lambda: team.wait_until_ended(chasers))

    extra = team.add("one too many")
    timed("refuse to go over the quota", lambda: team.retract(reply, 409))
    team.call("POST", f"/follow-ups/{extra}/done")
    assert sorted(timed("reopen them", lambda: team.retract(reply))) == chasers
    assert sorted(team.retract(reply)) == chasers
    assert team.oldest("canceled") is None
    return chasers, others


def reopen_for_many_waiters(named_by_each):
    def any_of_them(i, chasers):
        named = [chasers[(i + j) % MAX_WAITING] for j in range(named_by_each)]
        return {"any": [{"done": id} for id in named] + [{"event": "order"}]}

    with team_on_new_server() as team:
        chasers, others = reopen_a_crowd(team, any_of_them)
        team.call("POST", f"/follow-ups/{chasers[0]}/done")
        assert team.show(others[0])["status"] == "awake"


def correct_for_a_crowd(before_correcting=lambda team: None):
    """Corrects a follow-up that 1,000 others wait on, to an account whose events cancel it."""
    with team_on_new_server() as team:
        mistyped = team.sleeper(account(0), unless({"event": "order"}, {"all": events(KINDS[1:])}))
        until = {"all": events(KINDS) + [{"done": mistyped}]}
        crowd = for_each(range(MAX_WAITING), lambda _: team.sleeper(account(2), until))
        for kind in KINDS[2:]:
            for i in range(3):
                team.log(account(i), kind)
        team.log(account(1), KINDS[1])
        before_correcting(team)

        timed("refuse to join the crowd", lambda: team.correct(mistyped, 409, account=account(2)))
        corrected = timed("cancel it", lambda: team.correct(mistyped, title="c" * 200, account=account(1)))
        assert corrected["status"] == "canceled"
        timed("wake the crowd", lambda: team.wait_until_ended(crowd))
        assert "c" * 200 in team.show(crowd[-1])["reasons"][1]
