"""The service's quotas, its largest texts, and conditions to snooze on."""
MAX_MEMBERS = 1_000
MAX_INVITATIONS = 1_000
MAX_OPEN = 10_000
MAX_WAITING = 1_000
MAX_EVENTS = 1_000_000

LONGEST_TITLE = "t" * 200
LONGEST_NOTE = "n" * 2000


def account(i):
    """The i-th of the longest accounts."""
    return f"{i:0200}"


def longest_kinds(count):
    return [f"{i:064}" for i in range(count)]


def events(kinds):
    return [{"event": kind} for kind in kinds]


def unless(wait_for, cancel_if):
    return {"unless": {"wait_for": wait_for, "cancel_if": cancel_if}}
