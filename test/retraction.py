#!/usr/bin/env python3
"""Runs the built server with a team at its limits, and retracts a reply that canceled 1,000
follow-ups, which the other 9,000 name. slow/retraction.py goes further."""
import sys

sys.dont_write_bytecode = True
from support.crowds import reopen_for_many_waiters

reopen_for_many_waiters(named_by_each=3)
