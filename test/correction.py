#!/usr/bin/env python3
"""Runs the built server with 1,000 of the largest snoozes on one account, which all wait on a
mistyped follow-up, and corrects that. slow/correction.py does it with a million events."""
import sys

sys.dont_write_bytecode = True
from support.crowds import correct_for_a_crowd

correct_for_a_crowd()
