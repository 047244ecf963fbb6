#!/usr/bin/env python3
"""Fills the built server's memory, and then lets midnight end 10,000 snoozes. slow/full_memory.py
goes further."""
import sys
import time

sys.dont_write_bytecode = True
from support.dated import DatedServer, march
from support.full_server import check_ended, fill, wake_them_through_a_kill
from support.inputs import events, unless
from support.server import new_server


def cancel_them_all():
    with new_server(DatedServer, STET_MEMORY="128M") as server:
        filled = fill(server, unless({"all": events(["sample_arrived", "order"])}, march(2)))
        server.set_clock("2027-03-02T00:00:00")
        check_ended(*filled, "canceled")
        server.restart_at("2027-03-02T00:02:00")
        check_ended(*filled, "canceled")


cancel_them_all()
wake_them_through_a_kill(lambda ann: time.sleep(5))
