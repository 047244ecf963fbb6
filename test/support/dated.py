"""A server whose clock can be set, for the scripts that need midnight to come. It begins at 09:00 on
1 March 2027. Where the clock can't be set, importing this skips the script, so only those import it."""
import ctypes
import datetime
import os
import platform
import struct
import sys
import time

from .server import Server

# The program is linked statically, so its clock is set by replacing `clock_gettime` in the copy of
# the vDSO that Linux gives that one process. This makes the system call, and for a wall clock adds
# the eight bytes that follow it to the seconds.
SHIFTED = bytes.fromhex("b8e4000000 0f05 85ff 7405 83ff05 750a 488b0d09000000 48010e c3 9090909090")
PTRACE_TRACEME, PTRACE_DETACH = 0, 17
libc = ctypes.CDLL(None)


def may_trace():
    child = os.fork()
    if child == 0:
        os._exit(libc.ptrace(PTRACE_TRACEME, 0, 0, 0) != 0)
    return os.waitpid(child, 0)[1] == 0


if (platform.system(), platform.machine()) != ("Linux", "x86_64") or not may_trace():
    with open(os.environ.get("SKIP_FILE", "/dev/stderr"), "w") as skip:
        skip.write("setting the server's clock needs Linux on x86-64, and ptrace\n")
    sys.exit(0)


def vdso(pid):
    with open(f"/proc/{pid}/maps") as maps:
        span = next(line for line in maps if "[vdso]" in line).split()[0]
    return [int(address, 16) for address in span.split("-")]


class DatedServer(Server):
    def __init__(self, folder, settings):
        super().__init__(folder, settings)
        self.first_day, self.starts_at = datetime.date(2027, 3, 1), "2027-03-01T09:00:00"

    def launch(self):
        super().launch(preexec_fn=lambda: libc.ptrace(PTRACE_TRACEME, 0, 0, 0))
        os.waitpid(self.process.pid, 0)  # It stops before its first instruction.
        begin, end = vdso(self.process.pid)
        own = ctypes.cast(ctypes.CDLL("linux-vdso.so.1")["__vdso_clock_gettime"], ctypes.c_void_p)
        entry, spare = begin + own.value - vdso("self")[0], end - len(SHIFTED) - 8
        self.write(entry, b"\xe9" + struct.pack("i", spare - entry - 5))  # A jump.
        self.write(spare, SHIFTED)
        self.set_clock(self.starts_at)
        libc.ptrace(PTRACE_DETACH, self.process.pid, 0, 0)

    def write(self, address, data):
        with open(f"/proc/{self.process.pid}/mem", "r+b", buffering=0) as memory:
            memory.seek(address)
            memory.write(data)

    def set_clock(self, now):
        shift = int(datetime.datetime.fromisoformat(now + "+00:00").timestamp()) - int(time.time())
        self.write(vdso(self.process.pid)[1] - 8, struct.pack("q", shift))
        self.reconnect()

    def restart_at(self, now):
        self.starts_at = now
        self.restart()


def march(day):
    return {"date": f"2027-03-{day:02}"}


def start_of_march(day):
    return f"2027-03-{day:02}T00:00:00.000Z"
