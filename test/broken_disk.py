#!/usr/bin/env python3
"""Runs the built server on a disk that can neither sync nor truncate, which a scene can't play.

A change that gets ERR down then stays in the journal, and shows after a restart.
"""
import os
import shutil
import subprocess
import sys

from lab import ELM, OAK, Caller, Server, check_move


def skip(reason):
    with open(os.environ["SKIP_FILE"], "w") as file:
        file.write(reason)
    sys.exit(0)


def break_disk(server):
    """The disk stays broken until the server ends."""
    if not shutil.which("strace"):
        skip("strace isn't installed")
    fault = "inject=fsync,fdatasync,ftruncate:error=EIO"
    command = ["strace", "-f", "-o", os.devnull, "-e", fault, "-p", str(server.process.pid)]
    tracer = subprocess.Popen(command, stderr=subprocess.PIPE)
    if b" attached" not in tracer.stderr.readline():
        skip("strace can't attach to the server")
    return tracer


def main():
    with Server([OAK, ELM]) as server:
        caller = Caller("user0")
        assert caller.book("JOB memory=100G sizes=64:4h after=2030-03-01T00:00Z") == 1

        tracer = break_disk(server)
        assert caller.ask("EXTEND 1 30m")[0].startswith("ERR down ")
        caller = Caller("user0")
        for _ in range(3):
            status, _ = caller.ask("BOOKINGS")
            assert status.startswith("ERR busy "), status
        check_move(caller, 1, "2030-03-01T04:00Z", "64:4h")
        assert caller.ask("SOONER")[0] == "OK sooner=0 checked=1"
        assert Caller("user1").ask("BOOKINGS")[0] == "OK bookings=0"

        server.kill_and_restart()
        tracer.wait()
        listed = Caller("user0").ask("BOOKINGS")
        assert listed[0] == "OK bookings=1"
        server.kill_and_restart()
        assert Caller("user0").ask("BOOKINGS") == listed


main()
