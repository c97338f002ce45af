#!/usr/bin/env python3
"""Runs the built server on a small machine, where one researcher opens all the connections they can."""
from contextlib import suppress

from lab import Busy, Caller, start_server

MAX_FILES = 512


def book(caller, job):
    _, offers = caller.ask(job)
    status, _ = caller.ask(f"ACCEPT {min(offers)}")
    assert status.startswith("OK booking="), status


def open_all(name):
    callers = []
    with suppress(Busy):
        while len(callers) < MAX_FILES:
            callers.append(Caller(name))
    return callers


def main():
    machine = {"name": "oak", "processors": 2_000, "memory_gb": 512}
    server = start_server([machine], memory="256M", max_files=MAX_FILES)
    try:
        hogs = open_all("user0")
        assert hogs
        book(Caller("user1"), "JOB memory=1M sizes=1:1m")
    finally:
        server.kill()


main()
