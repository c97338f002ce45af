#!/usr/bin/env python3
"""Runs the built server on a small machine, where one researcher opens all the connections they can.

Whatever they ask for on those, another researcher is served, and no request runs out of memory.
"""
from contextlib import suppress

from lab import Busy, Caller, Server

MAX_FILES = 512
DIVISIBLE_JOB = "JOB memory=1M restart=0m after=9000-01-01T00:00Z"

# These sizes all cost the same, so each is offered in every number of pieces.
TIED_SIZES = ",".join(f"{count}:{720_720 // count}m" for count in range(1, 17))

# The costliest requests of each kind, and the last lines of their replies.
DIALOGUES = [
    [("BOOKINGS", "OK bookings=1000")] * 4,
    [(f"{DIVISIBLE_JOB} sizes={TIED_SIZES}", "OK offers=256"), ("REFINE", "OK offers=256")],
    [("ACCEPT 257", "ERR quota"), ("CANCEL 0", "ERR missing")],
    [(f"MOVE 1000 sizes={TIED_SIZES}", "OK offers=256")],
    [("EXTEND 1000 1m", "OK extended=1000"), ("EXTEND 1 1d", "ERR room")],
    [],
]


def fill_quota(caller):
    """Books the whole machine for every other minute, and then runs of 16 pieces around those."""
    for minute in range(1, 30, 2):
        caller.book(f"JOB memory=512G sizes=1:1m after=9000-01-01T00:{minute:02}Z")
    for _ in range(985):
        caller.book(f"{DIVISIBLE_JOB} sizes=1:16m")


def open_all(name):
    callers = []
    with suppress(Busy):
        while len(callers) < MAX_FILES:
            callers.append(Caller(name))
    return callers


def main():
    machine = {"name": "oak", "processors": 2_000, "memory_gb": 512}
    with Server([machine], memory="256M", max_files=MAX_FILES):
        fill_quota(Caller("user0"))
        hogs = open_all("user0")
        assert len(hogs) > 50
        for dialogue in DIALOGUES:
            for hog in hogs:
                for request, _ in dialogue:
                    hog.send(request)

            Caller("user1").book("JOB memory=1M sizes=1:1m")
            for hog in hogs:
                for _, expected in dialogue:
                    status, _ = hog.read_reply()
                    assert status.startswith(expected), status

        # SOONER does the work of 100 MOVEs, so more of these would wait too long for their turn.
        for hog in hogs[:4]:
            hog.send("SOONER")
        Caller("user1").book("JOB memory=1M sizes=1:1m")
        for hog in hogs[:4]:
            assert hog.read_reply()[0] == "OK sooner=0 checked=100"


main()
