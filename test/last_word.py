#!/usr/bin/env python3
"""Runs the built server, where BOOKINGS has to be the last word on requests that came before it.

These cases need real sockets, or work that takes real time.
"""
import socket
import time

from lab import Caller, start_server

MACHINES = [
    {"name": "oak", "processors": 64, "memory_gb": 512},
    {"name": "elm", "processors": 16, "memory_gb": 128},
]


def book(caller, sizes, after):
    _, offers = caller.ask(f"JOB memory=100G sizes={sizes} after={after}T00:00Z")
    status, _ = caller.ask(f"ACCEPT {min(offers)}")
    assert status.startswith("OK booking="), status


def finishes(reply):
    status, plans = reply
    assert status.startswith("OK bookings="), status
    return [plans[number]["finish"].removeprefix("2030-03-01T") for number in (1, 2)]


def stop_sending_and_read():
    caller = Caller("user0")
    caller.send("EXTEND 2 30m\nEXTEND 1 30m\nBOOKINGS")
    caller.socket.shutdown(socket.SHUT_WR)
    assert caller.read_reply()[0] == "OK extended=2"
    assert caller.read_reply()[0] == "OK extended=1"
    assert finishes(caller.read_reply()) == ["04:30Z", "01:30Z"]


def leave_a_change_behind_sooner(checker):
    lost = Caller("user0")
    lost.send("SOONER\nEXTEND 1 30m")
    lost.close()
    listed = finishes(checker.ask("BOOKINGS"))
    time.sleep(5)
    assert finishes(checker.ask("BOOKINGS")) == listed


def main():
    server = start_server(MACHINES)
    try:
        checker = Caller("user0")
        book(checker, "64:4h", "2030-03-01")
        book(checker, "16:1h", "2030-03-01")
        stop_sending_and_read()
        for _ in range(998):
            book(checker, "64:1h", "2030-04-01")
        leave_a_change_behind_sooner(checker)
    finally:
        server.kill()


main()
