#!/usr/bin/env python3
"""Runs the built server, where BOOKINGS has to be the last word on requests that came before it.

These cases need real sockets, or work that takes real time.
"""
import os
import signal
import socket
import time
from concurrent.futures import ThreadPoolExecutor

from lab import ELM, OAK, TOKENS, Caller, Server, connect

JOB = "JOB memory=100G after=2030-03-01T00:00Z"


def finishes(reply):
    status, plans = reply
    assert status.startswith("OK bookings="), status
    return [plans[number]["finish"].removeprefix("2030-03-01T") for number in (1, 2)]


def stop_sending_partway_through_a_change():
    caller = Caller("user0")
    caller.socket.sendall(b"BOOKINGS\nEXTEND 1 30m")
    caller.socket.shutdown(socket.SHUT_WR)
    assert finishes(caller.read_reply()) == ["04:00Z", "01:00Z"]
    assert caller.stream.read() == ""

    later = Caller("user0")
    later.socket.settimeout(1)
    assert finishes(later.ask("BOOKINGS")) == ["04:00Z", "01:00Z"]


def stop_sending_and_read():
    caller = Caller("user0")
    caller.send("EXTEND 2 30m\nEXTEND 1 30m\nBOOKINGS")
    caller.socket.shutdown(socket.SHUT_WR)
    assert caller.read_reply()[0] == "OK extended=2"
    assert caller.read_reply()[0] == "OK extended=1"
    assert finishes(caller.read_reply()) == ["04:30Z", "01:30Z"]


def leave_a_change_behind_sooner(checker):
    lost = Caller("user0")
    lost.send("SOONER\nEXTEND 1 30m")
    lost.close()
    listed = finishes(checker.ask("BOOKINGS"))
    time.sleep(5)
    assert finishes(checker.ask("BOOKINGS")) == listed


def send_while_the_server_is_stopped(server, checker):
    """It finds the change and the listing at once, and has yet to accept the change's connection."""
    server.process.send_signal(signal.SIGSTOP)
    os.waitpid(server.process.pid, os.WUNTRACED)
    with connect() as newcomer:
        newcomer.sendall(f"LOGIN {TOKENS['user0']}\nEXTEND 2 1m\n".encode())
        checker.send("BOOKINGS")
        server.process.send_signal(signal.SIGCONT)
        listed = finishes(checker.read_reply())
        time.sleep(0.5)
        assert finishes(checker.ask("BOOKINGS")) == listed


def send_more_than_is_read_ahead(pool):
    """Each connection has a change behind its listings, and none may wait for another forever."""
    callers = [Caller("user1") for _ in range(3)]
    listings = 20_000

    def read_all(caller):
        assert all(caller.read_reply()[0] == "OK bookings=0" for _ in range(listings))
        assert caller.read_reply()[0].startswith("ERR missing ")

    readers = pool.map(read_all, callers)
    for caller in callers:
        caller.socket.sendall(b"BOOKINGS\n" * listings + b"CANCEL 1\n")
    list(readers)


def main():
    with Server([OAK, ELM]) as server:
        checker = Caller("user0")
        checker.book(f"{JOB} sizes=64:4h")
        checker.book(f"{JOB} sizes=16:1h")
        stop_sending_partway_through_a_change()
        stop_sending_and_read()
        send_while_the_server_is_stopped(server, checker)
        with ThreadPoolExecutor() as pool:
            send_more_than_is_read_ahead(pool)
        for _ in range(998):
            checker.book("JOB memory=100G after=2030-04-01T00:00Z sizes=64:1h")
        leave_a_change_behind_sooner(checker)


main()
