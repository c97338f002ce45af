#!/usr/bin/env python3
"""Runs the built server: callers book, move and extend, it's killed, and it gets the largest job.

The argument is how many bookings each caller makes, and 1000 fills the server.
"""
import random
import sys
import time
from concurrent.futures import ThreadPoolExecutor
from datetime import datetime

from lab import TOKENS, Caller, Server

BOOKINGS_EACH = int(sys.argv[1]) if len(sys.argv) > 1 else 60
MACHINES = [{"name": f"node{i}", "processors": 16 << i % 3, "memory_gb": 128} for i in range(12)]


def minute(text):
    return int(datetime.strptime(text, "%Y-%m-%dT%H:%M%z").timestamp()) // 60


def describe(memory_gb, sizes, restart):
    listed = ",".join(f"{processors}:{minutes}m" for processors, minutes in sizes.items())
    return f"JOB memory={memory_gb}G sizes={listed} restart={f'{restart}m' if restart else 'never'}"


def check_offers(offers, sizes, restart):
    assert offers
    for offer in offers.values():
        lengths = [minute(piece["end"]) - minute(piece["start"]) for piece in offer["pieces"]]
        restarts = restart * len(lengths) if len(lengths) > 1 else 0
        assert sum(lengths) == sizes[int(offer["processors"])] + restarts, offer
        for other in offers.values():
            is_cheaper = float(other["processor-hours"]) < float(offer["processor-hours"])
            assert not (is_cheaper and other["finish"] < offer["finish"]), (offer, other)


def book_jobs(caller):
    """Books random jobs, and returns what the server promised."""
    rng = random.Random(caller.name)
    promised = {}
    for _ in range(BOOKINGS_EACH):
        work = rng.randint(100, 20_000)
        sizes = {count: work // count + 20 for count in rng.sample(range(1, 65), 3)}
        restart = rng.choice([None, 5])
        _, offers = caller.ask(describe(rng.randint(1, 128), sizes, restart))
        while True:
            check_offers(offers, sizes, restart)
            number = rng.choice(list(offers))
            status, plans = caller.ask(f"ACCEPT {number}")
            if status.startswith("OK "):
                break
            assert status.startswith("ERR taken "), status
            offers = plans
        assert list(plans.values()) == [offers[number]]
        promised.update(plans)
    return promised


def move(caller, promised, old):
    """Accepts a move's first offer, however often it's taken, unless the booking has begun."""
    status, plans = caller.ask(f"MOVE {old}")
    while status.startswith(("OK offers=", "ERR taken ")):
        shown = plans[min(plans)]
        status, plans = caller.ask(f"ACCEPT {min(plans)}")
    if status.startswith("ERR begun "):
        assert minute(promised[old]["pieces"][0]["start"]) <= time.time() / 60
        return
    [(new, plan)] = plans.items()
    assert status == f"OK booking={new} replaces={old}" and plan == shown
    del promised[old]
    promised[new] = plan


def move_those_worth_moving(caller, promised):
    """Returns how many SOONER reported."""
    status, found = caller.ask("SOONER")
    assert status.startswith(f"OK sooner={len(found)} "), status
    for number, offer in found.items():
        assert offer["finish"] < promised[number]["finish"]
        move(caller, promised, number)
    return len(found)


def extend_some(caller, promised):
    """Asks for more time for 60 bookings, and returns how many got it."""
    rng = random.Random(caller.name)
    granted = 0
    for number in rng.choices(list(promised), k=60):
        extra = rng.randint(1, 120)
        status, plans = caller.ask(f"EXTEND {number} {extra}m")
        if status.startswith("ERR room "):
            continue
        assert status == f"OK extended={number}", status
        *earlier, last = promised[number]["pieces"]
        longer = plans[number]
        assert longer["pieces"] == [*earlier, {**last, "end": longer["finish"]}], longer
        assert minute(longer["finish"]) == minute(last["end"]) + extra, longer
        promised[number] = longer
        granted += 1
    return granted


def cancel_a_fifth(caller, promised):
    for number in list(promised)[::5]:
        assert caller.ask(f"CANCEL {number}")[0] == "OK canceled"
        del promised[number]


def check_not_overfilled(machine, plans):
    changes = [
        (piece[edge], sign, int(plan["processors"]), int(plan["memory"].removesuffix("G")))
        for plan in plans
        for piece in plan["pieces"]
        if piece["machine"] == machine["name"]
        for edge, sign in (("start", 1), ("end", -1))
    ]
    processors = memory_gb = 0
    for at, sign, count, gigabytes in sorted(changes):
        processors += sign * count
        memory_gb += sign * gigabytes
        assert processors <= machine["processors"] and memory_gb <= machine["memory_gb"], at


def ask_for_largest_job(caller):
    sizes = {count: 1_000_000 // count for count in range(4, 65, 4)}
    started = time.monotonic()
    _, offers = caller.ask(describe(16, sizes, 1))
    print(f"the largest job got {len(offers)} offers in {time.monotonic() - started:.3f} s")
    check_offers(offers, sizes, 1)


def main():
    with Server(MACHINES) as server:
        with ThreadPoolExecutor(len(TOKENS)) as pool:
            callers = [Caller(name) for name in TOKENS]
            promises = list(pool.map(book_jobs, callers))
            move(callers[0], promises[0], max(promises[0]))  # The calendar is at its fullest.
            list(pool.map(cancel_a_fifth, callers, promises))
            assert sum(pool.map(move_those_worth_moving, callers, promises)) > 0
            assert 0 < sum(pool.map(extend_some, callers, promises)) < 60 * len(callers)
        for machine in MACHINES:
            check_not_overfilled(machine, [plan for each in promises for plan in each.values()])

        server.kill_and_restart()
        assert [Caller(name).ask("BOOKINGS")[1] for name in TOKENS] == promises
        ask_for_largest_job(Caller("user0"))
        server.stop()


main()
