#!/usr/bin/env python3
"""Tries the built worker far past a real line's size, and prints how long each part takes.

An argument sets how many gearboxes are built between two checks.
"""
import random
import sys
import time

sys.dont_write_bytecode = True
from worker import NOMINAL, Client, start

PLACES = 100
STATIONS = 1000
REFUSALS = 3000
GEARBOXES = int(sys.argv[1]) if len(sys.argv) > 1 else 3000


def timed(what, work):
    began = time.monotonic()
    result = work()
    print(f"{what}: {time.monotonic() - began:.3f} s")
    return result


def build_gearboxes():
    for number in range(1, GEARBOXES + 1):
        for kind, size in NOMINAL.items():
            assert client.ask(f"MEASURE {kind} {kind}{number} {size}").startswith("OK")
        assert client.ask("READY a") == "OK"
        assert client.ask(f"BUILT a {number}") == "OK"


def refuse_remeasurements():
    for size in range(1, REFUSALS + 1):
        assert client.ask(f"REMEASURE shaft shaft-0 {size}") == "ERR unchecked"


worker = start(PLACES)
try:
    client, rng = Client(), random.Random(1)
    client.check_gauges()
    timed(f"{GEARBOXES} gearboxes", build_gearboxes)
    assert timed("a failed check", lambda: client.ask("CHECK shaft 1")) == "OK failed"
    assert len(timed("listing suspects", lambda: client.listing("SUSPECTS"))) == GEARBOXES
    timed("good checks", client.check_gauges)

    # Every three parts fit, which gives the matcher the most to choose from.
    for kind, size in NOMINAL.items():
        for place in range(PLACES):
            request = f"MEASURE {kind} {kind}-{place} {size + rng.randint(-4, 4)}"
            assert client.ask(request).startswith("OK")
    assert client.ask("MEASURE shaft extra 59940") == "ERR full"
    assert timed("shortages in a full rack", lambda: Client().watch("machinists")) == []
    timed("one set from a full rack", lambda: client.ask("READY s0"))
    timed(f"{STATIONS} stations", lambda: [client.ask(f"READY s{n}") for n in range(STATIONS)])
    assert len(Client().watch("stations")) == PLACES
    longest_fault = "CHECK shaft ".ljust(1024, "9")
    assert timed("the longest check", lambda: client.ask(longest_fault)) == "OK failed"
    timed(f"{REFUSALS} refused remeasurements", refuse_remeasurements)

    worker.kill()
    worker.wait()
    worker = timed("a restart", lambda: start(PLACES))
    assert len(Client().listing("RACK")) == 3 * PLACES
    client.check_gauges()
    for _, station, number, *_ in client.watch("stations"):
        assert client.ask(f"RETURN {station} {number}") == "OK"
    for size in [1, REFUSALS]:
        assert client.ask(f"REMEASURE shaft shaft-0 {size}") == "OK shaft-0@S1 held"
    assert client.ask(f"REMEASURE shaft shaft-0 {REFUSALS}") == "OK shaft-0@S1"
finally:
    worker.kill()
