#!/usr/bin/env python3
"""Tries the built worker far past a real line's size, and prints how long each part takes.

An argument sets how many gearboxes are built between two checks.
"""
import random
import sys
import time

sys.dont_write_bytecode = True
from worker import NOMINAL, Client, start

PLACES = 100
STATIONS = 1000
GEARBOXES = int(sys.argv[1]) if len(sys.argv) > 1 else 3000


def timed(what, work):
    began = time.monotonic()
    result = work()
    print(f"{what}: {time.monotonic() - began:.3f} s")
    return result


def build_gearboxes():
    for number in range(1, GEARBOXES + 1):
        for kind, size in NOMINAL.items():
            assert client.ask(f"MEASURE {kind} {kind}{number} {size}").startswith("OK")
        assert client.ask("READY a") == "OK"
        assert client.ask(f"BUILT a {number}") == "OK"


worker = start(PLACES)
try:
    client, rng = Client(), random.Random(1)
    client.check_gauges()
    timed(f"{GEARBOXES} gearboxes", build_gearboxes)
    assert timed("a failed check", lambda: client.ask("CHECK shaft 1")) == "OK failed"
    assert len(timed("listing suspects", lambda: client.listing("SUSPECTS"))) == GEARBOXES
    timed("good checks", client.check_gauges)

    # Every three parts fit, which gives the matcher the most to choose from.
    for kind, size in NOMINAL.items():
        for place in range(PLACES):
            request = f"MEASURE {kind} {kind}-{place} {size + rng.randint(-4, 4)}"
            assert client.ask(request).startswith("OK")
    assert client.ask("MEASURE shaft extra 59940") == "ERR full"
    assert timed("shortages in a full rack", lambda: Client().watch("machinists")) == []
    timed("one set from a full rack", lambda: client.ask("READY s0"))
    timed(f"{STATIONS} stations", lambda: [client.ask(f"READY s{n}") for n in range(STATIONS)])
    assert len(Client().watch("stations")) == PLACES

    worker.kill()
    worker.wait()
    worker = timed("a restart", lambda: start(PLACES))
    assert len(Client().listing("RACK")) == 3 * PLACES
finally:
    worker.kill()
