#!/usr/bin/env python3
"""Tries the built worker far past a real line's size, and prints how long each part takes.

An argument sets how many gearboxes are built between two checks, and how many parts are removed.
"""
import random
import sys
import time

sys.dont_write_bytecode = True
from worker import NOMINAL, Client, Worker, line_setup

PLACES = 100
STATIONS = 1000
REFUSALS = 3000
GEARBOXES = int(sys.argv[1]) if len(sys.argv) > 1 else 3000
rng = random.Random(1)


def timed(what, work):
    began = time.monotonic()
    result = work()
    print(f"{what}: {time.monotonic() - began:.3f} s")
    return result


def build_gearboxes(client):
    for number in range(1, GEARBOXES + 1):
        for kind, size in NOMINAL.items():
            assert client.ask(f"MEASURE {kind} {kind}{number} {size}").startswith("OK")
        assert client.ask("READY a") == "OK"
        assert client.ask(f"BUILT a {number}") == "OK"


def fill_rack(client):
    """Every three parts fit, which gives the matcher the most to choose from."""
    replies = []
    for kind, size in NOMINAL.items():
        for place in range(PLACES):
            replies.append(client.ask(f"MEASURE {kind} {kind}-{place} {size + rng.randint(-4, 4)}"))
    assert all(reply.startswith("OK") for reply in replies)
    return replies


def refuse_remeasurements(client):
    for size in range(1, REFUSALS + 1):
        assert client.ask(f"REMEASURE shaft shaft-0 {size}") == "ERR unchecked"


def remove_shafts(client, batch):
    for number in range(GEARBOXES):
        assert client.ask(f"MEASURE shaft {batch}{number} {number + 1}") == f"OK {batch}{number}@S1"
        assert client.ask(f"REMOVE {batch}{number}") == "OK"


def restock_shafts(client, batch, standing):
    for number in range(GEARBOXES):
        label = f"{batch}{number}@S1"
        assert client.ask(f"RESTOCK {batch}{number}").startswith(f"OK {label}")
        assert client.listing("RACK") == [[label, str(number + 1), "shaft", standing]]
        assert client.ask(f"REMOVE {batch}{number}") == "OK"


def line_without_limits(worker, client):
    """Fails a gauge under many gearboxes, feeds many stations from a full rack, and refuses many readings."""
    client.check_gauges()
    timed(f"{GEARBOXES} gearboxes", lambda: build_gearboxes(client))
    assert timed("a failed check", lambda: client.ask("CHECK shaft 1")) == "OK failed"
    assert len(timed("listing suspects", lambda: client.listing("SUSPECTS"))) == GEARBOXES
    timed("good checks", client.check_gauges)

    fill_rack(client)
    assert client.ask("MEASURE shaft extra 59940") == "ERR full"
    assert timed("shortages in a full rack", lambda: Client().watch("machinists")) == []
    timed("one set from a full rack", lambda: client.ask("READY s0"))
    timed(f"{STATIONS} stations", lambda: [client.ask(f"READY s{n}") for n in range(STATIONS)])
    assert len(Client().watch("stations")) == PLACES
    longest_fault = "CHECK shaft ".ljust(1024, "9")
    assert timed("the longest check", lambda: client.ask(longest_fault)) == "OK failed"
    timed(f"{REFUSALS} refused remeasurements", lambda: refuse_remeasurements(client))

    timed("a restart", worker.restart)
    assert len(Client().listing("RACK")) == 3 * PLACES
    client.check_gauges()
    for _, station, number, *_ in client.watch("stations"):
        assert client.ask(f"RETURN {station} {number}") == "OK"
    for size in [1, REFUSALS]:
        assert client.ask(f"REMEASURE shaft shaft-0 {size}") == "OK shaft-0@S1 held"
    assert client.ask(f"REMEASURE shaft shaft-0 {REFUSALS}") == "OK shaft-0@S1"


def line_with_allowances(client):
    """Builds until its allowances are used up, and then fills its rack with pending parts."""
    client.check_gauges()
    timed(f"{GEARBOXES} gearboxes on an allowance", lambda: build_gearboxes(client))
    assert all(reply.endswith(" pending") for reply in fill_rack(client))
    assert Client().watch("gauges") == [["DUE", kind] for kind in NOMINAL]
    assert timed("shortages in a pending rack", lambda: Client().watch("machinists")) == []
    timed(f"{STATIONS} stations", lambda: [client.ask(f"READY s{n}") for n in range(STATIONS)])
    assert Client().watch("stations") == []
    assert client.ask("CHECK shaft 1") == "OK failed"
    assert len(Client().listing("SUSPECTS")) == GEARBOXES
    assert client.ask(f"CHECK shaft {NOMINAL['shaft'] + 2}") == "OK good drifting"
    for place in range(PLACES):
        assert client.ask(f"REMEASURE shaft shaft-{place} {NOMINAL['shaft']}").endswith(" pending")
    timed("checks that free a whole rack", client.check_gauges)
    assert len(Client().watch("stations")) == PLACES
    assert Client().listing("GAUGES") == [[kind, "good", str(GEARBOXES)] for kind in NOMINAL]


def line_with_removals(worker, client):
    """Removes one batch of shafts before a good check, and another before a failed one."""
    client.check_gauges()
    timed(f"{GEARBOXES} removals", lambda: remove_shafts(client, "good"))
    timed("good checks after them", client.check_gauges)
    remove_shafts(client, "bad")
    assert timed("a failed check after more", lambda: client.ask("CHECK shaft 1")) == "OK failed"
    timed("a restart", worker.restart)
    client.check_gauges()
    timed(f"{GEARBOXES} restocks", lambda: restock_shafts(client, "good", "confirmed"))
    restock_shafts(client, "bad", "held")


with Worker(line_setup(PLACES)) as worker:
    line_without_limits(worker, Client())
with Worker(line_setup(PLACES, allowance=GEARBOXES, warn=1)):
    line_with_allowances(Client())
with Worker(line_setup(PLACES, allowance=GEARBOXES)) as worker:
    line_with_removals(worker, Client())
