#!/usr/bin/env python3
"""Fails a gauge that 500,000 gearboxes rest on, by a check and by a new setup, with the longest names.

An argument sets another number of gearboxes.
"""
import shutil
import sys

sys.dont_write_bytecode = True
from line import Client, Worker, example_setup, send_all

GEARBOXES = int(sys.argv[1]) if len(sys.argv) > 1 else 500_000


def padded(name):
    return name.ljust(64, "_")


BORE, LENGTH, SHIM = map(padded, ["bore", "length", "shim"])


def measurements(number):
    return [
        f"MEASURE {BORE} {padded(f'h{number}')} 62000",
        f"MEASURE {LENGTH} {padded(f's{number}')} 59960",
        f"MEASURE {SHIM} {padded(f'p{number}')} 1980",
    ]


def expect_full_effect():
    assert Client().watch("gauges") == [
        ["CALIBRATE", BORE],
        ["REMEASURE", padded("h0") + "@H1"],
        ["SUSPECTS", str(GEARBOXES)],
    ]
    assert Client().ask("READY east") == "OK"
    assert Client().watch("stations") == []
    assert Client().listing("SUSPECTS") == [[str(n), padded(f"h{n}")] for n in range(1, GEARBOXES + 1)]


setup = example_setup()
setup["gauges"] = {padded(name): gauge for name, gauge in setup["gauges"].items()}
with Worker(setup) as worker:
    send_all([f"CHECK {BORE} 62000", f"CHECK {LENGTH} 60000", f"CHECK {SHIM} 2000"])
    for first in range(1, GEARBOXES + 1, 10_000):
        numbers = range(first, min(first + 10_000, GEARBOXES + 1))
        send_all([line for n in numbers for line in [*measurements(n), "READY east", f"BUILT east {n}"]])
    send_all(measurements(0))
    worker.stop()
    shutil.copytree("data", "unchecked")

    worker.start()
    reply = Client().ask(f"CHECK {BORE} 1")
    assert reply == "OK failed", reply
    expect_full_effect()
    worker.restart()
    expect_full_effect()

    worker.kill()
    shutil.rmtree("data")
    shutil.move("unchecked", "data")
    worker.setup["gauges"][BORE]["error"] = 2
    worker.start()
    expect_full_effect()

    # Other gauges are checked, and the line runs on, with all those gearboxes behind it.
    send_all([f"CHECK {LENGTH} 60000", f"CHECK {SHIM} 1", *["READY east"] * 200])
    send_all([f"CHECK {SHIM} 2000", f"REMEASURE {SHIM} {padded('p0')} 1980"])
    worker.restart()
    expect_full_effect()
