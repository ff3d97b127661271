#!/usr/bin/env python3
"""Runs a shift through the built worker, with three gauges and four stations at once.

Each part has a true size that the worker never sees. The shaft gauge drifts now and then, some
assemblies fail, and the worker is killed halfway. At the end, no part may be in two gearboxes, and
every gearbox that isn't listed as suspect has to be truly within its clearance.
"""
import itertools
import random
import sys
import time
from concurrent.futures import ThreadPoolExecutor

sys.dont_write_bytecode = True
from worker import ERROR, KINDS, LEAST, MOST, NOMINAL, Client, Worker, line_setup

GEARBOXES = 600
true_sizes = {}
built = {}
is_over = False


def serial_of(label):
    return label.split("@")[0]


def run_gauge(kind):
    client, rng, drift = Client(), random.Random(kind), 0

    def reading(serial):
        return true_sizes[serial] + drift + rng.choice([-1, 1]) * ERROR[kind]

    def check():
        nonlocal drift
        if client.ask(f"CHECK {kind} {NOMINAL[kind] + drift}") == "OK failed":
            drift = 0
            assert client.ask(f"CHECK {kind} {NOMINAL[kind]}") == "OK good"

    def tend_rack():
        for verb, subject, *_ in client.watch("gauges") + client.watch("machinists"):
            serial = serial_of(subject)
            if verb == "REMEASURE" and serial.startswith(kind):
                client.ask(f"REMEASURE {kind} {serial} {reading(serial)}")
            elif verb == "CLEAR" and serial.startswith(kind):
                client.ask(f"REMOVE {serial}")

    for count in itertools.count():
        if count % 20 == 0:
            check()
        if kind == "shaft" and count % 100 == 41:
            drift = 45
        serial = f"{kind}{count}"
        true_sizes[serial] = round(rng.gauss(NOMINAL[kind], 20))
        request = f"MEASURE {kind} {serial} {reading(serial)}"
        while not is_over and client.ask(request) == "ERR full":
            tend_rack()
        if is_over:
            return check()


def run_station(name):
    client, rng = Client(), random.Random(name)
    while not is_over:
        assert client.ask(f"READY {name}") == "OK"
        if not client.notices:
            time.sleep(0.002)
            continue

        verb, _, number, *labels = min(client.notices).split()[:6]
        if verb == "STOP":
            client.ask(f"RETURN {name} {number}")
        elif rng.random() < 0.05:
            client.ask(f"FAILED {name} {number}")
        else:
            assert client.ask(f"BUILT {name} {number}") in ["OK", "OK suspect"]
            assert number not in built
            built[number] = [serial_of(label) for label in labels]


def wait_for(count, devices):
    deadline = time.monotonic() + 120
    while len(built) < count:
        assert time.monotonic() < deadline, f"the line stalled at {len(built)} gearboxes"
        for device in devices:
            if device.done():
                device.result()
        time.sleep(0.01)


with Worker(line_setup(places=12)) as worker:
    with ThreadPoolExecutor(7) as pool:
        devices = [pool.submit(run_gauge, kind) for kind in KINDS]
        devices += [pool.submit(run_station, name) for name in "abcd"]
        try:
            wait_for(GEARBOXES // 2, devices)
            worker.restart()
            wait_for(GEARBOXES, devices)
        finally:
            is_over = True
    for device in devices:
        device.result()

    suspects = {number for number, _ in Client().listing("SUSPECTS")}
    worker.stop()

serials = [serial for parts in built.values() for serial in parts]
assert len(serials) == len(set(serials)), "a part is in two gearboxes"
wrong = {
    number
    for number, (housing, shaft, spacer) in built.items()
    if not LEAST <= true_sizes[housing] - true_sizes[shaft] - true_sizes[spacer] <= MOST
}
print(f"{len(built)} gearboxes from {len(true_sizes)} parts: {len(suspects)} suspect, {len(wrong)} wrong")
assert wrong, "the drift spoiled nothing, so this shift has tested little"
assert wrong <= suspects, f"bad gearboxes weren't listed: {wrong - suspects}"
assert len(suspects) < len(built) // 3
