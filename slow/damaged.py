#!/usr/bin/env python3
"""Alters one byte in a long-used data folder, and expects an answer to every request."""
import sys
from pathlib import Path

sys.dont_write_bytecode = True
from line import Client, Worker, example_setup, send_all, stream

GEARBOXES = 129_000
CHECKS = ["CHECK bore 62000", "CHECK length 60000", "CHECK shim 2000"]


def build(n):
    return [
        f"MEASURE bore h{n} 62000",
        f"MEASURE length s{n} 59960",
        f"MEASURE shim p{n} 1980",
        "READY east",
        f"BUILT east {n}",
        f"MEASURE length r{n} {50_000 + n % 999}",
        f"REMOVE r{n}",
    ]


def invert_byte(path, fraction):
    contents = bytearray(path.read_bytes())
    contents[int(len(contents) * fraction)] ^= 0xFF
    path.write_bytes(contents)


with Worker(example_setup()) as worker:
    send_all(CHECKS)
    for first in range(1, GEARBOXES + 1, 100):
        send_all([line for n in range(first, first + 100) for line in build(n)] + CHECKS)
    worker.stop()
    invert_byte(min(Path("data/store").glob("*.table")), 0.6)

    with open("log", "w") as log:
        worker.start(log)
    damaged = []
    for first in range(1, GEARBOXES + 1, 100):
        requests = [f"RESTOCK {kind}{n}" for kind in "hsp" for n in range(first, first + 100)]
        while requests:
            *replies, last = stream(requests) or ["no reply"]
            assert all(reply == "ERR built" for reply in replies)
            if last == "ERR damaged":
                damaged.append(requests[len(replies)])
            else:
                assert (last, len(replies) + 1) == ("ERR built", len(requests)), "a request went unanswered"
            requests = requests[len(replies) + 1 :]

    print(f"{len(damaged)} requests got ERR damaged")
    assert damaged, "the byte was in no built part's record, so this has tested little"
    assert "the data folder is damaged" in Path("log").read_text()
    assert Client().ask("CHECK bore 1") == "OK failed"
