"""What the slow scripts share. Each runs in a temporary folder, with the example setup."""
import json
import os
import socket
import sys
import tempfile
from concurrent.futures import ThreadPoolExecutor
from contextlib import suppress
from pathlib import Path

PROJECT = Path(__file__).resolve().parent.parent
sys.path.append(str(PROJECT / "test"))
os.environ["PROGRAM"] = os.path.abspath(os.environ["PROGRAM"])
from worker import PORT, Client, Worker

folder = tempfile.TemporaryDirectory()
os.chdir(folder.name)


def example_setup():
    return json.loads((PROJECT / "example/setup.json").read_text())


def stream(requests):
    """Sends requests without waiting, and returns the replies that come before the connection ends."""
    with socket.create_connection(("127.0.0.1", PORT), 60) as connection, ThreadPoolExecutor(1) as pool:

        def send():
            connection.sendall("".join(f"{request}\n" for request in requests).encode())
            connection.shutdown(socket.SHUT_WR)

        pool.submit(send)
        replies = []
        with suppress(ConnectionResetError):
            for line in connection.makefile("r"):
                if line[0] not in "+-":
                    replies.append(line.rstrip("\n"))
        return replies


def send_all(requests):
    replies = stream(requests)
    assert len(replies) == len(requests) and all(reply.startswith("OK") for reply in replies)
