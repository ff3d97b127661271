"""What the scripts share: starting the built worker, and talking to it."""
import json
import os
import shutil
import socket
import subprocess
import time

PORT = int(os.environ["PORT"])
KINDS = ["housing", "shaft", "spacer"]
NOMINAL = {"housing": 62000, "shaft": 59940, "spacer": 2000}
ERROR = {"housing": 3, "shaft": 3, "spacer": 2}
LEAST, MOST = 40, 80


def line_setup(places, **gauge_fields):
    """A setup with one gauge for each kind of part, named after that kind."""
    setup = {"clearance": {"min": LEAST, "max": MOST}, "gauges": {}}
    for kind, size in NOMINAL.items():
        setup[kind] = {"places": places, "sizes": {"min": size - 100, "max": size + 100}}
        setup["gauges"][kind] = {"measures": kind, "error": ERROR[kind], "master": size, **gauge_fields}
    return setup


class Worker:
    """The built worker. A `with` starts it on an empty data folder, and kills it at the end."""

    def __init__(self, setup):
        self.setup = setup

    def __enter__(self):
        shutil.rmtree("data", ignore_errors=True)
        self.start()
        return self

    def __exit__(self, *_):
        self.kill()

    def start(self, log=None):
        with open("setup.json", "w") as file:
            json.dump(self.setup, file)

        options = ["--setup", "setup.json", "--data", "data", "--listen", f"127.0.0.1:{PORT}"]
        self.process = subprocess.Popen([os.environ["PROGRAM"], *options], stdout=subprocess.PIPE, stderr=log)
        assert self.process.stdout.readline().startswith(b"listening"), "the worker didn't start"

    def stop(self):
        self.process.terminate()
        assert self.process.wait(20) == 0

    def kill(self):
        self.process.kill()
        self.process.wait()

    def restart(self):
        """Kills it, and starts it again on the same data."""
        self.kill()
        self.start()


class Client:
    """A device. If its connection breaks, it connects again and repeats its request."""

    def __init__(self):
        self.stream = None
        self.notices = set()

    def read_reply(self):
        while True:
            line = self.stream.readline().rstrip("\n")
            if not line:
                raise ConnectionError()
            if line[0] == "+":
                self.notices.add(line[2:])
            elif line[0] == "-":
                self.notices.remove(line[2:])
            else:
                return line

    def ask(self, request):
        for _ in range(600):
            try:
                if not self.stream:
                    self.socket = socket.create_connection(("127.0.0.1", PORT), 60)
                    self.stream = self.socket.makefile("r")
                    self.notices = set()
                self.socket.sendall(f"{request}\n".encode())
                return self.read_reply()
            except ConnectionError:
                self.stream = None
                time.sleep(0.05)
        raise AssertionError(f"no answer to {request}")

    def listing(self, request):
        count = int(self.ask(request).split()[1])
        return [self.stream.readline().split() for _ in range(count)]

    def watch(self, topic):
        """Returns the topic's notices, as words. They follow the first reply, so this asks twice."""
        for _ in range(2):
            assert self.ask(f"WATCH {topic}") == "OK"
        return [notice.split() for notice in sorted(self.notices)]

    def check_gauges(self):
        for kind, size in NOMINAL.items():
            assert self.ask(f"CHECK {kind} {size}") == "OK good"
