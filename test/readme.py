#!/usr/bin/env python3
"""Runs README.md's example on another port, and expects it to print just what's shown there."""
import json
import re
import subprocess
import sys
from pathlib import Path

sys.dont_write_bytecode = True
from worker import PORT, Worker

PROJECT = Path(__file__).resolve().parent.parent
_start, example, shown = re.findall(r"```\w+\n(.*?)```", (PROJECT / "README.md").read_text(), re.DOTALL)[:3]

with Worker(json.loads((PROJECT / "example/setup.json").read_text())):
    commands = example.replace("/127.0.0.1/7000", f"/127.0.0.1/{PORT}")
    printed = subprocess.check_output(["bash", "-c", commands], text=True, timeout=60)
assert printed == shown, printed
