#!/usr/bin/env python3
"""Runs the examples in README.md, in order, and expects the replies that it shows."""
import os
import re
import subprocess
import sys
from pathlib import Path

sys.dont_write_bytecode = True
from harness import PORT, program

readme = (Path(__file__).resolve().parent.parent / "README.md").read_text(encoding="utf-8")
tokens = re.search(r"TOKENS=(\S+)", readme)[1]
lines = "".join(re.findall(r"```console\n(.*?)```", readme, re.DOTALL)).splitlines()
commands = "\n".join(line[2:] for line in lines if line.startswith("$ "))
shown = [line for line in lines if not line.startswith("$ ")]
assert shown

with program("data", tokens):
    script = commands.replace("127.0.0.1:8080", f"127.0.0.1:{PORT}")
    printed = subprocess.check_output(["bash", "-ec", script], env=dict(os.environ, no_proxy="*"), text=True)

assert printed.splitlines() == shown, printed
