#!/usr/bin/env python3
"""Runs the example in README.md on the built server, and checks the replies in its comments.

The test runner sets PROGRAM and PORT.
"""
import os
import pathlib
import re
import subprocess

PROGRAM, PORT = os.environ["PROGRAM"], int(os.environ["PORT"])

readme = (pathlib.Path(__file__).resolve().parent.parent / "README.md").read_text("utf-8")
readme = re.sub(r"\b700([01])\b", lambda port: str(PORT + int(port[1])), readme)
options = re.search(r"^tmp/main (.*)", readme, re.M)[1].split()
example = "".join(re.findall(r"^```bash\n(.*?)^```", readme, re.M | re.S))
replies = re.findall(r" # (.*)", example)
assert replies, "README.md has no example"

server = subprocess.Popen([PROGRAM, *options], stdout=subprocess.PIPE)
try:
    assert server.stdout.readline().startswith(b"listening"), "the server didn't start"
    printed = subprocess.check_output(["bash", "-ec", example], text=True, timeout=50)
    assert printed.splitlines() == replies, printed
finally:
    server.kill()
    server.wait()
