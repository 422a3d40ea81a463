#!/usr/bin/env python3
"""Plays README.md's examples in order, and expects the replies that it shows."""
import re
from pathlib import Path

from client import Client, start_server

readme = (Path(__file__).parent.parent / "README.md").read_text(encoding="utf-8")
exchanges = re.findall(r"^    > (.*)\n((?:    [^>].*\n)+)", readme, re.MULTILINE)
assert len(exchanges) == readme.count("\n    > ") > 0, "each request needs its reply"

server = start_server()
try:
    for request, shown in exchanges:
        if request.startswith("LOGIN "):
            client = Client(request.removeprefix("LOGIN "))
            reply = client.greeting
        else:
            reply = client.ask(request)
        assert reply == [line.strip() for line in shown.splitlines()], (request, reply)
finally:
    server.kill()
