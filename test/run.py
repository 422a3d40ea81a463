#!/usr/bin/env python3
"""Checks the built server's settings, its recovery from a kill, many clients and its shutdown."""
from client import DESIGNER, PAINTER, Client, start_server

assert start_server(DESIGNERS=f"michiyo:{PAINTER}").wait(20) == 2, "a token had both roles"

server = start_server()
try:
    Client(DESIGNER).ask(
        "DRAFT 葵 制服",
        "PART 髪 #404040 #202020 #808080",
        "DERIVE dusk",
        "PICK dusk 髪 shadow #301828",
        "APPROVE",
        "PLAN 3 010 dusk 葵 制服",
        "EPISODE 3",
        "SHOT 010",
        "OPEN",
        "DRAFT 葵 制服",
        "PICK dusk 髪 shadow #111111",
        "APPROVE",
    )
    server.kill()
    server.wait()
    server = start_server()

    painters = [Client(PAINTER) for _ in range(200)]
    for painter in painters:
        painter.send("EPISODE 3", "SHOT 010", "OPEN", "CHARACTER 葵", "COLOR 髪 shadow", "CHANGES")
    for painter in painters:
        replies = [painter.receive() for _ in range(6)]
        assert replies[4:] == [["OK #301828"], ["LIST 1", "髪 shadow #301828 #111111"]], replies

    server.terminate()
    assert server.wait(20) == 0, "the server didn't stop cleanly"
finally:
    server.kill()
