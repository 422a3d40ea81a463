#!/usr/bin/env python3
"""Approves the largest * for 15 of the largest costumes, which writes about 100 MB in one change."""
from client import DESIGNER, Client, longest_names, start_server


def largest_design(prefix):
    parts = [f"PART {part} #404040 #202020 #808080" for part in longest_names(prefix, 200)]
    return parts + [f"DERIVE {lighting} #FFC0C0 100" for lighting in longest_names(prefix, 99)]


costumes = longest_names("costume", 15)
server = start_server()
try:
    designer = Client(DESIGNER)
    for costume in costumes:
        designer.ask(f"DRAFT 葵 {costume}", *largest_design("own"), "APPROVE")
    [heading] = designer.ask("DRAFT 葵 *", *largest_design("shared"), "APPROVE")
    assert heading.count(":v") == 100 + len(costumes) * 199, heading[:200]

    server.kill()
    server.wait()
    server = start_server()
    designer = Client(DESIGNER)
    for costume in costumes:
        assert designer.ask(f"NEWEST 葵 {costume} normal")[0] == f"LIST 400 葵 {costume} normal v2"
finally:
    server.kill()
