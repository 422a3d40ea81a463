#!/usr/bin/env python3
"""Fills the built server to its limits, and times each command.

It takes a few minutes and 10 GB of disk. Run it in an empty folder, with the program's path in
PROGRAM and a free port in PORT.
"""
import os
import sys
import time
from concurrent.futures import ThreadPoolExecutor
from itertools import combinations, islice, product

sys.path.insert(0, os.path.join(os.path.dirname(__file__), "..", "test"))
from client import DESIGNER, Client, longest_names, start_server


def timed(label, work):
    began = time.monotonic()
    result = work()
    print(f"{time.monotonic() - began:8.3f} s  {label}", flush=True)
    return result


def expect(request, first_line):
    reply = timed(request.split()[0], lambda: designer.ask(request))
    assert reply[0].startswith(first_line), (request, reply[0])


def expect_full(request):
    designer.send(request)
    assert designer.receive()[0].startswith("ERR full"), request


def expect_full_draft(edit):
    """A refused edit ends drafting mode, so this enters it again."""
    expect_full(edit)
    designer.ask(f"DRAFT {look}")


def copy_the_largest_lighting():
    """Uses up the draft's last 1,200 picks, and then frees them."""
    empty, target, source = lightings[-3:]
    tones = ["base", "shadow", "highlight"]
    designer.ask(*(f"PICK {source} {part} {tone} #123456" for part, tone in product(parts, tones)))
    expect_full_draft(f"COPY {source} another")  # This would be its 101st lighting.
    expect(f"COPY {source} {target}", "OK")
    assert designer.ask(f"PREVIEW {target}") == designer.ask(f"PREVIEW {source}")
    before = designer.ask("REVIEW")
    expect_full_draft(f"COPY {source} {empty}")
    assert designer.ask("REVIEW") == before
    for name in [target, source]:
        designer.ask(f"UNDERIVE {name}", f"DERIVE {name} #FFC0C0 100")


def finish_episode(episode):
    client = Client(DESIGNER)
    for shot in shots:
        client.ask(f"PLAN {episode} {shot} {lightings[0]} {look}")
        client.ask(f"EPISODE {episode}", f"SHOT {shot}", "OPEN", "FINISH")


def lose_the_most_marks():
    """Drops the parts of 2,000 shared marks, which each of 9,998 drafts has its own of."""
    lines = part_lines[:64]
    marks = [f"DISTINCT {a} {b}" for a, b in islice(combinations(parts[:64], 2), 2000)]
    designer.ask("DRAFT crowd *", *lines, part_lines[64], *marks, "APPROVE")

    def draft(costume):
        Client(DESIGNER).ask(f"DRAFT crowd {costume}", *lines)

    with ThreadPoolExecutor(16) as pool:
        timed("9,998 drafts", lambda: list(pool.map(draft, longest_names("costume", 9998))))
    designer.ask("DRAFT crowd *", *(f"UNPART {part}" for part in parts[:64]))
    expect("CHECK", "LIST 1000")
    for request in ["IMPACT", "APPROVE"]:
        designer.send(request)
        assert timed(f"{request}, refused", designer.receive)[0].startswith("ERR conflict")


parts, lightings = longest_names("part", 200), longest_names("light", 99)
characters = longest_names("character", 100)
episodes, shots = longest_names("episode", 100), longest_names("shot", 2500)
costume = longest_names("costume", 1)[0]
look = f"{characters[0]} {costume}"
part_lines = [f"PART {part} #{i + 1:02X}4040 #{i + 1:02X}2020 #{i + 1:02X}8080" for i, part in enumerate(parts)]

server = start_server()
try:
    designer = Client(DESIGNER)
    for character in characters[1:]:
        designer.ask(f"DRAFT {character} {costume}", *part_lines, f"DERIVE {lightings[0]} #FFC0C0 100", "APPROVE")

    designer.ask(f"DRAFT {look}", *part_lines, *(f"DERIVE {name} #FFC0C0 100" for name in lightings))
    marks = [f"DISTINCT {a} {b}" for a, b in islice(combinations(parts, 2), 2000)]
    timed("2,000 marks", lambda: designer.ask(*marks))
    spots = islice(product(lightings, parts), 10_000)
    picks = [f"PICK {lighting} {part} base #00{i + 1:04X}" for i, (lighting, part) in enumerate(spots)]
    timed("the first 8,800 picks", lambda: designer.ask(*picks[:8800]))
    copy_the_largest_lighting()
    timed("the last 1,200 picks", lambda: designer.ask(*picks[8800:]))
    expect_full_draft(f"DISTINCT {parts[-1]} {parts[-2]}")
    expect(picks[0], "OK")
    expect(f"DRAFT {look}", f"OK drafting {look} resumed")
    expect("REVIEW", "LIST 12299")
    expect(f"PREVIEW {lightings[0]}", "LIST 200")
    expect("CHECK", "LIST 0")
    expect("APPROVE", "LIST 0")
    expect(f"DRAFT {look}", "OK")
    designer.ask(f"UN{marks[0]}", marks[0])
    assert timed("DRAFT, with no changes", lambda: designer.ask(f"DRAFT {look}")) == [f"OK drafting {look}"]
    designer.send("ｘ " * 4096, "APPROVE")
    assert timed("the longest typo", designer.receive)[0].startswith("ERR unknown")
    assert designer.receive()[0].startswith("ERR mode")

    with ThreadPoolExecutor(len(episodes)) as pool:
        timed("250,000 finished shots", lambda: list(pool.map(finish_episode, episodes)))
    expect_full(f"PLAN one more normal {look}")

    last = f"{episodes[-1]} {shots[-1]}"
    expect(f"RETAKE {last}", "OK")
    expect(f"PLAN {last} {lightings[0]} " + " ".join(f"{name} {costume}" for name in characters), "OK")
    expect("EPISODES", "LIST 100")
    expect(f"EPISODE {episodes[-1]}", "OK")
    expect("SHOTS", "LIST 2500")
    expect(f"SHOT {shots[-1]}", "OK")
    expect("OPEN", "OK")
    expect("CHARACTERS", "LIST 100")
    expect(f"CHARACTER {characters[0]}", "OK")
    expect(f"COLOR {parts[0]} base", "OK #000001")
    expect("WHICH #000001", "LIST 1")
    expect("PALETTE", "LIST 200")
    expect("FINISH", "OK")
    expect(f"REOPEN {last}", "OK")
    expect("FINISH", "OK")

    designer.ask(f"DRAFT {look}", *(f"DERIVE {name} #000000 0" for name in lightings))
    expect("CHECK", "LIST 1000")
    designer.ask(*(f"DERIVE {name} #FFD0D0 100" for name in lightings))
    expect("IMPACT", "LIST 250000")
    expect("APPROVE", "LIST 250000")
    expect("CHANGES", "LIST 400")
    expect(f"OUTDATED {look}", "LIST 250000")
    expect("PALETTES", "LIST 298")
    expect("RESERVE #FEFEFE outline", "OK")

    # The largest * doubles the costume's parts and lightings, and a shared part is then changed.
    star = f"{characters[0]} *"
    shared_parts = [line.replace("PART part", "PART star") for line in part_lines]
    shared_lights = [f"DERIVE {name} #FFC0C0 100" for name in longest_names("star", 99)]
    designer.ask(f"DRAFT {star}", *shared_parts, *shared_lights)
    designer.ask(*(mark.replace(" part", " star") for mark in marks))
    expect("CHECK", "LIST 0")
    expect("IMPACT", "LIST 250000")
    expect("APPROVE", "LIST 250000")
    designer.ask(f"DRAFT {look}")
    expect(f"PREVIEW {lightings[0]}", "LIST 400")
    expect_full_draft(shared_parts[0])  # An exception would be its 201st part.
    expect(f"UNPART {parts[-1]}", "OK")
    expect(shared_parts[0], "OK exception")
    expect(f"COPY {lightings[0]} {lightings[1]}", "OK differs")
    expect("CHECK", "LIST 0")
    designer.ask(f"DRAFT {star}", shared_parts[1].replace("4040", "4141"))
    expect("APPROVE", "LIST 250000")
    with open(f"/proc/{server.pid}/status") as status:
        print(*(line for line in status if line.startswith(("VmHWM", "VmRSS"))), sep="", end="")

    server.kill()
    server.wait()
    server = timed("a restart", start_server)
    designer = Client(DESIGNER)
    expect(f"OUTDATED {look}", "LIST 250000")
    lose_the_most_marks()
finally:
    server.kill()
