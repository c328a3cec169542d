#!/usr/bin/env python3
"""Pauses the largest ring while it waters, and all but one of its blocks, and cuts the power. It takes
about a minute, so the gate doesn't run it. Start it in an empty folder, with PROGRAM and a free PORT in
the environment.
"""
import os
import sys
import time
from concurrent.futures import ThreadPoolExecutor

sys.dont_write_bytecode = True
sys.path.append(os.path.join(os.path.dirname(__file__), "..", "test"))
from saved_ring import Ring, wait_until

names = [f"b{place}".ljust(64, "-") for place in range(256)]
with Ring("large", names, 2, 2) as ring:
    wait_until(ring.openings)
    assert ring.run("--pause") == ["paused the ring"]
    watered = ring.openings()

    spared = names[names.index(watered[-1]) + 3]
    others = [name for name in names if name != spared]
    with ThreadPoolExecutor(8) as pool:
        printed = pool.map(lambda name: ring.run("--pause", "--block", name), others)
    assert list(printed) == [[f"paused {name}"] for name in others]

    ring.kill(names)
    ring.start(names)
    time.sleep(10)
    assert ring.pauses(spared) == "paused: ring yes, this block no, other blocks 255"
    assert ring.openings() == watered
    assert ring.run("--resume") == ["resumed the ring"]
    wait_until(lambda: ring.openings() != watered)
    assert ring.openings() == watered + [spared]
