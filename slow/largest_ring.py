#!/usr/bin/env python3
"""Pauses the largest ring while it waters, and all but one of its blocks, and cuts the power. It takes
about a minute, so the gate doesn't run it. Start it in an empty folder, with PROGRAM and a free PORT in
the environment.
"""
import os
import sys
import time
from concurrent.futures import ThreadPoolExecutor

sys.dont_write_bytecode = True
sys.path.append(os.path.join(os.path.dirname(__file__), "..", "test"))
from harness import LARGEST, Ring, wait_until

with Ring(LARGEST, lease=2, timeout=2) as ring:
    ring.start(LARGEST)
    wait_until(ring.openings, limit=60)
    assert ring.order("--pause") == ["paused the ring"]
    watered = ring.openings()

    spared = LARGEST[LARGEST.index(watered[-1]) + 3]
    others = [name for name in LARGEST if name != spared]
    with ThreadPoolExecutor(8) as pool:
        printed = pool.map(lambda name: ring.order("--pause", "--block", name), others)
    assert list(printed) == [[f"paused {name}"] for name in others]

    ring.kill(LARGEST)
    ring.start(LARGEST)
    time.sleep(10)
    assert ring.status(spared)[-1] == "paused: ring yes, this block no, other blocks 255"
    assert ring.openings() == watered
    assert ring.order("--resume") == ["resumed the ring"]
    wait_until(lambda: ring.openings() != watered, limit=60)
    assert ring.openings() == watered + [spared]
