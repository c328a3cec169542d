#!/usr/bin/env python3
"""Pauses and resumes a ring of four, and then the largest ring."""
import sys
import time

sys.dont_write_bytecode = True
from harness import LARGEST, Ring, wait_until

ONLY_THIS_BLOCK = "paused: ring no, this block yes, other blocks 0"


def check_small_ring():
    with Ring("abcd", lease=2, timeout=0.5) as ring:
        ring.start("abcd")
        assert ring.order("--pause", "--block", "c") == ["paused c"]
        wait_until(lambda: "b" in ring.openings())
        assert ring.order("--pause") == ["paused the ring"]
        assert [watering.block for watering in ring.waterings() if watering.has_shut] == list("ab")

        ring.kill("abcd")
        ring.start("abd")
        time.sleep(4.5)
        assert ring.openings() == list("ab")
        assert ring.order("--resume") == ["resumed the ring", "no answer: c"]

        # The power goes just as a valve opens.
        wait_until(lambda: len(ring.openings()) == 4)
        ring.kill("abd")
        ring.start("abcd")
        wait_until(lambda: len(ring.openings()) == 6)
        assert ring.openings() == list("abdabd")
        assert ring.status("c")[-1] == ONLY_THIS_BLOCK


def check_largest_ring():
    """It never gets past the wait at its start, so it leaves the machine to ring.py's largest ring,
    which runs beside it. slow/largest_ring.py has it water too."""
    *others, last = LARGEST
    with Ring(LARGEST, lease=3600, timeout=2) as ring:
        ring.start(others)
        wait_until(lambda: set(ring.listening()) == set(others), limit=60, interval=0.1)
        assert ring.order("--pause") == ["paused the ring", f"no answer: {last}"]
        assert ring.order("--pause", "--block", last) == [f"paused {last}", f"no answer: {last}"]

        ring.kill(others)
        ring.start(LARGEST)
        wait_until(lambda: set(ring.listening()[len(others) :]) == set(LARGEST), limit=60, interval=0.1)
        assert ring.order("--resume") == ["resumed the ring"]
        wait_until(lambda: ring.status(last)[-1] == ONLY_THIS_BLOCK, limit=60)


check_small_ring()
check_largest_ring()
