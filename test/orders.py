#!/usr/bin/env python3
"""Pauses and resumes the built program, on real sockets and files: a ring of four, and then the largest
ring. It starts in an empty folder, with PROGRAM and a free PORT in the environment. The timeouts are
long enough for a busy machine.
"""
import os
import sys
import time

sys.dont_write_bytecode = True
from saved_ring import Ring, wait_until


def check_small_ring():
    with Ring("small", "abcd", 2, 0.5) as ring:
        assert ring.run("--pause", "--block", "c") == ["paused c"]
        wait_until(lambda: "b" in ring.openings())
        assert ring.run("--pause") == ["paused the ring"]
        assert ring.changes("shut") == list("ab")

        ring.kill("abcd")
        ring.start("abd")
        time.sleep(4.5)
        assert ring.openings() == list("ab")
        assert ring.run("--resume") == ["resumed the ring", "no answer: c"]

        # The power goes just as a valve opens.
        wait_until(lambda: len(ring.openings()) == 4)
        ring.kill("abd")
        ring.start("abcd")
        wait_until(lambda: len(ring.openings()) == 6)
        assert ring.openings() == list("abdabd")
        assert ring.pauses("c") == "paused: ring no, this block yes, other blocks 0"


def check_largest_ring():
    """It never gets past the wait at its start, so it leaves the machine to ring.py's largest ring,
    which runs beside it. slow/largest_ring.py has it water too."""
    names = [f"b{place}".ljust(64, "-") for place in range(256)]
    last = names[-1]
    with Ring("large", names, 3600, 2) as ring:
        ring.kill([last])
        wait_until(lambda: ring.listening() >= set(names[:-1]))
        assert ring.run("--pause") == ["paused the ring", f"no answer: {last}"]
        assert ring.run("--pause", "--block", last) == [f"paused {last}", f"no answer: {last}"]

        ring.kill(names)
        os.remove("large.log")
        ring.start(names)
        wait_until(lambda: ring.listening() == set(names))
        assert ring.run("--resume") == ["resumed the ring"]
        wait_until(lambda: ring.pauses(last) == "paused: ring no, this block yes, other blocks 0")


check_small_ring()
check_largest_ring()
