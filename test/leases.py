#!/usr/bin/env python3
"""Gives controllers leases of their own."""
import sys

sys.dont_write_bytecode = True
from harness import LARGEST, Ring, wait_until


def check_small_ring():
    with Ring("abcd", lease=1, timeout=1, leases={"d": 3}) as ring:
        ring.start("ad")
        ring.start("b", lease=0.25)
        ring.start("c", lease=3)
        wait_until(lambda: "d" in ring.openings())
        assert ring.status("c")[1] == "lease: 3s (ring file 1s)"

        # In the second round, the power goes during the longer lease.
        wait_until(lambda: ring.openings().count("c") == 2)
        ring.kill("c")
        wait_until(lambda: len(ring.openings()) == 8)
        assert ring.openings() == list("abcdabcd")
        waterings = ring.waterings()
        for watering, lease in zip(waterings, [1, 0.25, 3, 3, 1, 0.25]):
            assert watering.has_shut and abs(watering.until - watering.opened - lease) < 0.05
        assert waterings[7].opened - waterings[6].opened >= 3.2


def check_largest_lease():
    """Only one of the 256 runs, to leave the machine to the other scripts' largest rings."""
    first, last = LARGEST[0], LARGEST[-1]
    with Ring(LARGEST, lease=1, timeout=2, leases={last: 2592000}) as ring:
        refused = ring.run("--block", first, "--lease", "2592000.001", limit=30)
        assert refused.returncode == 2 and "--lease: must be from 0.001 to 2592000 seconds" in refused.stderr

        ring.start([first], lease=2592000)
        wait_until(ring.listening)
        assert ring.status(first)[1] == "lease: 2592000s (ring file 1s)"


check_small_ring()
check_largest_lease()
