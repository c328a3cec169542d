#!/usr/bin/env python3
"""Gives the built program leases of its own, on real sockets and files. It starts in an empty folder,
with PROGRAM and a free PORT in the environment. The timeouts are long enough for a busy machine.
"""
import subprocess
import sys

sys.dont_write_bytecode = True
from saved_ring import ENVIRONMENT, Ring, wait_until


def check_small_ring():
    with Ring("small", "abcd", 1, 1, last_lease=3, running="ad") as ring:
        ring.start("b", "--lease", "0.25")
        ring.start("c", "--lease", "3")
        wait_until(lambda: "d" in ring.openings())
        assert ring.run("--block", "c", "--status")[1] == "lease: 3s (ring file 1s)"

        # In the second round, the power goes during the longer lease.
        wait_until(lambda: ring.openings().count("c") == 2)
        ring.kill("c")
        wait_until(lambda: len(ring.openings()) == 8)
        assert ring.openings() == list("abcdabcd")
        opened, shut = ring.dates("open"), ring.dates("shut")
        for at, lease in enumerate([1, 0.25, 3, 3, 1, 0.25]):
            assert abs(shut[at] - opened[at] - lease) < 0.05 and shut[at] <= opened[at + 1]
        assert opened[7] - opened[6] >= 3.2


def check_largest_lease():
    """Only one of the 256 runs, to leave the machine to the other scripts' largest rings."""
    names = [f"b{place}".ljust(64, "-") for place in range(256)]
    with Ring("large", names, 1, 2, last_lease=2592000, running=[]) as ring:
        too_long = ring.command + ["--block", names[0], "--lease", "2592000.001"]
        refused = subprocess.run(too_long, env=ENVIRONMENT, capture_output=True, text=True, timeout=30)
        assert refused.returncode == 2 and "--lease: must be from 0.001 to 2592000 seconds" in refused.stderr

        ring.start(names[:1], "--lease", "2592000")
        wait_until(ring.listening)
        assert ring.run("--block", names[0], "--status")[1] == "lease: 2592000s (ring file 1s)"


check_small_ring()
check_largest_lease()
