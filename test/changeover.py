#!/usr/bin/env python3
"""Changes the ring file while the ring is running."""
import sys
import time

sys.dont_write_bytecode = True
from harness import Ring, wait_until


def is_holding_off(ring, block, others):
    # A controller that has only just been started may not answer yet.
    status = ring.run("--block", block, "--status").stdout
    return any(f"off for another ring file at {ring.address(other)}\n" in status for other in others)


def check_adding_blocks():
    with Ring("abcde", lease=0.5, timeout=0.5, has_state_files=False) as ring:
        ring.write_file("ab")
        ring.start("ab")
        wait_until(ring.openings)
        ring.write_file("abcde")
        ring.start("cde")
        wait_until(lambda: all(is_holding_off(ring, block, "ab") for block in "cde"), interval=0.05)
        time.sleep(2)
        assert set(ring.openings()) == set("ab")
        for block in "ab":
            ring.stop(block)
            ring.start(block)
        wait_until(lambda: "abcdea" in "".join(ring.openings()))


def check_halves_that_disagree_on_the_order():
    for _ in range(3):
        with Ring("abcd", lease=0.5, timeout=0.5, has_state_files=False) as ring:
            ring.start("ab")
            ring.write_file("cdab")
            ring.start("cd")
            time.sleep(3)


check_adding_blocks()
check_halves_that_disagree_on_the_order()
