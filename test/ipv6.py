#!/usr/bin/env python3
"""Runs and pauses a ring whose addresses are IPv6."""
import os
import socket
import sys
from pathlib import Path

sys.dont_write_bytecode = True
from harness import PORT, Ring, wait_until

try:
    with socket.socket(socket.AF_INET6, socket.SOCK_DGRAM) as probe:
        probe.bind(("::1", 0))
except OSError:
    Path(os.environ["SKIP_FILE"]).write_text("this machine has no IPv6 loopback")
    sys.exit()

endpoints = {block: ("::1", PORT + place) for place, block in enumerate("abc")}
with Ring("abc", lease=1, timeout=1, endpoints=endpoints) as ring:
    ring.start("abc")
    wait_until(lambda: len(ring.openings()) >= 4)
    assert ring.openings()[:4] == list("abca")
    assert ring.order("--pause") == ["paused the ring"]
