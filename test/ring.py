#!/usr/bin/env python3
"""Runs small rings through faults, a flood and an outage, and then the largest ring."""
import hashlib
import hmac
import signal
import socket
import struct
import sys
import time

sys.dont_write_bytecode = True
from harness import KEY, LARGEST, Ring, wait_until


def plain_ring(blocks, lease, timeout):
    return Ring(blocks, lease, timeout, margin=0.3, has_state_files=False)


def listen_as(ring, block):
    listener = socket.socket(type=socket.SOCK_DGRAM)
    listener.bind(ring.endpoints[block])
    listener.settimeout(30)
    return listener


def check_layout():
    """Listens in a block's place, and reads a call and a request as PROTOCOL.md lays them out."""
    with plain_ring("ab", lease=0.1, timeout=0.5) as ring, listen_as(ring, "b") as listener:
        ring.start("a")
        bodies = {}
        while 2 not in bodies:
            datagram = listener.recv(1024)
            body, signature = datagram[:-32], datagram[-32:]
            assert signature == hmac.digest(KEY.encode(), body, "sha256")
            bodies.setdefault(body[10], body)
        _, _, sender, kind, turn, _, place, _, _, backed = struct.unpack(">BQBBQQBQQB", bodies[6])
        assert (sender, kind, turn, place, backed) == (0, 6, 0, 0, 0)
        version, _, sender, kind, turn, place, _, _ = struct.unpack(">BQBBQBQQ", bodies[2])
        assert (version, sender, kind, turn, place) == (1, 0, 2, 1, 0)
        text = f"300 500\na {ring.address('a')} 100\nb {ring.address('b')} 100\n"
        assert bodies[2][1:9] == hashlib.sha256(text.encode()).digest()[:8]


def check_starts():
    """The safety proof assumes a new run number at each start, and one controller for a block."""
    runs = set()
    for _ in range(3):
        with plain_ring("ab", lease=0.1, timeout=0.05) as ring, listen_as(ring, "b") as listener:
            ring.start("a")
            hello = listener.recv(1024)
            assert (hello[10], len(hello)) == (11, 11 + 32)
            kind, _, _, _, run = struct.unpack_from(">BQQBQ", listener.recv(1024), 10)
            assert kind == 6
            runs.add(run)

            twin = ring.run("--block", "a", limit=30)
            assert (twin.returncode, twin.stdout) == (1, ""), twin
    assert len(runs) == 3


def check_faults():
    with plain_ring("abc", lease=1, timeout=0.5) as ring:
        ring.start("abc")

        # A holder loses power, is skipped while it's dead, and comes back.
        ring.wait_for_opening("b")
        ring.kill("b")
        for block in "cac":
            ring.wait_for_opening(block)
        ring.start("b")

        # A holder freezes for longer than its lease.
        ring.wait_for_opening("b")
        ring.processes["b"].send_signal(signal.SIGSTOP)
        ring.wait_for_opening("c")
        ring.processes["b"].send_signal(signal.SIGCONT)

        # A holder is flooded with junk of every size, and with status requests.
        ring.wait_for_opening("a")
        junk = [b"", b"\x01" * 68, b"x" * 1024, b"x" * 65507, b"status".ljust(512)]
        with socket.socket(type=socket.SOCK_DGRAM) as flooder:
            deadline = time.monotonic() + 2
            while time.monotonic() < deadline:
                for datagram in junk:
                    flooder.sendto(datagram, ring.endpoints["a"])

        for place, block in enumerate("abc"):
            ring.wait_for_opening(block)
            assert ring.status(block)[0] == f"block: {block} ({place + 1} of 3)"
        assert not any("ignored: 0 without the key" in line for line in ring.status("a"))
        ring.stop("abc")


def check_outage():
    """Most of the ring loses power during a lease, and the order goes on when it's back."""
    with plain_ring("abcde", lease=1, timeout=0.5) as ring:
        ring.start("abcde")
        ring.wait_for_opening("b")
        ring.kill("ade")
        time.sleep(4)
        ring.start("ade")
        ring.wait_for_opening("e")
        assert ring.openings()[:5] == list("abcde")
        ring.stop("abcde")


def check_largest_ring():
    with plain_ring(LARGEST, lease=0.02, timeout=2) as ring:
        ring.start(LARGEST)
        wait_until(lambda: set(ring.openings()) == set(LARGEST), limit=120, interval=0.5)
        ring.stop(LARGEST)


check_layout()
check_starts()
check_faults()
check_outage()
check_largest_ring()
