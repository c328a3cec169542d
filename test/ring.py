#!/usr/bin/env python3
"""Runs the built program on real sockets: small rings through faults, a flood and an outage, and
then the largest ring. It starts in an empty folder, with PROGRAM and a free PORT in the environment.
"""
import hashlib
import hmac
import json
import os
import signal
import socket
import struct
import subprocess
import time
from datetime import datetime

PROGRAM = os.environ["PROGRAM"]
PORT = int(os.environ["PORT"])
KEY = os.urandom(16).hex()


class Ring:
    def __init__(self, name, size, lease, timeout):
        self.name, self.lease = name, lease
        self.hosts = [f"127.0.{1 + place // 200}.{1 + place % 200}" for place in range(size)]
        blocks = [
            {"name": f"b{place}", "address": f"{host}:{PORT}", "lease_seconds": lease}
            for place, host in enumerate(self.hosts)
        ]
        with open(f"{name}.json", "w") as file:
            json.dump({"margin_seconds": 0.3, "timeout_seconds": timeout, "blocks": blocks}, file)
        self.processes = {}

    def __enter__(self):
        return self

    def __exit__(self, *_):
        for process in self.processes.values():
            process.kill()
            process.wait()

    def command(self, place):
        return [PROGRAM, "--ring", f"{self.name}.json", "--block", f"b{place}"]

    def start(self, place):
        with open(f"{self.name}.log", "a") as log:
            environment = {**os.environ, "RING_KEY": KEY}
            self.processes[place] = subprocess.Popen(self.command(place), stdout=log, env=environment)

    def status(self, place):
        return subprocess.check_output(self.command(place) + ["--status"], text=True)

    def waterings(self):
        """Returns [opened, shut, place] for each. One that never shut counts as a whole lease."""
        found, latest = [], {}
        with open(f"{self.name}.log") as log:
            for line in log:
                if " valve " not in line or not line.endswith("\n"):
                    continue
                date, name, _, change = line.split()[:4]
                at = datetime.fromisoformat(date.replace("Z", "+00:00")).timestamp()
                if change == "open,":
                    latest[name] = [at, at + self.lease, int(name[1:-1])]
                    found.append(latest[name])
                else:
                    latest[name][1] = at
        return sorted(found)

    def wait_for_opening(self, place, limit=30):
        seen, deadline = len(self.waterings()), time.monotonic() + limit
        while time.monotonic() < deadline:
            for watering in self.waterings()[seen:]:
                if watering[2] == place:
                    return watering
            time.sleep(0.02)
        raise AssertionError(f"b{place} got no water")

    def check_no_overlap(self):
        waterings = self.waterings()
        for earlier, later in zip(waterings, waterings[1:]):
            assert earlier[1] <= later[0], f"two valves were open: {earlier}, {later}"

    def stop(self):
        for process in self.processes.values():
            process.terminate()
        for process in self.processes.values():
            assert process.wait(30) == 0


def check_layout():
    """Listens in a block's place, and reads a call and a request as README.md lays them out."""
    with Ring("layout", 2, 0.1, 0.5) as ring, socket.socket(type=socket.SOCK_DGRAM) as listener:
        listener.bind((ring.hosts[1], PORT))
        listener.settimeout(30)
        ring.start(0)
        bodies = {}
        while 2 not in bodies:
            datagram = listener.recv(1024)
            body, signature = datagram[:-32], datagram[-32:]
            assert signature == hmac.digest(KEY.encode(), body, "sha256")
            bodies.setdefault(body[10], body)
        _, _, sender, kind, turn, _, place, _, _, backed = struct.unpack(">BQBBQQBQQB", bodies[6])
        assert (sender, kind, turn, place, backed) == (0, 6, 0, 0, 0)
        version, _, sender, kind, turn, place, _, _ = struct.unpack(">BQBBQBQQ", bodies[2])
        assert (version, sender, kind, turn, place) == (1, 0, 2, 1, 0)
        text = f"300 500\nb0 {ring.hosts[0]}:{PORT} 100\nb1 {ring.hosts[1]}:{PORT} 100\n"
        assert bodies[2][1:9] == hashlib.sha256(text.encode()).digest()[:8]


def check_starts():
    """The safety proof assumes a new run number at each start, and one controller for a block."""
    runs = set()
    for _ in range(3):
        with Ring("starts", 2, 0.1, 0.05) as ring, socket.socket(type=socket.SOCK_DGRAM) as listener:
            listener.bind((ring.hosts[1], PORT))
            listener.settimeout(30)
            ring.start(0)
            hello = listener.recv(1024)
            assert (hello[10], len(hello)) == (11, 11 + 32)
            kind, _, _, _, run = struct.unpack_from(">BQQBQ", listener.recv(1024), 10)
            assert kind == 6
            runs.add(run)

            environment = {**os.environ, "RING_KEY": KEY}
            twin = subprocess.run(ring.command(0), env=environment, capture_output=True, timeout=30)
            assert (twin.returncode, twin.stdout) == (1, b""), twin
    assert len(runs) == 3


def check_faults():
    with Ring("small", 3, 1, 0.5) as ring:
        for place in range(3):
            ring.start(place)

        # A holder loses power, is skipped while it's dead, and comes back.
        ring.wait_for_opening(1)
        ring.processes[1].kill()
        ring.processes[1].wait()
        for place in [2, 0, 2]:
            ring.wait_for_opening(place)
        ring.start(1)

        # A holder freezes for longer than its lease.
        ring.wait_for_opening(1)
        ring.processes[1].send_signal(signal.SIGSTOP)
        ring.wait_for_opening(2)
        ring.processes[1].send_signal(signal.SIGCONT)

        # A holder is flooded with junk of every size, and with status requests.
        ring.wait_for_opening(0)
        junk = [b"", b"\x01" * 68, b"x" * 1024, b"x" * 65507, b"status".ljust(512)]
        with socket.socket(type=socket.SOCK_DGRAM) as flooder:
            deadline = time.monotonic() + 2
            while time.monotonic() < deadline:
                for datagram in junk:
                    flooder.sendto(datagram, (ring.hosts[0], PORT))

        for place in range(3):
            ring.wait_for_opening(place)
            assert ring.status(place).startswith(f"block: b{place} ({place + 1} of 3)\n")
        assert "ignored: 0 without the key" not in ring.status(0)
        ring.stop()
        ring.check_no_overlap()


def check_largest_ring():
    with Ring("large", 256, 0.02, 2) as ring:
        for place in range(256):
            ring.start(place)
        deadline = time.monotonic() + 120
        while len({watering[2] for watering in ring.waterings()}) < 256:
            assert time.monotonic() < deadline, "some block got no water"
            time.sleep(0.5)
        ring.stop()
        ring.check_no_overlap()


def check_outage():
    """Most of the ring loses power during a lease, and the order goes on when it's back."""
    with Ring("outage", 5, 1, 0.5) as ring:
        for place in range(5):
            ring.start(place)
        ring.wait_for_opening(1)
        for place in [0, 3, 4]:
            ring.processes[place].kill()
            ring.processes[place].wait()
        time.sleep(4)
        for place in [0, 3, 4]:
            ring.start(place)
        ring.wait_for_opening(4)
        assert [watering[2] for watering in ring.waterings()][:5] == [0, 1, 2, 3, 4]
        ring.stop()
        ring.check_no_overlap()


check_layout()
check_starts()
check_faults()
check_outage()
check_largest_ring()
