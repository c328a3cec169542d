#!/usr/bin/env python3
"""Changes the ring file under the built program, on real sockets. It starts in an empty folder, with
PROGRAM and a free PORT in the environment. The timeout is long enough for a busy machine.
"""
import json
import os
import subprocess
import time
from datetime import datetime

PROGRAM = os.environ["PROGRAM"]
PORT = int(os.environ["PORT"])
LEASE = 0.5
ENVIRONMENT = {**os.environ, "RING_KEY": os.urandom(16).hex()}


def address_of(block):
    return f"127.0.3.{ord(block)}:{PORT}"


class Vineyard:
    """Each block is named by a letter, and each ring file by its blocks."""

    def __enter__(self):
        self.processes = {}
        open("valves.log", "w").close()
        return self

    def __exit__(self, *_):
        for process in self.processes.values():
            process.kill()
            process.wait()
        waterings = self.waterings()
        for earlier, later in zip(waterings, waterings[1:]):
            assert earlier[1] <= later[0], f"two valves were open: {earlier}, {later}"

    def start(self, blocks, ring):
        entries = [
            {"name": each, "address": address_of(each), "lease_seconds": LEASE} for each in ring
        ]
        with open(f"{ring}.json", "w") as file:
            json.dump({"margin_seconds": 0.2, "timeout_seconds": 0.5, "blocks": entries}, file)
        for block in blocks:
            if block in self.processes:
                self.processes[block].terminate()
                assert self.processes[block].wait(30) == 0
            with open("valves.log", "a") as log:
                command = [PROGRAM, "--ring", f"{ring}.json", "--block", block]
                self.processes[block] = subprocess.Popen(command, stdout=log, env=ENVIRONMENT)

    def waterings(self):
        """Returns [opened, shut, block] for each. One that never shut counts as a whole lease."""
        found, latest = [], {}
        with open("valves.log") as log:
            lines = [line.split() for line in log if " valve " in line and line.endswith("\n")]
        for date, name, _, change, *_ in lines:
            at = datetime.fromisoformat(date.replace("Z", "+00:00")).timestamp()
            if change == "open,":
                latest[name] = [at, at + LEASE, name[0]]
                found.append(latest[name])
            else:
                latest[name][1] = at

        # An opening's date is rounded up, so one that was stopped within a millisecond has no length.
        return sorted(each for each in found if each[0] < each[1])

    def openings(self):
        return "".join(block for _, _, block in self.waterings())


def wait_until(condition):
    deadline = time.monotonic() + 30
    while not condition():
        assert time.monotonic() < deadline
        time.sleep(0.05)


def is_holding_off(block, ring, others):
    command = [PROGRAM, "--ring", f"{ring}.json", "--block", block, "--status"]
    status = subprocess.run(command, capture_output=True, text=True).stdout
    return any(f"off for another ring file at {address_of(each)}\n" in status for each in others)


with Vineyard() as vineyard:
    vineyard.start("ab", "ab")
    wait_until(vineyard.openings)
    vineyard.start("cde", "abcde")
    wait_until(lambda: all(is_holding_off(block, "abcde", "ab") for block in "cde"))
    time.sleep(2)
    assert set(vineyard.openings()) == set("ab")
    vineyard.start("ab", "abcde")
    wait_until(lambda: "abcdea" in vineyard.openings())

for _ in range(3):
    with Vineyard() as vineyard:
        vineyard.start("ab", "abcd")
        vineyard.start("cd", "cdab")
        time.sleep(3)
