#!/usr/bin/env python3
"""Pauses and resumes the built program, on real sockets and files: a ring of four, and then the largest
ring. It starts in an empty folder, with PROGRAM and a free PORT in the environment. The timeouts are
long enough for a busy machine.
"""
import json
import os
import subprocess
import time
from concurrent.futures import ThreadPoolExecutor

PROGRAM = os.environ["PROGRAM"]
PORT = int(os.environ["PORT"])
ENVIRONMENT = {**os.environ, "RING_KEY": os.urandom(16).hex()}


class Ring:
    def __init__(self, title, names, lease, timeout):
        self.title, self.processes = title, {}
        blocks = [
            {"name": name, "address": f"127.0.{4 + at // 200}.{1 + at % 200}:{PORT}", "lease_seconds": lease}
            for at, name in enumerate(names)
        ]
        with open(f"{title}.json", "w") as file:
            json.dump({"margin_seconds": 0.2, "timeout_seconds": timeout, "blocks": blocks}, file)
        self.command = [PROGRAM, "--ring", f"{title}.json"]
        self.start(names)

    def __enter__(self):
        return self

    def __exit__(self, *_):
        self.kill(self.processes)

    def start(self, names):
        with open(f"{self.title}.log", "a") as log:
            for name in names:
                command = self.command + ["--block", name, "--state", f"{name}.state"]
                self.processes[name] = subprocess.Popen(command, stdout=log, env=ENVIRONMENT)

    def kill(self, names):
        for name in names:
            self.processes[name].kill()
        for name in names:
            self.processes[name].wait()

    def run(self, *options):
        output = subprocess.check_output(self.command + list(options), env=ENVIRONMENT, text=True)
        return output.splitlines()

    def pauses(self, name):
        return self.run("--block", name, "--status")[-1]

    def changes(self, change):
        with open(f"{self.title}.log") as log:
            return [line.split()[1][:-1] for line in log if f" valve {change}," in line]

    def openings(self):
        return self.changes("open")


def wait_until(condition):
    deadline = time.monotonic() + 60
    while not condition():
        assert time.monotonic() < deadline
        time.sleep(0.005)


def check_small_ring():
    with Ring("small", "abcd", 2, 0.5) as ring:
        assert ring.run("--pause", "--block", "c") == ["paused c"]
        wait_until(lambda: "b" in ring.openings())
        assert ring.run("--pause") == ["paused the ring"]
        assert ring.changes("shut") == list("ab")

        ring.kill("abcd")
        ring.start("abd")
        time.sleep(4.5)
        assert ring.openings() == list("ab")
        assert ring.run("--resume") == ["resumed the ring", "no answer: c"]

        # The power goes just as a valve opens.
        wait_until(lambda: len(ring.openings()) == 4)
        ring.kill("abd")
        ring.start("abcd")
        wait_until(lambda: len(ring.openings()) == 6)
        assert ring.openings() == list("abdabd")
        assert ring.pauses("c") == "paused: ring no, this block yes, other blocks 0"


def check_largest_ring():
    names = [f"b{place}".ljust(64, "-") for place in range(256)]
    with Ring("large", names, 2, 2) as ring:
        wait_until(ring.openings)
        assert ring.run("--pause") == ["paused the ring"]
        watered = ring.openings()

        # The last controller misses all of these.
        ring.kill(names[-1:])
        with ThreadPoolExecutor(16) as pool:
            printed = pool.map(lambda name: ring.run("--pause", "--block", name), names[-16:])
        assert list(printed) == [[f"paused {name}", f"no answer: {names[-1]}"] for name in names[-16:]]

        ring.kill(names)
        ring.start(names)
        time.sleep(5)
        wait_until(lambda: ring.pauses(names[-1]) == "paused: ring yes, this block yes, other blocks 15")
        assert ring.openings() == watered
        assert ring.run("--resume") == ["resumed the ring"]
        wait_until(lambda: len(ring.openings()) >= len(watered) + 2)
        after = names.index(watered[-1]) + 1
        assert ring.openings()[len(watered) :][:2] == names[after : after + 2]


check_small_ring()
check_largest_ring()
