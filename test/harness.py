"""Runs rings of the built program, on real sockets and files, for the scripts here and in slow/.

A script starts in an empty folder, with PROGRAM and a free PORT in the environment. The scripts' timeouts
are long enough for a busy machine.
"""
import json
import os
import subprocess
import tempfile
import time
from dataclasses import dataclass
from datetime import datetime
from pathlib import Path

PROGRAM = os.environ["PROGRAM"]
PORT = int(os.environ["PORT"])
KEY = os.urandom(16).hex()
ENVIRONMENT = {**os.environ, "RING_KEY": KEY}

# The blocks of the largest ring, each with the longest name.
LARGEST = [f"b{place}".ljust(64, "-") for place in range(256)]


@dataclass
class Watering:
    block: str
    opened: float
    until: float  # If the valve hasn't said that it has shut, this is the end of its lease.
    has_shut: bool = False


class Ring:
    """A ring in a folder of its own. Leaving its `with` kills every controller, and checks that no two
    valves were ever open at once. A string of letters will do for a list of blocks.
    """

    def __init__(self, blocks, lease, timeout, margin=0.2, leases=None, endpoints=None, has_state_files=True):
        self.folder = Path(tempfile.mkdtemp(dir="."))
        self.log = self.folder / "valves.log"
        self.log.touch()
        self.times = {"margin_seconds": margin, "timeout_seconds": timeout}
        self.leases = {block: lease for block in blocks} | (leases or {})
        self.endpoints = endpoints or {
            block: (f"127.0.{1 + place // 200}.{1 + place % 200}", PORT) for place, block in enumerate(blocks)
        }
        self.has_state_files = has_state_files
        self.processes, self.own_leases = {}, {}
        self.write_file(blocks)

    def __enter__(self):
        return self

    def __exit__(self, *_):
        self.kill(self.processes)
        waterings = self.waterings()
        for earlier, later in zip(waterings, waterings[1:]):
            assert earlier.until <= later.opened, f"two valves were open: {earlier}, {later}"

    def address(self, block):
        host, port = self.endpoints[block]
        return f"[{host}]:{port}" if ":" in host else f"{host}:{port}"

    def write_file(self, blocks):
        """Whatever starts from now on gets a new ring file, with just these of the blocks."""
        entries = [
            {"name": block, "address": self.address(block), "lease_seconds": self.leases[block]}
            for block in blocks
        ]
        with tempfile.NamedTemporaryFile("w", suffix=".json", dir=self.folder, delete=False) as file:
            json.dump({**self.times, "blocks": entries}, file)
        self.file = Path(file.name)

    def command(self, *options):
        return [PROGRAM, "--ring", self.file, *options]

    def start(self, blocks, lease=None):
        with open(self.log, "a") as log:
            for block in blocks:
                command = self.command("--block", block)
                if self.has_state_files:
                    command += ["--state", self.folder / f"{block}.state"]
                if lease is not None:
                    command += ["--lease", str(lease)]
                self.own_leases[block] = lease
                self.processes[block] = subprocess.Popen(command, stdout=log, env=ENVIRONMENT)

    def stop(self, blocks):
        for block in blocks:
            self.processes[block].terminate()
        for block in blocks:
            assert self.processes[block].wait(30) == 0

    def kill(self, blocks):
        for block in blocks:
            self.processes[block].kill()
        for block in blocks:
            self.processes[block].wait()

    def run(self, *options, limit=60):
        """Runs the program to its end, which may be a failure."""
        command = self.command(*options)
        return subprocess.run(command, env=ENVIRONMENT, capture_output=True, text=True, timeout=limit)

    def order(self, *options):
        """Gives an order that has to be confirmed, and returns the lines that it printed."""
        outcome = self.run(*options)
        assert outcome.returncode == 0, outcome
        return outcome.stdout.splitlines()

    def status(self, block):
        """Asks without the key, and returns the lines."""
        return subprocess.check_output(self.command("--block", block, "--status"), text=True).splitlines()

    def events(self):
        """Returns (date, block, event) for each whole line that the controllers have printed."""
        return [parse_line(line) for line in self.log.read_text().split("\n")[:-1]]

    def listening(self):
        """Returns the block of each controller that has started to listen, in order."""
        return [block for _, block, event in self.events() if event == "listening"]

    def waterings(self):
        found, latest = [], {}
        for date, block, event in self.events():
            if event.startswith("valve open,"):
                latest[block] = Watering(block, date, date + (self.own_leases[block] or self.leases[block]))
                found.append(latest[block])
            elif event.startswith("valve shut,"):
                latest[block].until, latest[block].has_shut = date, True
        return sorted(found, key=lambda watering: (watering.opened, watering.until))

    def openings(self):
        return [watering.block for watering in self.waterings()]

    def wait_for_opening(self, block):
        seen = len(self.openings())
        wait_until(lambda: block in self.openings()[seen:])


def parse_line(line):
    date, block, event = line.split(" ", 2)
    return datetime.fromisoformat(date.replace("Z", "+00:00")).timestamp(), block.removesuffix(":"), event


def wait_until(condition, limit=30, interval=0.005):
    deadline = time.monotonic() + limit
    while not condition():
        assert time.monotonic() < deadline, f"it didn't happen in {limit} s"
        time.sleep(interval)
