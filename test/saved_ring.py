"""A ring of the built program with state files, for the scripts that give it orders or leases."""
import json
import os
import subprocess
import time
from datetime import datetime

PROGRAM = os.environ["PROGRAM"]
PORT = int(os.environ["PORT"])
ENVIRONMENT = {**os.environ, "RING_KEY": os.urandom(16).hex()}


class Ring:
    def __init__(self, title, names, lease, timeout, last_lease=None, running=None):
        self.title, self.processes = title, {}
        blocks = [
            {"name": name, "address": f"127.0.{4 + at // 200}.{1 + at % 200}:{PORT}", "lease_seconds": lease}
            for at, name in enumerate(names)
        ]
        blocks[-1]["lease_seconds"] = last_lease or lease
        with open(f"{title}.json", "w") as file:
            json.dump({"margin_seconds": 0.2, "timeout_seconds": timeout, "blocks": blocks}, file)
        self.command = [PROGRAM, "--ring", f"{title}.json"]
        self.start(names if running is None else running)

    def __enter__(self):
        return self

    def __exit__(self, *_):
        self.kill(self.processes)

    def start(self, names, *options):
        with open(f"{self.title}.log", "a") as log:
            for name in names:
                command = self.command + ["--block", name, "--state", f"{name}.state", *options]
                self.processes[name] = subprocess.Popen(command, stdout=log, env=ENVIRONMENT)

    def kill(self, names):
        for name in names:
            self.processes[name].kill()
        for name in names:
            self.processes[name].wait()

    def run(self, *options):
        output = subprocess.check_output(self.command + list(options), env=ENVIRONMENT, text=True)
        return output.splitlines()

    def pauses(self, name):
        return self.run("--block", name, "--status")[-1]

    def listening(self):
        with open(f"{self.title}.log") as log:
            return {line.split()[1][:-1] for line in log if line.endswith(" listening\n")}

    def changes(self, change):
        with open(f"{self.title}.log") as log:
            return [line.split()[1][:-1] for line in log if f" valve {change}," in line]

    def dates(self, change):
        with open(f"{self.title}.log") as log:
            dates = [line.split()[0] for line in log if f" valve {change}," in line]
        return [datetime.fromisoformat(date.replace("Z", "+00:00")).timestamp() for date in dates]

    def openings(self):
        return self.changes("open")


def wait_until(condition):
    deadline = time.monotonic() + 60
    while not condition():
        assert time.monotonic() < deadline
        time.sleep(0.005)
