#!/usr/bin/env python3
"""Starts and stops the program, with real pipes, signals and clocks."""
import os
import stat
import subprocess
import sys

sys.dont_write_bytecode = True
from harness import ENVIRONMENT, PROGRAM, Ring, parse_line, wait_until


def check_pipe_as_state_file():
    os.mkfifo("pipe")
    os.symlink("pipe", "link")
    with Ring("a", lease=0.2, timeout=0.1) as ring:
        for path in ["pipe", "link"]:
            refused = ring.run("--block", "a", "--state", path, limit=10)
            assert (refused.returncode, refused.stdout) == (2, "") and "--state" in refused.stderr, refused
    assert stat.S_ISFIFO(os.stat("pipe").st_mode)


def check_pipe_as_ring_file():
    with Ring("abc", lease=1, timeout=1) as ring:
        ring.start("abc")
        wait_until(ring.openings)
        command = [PROGRAM, "--ring", "/dev/stdin", "--block", "b", "--status"]
        status = subprocess.check_output(command, input=ring.file.read_text(), text=True, timeout=30)
        assert status.splitlines()[0] == "block: b (2 of 3)"


def check_stop_at_opening():
    """It reads the controller's lines from a pipe, since polling the log would be too slow."""
    with Ring("a", lease=0.2, timeout=0.1) as ring:
        for _ in range(20):
            command = ring.command("--block", "a")
            with subprocess.Popen(command, env=ENVIRONMENT, stdout=subprocess.PIPE, text=True) as process:
                opened = next(line for line in process.stdout if " valve open," in line)
                process.terminate()
                shut = next(line for line in process.stdout if " valve shut," in line)
                process.stdout.read()
            assert parse_line(opened)[0] <= parse_line(shut)[0], (opened, shut)


check_pipe_as_state_file()
check_pipe_as_ring_file()
check_stop_at_opening()
