#!/usr/bin/env python3
"""Starts and stops the built program, with real files, signals and clocks. It starts in an empty
folder, with PROGRAM and a free PORT in the environment.
"""
import os
import stat
import subprocess
import sys
from datetime import datetime

sys.dont_write_bytecode = True
from saved_ring import ENVIRONMENT, Ring


def check_pipe_as_state_file():
    os.mkfifo("pipe")
    os.symlink("pipe", "link")
    with Ring("pipe", "a", 0.2, 0.1, running=[]) as ring:
        for path in ["pipe", "link"]:
            command = ring.command + ["--block", "a", "--state", path]
            refused = subprocess.run(command, env=ENVIRONMENT, capture_output=True, text=True, timeout=10)
            assert (refused.returncode, refused.stdout) == (2, "") and "--state" in refused.stderr, refused
    assert stat.S_ISFIFO(os.stat("pipe").st_mode)


def check_stop_at_opening():
    with Ring("lone", "a", 0.2, 0.1, running=[]) as ring:
        for _ in range(20):
            command = ring.command + ["--block", "a"]
            with subprocess.Popen(command, env=ENVIRONMENT, stdout=subprocess.PIPE, text=True) as process:
                opened = next(line for line in process.stdout if " valve open," in line)
                process.terminate()
                shut = next(line for line in process.stdout if " valve shut," in line)
                process.stdout.read()
            assert date_of(opened) <= date_of(shut), (opened, shut)


def date_of(line):
    return datetime.fromisoformat(line.split()[0].replace("Z", "+00:00"))


check_pipe_as_state_file()
check_stop_at_opening()
