#!/usr/bin/env python3
"""Starts and stops the built program, with real files, signals and clocks. It starts in an empty
folder, with PROGRAM and a free PORT in the environment.
"""
import os
import stat
import subprocess
import sys

sys.dont_write_bytecode = True
from saved_ring import ENVIRONMENT, Ring


def check_pipe_as_state_file():
    os.mkfifo("pipe")
    os.symlink("pipe", "link")
    with Ring("pipe", "a", 0.2, 0.1, running=[]) as ring:
        for path in ["pipe", "link"]:
            command = ring.command + ["--block", "a", "--state", path]
            refused = subprocess.run(command, env=ENVIRONMENT, capture_output=True, text=True, timeout=10)
            assert (refused.returncode, refused.stdout) == (2, "") and "--state" in refused.stderr, refused
    assert stat.S_ISFIFO(os.stat("pipe").st_mode)


check_pipe_as_state_file()
