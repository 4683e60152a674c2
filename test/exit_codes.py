#!/usr/bin/env python3
"""Checks the exit codes with which the built server refuses to start."""
import subprocess

from harness import COMMAND, running_server


def exit_code(*options):
    return subprocess.run([*COMMAND, *options], capture_output=True, timeout=10).returncode


assert exit_code("--seconds", "0") == 2
assert exit_code("--seconds", "601") == 2
with running_server():
    assert exit_code() == 1  # The port is in use.
