#!/usr/bin/env python3
"""Starts a second server beside one that's running, in each way that has to fail."""
import subprocess
import sys

sys.dont_write_bytecode = True
from rig import OK, PORT, PROGRAM, Machine, run


def exit_code(*options):
    return subprocess.run([PROGRAM, *options], capture_output=True, timeout=30).returncode


async def check(_server):
    board = await Machine.connect(b"+CLAIM=2001")
    assert exit_code() == 2
    assert exit_code("--listen", f"127.0.0.1:{PORT + 1}", "--data", "data") == 3
    assert exit_code("--listen", f"127.0.0.1:{PORT}", "--data", "other") == 1
    assert await board.command(b"") == OK


if __name__ == "__main__":
    run(check, 120)
