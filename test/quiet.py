#!/usr/bin/env python3
"""Tries S30 on the built server, when it's full and when it runs late."""
import asyncio
import resource
import signal
import sys
import time

sys.dont_write_bytecode = True
from calls import CONNECT, NO_CARRIER, OK, RING, Machine, run


async def open_timed_board():
    """Returns a caller, a board whose S30 is 1, and the command that dials it."""
    caller, board = await Machine.connect(), await Machine.connect()
    number = (await board.command(b"S30=1I")).split()[1]
    return caller, board, b"ATD" + number + b"\r"


async def connect(caller, board, dial):
    caller.send(dial)
    await caller.expect(CONNECT)
    await board.expect(RING + CONNECT)


async def server_that_runs_late(server, pairs):
    """Bytes arrive in time, but the server doesn't run again until S30 would have run out."""
    server.send_signal(signal.SIGSTOP)
    for caller, _, _ in pairs:
        caller.send(b"x")
    await asyncio.sleep(11)
    server.send_signal(signal.SIGCONT)
    for _, board, _ in pairs:
        await board.expect(b"x")


async def quiet_call(caller, board):
    """After one more byte, it's hung up ten seconds later."""
    began = time.monotonic()
    board.send(b"y")
    await caller.expect(b"y" + NO_CARRIER)
    assert 10 <= time.monotonic() - began < 15
    await board.expect(NO_CARRIER)


async def caller_who_walks_away_from_a_flood(caller, board):
    """The board is held back when it hangs up, and what it had yet to send isn't run as commands."""
    await asyncio.sleep(1.5)
    caller.send(b"+++")
    await caller.expect(OK)
    board.send(b"ATI\r" * 100_000)
    await board.expect(NO_CARRIER)
    assert await board.command(b"") == OK
    await caller.expect(b"ATI\r" * 100)


async def check(server):
    """All of a full server's 2,500 calls run late together, and then run out together."""
    pairs = [await open_timed_board() for _ in range(2500)]
    await asyncio.gather(*(connect(*pair) for pair in pairs))
    await server_that_runs_late(server, pairs)
    calls = (quiet_call(caller, board) for caller, board, _ in pairs[1:])
    await asyncio.gather(caller_who_walks_away_from_a_flood(*pairs[0][:2]), *calls)


if __name__ == "__main__":
    _, max_files = resource.getrlimit(resource.RLIMIT_NOFILE)
    resource.setrlimit(resource.RLIMIT_NOFILE, (max_files, max_files))
    run(check, 120)
