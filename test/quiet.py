#!/usr/bin/env python3
"""Tries S30 on the built server, when it's full and when it runs late."""
import asyncio
import sys
import time

sys.dont_write_bytecode = True
from rig import NO_CARRIER, OK, Machine, pause, run


async def pause_past_s30(server, pairs):
    """Bytes arrive in time, but the server doesn't run again until S30 would have run out."""
    resumed = pause(server, 11)
    for caller, _ in pairs:
        caller.send(b"x")
    await resumed
    for _, board in pairs:
        await board.expect(b"x")


async def quiet_call(caller, board):
    """After one more byte, it's hung up ten seconds later."""
    began = time.monotonic()
    board.send(b"y")
    await caller.expect(b"y" + NO_CARRIER)
    assert 10 <= time.monotonic() - began < 15
    await board.expect(NO_CARRIER)


async def caller_who_walks_away_from_a_flood(caller, board):
    """The board is held back when it hangs up, and what it had yet to send isn't run as commands."""
    await asyncio.sleep(1.5)
    caller.send(b"+++")
    await caller.expect(OK)
    board.send(b"ATI\r" * 100_000)
    await board.expect(NO_CARRIER)
    assert await board.command(b"") == OK
    await caller.expect(b"ATI\r" * 100)


async def check(server):
    """All of a full server's 2,500 calls run late together, and then run out together."""
    pairs = [(await Machine.connect(), await Machine.connect(b"S30=1")) for _ in range(2500)]
    await asyncio.gather(*(caller.call(board) for caller, board in pairs))
    await pause_past_s30(server, pairs)
    calls = (quiet_call(caller, board) for caller, board in pairs[1:])
    await asyncio.gather(caller_who_walks_away_from_a_flood(*pairs[0]), *calls)


if __name__ == "__main__":
    run(check, 120)
