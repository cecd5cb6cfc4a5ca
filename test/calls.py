#!/usr/bin/env python3
"""Tries the built server for what a simulation can't show: real sockets, real time and load."""
import asyncio
import random
import sys

sys.dont_write_bytecode = True
from rig import BUSY, CONNECT, ERROR, NO_CARRIER, OK, RING, Machine, open_call, pause, run


async def busy_evening(line_count=200, caller_count=250):
    """More callers than lines dial at once, and those who get through have their data echoed."""
    lines = [await Machine.connect() for _ in range(line_count)]
    key = (await lines[0].command(b"+CLAIM=8675309")).split()[1]
    for line in lines:
        await line.command(b"+KEY=" + key)
    callers = [await Machine.connect() for _ in range(caller_count)]
    size = 10_000

    async def echo(line):
        await line.expect(RING + CONNECT)
        line.send(await line.reader.readexactly(size))
        await asyncio.sleep(2)
        line.send(b"+++")
        await line.expect(OK)
        await line.command(b"H")

    async def dial(caller):
        caller.send(b"ATDT867-5309\r\n")
        result = await caller.read_result()
        if result == CONNECT:
            data = random.randbytes(size)
            caller.send(data)
            await caller.expect(data + NO_CARRIER)
        return result

    results = await asyncio.gather(*map(dial, callers), *map(echo, lines))
    assert results.count(CONNECT) == line_count
    assert results.count(BUSY) == caller_count - line_count


async def more_than_the_backlog():
    caller, board = await open_call()
    data = random.randbytes(80_000)
    board.send(data)
    board.writer.close()
    await caller.expect(data + NO_CARRIER)


async def typing_at_a_board_that_has_gone():
    """The caller's keys make the board's closed connection reset, with its data still unread."""
    caller, board = await open_call()
    data = random.randbytes(140_000)
    board.send(data)
    await asyncio.sleep(1)
    board.writer.close()
    for _ in range(10):
        caller.send(b"?")
        await asyncio.sleep(0.1)
    await caller.expect(data + NO_CARRIER)


async def last_words_and_a_reset(delay):
    """A board says goodbye and resets its connection, while the caller's bytes are pouring in."""
    caller, board = await open_call()
    caller.send(b"?" * 10_000)
    await asyncio.sleep(delay)
    board.send(b"Goodbye.")
    board.reset()
    await caller.expect(b"Goodbye." + NO_CARRIER)


async def flood_of_commands():
    """The longest line with the longest answer is repeated, and others are still served."""
    flooder, other = await Machine.connect(), await Machine.connect()
    for register in range(38, 256):
        await flooder.command(b"S%d=255" % register)
    answer = await flooder.command(b"&V" * 127)
    flooder.send(b"A/" * 500)

    async def read_answers():
        for _ in range(500):
            await flooder.expect(answer)

    await asyncio.gather(read_answers(), asyncio.wait_for(other.command(b""), 5))
    flooder.send(b"AT" + b"Z" * 10_000_000 + b"\r")
    await flooder.expect(ERROR)


async def flood_on_a_locked_line():
    """The longest line of &Ws is compared with the largest profile, and others are still served."""
    caller, board = await open_call()
    await asyncio.sleep(1.5)
    board.send(b"+++")
    await board.expect(OK)
    for register in range(38, 256):
        await board.command(b"S%d=255" % register)
    await board.command(b"&W+CLAIM=2003")
    await board.command(b"H" + b"&W" * 127)
    board.send(b"A/" * 500 + b"ATS0=0&W\r")
    other = await asyncio.wait_for(Machine.connect(), 5)
    await asyncio.gather(board.expect(OK * 500 + ERROR), asyncio.wait_for(other.command(b""), 5))
    await caller.expect(NO_CARRIER)


async def flood_that_gets_no_replies():
    """A quiet modem never waits to write, but it still has to let the others have a turn."""
    flooder, other = await Machine.connect(), await Machine.connect()
    flooder.send(b"AT" + b"&F" * 120 + b"E0Q1\r" + b"A/" * 500_000)
    await asyncio.sleep(0.2)
    await asyncio.wait_for(other.command(b""), 1)


async def pause_during_the_guard_time(server):
    """A byte arrives within the guard time, but the server doesn't run again until after it."""
    caller, board = await open_call()
    await asyncio.sleep(1.5)
    caller.send(b"+++")
    await asyncio.sleep(0.1)
    resumed = pause(server, 2)
    caller.send(b"x")
    await resumed
    await board.expect(b"+++x")


async def escape_right_at_connect():
    """A simulated machine can't reply as quickly as this one."""
    caller, board = await Machine.connect(), await Machine.connect()
    await asyncio.sleep(2)
    caller.dial(board)
    await board.expect(RING + CONNECT)
    board.send(b"+++")
    await asyncio.wait_for(board.expect(OK), 10)
    await board.command(b"H")
    await caller.expect(CONNECT + NO_CARRIER)


async def check(server):
    await escape_right_at_connect()
    await pause_during_the_guard_time(server)
    await asyncio.gather(*(last_words_and_a_reset(0.2 + ms / 1000) for ms in range(100)))
    await flood_of_commands()
    await flood_on_a_locked_line()
    await asyncio.gather(busy_evening(), more_than_the_backlog(), typing_at_a_board_that_has_gone())
    await flood_that_gets_no_replies()


if __name__ == "__main__":
    run(check, 120)
