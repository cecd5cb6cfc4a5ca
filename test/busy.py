#!/usr/bin/env python3
"""Tries the built server while it's paused, or kept busy by other machines."""
import asyncio
import contextlib
import resource
import signal
import sys
import time

sys.dont_write_bytecode = True
from calls import CONNECT, NO_CARRIER, OK, RING, Machine, run


class Crowd:
    """A thousand machines whose &V is as long as it can be."""

    @staticmethod
    async def connect():
        crowd = Crowd()
        crowd.machines = [await Machine.connect() for _ in range(1000)]
        for first in range(40, 256, 36):
            line = b"".join(b"S%d=1" % register for register in range(first, first + 36))
            await asyncio.gather(*(machine.command(line) for machine in crowd.machines))
        return crowd

    async def burst(self, lines):
        for machine in self.machines:
            machine.send((b"AT" + b"&V" * 127 + b"\r") * lines)
        for _ in range(lines):
            for machine in self.machines:
                await machine.reader.readuntil(OK)


async def pause(server, seconds):
    server.send_signal(signal.SIGSTOP)
    await asyncio.sleep(seconds)
    server.send_signal(signal.SIGCONT)


async def open_call(board_setup=b""):
    """Returns a caller, its board, and the command that dials that."""
    caller, board = await Machine.connect(), await Machine.connect()
    dial = b"ATD" + (await board.command(board_setup + b"I")).split()[1] + b"\r"
    caller.send(dial)
    await caller.expect(CONNECT)
    await board.expect(RING + CONNECT)
    return caller, board, dial


async def prompt_echo(delay_server, copies=1):
    """A caller's last bytes are echoed at once, but the server doesn't read that for over a second."""
    caller, board, dial = await open_call()
    caller.send(b"ATH1\r")
    caller.writer.close()
    await board.expect(b"ATH1\r")
    await asyncio.sleep(0.01)
    delay = asyncio.create_task(delay_server())
    await asyncio.sleep(0.04)
    board.send(b"ATH1\r" * copies)
    await asyncio.gather(delay, board.expect(NO_CARRIER))

    next_caller = await Machine.connect()
    next_caller.send(dial)
    assert await next_caller.reader.readline() + await next_caller.reader.readline() == CONNECT
    await board.expect(RING + CONNECT)


async def mail_after_the_call(server):
    """A board goes on sending after NO CARRIER, and the server reads that only when S0 is due."""
    caller, board, dial = await open_call()
    stranger = await Machine.connect()
    caller.writer.close()
    await board.expect(NO_CARRIER)
    stranger.send(dial)
    await board.expect(RING)
    delay = asyncio.create_task(pause(server, 1.5))
    await asyncio.sleep(0.1)
    board.send(b"mail\r" * 20_000)
    await asyncio.gather(delay, board.expect(CONNECT))
    board.send(b"hello, stranger")
    await stranger.expect(CONNECT + b"hello, stranger")


async def board_that_never_stops():
    """It sends as fast as it can, so the server may never find that nothing is waiting."""
    caller, board, _ = await open_call()

    async def flood():
        while True:
            board.send(b"y" * (1 << 20))
            await board.writer.drain()
            await asyncio.sleep(0)

    flooding = asyncio.create_task(flood())
    await caller.expect(b"y")
    caller.writer.close()
    await asyncio.wait_for(board.expect(NO_CARRIER), 20)
    flooding.cancel()
    with contextlib.suppress(asyncio.CancelledError):
        await flooding
    board.writer.transport.abort()


async def byte_just_in_time(delay_server):
    """Ten callers each send a byte before S30 runs out, but the server reads none until after."""
    calls = [await open_call(b"S30=1") for _ in range(10)]
    await asyncio.sleep(8.8)
    delay = asyncio.create_task(delay_server())
    await asyncio.sleep(0.2)
    sent = time.monotonic()
    for caller, _, _ in calls:
        caller.send(b"x")

    async def listen(caller, board, _dial):
        await board.expect(b"x")
        await asyncio.gather(caller.expect(NO_CARRIER), board.expect(NO_CARRIER))
        assert time.monotonic() - sent >= 10

    await asyncio.gather(delay, *(listen(*call) for call in calls))


async def check(server):
    crowd = await Crowd.connect()
    await byte_just_in_time(lambda: crowd.burst(1))
    await prompt_echo(lambda: pause(server, 1.2))
    await prompt_echo(lambda: pause(server, 1.2), copies=20_000)  # This takes several reads.
    await prompt_echo(lambda: crowd.burst(3))
    await mail_after_the_call(server)
    await board_that_never_stops()


if __name__ == "__main__":
    _, max_files = resource.getrlimit(resource.RLIMIT_NOFILE)
    resource.setrlimit(resource.RLIMIT_NOFILE, (max_files, max_files))
    run(check, 120)
