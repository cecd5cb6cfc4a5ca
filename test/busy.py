#!/usr/bin/env python3
"""Tries the built server while it's paused, or kept busy by other machines."""
import asyncio
import contextlib
import random
import sys
import time

sys.dont_write_bytecode = True
from rig import CONNECT, NO_CARRIER, OK, RING, Machine, open_call, pause, run


class Crowd:
    """A thousand machines whose &V is as long as it can be."""

    @staticmethod
    async def connect():
        crowd = Crowd()
        crowd.machines = [await Machine.connect() for _ in range(1000)]
        for first in range(40, 256, 36):
            line = b"".join(b"S%d=1" % register for register in range(first, first + 36))
            await asyncio.gather(*(machine.command(line) for machine in crowd.machines))
        return crowd

    async def burst(self, lines):
        for machine in self.machines:
            machine.send((b"AT" + b"&V" * 127 + b"\r") * lines)
        for _ in range(lines):
            for machine in self.machines:
                await machine.reader.readuntil(OK)


@contextlib.asynccontextmanager
async def flooding(machine, data):
    """The machine sends this over and over, as fast as it can, and is disconnected afterwards."""

    async def flood():
        while True:
            machine.send(data * (1 << 20))
            await machine.writer.drain()
            await asyncio.sleep(0)

    task = asyncio.create_task(flood())
    yield
    task.cancel()
    machine.writer.transport.abort()


async def escape(machine):
    """Its S12 has to be 10."""
    await asyncio.sleep(1)
    machine.send(b"+++")
    await machine.expect(OK)


async def prompt_echo(delay_server, copies=1):
    """A caller's last bytes are echoed at once, but the server doesn't read that for over a second."""
    caller, board = await open_call()
    caller.send(b"ATH1\r")
    caller.writer.close()
    await board.expect(b"ATH1\r")
    await asyncio.sleep(0.01)
    delay = asyncio.ensure_future(delay_server())
    await asyncio.sleep(0.04)
    board.send(b"ATH1\r" * copies)
    await asyncio.gather(delay, board.expect(NO_CARRIER))

    next_caller = await Machine.connect()
    await next_caller.call(board)


async def mail_after_the_call(server):
    """A board goes on sending after NO CARRIER, and the server reads that only when S0 is due."""
    caller, board = await open_call()
    stranger = await Machine.connect()
    caller.writer.close()
    await board.expect(NO_CARRIER)
    stranger.dial(board)
    await board.expect(RING)
    delay = pause(server, 1.5)
    await asyncio.sleep(0.1)
    board.send(b"mail\r" * 20_000)
    await asyncio.gather(delay, board.expect(CONNECT))
    board.send(b"hello, stranger")
    await stranger.expect(CONNECT + b"hello, stranger")


async def board_that_never_stops():
    """It sends as fast as it can, so the server may never find that nothing is waiting."""
    caller, board = await open_call()
    async with flooding(board, b"y"):
        await caller.expect(b"y")
        caller.writer.close()
        await asyncio.wait_for(board.expect(NO_CARRIER), 20)


async def data_just_in_time(crowd):
    """Machines send data before S30 runs out, in each way that they can, but it's read afterwards."""
    ways = [(False, b"x", b"x"), (False, b"++", b"++"), (True, b"AT\r" * 1000 + b"ATO\rx", b"x")]
    began, calls = time.monotonic(), []
    for escapes, data, heard in ways * 10:
        ends = await open_call(b"S12=10", b"S12=10S30=1")
        calls.append((*random.sample(ends, 2), escapes, data, heard))
    await asyncio.gather(*(escape(sender) for sender, _, escapes, _, _ in calls if escapes))

    await asyncio.sleep(began + 8.5 - time.monotonic())
    burst = asyncio.create_task(crowd.burst(3))
    await asyncio.sleep(0)
    time.sleep(0.2)  # Reading the crowd's replies could make this script late too.
    sent = time.monotonic()
    for sender, _, _, data, _ in calls:
        sender.send(data)

    async def listen(sender, far_end, _escapes, _data, heard):
        assert await far_end.reader.readuntil(NO_CARRIER) == heard + NO_CARRIER
        assert time.monotonic() - sent >= 10
        await sender.reader.readuntil(NO_CARRIER)

    await asyncio.gather(burst, *(listen(*call) for call in calls))


async def commands_that_never_stop():
    """They aren't data, so S30 hangs up though the server never gets to the end of them."""
    caller, board = await open_call(b"S12=10", b"S12=10S30=1")
    await escape(caller)
    caller.send(b"ATQ1\r")
    async with flooding(caller, b"A/"):
        await asyncio.wait_for(board.expect(NO_CARRIER), 40)


async def check(server):
    crowd = await Crowd.connect()
    await data_just_in_time(crowd)
    await commands_that_never_stop()
    await prompt_echo(lambda: pause(server, 1.2))
    await prompt_echo(lambda: pause(server, 1.2), copies=20_000)  # This takes several reads.
    await prompt_echo(lambda: crowd.burst(3))
    await mail_after_the_call(server)
    await board_that_never_stops()


if __name__ == "__main__":
    run(check, 240)
