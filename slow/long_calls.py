#!/usr/bin/env python3
"""Calls on real sockets that take minutes. After `stet build`, run this in an empty folder, with
the server's path in PROGRAM and a free port in PORT."""
import asyncio
import fcntl
import pathlib
import random
import socket
import struct
import sys
import termios

sys.dont_write_bytecode = True
sys.path.append(str(pathlib.Path(__file__).parent.parent / "test"))
from rig import NO_CARRIER, OK, Machine, run


def unsent_size(machine):
    """How many of a machine's bytes the server's system has yet to accept."""
    transport = machine.writer.transport
    queued = fcntl.ioctl(transport.get_extra_info("socket"), termios.TIOCOUTQ, bytes(4))
    return transport.get_write_buffer_size() + struct.unpack("i", queued)[0]


async def call_with_accepted(data):
    """Makes calls until the server's system has grown a buffer for all of a board's data."""
    for _ in range(100):
        caller, board = await Machine.connect(), await Machine.connect()
        for _ in range(20):
            board.send(b" " * random.randrange(60_000, 200_000))
            await board.command(b"I")
            await asyncio.sleep(0.01)
        await caller.call(board)
        board.send(data)
        await asyncio.sleep(0.5)
        if unsent_size(board) == 0:
            return caller, board
        caller.writer.transport.abort()
        board.writer.transport.abort()
    raise AssertionError("this system's receive buffers don't grow enough for the test")


async def typing_at_a_board_that_left_a_long_file(resets_at_once):
    """A board's connection is reset, by itself or by the caller's keys, with most of a file unread."""
    data = random.randbytes(430_000)
    caller, board = await call_with_accepted(data)
    if resets_at_once:
        board.reset()
    else:
        board.writer.close()
    for _ in range(10):
        caller.send(b"?")
        await asyncio.sleep(0.1)
    heard = await caller.reader.readuntil(NO_CARRIER)
    assert heard == data + NO_CARRIER, f"got {len(heard) - len(NO_CARRIER)} of {len(data)} bytes"


async def call_that_falls_behind():
    """A serial bridge with small buffers takes nothing of a download for two minutes."""
    small = [
        (socket.IPPROTO_TCP, socket.TCP_MAXSEG, 1460),
        (socket.SOL_SOCKET, socket.SO_RCVBUF, 4096),
    ]
    caller, board = await Machine.connect(socket_options=small), await Machine.connect()
    await caller.call(board)
    caller.writer.transport.pause_reading()
    data = random.randbytes(430_000)
    board.send(data)
    await asyncio.sleep(120)
    return caller, board, data


async def terminal_that_hangs_up_while_behind():
    caller, board, data = await call_that_falls_behind()
    for keys in [b"Stop", b"+++", b"ATH\r"]:
        caller.send(keys)
        await asyncio.sleep(1.5)
    await asyncio.wait_for(board.expect(b"Stop" + NO_CARRIER), 5)
    caller.writer.transport.resume_reading()
    heard = await caller.reader.readuntil(OK + OK)
    assert data.startswith(heard.removesuffix(OK + OK))


async def terminal_that_escapes_while_behind():
    """It types nothing after its plus signs, so only the server's own timer can send the OK."""
    caller, _board, data = await call_that_falls_behind()
    caller.send(b"+++")
    await asyncio.sleep(2)
    caller.writer.transport.resume_reading()
    heard = await asyncio.wait_for(caller.reader.readuntil(OK), 60)
    assert data.startswith(heard.removesuffix(OK))


async def check(_server):
    long_files = map(typing_at_a_board_that_left_a_long_file, [False, False, True, True])
    await asyncio.gather(
        *long_files, terminal_that_hangs_up_while_behind(), terminal_that_escapes_while_behind()
    )


if __name__ == "__main__":
    run(check, 400)
