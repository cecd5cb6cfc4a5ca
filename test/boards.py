#!/usr/bin/env python3
"""Tries a board's lines on the built server, which starts on data that an earlier build wrote."""
import asyncio
import pathlib
import sys
import tarfile
import time

sys.dont_write_bytecode = True
from rig import CONNECT, NO_CARRIER, OK, RING, Machine, run

# The last build without +HUNT wrote this, after AT+CLAIM=2001 and ATE0S7=9M0&W.
OLD_DATA = pathlib.Path(__file__).parent / "data_before_hunting.tar.gz"
KEY = b"+KEY=YWRWUUBZJ3OZY2NXSEV5JP7SRA"


async def number_from_before_hunting():
    line = await Machine.connect()
    assert await line.command(KEY + b";S7?+HUNT?") == b"\r\n009\r\n\r\nHUNT 0\r\n" + OK
    shown = await line.command(b"I&V")
    assert b"NUMBER 2001\r\n" in shown and b" M0 " in shown
    assert await line.command(b"+HUNT=1;+HUNT?") == b"\r\nHUNT 1\r\n" + OK
    return line


def rows(states):
    """The reply to +LINES from a board that has the server's first lines."""
    lines = (b"555%04d %s\r\n" % row for row in enumerate(states, 1))
    return b"\r\n" + b"".join(lines) + OK


async def through_every_line(caller, lines):
    """Every line answers too slowly, and passes the call to the next."""
    for line in lines:
        await line.command(b"S0=1S37=6")
    caller.send(b"ATS7=255S37=9N0D2001\r")
    for line in lines:
        await line.expect(RING + NO_CARRIER)
    await caller.expect(NO_CARRIER)
    assert await lines[0].command(b"+LINES") == rows([b"FREE 1"] * len(lines))


async def many_calls_at_once(owner, lines):
    """A third of the lines call another third, which don't answer, and all move on to the rest."""
    third = len(lines) // 3
    dead, good, callers = lines[:third], lines[third : 2 * third], lines[2 * third : 3 * third]
    await owner.command(b"H1+HUNT=2")
    for line in dead:
        await line.command(b"S0=0")
    for line in lines[third:]:
        await line.command(b"H1")

    async def dial(caller):
        began = time.monotonic()
        caller.send(b"ATS7=255S37=0D2001\r")
        await caller.expect(CONNECT)
        assert time.monotonic() - began >= 12

    calls = asyncio.gather(*map(dial, callers))
    for line in dead:
        await line.expect(RING)
    for line in good:
        line.send(b"ATS37=0H0\r")
    await asyncio.gather(calls, *(line.expect(OK + RING + CONNECT) for line in good))
    states = [b"FREE 2"] * third + [b"CALL 0"] * (2 * third)
    spare = [b"OFFHOOK 1"] * (len(lines) - len(states))
    assert await owner.command(b"+LINES") == rows([b"OFFHOOK 1"] + states + spare)


async def check(_server):
    """The server is full, and all its machines but one are the board's."""
    owner = await number_from_before_hunting()
    lines = [await Machine.connect(KEY) for _ in range(4998)]
    await through_every_line(await Machine.connect(), [owner] + lines)
    await many_calls_at_once(owner, lines)


if __name__ == "__main__":
    with tarfile.open(OLD_DATA) as archive:
        archive.extractall()
    run(check, 120)
