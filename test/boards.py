#!/usr/bin/env python3
"""Tries a board's lines on the built server, which starts on data that an earlier build wrote."""
import pathlib
import sys
import tarfile

sys.dont_write_bytecode = True
from calls import OK, Machine, run

# The last build without +HUNT wrote this, after AT+CLAIM=2001 and ATE0S7=9M0&W.
OLD_DATA = pathlib.Path(__file__).parent / "data_before_hunting.tar.gz"
KEY = b"+KEY=YWRWUUBZJ3OZY2NXSEV5JP7SRA"


async def number_from_before_hunting():
    line = await Machine.connect()
    assert await line.command(KEY + b";S7?+HUNT?") == b"\r\n009\r\n\r\nHUNT 0\r\n" + OK
    shown = await line.command(b"I&V")
    assert b"NUMBER 2001\r\n" in shown and b" M0 " in shown
    assert await line.command(b"+HUNT=1;+HUNT?") == b"\r\nHUNT 1\r\n" + OK
    line.writer.close()


async def check(_server):
    await number_from_before_hunting()


if __name__ == "__main__":
    with tarfile.open(OLD_DATA) as archive:
        archive.extractall()
    run(check, 120)
