"""What the scripts in test/ and slow/ share, to run the built server and connect machines to it.

This isn't a test itself, since it has no #! line.
"""
import asyncio
import os
import resource
import signal
import socket
import struct
import subprocess

PROGRAM = os.environ["PROGRAM"]
PORT = int(os.environ["PORT"])

OK = b"\r\nOK\r\n"
ERROR = b"\r\nERROR\r\n"
BUSY = b"\r\nBUSY\r\n"
CONNECT = b"\r\nCONNECT 33600\r\n"
RING = b"\r\nRING\r\n"
NO_CARRIER = b"\r\nNO CARRIER\r\n"


class Machine:
    @staticmethod
    async def connect(setup=b"", socket_options=()):
        """Returns a machine that has stored E0 and S0=1, and has then run these commands."""
        machine, sock = Machine(), socket.socket(proto=socket.IPPROTO_TCP)
        for option in socket_options:
            sock.setsockopt(*option)
        sock.connect(("127.0.0.1", PORT))
        machine.reader, machine.writer = await asyncio.open_connection(sock=sock, limit=1 << 20)
        machine.number = (await machine.command(b"E0S0=1&WI" + setup)).split()[2]
        return machine

    def send(self, data):
        self.writer.write(data)

    def reset(self):
        linger = struct.pack("ii", 1, 0)
        self.writer.get_extra_info("socket").setsockopt(socket.SOL_SOCKET, socket.SO_LINGER, linger)
        self.writer.close()

    async def command(self, line):
        """With its own LF, the line can't take one from random data that follows it."""
        self.send(b"AT" + line + b"\r\n")
        return await self.reader.readuntil(OK)

    async def expect(self, wanted):
        got = await self.reader.readexactly(len(wanted))
        assert got == wanted, f"expected …{wanted[-60:]}, got …{got[-60:]}"

    async def read_result(self):
        return await self.reader.readline() + await self.reader.readline()

    def dial(self, board):
        self.send(b"ATD" + board.number + b"\r")

    async def call(self, board):
        self.dial(board)
        result = await self.read_result()
        assert result == CONNECT, result
        await board.expect(RING + CONNECT)


async def open_call(caller_setup=b"", board_setup=b""):
    """Returns a new caller, and the new board that it has called."""
    caller, board = await Machine.connect(caller_setup), await Machine.connect(board_setup)
    await caller.call(board)
    return caller, board


def pause(server, seconds):
    """Stops the server at once, and returns the task that resumes it."""

    async def resume():
        await asyncio.sleep(seconds)
        server.send_signal(signal.SIGCONT)

    server.send_signal(signal.SIGSTOP)
    return asyncio.create_task(resume())


def run(check, seconds):
    """Starts the server in this folder, gives `check` this long, and expects a clean shutdown."""
    server = subprocess.Popen([PROGRAM, "--listen", f"127.0.0.1:{PORT}"], stdout=subprocess.PIPE)
    try:
        # This script needs a file for each machine. The server has to raise its own limit.
        _, max_files = resource.getrlimit(resource.RLIMIT_NOFILE)
        resource.setrlimit(resource.RLIMIT_NOFILE, (max_files, max_files))

        assert server.stdout.readline().startswith(b"listening")
        asyncio.run(asyncio.wait_for(check(server), seconds))
        server.terminate()
        assert server.wait(10) == 0
    finally:
        server.kill()
