"""What the scripts share: the built server, and a player who reaches it over a real socket."""
import asyncio
import contextlib
import os
import subprocess
import time

PORT = int(os.environ["PORT"])
COMMAND = [os.environ["PROGRAM"], "--listen", f"127.0.0.1:{PORT}"]


@contextlib.contextmanager
def running_server(*options):
    """Afterward, it checks that the server shuts down cleanly."""
    server = subprocess.Popen([*COMMAND, *options], stdout=subprocess.PIPE)
    try:
        assert server.stdout.readline().startswith(b"listening on")
        yield
        server.terminate()
        assert server.wait(10) == 0
    finally:
        server.kill()


class Player:
    """`patience` is how many seconds a read may take, and `heard` is all that has been read."""

    def __init__(self, name, line_end="\n", patience=60):
        self.name, self.line_end, self.patience = name, line_end, patience
        self.heard = ""

    async def connect(self):
        self.reader, self.writer = await asyncio.open_connection("127.0.0.1", PORT)

    async def join(self, town):
        await self.connect()
        self.send(f"join {self.name} {town}")
        await self.read_until(f"{self.name} has joined")
        reminder = await self.read_until("To come back if you drop")
        self.way_back = reminder.split("type: ")[-1].strip()
        self.key = self.way_back.split()[-1]
        return self

    def send(self, line):
        self.writer.write(f"{line}{self.line_end}".encode())

    async def read_until(self, marker, seconds=None):
        """Returns the lines that hadn't been read, up to the first that has the marker."""
        seconds = self.patience if seconds is None else seconds
        ends = time.monotonic() + seconds
        text = ""
        while marker not in text:
            try:
                line = await asyncio.wait_for(self.reader.readline(), ends - time.monotonic())
            except asyncio.TimeoutError:
                raise AssertionError(f"{seconds:.0f} seconds passed without {marker!r}") from None
            assert line, f"the connection closed before {marker!r}, after: {text}"
            text += line.decode()
        self.heard += text
        return text
