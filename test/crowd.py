#!/usr/bin/env python3
"""Starts 100 towns of four sharp bots at once, and checks that nothing is over a second late.

The bots think when the games start, and again when the pause after the first storm ends. Meanwhile
a player in another town keeps asking for replies.
"""
import asyncio
import os
import subprocess
import time

PORT = int(os.environ["PORT"])
TOWNS = int(os.environ.get("TOWNS", 100))
SECONDS_TO_ORDER = 1
PAUSE = 10

delays = {"start": [], "deadline": [], "forecast": [], "order": [], "bystander": []}


class Player:
    async def join(self, town, bots):
        self.reader, self.writer = await asyncio.open_connection("127.0.0.1", PORT)
        await self.ask(f"join ann {town}", "ann has joined")
        for number in range(1, bots + 1):
            await self.ask("add bot", f"bot-{number} has joined")
        return self

    async def wait_for(self, marker):
        """Returns the time when a line with the marker arrived."""
        while True:
            line = await asyncio.wait_for(self.reader.readline(), 60)
            assert line, f"the connection closed before: {marker}"
            if marker in line.decode():
                return time.monotonic()

    async def ask(self, line, marker):
        """Returns how long the reply took."""
        sent = time.monotonic()
        self.writer.write(f"{line}\n".encode())
        return await self.wait_for(marker) - sent


async def play(player):
    started = time.monotonic()
    delays["start"].append(await player.ask("start", "Storm 1 of 5"))
    broke = await player.wait_for("Storm 1 breaks")
    delays["deadline"].append(broke - started - SECONDS_TO_ORDER)
    delays["forecast"].append(await player.wait_for("Storm 2 of 5") - broke - PAUSE)
    delays["order"].append(await player.ask("weigh hill", "Storm 2 breaks"))


async def start_everywhere():
    players = [await Player().join(f"town{town}", bots=4) for town in range(TOWNS)]
    bystander = await Player().join("quiet", bots=0)
    games = asyncio.gather(*map(play, players))
    while not games.done():
        delays["bystander"].append(await bystander.ask("look", "In town"))
        await asyncio.sleep(0.01)
    await games


command = [os.environ["PROGRAM"], "--listen", f"127.0.0.1:{PORT}", "--seconds", str(SECONDS_TO_ORDER)]
server = subprocess.Popen(command, stdout=subprocess.PIPE)
try:
    assert server.stdout.readline().startswith(b"listening on")
    asyncio.run(start_everywhere())
    worst = {kind: round(max(seconds), 3) for kind, seconds in delays.items()}
    print(worst)
    assert max(worst.values()) <= 1, worst
    server.terminate()
    assert server.wait(10) == 0
finally:
    server.kill()
