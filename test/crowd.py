#!/usr/bin/env python3
"""Starts 100 towns of four sharp bots at once, and checks that nothing is over a second late.

The bots think when the games start, and again when the pause after the first storm ends. Meanwhile
a player in another town keeps asking for replies.
"""
import asyncio
import os
import time

from harness import Player, running_server

TOWNS = int(os.environ.get("TOWNS", 100))
SECONDS_TO_ORDER = 1
PAUSE = 10

delays = {"start": [], "deadline": [], "forecast": [], "order": [], "bystander": []}


async def time_of(player, marker):
    """Returns the time when a line with the marker arrived."""
    await player.read_until(marker)
    return time.monotonic()


async def ask(player, line, marker):
    """Returns how long the reply took."""
    sent = time.monotonic()
    player.send(line)
    return await time_of(player, marker) - sent


async def join_with_bots(town, bots):
    player = await Player("ann").join(town)
    for number in range(1, bots + 1):
        await ask(player, "add bot", f"bot-{number} has joined")
    return player


async def play(player):
    started = time.monotonic()
    delays["start"].append(await ask(player, "start", "Storm 1 of 5"))
    broke = await time_of(player, "Storm 1 breaks")
    delays["deadline"].append(broke - started - SECONDS_TO_ORDER)
    delays["forecast"].append(await time_of(player, "Storm 2 of 5") - broke - PAUSE)
    delays["order"].append(await ask(player, "weigh hill", "Storm 2 breaks"))


async def start_everywhere():
    players = [await join_with_bots(f"town{town}", bots=4) for town in range(TOWNS)]
    bystander = await join_with_bots("quiet", bots=0)
    games = asyncio.gather(*map(play, players))
    while not games.done():
        delays["bystander"].append(await ask(bystander, "look", "In town"))
        await asyncio.sleep(0.01)
    await games


with running_server("--seconds", str(SECONDS_TO_ORDER)):
    asyncio.run(start_everywhere())
    worst = {kind: round(max(seconds), 3) for kind, seconds in delays.items()}
    print(worst)
    assert max(worst.values()) <= 1, worst
