#!/usr/bin/env python3
"""Cuts players' links to the built server, and checks who is dropped and how soon.

A link is cut by having the player's socket discard every packet that reaches it. It then answers
nothing, and nothing closes. Each trial has a town of its own, and they all run at once.
"""
import asyncio
import ctypes
import os
import socket
import struct
import sys
import time

from harness import Player, running_server

NOTICED_WITHIN = 45
HARMLESS_OUTAGE = 10

SO_ATTACH_FILTER, SO_DETACH_FILTER = 26, 27
DISCARD_ALL = ctypes.create_string_buffer(struct.pack("HBBI", 0x06, 0, 0, 0))  # BPF's `ret #0`

LEFT_GAME = "bob has left, and a bot takes over Birch. In town: ann, cat.\n"
LEFT_TOWN = "bob has left. In town: ann, cat. A game needs 1 more. Wait, or type `add bot`.\n"


def cut_link(player):
    program = struct.pack("HP", 1, ctypes.addressof(DISCARD_ALL))
    player.writer.get_extra_info("socket").setsockopt(socket.SOL_SOCKET, SO_ATTACH_FILTER, program)


def mend_link(player):
    player.writer.get_extra_info("socket").setsockopt(socket.SOL_SOCKET, SO_DETACH_FILTER, 0)


async def gather(town, in_game):
    players = [await Player(name, patience=10).join(town) for name in ["ann", "bob", "cat"]]
    for player in players[:2]:
        await player.read_until("cat has joined")
    if in_game:
        players[0].send("start")
        for player in players:
            await player.read_until("The storm breaks in")
    await asyncio.sleep(0.5)  # Bob's system may hold back its last acknowledgement.
    return players


async def talk(player, times):
    """Says a line at each of those seconds from now."""
    began = time.monotonic()
    for at in times:
        await asyncio.sleep(began + at - time.monotonic())
        player.send(f"say at {at}.")


async def link_dies(town, in_game, talk_at):
    """Returns how long it took for the others to hear of it."""
    ann, bob, cat = await gather(town, in_game)
    cut_link(bob)
    died = time.monotonic()
    talking = asyncio.create_task(talk(cat, talk_at))
    for player in [ann, cat]:
        await player.read_until(LEFT_GAME if in_game else LEFT_TOWN, died + NOTICED_WITHIN - time.monotonic())
    seconds = time.monotonic() - died
    talking.cancel()

    # Resends come at doubling intervals, so on a slower link than this one, news that's sent as an
    # outage begins may not be sent again for twice its length.
    assert 0 not in talk_at or seconds > 2 * HARMLESS_OUTAGE, f"dropped after {seconds:.1f} seconds"
    await bob.connect()
    bob.send(bob.way_back)
    await bob.read_until("bob is back" if in_game else "bob has joined")
    return seconds


async def link_recovers(town, in_game, talk_at, quiet_before=0):
    ann, bob, cat = await gather(town, in_game)
    ends = time.monotonic() + NOTICED_WITHIN
    await asyncio.sleep(quiet_before)
    talking = asyncio.create_task(talk(cat, talk_at))
    cut_link(bob)
    await asyncio.sleep(HARMLESS_OUTAGE)
    mend_link(bob)
    await talking
    await asyncio.sleep(ends - time.monotonic())

    bob.send("say still here")
    for player in [ann, bob, cat]:
        await player.read_until("<bob> still here")
        assert "has left" not in player.heard
        assert all(f"<cat> at {at}.\n" in player.heard for at in talk_at)


async def run_trials():
    trials = [
        (trial, in_game, talk_at)
        for trial in [link_dies, link_recovers]
        for in_game in [True, False]
        for talk_at in [[], range(0, 45, 5)]
    ]

    # The system has one timer for a silent link and another for undelivered news, so it matters
    # when the first news is sent, and how long the link had been silent.
    trials += [(link_dies, at % 2 == 0, [at]) for at in range(NOTICED_WITHIN)]
    trials += [
        (link_recovers, quiet_before % 2 == 0, talk_at, quiet_before)
        for quiet_before in range(12)
        for talk_at in [[], [0], [3], [6], [9]]
    ]
    runs = [trial(f"town{number}", *arguments) for number, (trial, *arguments) in enumerate(trials)]
    results = await asyncio.gather(*runs, return_exceptions=True)
    failures = [(trial, result) for trial, result in zip(trials, results) if isinstance(result, Exception)]
    for (trial, *arguments), failure in failures:
        print(f"{trial.__name__}{tuple(arguments)}: {failure!r}")
    assert not failures, f"{len(failures)} of {len(trials)} trials failed"
    seconds = [result for result in results if result is not None]
    print(f"{len(trials)} trials: a dead link was noticed in {min(seconds):.1f} to {max(seconds):.1f} seconds")


if sys.platform != "linux":
    with open(os.environ["SKIP_FILE"], "w") as reason:
        reason.write("cutting a link takes Linux's socket filters")
    sys.exit()

with running_server():
    asyncio.run(run_trials())
