#!/usr/bin/env python3
"""Plays whole games in many towns at once against the built server, over real sockets.

The players know only what they read. They work each storm out for themselves, by the text of the
`rules` command, and compare that with the server's charts and report. In each pause and each storm,
one of them drops their connection and comes back.
"""
import asyncio
import random
import re

from harness import Player, running_server

TOWNS = 90
DISTRICTS = ["alder", "birch", "cedar", "daisy", "elder"]


class Storm:
    """Streets are named as in ("alder", "hill"), and mains as in ("alder", "birch")."""

    def __init__(self, districts, briefings):
        self.districts = districts
        self.water, self.cover, self.main, self.outfall = {}, {}, {}, {}
        for own, text in zip(districts, briefings):
            [forecast] = re.findall(r"forecast: (\d+) units on \w+ Hill, (\d+) on", text)
            self.water[own, "hill"], self.water[own, "quay"] = map(int, forecast)
            for street, weight in re.findall(r"your (\w+)'s cover: (\d+)", text):
                self.cover[own, street] = int(weight)
            for quay, capacity in re.findall(r"clear (\w+) +main to .*: (\d+)", text):
                self.main[own, quay] = int(capacity)
            self.outfall[own] = int(re.search(r"to the river: (\d+)", text)[1])
        self.rain = dict(self.water)
        self.carried = {main: 0 for main in self.main}
        self.drained = {own: 0 for own in districts}
        self.backed_up = set()

    def carry_out(self, orders):
        closed = []
        for own, order in zip(self.districts, orders):
            verb, target = order.split()
            if verb == "weigh":
                self.cover[own, target] += 2
            elif verb == "close":
                closed.append((target, own))
            elif target == "outfall":
                self.outfall[own] = 10
            else:
                self.main[own, target] = 8
        self.main.update({main: 0 for main in closed})

    def run(self):
        water, cover, carried = self.water, self.cover, self.carried
        seat = self.districts.index
        length = lambda main: (seat(main[1]) - seat(main[0])) % len(self.districts)
        before = None
        while before != carried:
            before = dict(carried)
            for own in self.districts:
                mains = [main for main in self.main if main[0] == own and main not in self.backed_up]
                while water[own, "hill"] and (ways := [m for m in mains if carried[m] < self.main[m]]):
                    main = min(ways, key=lambda m: (carried[m], length(m)))
                    carried[main] += 1
                    water[own, "hill"] -= 1
                    water[main[1], "quay"] += 1
            for own in self.districts:
                quay = own, "quay"
                out = min(water[quay], self.outfall[own] - self.drained[own])
                self.drained[own] += out
                water[quay] -= out
                mains = [m for m in self.main if m[1] == own and cover[m[0], "hill"] < cover[quay]]
                while water[quay] > cover[quay] and (ways := [m for m in mains if carried[m]]):
                    main = min(ways, key=lambda m: (cover[m[0], "hill"], -carried[m], length(m)))
                    carried[main] -= 1
                    self.backed_up.add(main)
                    water[quay] -= 1
                    water[main[0], "hill"] += 1
                    before = None
        return {street: water[street] - cover[street] for street in water if water[street] > cover[street]}


def read_chart(text):
    """Returns what's written at each street, main and outfall, and which streets are in capitals."""
    rows = [re.split(r"  +", line.strip()) for line in text.split("\n")]
    top = next(y for y, row in enumerate(rows) if row[0].lower() == "alder hill")
    middle = next(y for y, row in enumerate(rows) if row[0].lower() == "birch quay")
    bottom = next(y for y, row in enumerate(rows) if row[0] == "|")

    def column_labels(names, rows):
        return {name: list(labels) for name, labels in zip(names, zip(*rows, strict=True), strict=True)}

    hills = [tuple(name.lower().split()) for name in rows[top]]
    *quays, (wrapped,) = [tuple(name.lower().strip("()").split()) for name in rows[middle]]

    # A hill is drawn between the two quays that its mains run to.
    feet = [quay for quay, _ in quays] + [wrapped]
    mains = [(hill, foot) for x, (hill, _) in enumerate(hills) for foot in feet[x:x + 2]]
    return {
        "streets": column_labels(hills, rows[top + 1:middle - 3]) | column_labels(quays, rows[middle + 1:bottom]),
        "mains": column_labels(mains, rows[middle - 3:middle]),
        "outfalls": column_labels(feet[:-1], [rows[bottom + 1]]),
        "capitals": [name for name in rows[top] + rows[middle] if name.isupper()],
    }


def check_chart(text, storm, own, streets, mains, outfalls):
    def drawn(main):
        is_west = storm.districts.index(main[1]) == (storm.districts.index(main[0]) + 1) % len(storm.districts)
        stroke = "^" if main in storm.backed_up else "/" if is_west else "\\"
        return [stroke, str(mains[main]), stroke]

    assert read_chart(text) == {
        "streets": streets,
        "mains": {main: drawn(main) for main in mains},
        "outfalls": {district: [str(units)] for district, units in outfalls.items()},
        "capitals": [f"{own.upper()} HILL", f"{own.upper()} QUAY"],
    }, text


def check_chart_before(briefing, storm, own):
    streets = {street: [f"cover {weight}"] for street, weight in storm.cover.items()}
    check_chart(briefing, storm, own, streets, storm.main, storm.outfall)


def check_chart_after(report, storm, own):
    streets = {}
    for street, weight in storm.cover.items():
        water = storm.water[street]
        streets[street] = [f"cover {weight}", f"~FLOOD {water - weight}~" if water > weight else f"holds {water}"]
    mains = {main: units if storm.main[main] else "X" for main, units in storm.carried.items()}
    check_chart(report, storm, own, streets, mains, storm.drained)


def check_report(report, storm, flooded, orders, floods, points):
    streets = re.findall(r"(\w+) (hill|quay) (\d+)[,.]", report.lower())
    assert {(district, street): int(units) for district, street, units in streets} == flooded, report

    rows = re.findall(r"^\w+ +\w+ +\d+\+\d+ +(\w+ \w+) +(\d+) +(\d+)$", report, re.M)
    assert rows == [(o, str(f), str(p)) for o, f, p in zip(orders, floods, points)], report

    rain = re.findall(r"^(\w+) +\w+ +(\d+)\+(\d+) ", report.lower(), re.M)
    assert rain == [(d, str(storm.rain[d, "hill"]), str(storm.rain[d, "quay"])) for d in storm.districts], report

    driest = re.findall(r"(\w+) \(", report.lower().split("driest:")[1])
    assert driest == [d for d, flood in zip(storm.districts, floods) if flood == min(floods)], report

    ledger = re.search(r"Rain (\d+) = (\d+) in the pipes \+ (\d+) on the streets \+ (\d+) in", report)
    rain, pipes, on_streets, river = map(int, ledger.groups())
    assert rain == sum(storm.rain.values()) == pipes + on_streets + river, report
    assert on_streets == sum(floods) and pipes + on_streets == sum(storm.water.values()), report


async def say_longest_lines(players):
    """Both lines have 400 bytes. Each invalid byte of the first becomes a character of three."""
    players[0].writer.write(b"say " + b"\xff" * 396 + b"\n")
    await players[0].read_until("That message is too long")
    players[0].send(("say " + "x" * 320).ljust(400))
    for player in players:
        for _ in range(5):
            assert (await player.read_until("<p0>")).splitlines()[-1] == "<p0> " + "x" * 64


async def drop_and_come_back(player, town, witness):
    """Each `join` has 400 bytes."""
    player.writer.transport.abort()
    await witness.read_until(f"{player.name} has left, and a bot takes over")
    await player.connect()
    join = f"join {player.name} {town} "
    for key, reply in [(player.key * 50, "give your key"), (witness.key, "give your key"), (player.key, "is back")]:
        player.send((join + key.rjust(400 - len(join)))[:400])
        await player.read_until(reply)


async def play(town, size):
    players = [await Player(f"p{seat}", line_end="\r\n").join(town) for seat in range(size)]
    districts = DISTRICTS[:size]
    points, totals = [0] * size, [0] * size
    await say_longest_lines(players)
    players[-1].send("start")
    for number in range(5):
        if number > 0:
            seat = number % size
            await drop_and_come_back(players[seat], town, witness=players[seat - 1])
        briefings = [await player.read_until("The storm breaks in") for player in players]
        seat = (number + 1) % size
        await drop_and_come_back(players[seat], town, witness=players[seat - 1])
        briefings[seat] = await players[seat].read_until("The storm breaks in")
        orders = [random.choice(re.findall(r"^  (\w+ [a-z]+)  .*->", text, re.M)) for text in briefings]
        for player, order in zip(players, orders):
            player.send(order)

        storm = Storm(districts, briefings)
        for own, briefing in zip(districts, briefings):
            check_chart_before(briefing, storm, own)
        storm.carry_out(orders)
        flooded = storm.run()
        floods = [sum(units for (at, _), units in flooded.items() if at == own) for own in districts]
        points = [had + (flood == min(floods)) for had, flood in zip(points, floods)]
        totals = [had + flood for had, flood in zip(totals, floods)]
        for own, player in zip(districts, players):
            report = await player.read_until("Driest:")
            check_chart_after(report, storm, own)
            check_report(report, storm, flooded, orders, floods, points)

    ranks = [(-point, total) for point, total in zip(points, totals)]
    winners = [player.name for player, rank in zip(players, ranks) if rank == min(ranks)]
    for player in players:
        assert re.findall(r"\((\w+)\)", await player.read_until("The game goes to")) == winners
        assert (await player.read_until("In town")).endswith(". In 10 seconds, type `start` to play.\n")
        player.send("quit")
        await player.read_until("Goodbye.")
        player.writer.close()


async def play_everywhere():
    await asyncio.gather(*(play(f"town{town}", 3 + town % 3) for town in range(TOWNS)))


with running_server():
    asyncio.run(play_everywhere())
