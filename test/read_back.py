#!/usr/bin/env python3
"""Runs the built program on made-up basins, and checks the rules on the SVG files that it saves."""
import itertools
import os
import random
import re
import subprocess
from xml.etree import ElementTree


def make_basin(rng):
    """Returns the rows, each dam's storage, and each feature's address: the (km, bank) of each
    turn on the way up to it from the outlet, and then its own km. No two kms are the same."""
    kms = iter(rng.sample(range(1, 1000), 100))
    rows = ["kind,name,on,km,bank,length_km,storage_hm3", "reach,r0,,,,1000,"]
    turns, addresses, storage = {"r0": []}, {}, {}
    for number in range(1, 40):
        on, km, bank = rng.choice(list(turns)), next(kms), rng.choice(["left", "right"])
        turns[f"r{number}"] = turns[on] + [(km, bank)]
        rows.append(f"reach,r{number},{on},{km},{bank},1000,")
    for number in range(45):
        on, km, kind = rng.choice(list(turns)), next(kms), ["dam", "gauge", "town"][number % 3]
        name = f"{kind}{number}"
        addresses[name] = turns[on] + [(km, None)]
        if kind == "dam":
            storage[name] = 2 ** len(storage)  # so that a total says just which dams are in it
        rows.append(f"{kind},{name},{on},{km},,,{storage.get(name, '')}")
    return rows, storage, addresses


def listed_relation(a, b):
    """Where address a lies from address b."""
    (a_km, a_bank), (b_km, b_bank) = next(pair for pair in zip(a, b) if pair[0] != pair[1])
    if a_km < b_km:
        return a_bank or "below"
    return {None: "above", "left": "right", "right": "left"}[b_bank]


def end(line, which):
    return int(line.get(f"x{which}")), int(line.get(f"y{which}"))


class Picture:
    def __init__(self, path):
        root = ElementTree.parse(path).getroot()
        lines = root.findall(".//*[@class='streams']/{*}line")
        self.below = {end(line, 1): end(line, 2) for line in lines}
        self.red = {end(line, 1) for line in lines if line.get("stroke") == "#c9372c"}
        self.cells = [text.text for text in root.findall(".//*[@class='tables']//{*}text")]
        self.points = {}
        for label in root.findall(".//*[@class='label']"):
            x, y = end(label.find("{*}line"), 1)
            [point] = [p for p in self.below if abs(p[0] - x) + abs(p[1] - y) <= 8]
            self.points[label.find(".//{*}text").text] = point

    def route(self, name):
        points = [self.points[name]]
        while points[-1] != (0, 0):
            points.append(self.below[points[-1]])
        return points

    def relation(self, a, b):
        """Where feature a is drawn from feature b."""
        from_a, from_b = self.route(a), self.route(b)
        meeting = next(point for point in from_a if point in from_b)
        if meeting in (from_a[0], from_b[0]):
            return "below" if meeting == from_a[0] else "above"
        (ax, ay), (bx, by) = (route[route.index(meeting) - 1] for route in (from_a, from_b))
        flow_x, flow_y = meeting[0] - bx, meeting[1] - by
        left_x, left_y = flow_y, -flow_x  # facing down the page, your left is its right
        side = (ax - meeting[0]) * left_x + (ay - meeting[1]) * left_y
        return "left" if side > 0 else "right" if side < 0 else "head on"


for seed in range(6):
    rows, storage, addresses = make_basin(random.Random(seed))
    with open("list.csv", "w") as file:
        file.write("\n".join(rows))
    flags = ["--all-streams"] * (seed % 2)
    subprocess.run([os.environ["PROGRAM"], "save", "list.csv", "out", *flags], check=True)

    listed = {
        (a, b): listed_relation(addresses[a], addresses[b])
        for a, b in itertools.permutations(addresses, 2)
    }
    basin = Picture("out/basin.svg")
    for (a, b), relation in listed.items():
        assert basin.relation(a, b) == relation, (seed, a, b)

    for dam in storage:
        sheet = Picture(f"out/dam-{dam}.svg")
        assert sheet.points == basin.points, (seed, dam)
        assert sheet.red == set(sheet.route(dam)[:-1]), (seed, dam)

        upstream = sum(storage[other] for other in storage if listed.get((other, dam)) == "above")
        totals = [upstream, storage[dam], upstream + storage[dam]]
        assert sheet.cells[3:8:2] == [f"{total:,}" for total in totals], (seed, dam)

        chain = [other for other in addresses if listed.get((other, dam)) == "below"]
        chain.sort(key=lambda name: -sum(km for km, _ in addresses[name]))
        table = sheet.cells[: sheet.cells.index("Reservoirs upstream")]
        assert [cell for cell in table if re.match("dam|gauge|town", cell)] == chain, (seed, dam)
