#!/usr/bin/env python3
"""Draws tables of every scale with the built program, and checks each picture by counting it.

The pictures go through a real XML parser, and a tile's worth is read off the border.
"""
import csv
import os
import random
import re
import subprocess
from decimal import Decimal, getcontext
from xml.etree import ElementTree

getcontext().prec = 60
SVG = "{http://www.w3.org/2000/svg}"
NAMES = ["Rye", "<b>&amp;", "'\"", "two\nlines", "食パン 🍞", "bell\x07", "x" * 300]


def check(rows):
    with open("table.csv", "w", newline="", encoding="utf-8") as file:
        csv.writer(file).writerows((name, f"{a:f}", f"{b:f}") for name, a, b in rows)
    svg = ElementTree.fromstring(subprocess.check_output([os.environ["PROGRAM"], "table.csv"]))

    def groups(kind):
        return svg.findall(f".//{SVG}g[@class='{kind}']")

    def counts(kind):
        return [len(group.findall(f"{SVG}rect")) for group in groups(kind)]

    border = " ".join(text.text for text in groups("border")[0].iter(f"{SVG}text"))
    worth = Decimal(re.search(r"One tile is worth ([\d,.]+)\.", border)[1].replace(",", ""))
    kept, bitten = counts("kept"), counts("bitten")
    assert counts("patch") == bitten and len(bitten) == len(rows)

    errors = []
    for (_, before, after), left, gone, stall in zip(rows, kept, bitten, groups("stall")):
        errors += [(left + gone) * worth - before, left * worth - min(before, after)]
        assert (stall.find(f"{SVG}path[@class='fringe']") is not None) == (after > before)
    assert all(abs(error) < worth for error in errors)
    assert ("Nothing is rounded." in border) == (not any(errors))

    losses = [max(before - after, 0) for _, before, after in rows]
    assert 2 * abs(sum(bitten) * worth - sum(losses)) <= worth
    in_order_of_loss = [tiles for _, tiles in sorted(zip(losses, bitten))]
    assert in_order_of_loss == sorted(bitten)


rng = random.Random(1)
for _ in range(60):
    unit = Decimal(10) ** rng.choice([-18, -2, 0, 0, 0, 10])
    most = rng.choice([2, 40, 900, 10**6])
    table = [
        (rng.choice(NAMES), rng.randint(0, most) * unit, rng.randint(0, most) * unit)
        for _ in range(rng.choice([1, 2, 5, 12, 60]))
    ]
    try:
        check(table)
    except Exception:
        print(table)
        raise
