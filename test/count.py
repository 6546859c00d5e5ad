#!/usr/bin/env python3
"""Draws tables of every scale with the built program, and checks each picture by counting it.

The pictures go through a real XML parser, and a tile's worth is read off the border. What --counts
prints has to agree with them.
"""
import csv
import io
import os
import random
import re
import subprocess
from decimal import Decimal, getcontext
from xml.etree import ElementTree

getcontext().prec = 60
SVG = "{http://www.w3.org/2000/svg}"
NAMES = ["Rye", "<b>&amp;", "'\"", "two\nlines", "食パン 🍞", "bell\x07", "x" * 300]


def show(amount):
    return f"{amount.normalize():,f}"


def plain(amount):
    return f"{Decimal(amount).normalize():f}"


def piece_sizes(patch):
    """Tiles are ten units apart, and a shared corner joins two."""
    places = (re.findall(r"\d+", tile.get("transform")) for tile in patch.iter(f"{SVG}rect"))
    unvisited = {(int(x), int(y)) for x, y, _ in places}
    sizes = []
    while unvisited:
        piece = [unvisited.pop()]
        for x, y in piece:
            near = {(x + i, y + j) for i in (-10, 0, 10) for j in (-10, 0, 10)} & unvisited
            unvisited -= near
            piece += near
        sizes.append(len(piece))
    return sizes


def check(rows):
    with open("table.csv", "w", newline="", encoding="utf-8") as file:
        csv.writer(file).writerows((name, f"{a:f}", f"{b:f}") for name, a, b in rows)
    svg = ElementTree.fromstring(subprocess.check_output([os.environ["PROGRAM"], "table.csv"]))

    def groups(kind):
        return svg.findall(f".//{SVG}g[@class='{kind}']")

    def counts(kind):
        return [len(group.findall(f"{SVG}rect")) for group in groups(kind)]

    border = " ".join(text.text for text in groups("border")[0].iter(f"{SVG}text"))
    worth = Decimal(re.search(r"One tile is worth ([\d,.]+)\.", border)[1].replace(",", ""))
    kept, bitten = counts("kept"), counts("bitten")
    assert counts("patch") == bitten and len(bitten) == len(rows)

    errors = []
    for (_, before, after), left, gone, stall in zip(rows, kept, bitten, groups("stall")):
        errors += [(left + gone) * worth - before, left * worth - min(before, after)]
        assert (stall.find(f"{SVG}path[@class='fringe']") is not None) == (after > before)
    assert all(abs(error) < worth for error in errors)
    assert ("Nothing is rounded." in border) == (not any(errors))

    losses = [max(before - after, 0) for _, before, after in rows]
    assert 2 * abs(sum(bitten) * worth - sum(losses)) <= worth
    printed = subprocess.check_output([os.environ["PROGRAM"], "table.csv", "--counts"]).decode()
    assert list(csv.reader(io.StringIO(printed)))[1:] == [
        [name, *map(plain, [1, before, after, loss, worth, left + gone, gone])]
        for (name, before, after), loss, left, gone in zip(rows, losses, kept, bitten)
    ]

    in_order_of_loss = [tiles for _, tiles in sorted(zip(losses, bitten))]
    assert in_order_of_loss == sorted(bitten)

    for (_, before, after), sign in zip(rows, groups("sign"), strict=True):
        words = sign.findall(f"{SVG}text")[1].text.split()
        change = {1: [f"(+{show(after - before)})"], -1: [f"(−{show(before - after)})"], 0: []}
        assert words == [show(before), "→", show(after)] + change[after.compare(before)]

    if any(losses):
        offered = sum(before for _, before, _ in rows)
        assert f"The goat ate {show(sum(losses))} of {show(offered)}." in border
        most = show(max(losses))
        assert (f"({most})." if losses.count(max(losses)) == 1 else f"({most} each).") in border

    if any(bitten):
        assert f"The goat is {sum(bitten):,} tile" in border
        excess = sum(bitten) * worth - sum(losses)
        gap = [(show(abs(excess)), "over" if excess > 0 else "under")] if excess else []
        assert re.findall(r"The goat is (\S+) (over|under) the true loss", border) == gap

        coat = [piece_sizes(patch) for patch in groups("patch")]
        assert (max(losses), [max(bitten)]) in zip(losses, coat)


# This coat once had the main cause in pieces.
SPLIT = [(178, 125), (169, 118), (175, 168), (115, 105), (379, 327)]
check([("row", Decimal(before), Decimal(after)) for before, after in SPLIT])

rng = random.Random(1)
for _ in range(60):
    unit = Decimal(10) ** rng.choice([-18, -2, 0, 0, 0, 10])
    most = rng.choice([2, 40, 900, 10**6])
    table = [
        (rng.choice(NAMES), rng.randint(0, most) * unit, rng.randint(0, most) * unit)
        for _ in range(rng.choice([1, 2, 5, 12, 60]))
    ]
    try:
        check(table)
    except Exception:
        print(table)
        raise
