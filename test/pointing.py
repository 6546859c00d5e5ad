#!/usr/bin/env python3
"""Has Chromium point at the tiles in the built program's pictures, and checks what they say."""
import random

import chromium

# For each group of counted tiles, this answers with the titles that a pointer finds at `offsets` from
# their middles. It scrolls to each tile, since only what's in the window can be pointed at.
POINT = """
const title = shape => shape.querySelector(":scope > title")?.textContent ?? title(shape.parentNode);
const groups = [...document.querySelectorAll(".kept, .bitten, .patch")].map(group => {
  const titles = [...group.querySelectorAll("rect")].flatMap(tile => {
    tile.scrollIntoView({block: "center", inline: "center"});
    return offsets.map(([x, y]) => {
      const place = new DOMPoint(x, y).matrixTransform(tile.getScreenCTM());
      return title(document.elementFromPoint(place.x, place.y));
    });
  });
  return [...new Set(titles)];
});
answer(groups);
"""


def point_at(rows, offsets):
    svg = chromium.draw(rows, "--tile", "1")
    return chromium.ask(f"<style>svg {{ width: 4000px }}</style>{svg}", POINT, offsets=offsets)


def label(name, fate, count):
    return [f"{name}, {fate}: {count:,} tile{'' if count == 1 else 's'}"] if count else []


def check(rows):
    """All over its face, a tile gives its own stall and count, whatever is painted on it."""
    shadows, patches = [], []
    for name, before, after in rows:
        lost = max(before - after, 0)
        shadows += [label(name, "left", before - lost), label(name, "bitten", lost)]
        patches.append(label(name, "in the goat", lost))

    face = [(x, y) for x in (-3.8, -2, 0, 2, 3.8) for y in (-3.8, -2, 0, 2, 3.8)]
    for found, expected in zip(point_at(rows, face), shadows + patches, strict=True):
        assert found == expected, (found, expected, rows)


chromium.skip_unless_installed()

THIRTEEN = [(f"P{i}", 20, 19) for i in range(1, 13)] + [("Rye", 100, 40)]
rye_patch = point_at(THIRTEEN, [(0, 0)])[-1]
assert rye_patch == ["Rye, in the goat: 60 tiles"], rye_patch

rng = random.Random(1)
for amounts in [
    [(1, 0)],  # The only tile has the eye.
    [(0, 0)] * 12 + [(1, 0)],  # Its pupil is a mark.
    [(450, 20), (5, 9)],  # The eye has a halo.
    ([(2, 0)] + [(0, 0)] * 11) * 12,  # There are seams, and every kind of mark.
    [(rng.randint(0, 20), rng.randint(0, 20)) for _ in range(40)],
]:
    check([(f"row {i}", before, after) for i, (before, after) in enumerate(amounts)])
