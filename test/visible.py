#!/usr/bin/env python3
"""Has Chromium paint the built program's pictures, and measures how much of each tile shows.

Something shows wherever painting it black or white makes a difference, so whatever lies over it is
noticed, however that's drawn.
"""
import random
import re
from xml.etree import ElementTree

import chromium

SVG = "{http://www.w3.org/2000/svg}"
TILES = ".kept rect, .bitten rect, .patch rect"
ZOOM = 2  # pixels for each of the SVG's units
PITCH = 10
FACE = 0.73  # the share of its cell that a tile fills

# For each pair of pictures, this answers with how much they differ in each box, from 0 to 1.
MEASURE = """
onload = () => {
  const pixels = image => {
    const context = new OffscreenCanvas(size, size).getContext("2d", {willReadFrequently: true});
    context.fillRect(0, 0, size, size);
    context.drawImage(image, 0, 0, size, size);
    return context.getImageData(0, 0, size, size).data;
  };
  const shares = [];
  for (let i = 0; i < document.images.length; i += 2) {
    const [dark, light] = [pixels(document.images[i]), pixels(document.images[i + 1])];
    shares.push(boxes.map(([left, top, side]) => {
      let sum = 0;
      for (let y = Math.max(top, 0); y < Math.min(top + side, size); y++)
        for (let x = Math.max(left, 0); x < Math.min(left + side, size); x++)
          sum += light[4 * (y * size + x)] - dark[4 * (y * size + x)];
      return sum / 255 / side / side;
    }));
  }
  answer(shares);
};
"""


def measure(svg, size, boxes, views):
    """Each view is a selector for what to measure, the property that paints it, and extra CSS."""
    images = ""
    for target, paint, css in views:
        for shade in ["#000", "#fff"]:
            style = f"<style>{css} {target} {{ {paint}: {shade}; visibility: visible }}</style>"
            images += chromium.hidden_image(svg.replace("</svg>", style + "</svg>"))
    return chromium.ask(images, MEASURE, size=size, boxes=boxes)


def place_of(tile):
    return [int(at) for at in re.match(r"translate\((\S+) (\S+?)\)", tile.get("transform")).groups()]


def check(rows):
    svg = chromium.draw(rows, "--tile", "1")
    root = ElementTree.fromstring(svg)
    origin, _, side, _ = map(float, root.get("viewBox").split())
    places = [
        place_of(tile)
        for kind in ["kept", "bitten", "patch"]
        for tile in root.findall(f".//{SVG}g[@class='{kind}']/{SVG}rect")
    ]
    assert len(places) == sum(before + max(before - after, 0) for _, before, after in rows)

    # The last box is the whole picture.
    size = round(side * ZOOM)
    corners = [[round((at - PITCH / 2 - origin) * ZOOM) for at in place] for place in places]
    boxes = [corner + [PITCH * ZOOM] for corner in corners] + [[0, 0, size]]
    alone = "svg { visibility: hidden }"
    views = {
        "tile alone": (TILES, "fill", alone),
        "tile without traces": (TILES, "fill", ".mark, .teeth, .eye, .seam { display: none }"),
        "tile": (TILES, "fill", ".mark { display: none }"),
        "mark alone": (".mark", "stroke", alone),
        "mark": (".mark", "stroke", ""),
        "fringe alone": (".fringe", "fill", alone + ".fringe { stroke: none }"),
        "fringe": (".fringe", "fill", ".fringe { stroke: none }"),
    }
    shares = [dict(zip(views, box)) for box in zip(*measure(svg, size, boxes, views.values()))]
    whole = shares.pop()
    for place, share in zip(places, shares):
        # A tile that was off the picture, or drawn at another size, wouldn't fill this much.
        assert abs(share["tile alone"] - FACE) < 0.02, (place, share)
        assert share["tile without traces"] > 0.99 * share["tile alone"], (place, share)

        # Only tooth marks, seams and the eye go over a tile, and they leave enough to count it by.
        assert share["tile"] > share["tile alone"] / 3, (place, share)
        assert share["mark"] >= share["mark alone"] / 3, (place, share)

    assert (whole["fringe alone"] > 0) == any(after > before for _, before, after in rows)
    assert whole["fringe"] >= 0.9 * whole["fringe alone"], whole


def check_seams(befores, afters):
    """At 1,000 pixels wide, a seam fills a whole pixel between two tiles, and grout has none of it."""
    rows = [("row", before, after) for before, after in zip(befores, afters, strict=True)]
    svg = chromium.draw(rows, "--tile", "1")
    root = ElementTree.fromstring(svg)
    origin, _, side, _ = map(float, root.get("viewBox").split())
    owners = {
        tuple(place_of(tile)): owner
        for owner, patch in enumerate(root.findall(f".//{SVG}g[@class='patch']"))
        for tile in patch.findall(f"{SVG}rect")
    }
    joints = [
        ((x + dx / 2, y + dy / 2), other != owner and other % 12 == owner % 12)
        for (x, y), owner in owners.items()
        for dx, dy in [(PITCH, 0), (0, PITCH)]
        if (other := owners.get((x + dx, y + dy))) is not None
    ]
    assert any(is_seam for _, is_seam in joints)

    boxes = [[int((at - origin) * 1000 / side) for at in place] + [1] for place, _ in joints]
    view = (".seam", "fill", "")
    for (place, is_seam), share in zip(joints, measure(svg, 1000, boxes, [view])[0], strict=True):
        assert share > 0.9 if is_seam else share == 0, (place, share)


chromium.skip_unless_installed()

check_seams(
    [100, 60, 80, 50, 50, 150, 40, 60, 60, 40, 60, 40, 150],
    [40, 60, 75, 45, 45, 80, 30, 50, 55, 35, 55, 35, 95],
)
check_seams(
    [100, 134, 161, 188, 195, 160, 181, 89, 160, 180, 141, 78, 202, 173, 229]
    + [211, 80, 191, 117, 250, 161, 224, 222, 141, 245, 153, 133, 49, 166, 106],
    [92, 96, 121, 184, 194, 144, 167, 67, 126, 150, 101, 71, 183, 149, 228]
    + [203, 56, 186, 116, 216, 123, 175, 168, 95, 172, 145, 127, 45, 153, 79],
)

rng = random.Random(1)
# These names spill far beyond their signs, sideways or upward.
UNRULY = ["Ж" * 40, "a" + "\u0301\u0316" * 60, "a" + "\u0308\u0301" * 40, "@" * 40]
for table in [
    [("one tile", 1, 0)],
    [("beast", 1500, 100), ("up", 50, 70), ("ragged", 33, 40), ("new", 0, 4), ("gone", 9, 0)],
    [("level", 1, 1)] * 12 + [("marked eye", 1, 0)],
    [("row", 20, rng.randint(0, 20)) for _ in range(120)],
    [("level", 1, 1)] * 120 + [("window", 3, 1)] * 24,
    ([("seamed", 1, 0)] + [("level", 0, 0)] * 11) * 14,  # Every tile has seams, even the eye's.
    [("body", 1930, 0)] + [("level", 0, 0)] * 11 + [("head", 100, 0)],  # A seam turns in the halo.
    [(UNRULY[i % 4], 60, 30) for i in range(21)],
    [("row", rng.randint(0, 90), rng.randint(0, 90)) for _ in range(20)],
]:
    try:
        check(table)
    except Exception:
        print(table)
        raise
