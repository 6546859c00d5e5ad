#!/usr/bin/env python3
"""Has Chromium set the words in the built program's pictures, and checks where the letters fall."""
import json
import os
import random
import re
import shutil
import subprocess
import sys
import unicodedata
from urllib.parse import unquote

# For each line, this prints its text, its span, its room and the middle of each of its characters.
# A sign's room is as wide as its awning, and the border's as its slab.
MEASURE = """
const span = shape => [shape.getBBox().x, shape.getBBox().x + shape.getBBox().width];
const room = group => {
  const all = selector => [...group.closest("svg").querySelectorAll(selector)];
  return all(".awning")[all(".sign").indexOf(group)] ?? all(".border > rect").at(-1);
};
const lines = [...document.querySelectorAll("text")].map(line => ({
  text: line.textContent,
  span: span(line),
  room: span(room(line.parentNode)),
  middles: Array.from({length: line.getNumberOfChars()}, (_, i) => {
    const box = line.getExtentOfChar(i);
    return box.x + box.width / 2;
  }),
}));
document.documentElement.textContent = "lines=" + encodeURIComponent(JSON.stringify(lines));
"""


def draw(rows, *options):
    table = "".join(",".join(f'"{cell}"' for cell in row) + "\n" for row in rows)
    return subprocess.check_output([os.environ["PROGRAM"], *options], input=table, encoding="utf-8")


def measure(pictures, css):
    with open("page.html", "w", encoding="utf-8") as page:
        page.write(f"<meta charset=utf-8><style>{css}</style>{pictures}<script>{MEASURE}</script>")
    flags = ["--headless", "--no-sandbox", "--user-data-dir=profile", "--dump-dom"]
    printed = subprocess.run(
        [CHROMIUM, *flags, "page.html"], capture_output=True, text=True, check=True, timeout=300
    ).stdout
    lines = json.loads(unquote(re.search(r"lines=([^<]*)", printed)[1]))
    assert len(lines) == pictures.count("<text") > 0
    return lines


def is_own(char):
    """Whether the program wrote this. The names and headings in these tests have no such letters."""
    return "!" <= char <= "~" or char in "→−"


def check_order(pictures):
    """The program's own words and figures run left to right, and a name stays in its place."""
    with_tooltips = pictures.replace("title>", "text>")
    for line in measure(with_tooltips, "text { white-space: pre }"):
        shown = [
            (char, middle)
            for char, middle in zip(line["text"], line["middles"], strict=True)
            if unicodedata.category(char)[0] in "LNPS"
        ]
        for i, (char, middle) in enumerate(shown):
            if is_own(char):
                assert all(x <= middle for _, x in shown[:i]), ascii(line["text"])
                assert all(x >= middle for _, x in shown[i:]), ascii(line["text"])


def check_fit(pictures, css=""):
    """Each line stays in its room, give or take half a tile for a letter that leans out."""
    for line in measure(pictures, css):
        (left, right), (start, end) = line["span"], line["room"]
        assert start - 5 <= left < right <= end + 5, (line["text"], line["span"], line["room"], css)


CHROMIUM = shutil.which("chromium")
if CHROMIUM is None:
    with open(os.environ["SKIP_FILE"], "w") as reason:
        reason.write("Chromium isn't installed")
    sys.exit()

check_order(draw([("לחם", "נאפו", "נמכרו"), ("שיפון", 30, 30)]))

# Letters and digits of each direction, all of Unicode's direction controls, and paragraph breaks.
TURNING = "אבجد٣۴жé«\u061c\u200e\u200f\u202a\u202b\u202c\u202d\u202e\u2066\u2067\u2068\u2069\n\x85\u2029"
rng = random.Random(1)


def turning_name():
    return "".join(rng.choices(TURNING, k=rng.choice([1, 4, 90]))) + rng.choice("אجж")


def turning_picture():
    rows = [(turning_name(), 34, after) for after in [21, rng.choice([21, 30]), 50]]
    return draw([("", turning_name(), turning_name())] + rows, "--header")


check_order("".join(turning_picture() for _ in range(30)))

check_fit(draw([("Rye", 30, 14)], "--title", "ЧТО СЪЕЛА НАША КОЗА В ПРОШЛОМ МЕСЯЦЕ, ЯНВАРЬ 2027"))

# The viewer chooses the font. On Linux, serif is usually DejaVu, which is far wider than Times.
LETTERS = [chr(code) for code in range(0x23, 0x7F)] + list("ЖЩшΩŒæ—‰⸻﷽ஔ食🍞")


def wide_picture(letters):
    names = [letter * rng.choice([2, 5, 8, 12, 20, 60]) for letter in letters]
    rows = [(name, 3 * 10**17 // len(names), 10**15 + i) for i, name in enumerate(names)]
    return draw([("", *names[-2:])] + rows, "--header", f"--title={names[1]}", f"--tile={10**15}")


wide = "".join(wide_picture(LETTERS[i::20]) for i in range(20))
for css in ["", "text { font-family: 'DejaVu Serif', serif }"]:
    check_fit(wide, css)
