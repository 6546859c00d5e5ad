#!/usr/bin/env python3
"""Has Chromium set the words in the built program's pictures, and checks where the letters fall."""
import random
import re
import unicodedata

import chromium
from chromium import draw

# For each line, this answers with its text, its span, its room and the middle of each of its characters.
# A sign's room is as wide as its awning, and the border's as its slab.
MEASURE = """
const span = shape => [shape.getBBox().x, shape.getBBox().x + shape.getBBox().width];
const room = group => {
  const all = selector => [...group.closest("svg").querySelectorAll(selector)];
  return all(".awning")[all(".sign").indexOf(group)] ?? all(".border > rect").at(-1);
};
const lines = [...document.querySelectorAll("text")].map(line => ({
  text: line.textContent,
  span: span(line),
  room: span(room(line.parentNode)),
  middles: Array.from({length: line.getNumberOfChars()}, (_, i) => {
    const box = line.getExtentOfChar(i);
    return box.x + box.width / 2;
  }),
}));
answer(lines);
"""

# For each picture, this answers with the box around its ink, and how much ink there is.
MEASURE_INK = """
onload = () => {
  const size = 1000;
  const context = new OffscreenCanvas(size, size).getContext("2d", {willReadFrequently: true});
  const lines = [...document.images].map(image => {
    context.clearRect(0, 0, size, size);
    context.drawImage(image, 0, 0, size, size);
    const pixels = context.getImageData(0, 0, size, size).data;
    let left = size, top = size, right = 0, bottom = 0, ink = 0;
    for (let i = 0; i < size * size; i++) {
      ink += pixels[4 * i + 3];
      if (pixels[4 * i + 3] < 128) continue;
      const x = i % size, y = Math.floor(i / size);
      [left, right] = [Math.min(left, x), Math.max(right, x + 1)];
      [top, bottom] = [Math.min(top, y), Math.max(bottom, y + 1)];
    }
    return {left, top, right, bottom, ink};
  });
  answer(lines);
};
"""


def measure(pictures, css):
    lines = chromium.ask(f"<style>{css}</style>{pictures}", MEASURE)
    assert len(lines) == pictures.count("<text") > 0
    return lines


def is_own(char):
    """Whether the program wrote this. The names and headings in these tests have no such letters."""
    return "!" <= char <= "~" or char in "→−"


def check_order(pictures):
    """The program's own words and figures run left to right, and a name stays in its place."""
    with_tooltips = pictures.replace("title>", "text>")
    for line in measure(with_tooltips, "text { white-space: pre }"):
        shown = [
            (char, middle)
            for char, middle in zip(line["text"], line["middles"], strict=True)
            if unicodedata.category(char)[0] in "LNPS"
        ]
        for i, (char, middle) in enumerate(shown):
            if is_own(char):
                assert all(x <= middle for _, x in shown[:i]), ascii(line["text"])
                assert all(x >= middle for _, x in shown[i:]), ascii(line["text"])


def seen(line):
    """The line's visible characters, from left to right."""
    placed = sorted(zip(line["middles"], line["text"], strict=True), key=lambda pair: pair[0])
    return "".join(char for _, char in placed if unicodedata.category(char)[0] in "LNPS")


def lines_seen(pictures):
    """Each picture has five lines in its border, and then two on each sign."""
    lines = iter(measure("".join(pictures), "text { white-space: pre }"))
    return [[seen(next(lines)) for _ in range(svg.count("<text"))] for svg in pictures]


def check_names(names):
    """A sign and the title order any words as the border does, even once a sign has cut them."""
    # The stall is small, so that the border has room for all that its sign shows.
    pictures = [draw([(name, 6, 2)]) for name in names]
    on_signs = [re.findall(r"<text[^>]*>([^<]*)", svg)[5] for svg in pictures]
    assert any("…" in words for words in on_signs)
    quoted = [draw([(words, 6, 2)], f"--title={words}") for words in on_signs]
    for name, lines, again in zip(names, lines_seen(pictures), lines_seen(quoted), strict=True):
        in_border = re.fullmatch(r".*Maincause:(.*)\(4\)\.", again[1])[1]
        assert lines[5] == again[0] == in_border, ascii((name, lines[5], again[0], in_border))


def check_fit(pictures, css=""):
    """Each line stays in its room, give or take half a tile for a letter that leans out."""
    for line in measure(pictures, css):
        (left, right), (start, end) = line["span"], line["room"]
        assert start - 5 <= left < right <= end + 5, (line["text"], line["span"], line["room"], css)


def painted_alone(svg, line, css):
    """An image of this line where the picture has it, with nothing else showing."""
    only = "svg { visibility: hidden } #shown, clipPath { visibility: visible }"
    shown = line.replace("<text", "<text id='shown'")
    bare = re.sub(r"<rect x='-4.3'[^>]*>", "", svg)  # Tiles are slow to load.
    return chromium.hidden_image(bare.replace(line, f"<style>{only} {css}</style>{shown}", 1))


def overlap(a, b):
    return all(
        max(a[start], b[start]) < min(a[end], b[end])
        for start, end in [("left", "right"), ("top", "bottom")]
    )


def check_stack(svg, stack, css=""):
    """No line with this stack reaches another, and all the rest of it shows in full."""
    lines = re.findall(r"<text.*?</text>", svg, re.S)
    stacked = [i for i, line in enumerate(lines) if stack[:2] in line]
    assert stacked
    images = [painted_alone(svg, line, css) for line in lines]
    for i in stacked:
        for clip in ["", "* { clip-path: none }"]:
            images.append(painted_alone(svg.replace(stack, ""), lines[i].replace(stack, ""), css + clip))

    inks = chromium.ask("".join(images), MEASURE_INK)
    inks, rests = inks[: len(lines)], inks[len(lines) :]
    assert all(ink["ink"] > 0 for ink in inks + rests)
    for i, clipped, whole in zip(stacked, rests[::2], rests[1::2], strict=True):
        crossed = [lines[j] for j, other in enumerate(inks) if j != i and overlap(inks[i], other)]
        assert not crossed, ascii((lines[i], crossed, css))
        assert clipped == whole, ascii((lines[i], clipped, whole, css))


chromium.skip_unless_installed()

check_order(draw([("לחם", "נאפו", "נמכרו"), ("שיפון", 30, 30)]))

CHALLAH, LONG_CHALLAH = "חלה 500g", "חלה מתוקה עם צימוקים ושומשום גדולה מאוד לשבת"
[lines] = lines_seen([draw([(CHALLAH, 60, 20), (LONG_CHALLAH, 60, 40)])])
assert lines[5] == "500g" + "חלה"[::-1], ascii(lines[5])
assert lines[7].startswith("…") and lines[7].endswith("חלה"[::-1]), ascii(lines[7])

# Letters and digits of each direction, all of Unicode's direction controls, and paragraph breaks.
TURNING = "אבجد٣۴жé«\u061c\u200e\u200f\u202a\u202b\u202c\u202d\u202e\u2066\u2067\u2068\u2069\n\x85\u2029"
rng = random.Random(1)


def turning_name():
    return "".join(rng.choices(TURNING, k=rng.choice([1, 4, 90]))) + rng.choice("אجж")


def turning_picture():
    rows = [(turning_name(), 34, after) for after in [21, rng.choice([21, 30]), 50]]
    return draw([("", turning_name(), turning_name())] + rows, "--header")


check_order("".join(turning_picture() for _ in range(30)))

# Hebrew, Arabic, Syriac, Thaana, N'Ko and ready-made forms, among words that read the other way.
WORDS = ["חלה", "خبز", "ܐܒ", "ހނ", "ߊߓ", "\ufb2a", "\ufe8f", "Rye", "é", "500g", "12", "٣٤", "(x)", "!", "-"]
check_names([" ".join(rng.choices(WORDS, k=rng.choice([2, 3, 4, 12]))) for _ in range(40)])
check_names([turning_name() + " 5g!" for _ in range(15)])

check_fit(draw([("Rye", 30, 14)], "--title", "ЧТО СЪЕЛА НАША КОЗА В ПРОШЛОМ МЕСЯЦЕ, ЯНВАРЬ 2027"))

# The viewer chooses the font. On Linux, serif is usually DejaVu, which is far wider than Times.
LETTERS = [chr(code) for code in range(0x23, 0x7F)] + list("ЖЩшΩŒæ—‰⸻﷽ஔ食🍞")


def wide_picture(letters):
    names = [letter * rng.choice([2, 5, 8, 12, 20, 60]) for letter in letters]
    rows = [(name, 3 * 10**17 // len(names), 10**15 + i) for i, name in enumerate(names)]
    return draw([("", *names[-2:])] + rows, "--header", f"--title={names[1]}", f"--tile={10**15}")


wide = "".join(wide_picture(LETTERS[i::20]) for i in range(20))
for css in ["", "text { font-family: 'DejaVu Serif', serif }"]:
    check_fit(wide, css)

ACUTES = "\u0301" * 80
check_stack(
    draw([("Rye" + ACUTES, 300, 200), ("Bun", 200, 150), ("Tiếng Việt", 200, 150), ("Cake", 100, 90)]),
    ACUTES,
)

STACKS = [
    "\u0316" * 2,  # Two are enough to reach a sign's figures.
    "\u0308" * 3,
    "\u0303\u0323" * 40,
    "\u0308\u0316\u200d\u200b" * 30,  # What can't be seen doesn't end a stack.
    "\u0651\u0650" * 30,  # Arabic
    "\u0ec9\u0eb9" * 30,  # Lao
    "".join(rng.choices([chr(code) for code in range(0x303, 0x370)], k=200)),
]
ORDINARY = "Ệ Tiếng Ẩn"

for i, stack in enumerate(STACKS):
    base = {4: "ب", 5: "ກ"}.get(i, "E")
    words = f"{base}{stack} {ORDINARY}"
    css = ["", "text { font-family: 'DejaVu Serif', serif }"][i % 2]

    # The first picture has the stack in every place, and the others have it beside ordinary lines.
    for title, name, heading in [(words,) * 3, (words, ORDINARY, "kg"), ("gypsy " * 5, words, words)]:
        rows = [("", heading, "gj"), (name, 60, 20), (name, 60, 70)]
        check_stack(draw(rows, "--header", f"--title={title}"), stack, css)
