#!/usr/bin/env python3
"""Has Chromium set the words in the built program's pictures, and checks where the letters fall."""
import random
import re
import unicodedata
from collections import namedtuple

import chromium
from chromium import draw

# For each line, this answers with its text, its span, its room and the middle of each of its characters.
# A sign's room is as wide as its awning, and the border's as its slab.
MEASURE = """
const span = shape => [shape.getBBox().x, shape.getBBox().x + shape.getBBox().width];
const room = group => {
  const all = selector => [...group.closest("svg").querySelectorAll(selector)];
  return all(".awning")[all(".sign").indexOf(group)] ?? all(".border > rect").at(-1);
};
const lines = [...document.querySelectorAll("text")].map(line => ({
  text: line.textContent,
  span: span(line),
  room: span(room(line.parentNode)),
  middles: Array.from({length: line.getNumberOfChars()}, (_, i) => {
    const box = line.getExtentOfChar(i);
    return box.x + box.width / 2;
  }),
}));
answer(lines);
"""

# For each picture, this answers with the box around its ink, and how much ink there is.
MEASURE_INK = """
onload = () => {
  const size = 1000;
  const context = new OffscreenCanvas(size, size).getContext("2d", {willReadFrequently: true});
  const lines = [...document.images].map(image => {
    context.clearRect(0, 0, size, size);
    context.drawImage(image, 0, 0, size, size);
    const pixels = context.getImageData(0, 0, size, size).data;
    let left = size, top = size, right = 0, bottom = 0, ink = 0;
    for (let i = 0; i < size * size; i++) {
      ink += pixels[4 * i + 3];
      if (pixels[4 * i + 3] < 128) continue;
      const x = i % size, y = Math.floor(i / size);
      [left, right] = [Math.min(left, x), Math.max(right, x + 1)];
      [top, bottom] = [Math.min(top, y), Math.max(bottom, y + 1)];
    }
    return {left, top, right, bottom, ink};
  });
  answer(lines);
};
"""

AS_WRITTEN = "text { white-space: pre }"

# The viewer chooses the font. On Linux, serif is usually DejaVu, which is far wider than Times.
FONTS = ["", "text { font-family: 'DejaVu Serif', serif }"]

# Letters and digits of each direction, all of Unicode's direction controls, and paragraph breaks.
TURNING = "אבجد٣۴жé«\u061c\u200e\u200f\u202a\u202b\u202c\u202d\u202e\u2066\u2067\u2068\u2069\n\x85\u2029"

# Hebrew, Arabic, Syriac, Thaana, N'Ko and ready-made forms, among words that read the other way.
WORDS = ["חלה", "خبز", "ܐܒ", "ހނ", "ߊߓ", "\ufb2a", "\ufe8f", "Rye", "é", "500g", "12", "٣٤", "(x)", "!", "-"]

# Printable ASCII, and some of the widest characters in other scripts.
LETTERS = [chr(code) for code in range(0x23, 0x7F)] + list("ЖЩшΩŒæ—‰⸻﷽ஔ食🍞")

# Each is a letter, and a stack of marks to put on it.
STACKS = [
    ("E", "\u0316" * 2),  # Two are enough to reach a sign's figures.
    ("E", "\u0308" * 3),
    ("E", "\u0303\u0323" * 40),
    ("E", "\u0308\u0316\u200d\u200b" * 30),  # What can't be seen doesn't end a stack.
    ("ب", "\u0651\u0650" * 30),  # Arabic
    ("ກ", "\u0ec9\u0eb9" * 30),  # Lao
]
ORDINARY = "Ệ Tiếng Ẩn"

Border = namedtuple("Border", "title verdict worth rounding key")
Sign = namedtuple("Sign", "name figures")
Lettering = namedtuple("Lettering", "border signs")

rng = random.Random(1)


# Making pictures


def turning_name():
    return "".join(rng.choices(TURNING, k=rng.choice([1, 4, 90]))) + rng.choice("אجж")


def turning_picture():
    rows = [(turning_name(), 34, after) for after in [21, rng.choice([21, 30]), 50]]
    return draw([("", turning_name(), turning_name())] + rows, "--header")


def wide_picture(letters):
    names = [letter * rng.choice([2, 5, 8, 12, 20, 60]) for letter in letters]
    rows = [(name, 3 * 10**17 // len(names), 10**15 + i) for i, name in enumerate(names)]
    return draw([("", *names[-2:])] + rows, "--header", f"--title={names[1]}", f"--tile={10**15}")


# Reading them


def measure(pictures, css):
    lines = chromium.ask(f"<style>{css}</style>{pictures}", MEASURE)
    assert len(lines) == pictures.count("<text") > 0
    return lines


def is_own(char):
    """Whether the program wrote this. The names and headings in these tests have no such letters."""
    return "!" <= char <= "~" or char in "→−"


def seen(line):
    """The line's visible characters, from left to right."""
    placed = sorted(zip(line["middles"], line["text"], strict=True), key=lambda pair: pair[0])
    return "".join(char for _, char in placed if unicodedata.category(char)[0] in "LNPS")


def by_place(lines):
    """Names a picture's lines, which are the border's and then each sign's."""
    start = len(Border._fields)
    signs = [Sign(*lines[i : i + 2]) for i in range(start, len(lines), 2)]
    return Lettering(Border(*lines[:start]), signs)


def lettering_written(svg):
    return by_place(re.findall(r"<text[^>]*>([^<]*)", svg))


def lettering_seen(pictures):
    """Each picture's lettering, in the order that Chromium shows its characters."""
    lines = iter(measure("".join(pictures), AS_WRITTEN))
    return [by_place([seen(next(lines)) for _ in range(svg.count("<text"))]) for svg in pictures]


def painted_alone(svg, line, css):
    """An image of this line where the picture has it, with nothing else showing."""
    only = "svg { visibility: hidden } #shown, clipPath { visibility: visible }"
    shown = line.replace("<text", "<text id='shown'")
    bare = re.sub(r"<rect x='-4.3'[^>]*>", "", svg)  # Tiles are slow to load.
    return chromium.hidden_image(bare.replace(line, f"<style>{only} {css}</style>{shown}", 1))


def overlap(a, b):
    return all(
        max(a[start], b[start]) < min(a[end], b[end])
        for start, end in [("left", "right"), ("top", "bottom")]
    )


# What has to be true of them


def check_order(pictures):
    """The program's own words and figures run left to right, and a name stays in its place."""
    with_tooltips = pictures.replace("title>", "text>")
    for line in measure(with_tooltips, AS_WRITTEN):
        shown = [
            (char, middle)
            for char, middle in zip(line["text"], line["middles"], strict=True)
            if unicodedata.category(char)[0] in "LNPS"
        ]
        for i, (char, middle) in enumerate(shown):
            if is_own(char):
                assert all(x <= middle for _, x in shown[:i]), ascii(line["text"])
                assert all(x >= middle for _, x in shown[i:]), ascii(line["text"])


def check_names(names):
    """A sign and the title order any words as the border does, even once a sign has cut them."""
    # The stall is small, so that the border has room for all that its sign shows.
    pictures = [draw([(name, 6, 2)]) for name in names]
    on_signs = [lettering_written(svg).signs[0].name for svg in pictures]
    assert any("…" in words for words in on_signs)
    quoted = [draw([(words, 6, 2)], f"--title={words}") for words in on_signs]
    for name, first, again in zip(names, lettering_seen(pictures), lettering_seen(quoted), strict=True):
        on_sign, as_title = first.signs[0].name, again.border.title
        in_border = re.fullmatch(r".*Maincause:(.*)\(4\)\.", again.border.verdict)[1]
        assert on_sign == as_title == in_border, ascii((name, on_sign, as_title, in_border))


def check_fit(pictures, css=""):
    """Each line stays in its room, give or take half a tile for a letter that leans out."""
    for line in measure(pictures, css):
        (left, right), (start, end) = line["span"], line["room"]
        assert start - 5 <= left < right <= end + 5, (line["text"], line["span"], line["room"], css)


def check_stack(svg, stack, css=""):
    """No line with this stack reaches another, and all the rest of it shows in full."""
    lines = re.findall(r"<text.*?</text>", svg, re.S)
    stacked = [i for i, line in enumerate(lines) if stack[:2] in line]
    assert stacked
    images = [painted_alone(svg, line, css) for line in lines]
    for i in stacked:
        for clip in ["", "* { clip-path: none }"]:
            images.append(painted_alone(svg.replace(stack, ""), lines[i].replace(stack, ""), css + clip))

    inks = chromium.ask("".join(images), MEASURE_INK)
    inks, rests = inks[: len(lines)], inks[len(lines) :]
    assert all(ink["ink"] > 0 for ink in inks + rests)
    for i, clipped, whole in zip(stacked, rests[::2], rests[1::2], strict=True):
        crossed = [lines[j] for j, other in enumerate(inks) if j != i and overlap(inks[i], other)]
        assert not crossed, ascii((lines[i], crossed, css))
        assert clipped == whole, ascii((lines[i], clipped, whole, css))


# The cases


def test_figures_keep_their_order():
    check_order(draw([("לחם", "נאפו", "נמכרו"), ("שיפון", 30, 30)]))
    check_order("".join(turning_picture() for _ in range(30)))


def test_hebrew_signs():
    challah, long_challah = "חלה 500g", "חלה מתוקה עם צימוקים ושומשום גדולה מאוד לשבת"
    [lettering] = lettering_seen([draw([(challah, 60, 20), (long_challah, 60, 40)])])
    whole, cut = (sign.name for sign in lettering.signs)
    assert whole == "500g" + "חלה"[::-1], ascii(whole)
    assert cut.startswith("…") and cut.endswith("חלה"[::-1]), ascii(cut)


def test_names_read_alike_everywhere():
    check_names([" ".join(rng.choices(WORDS, k=rng.choice([2, 3, 4, 12]))) for _ in range(40)])
    check_names([turning_name() + " 5g!" for _ in range(15)])


def test_lines_fit():
    check_fit(draw([("Rye", 30, 14)], "--title", "ЧТО СЪЕЛА НАША КОЗА В ПРОШЛОМ МЕСЯЦЕ, ЯНВАРЬ 2027"))
    wide = "".join(wide_picture(LETTERS[i::20]) for i in range(20))
    for css in FONTS:
        check_fit(wide, css)


def test_stacks_are_clipped():
    acutes = "\u0301" * 80
    rows = [("Rye" + acutes, 300, 200), ("Bun", 200, 150), ("Tiếng Việt", 200, 150), ("Cake", 100, 90)]
    check_stack(draw(rows), acutes)

    jumble = "".join(rng.choices([chr(code) for code in range(0x303, 0x370)], k=200))
    for i, (letter, stack) in enumerate(STACKS + [("E", jumble)]):
        words = f"{letter}{stack} {ORDINARY}"

        # The first picture has the stack in every place, and the others have it beside ordinary lines.
        for title, name, heading in [(words,) * 3, (words, ORDINARY, "kg"), ("gypsy " * 5, words, words)]:
            rows = [("", heading, "gj"), (name, 60, 20), (name, 60, 70)]
            check_stack(draw(rows, "--header", f"--title={title}"), stack, FONTS[i % 2])


chromium.skip_unless_installed()
test_figures_keep_their_order()
test_hebrew_signs()
test_names_read_alike_everywhere()
test_lines_fit()
test_stacks_are_clipped()
