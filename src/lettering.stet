// Sets lines of text so that they fit the stone that they're carved in.
import markup
import unicode
import ./grid { Area }
import ./palette
import ./stones { pitch }

pub const font = "Georgia, 'Times New Roman', serif"

// A place for one line, in the SVG's units. `size` is that of letters which need no shrinking.
pub type Line { middle: F64, baseline: F64, width: F64, size: F64 }

// The baseline and the size are shares of the area's height.
pub fn Line.within(area: Area, baseline: F64, size: F64) -> Line {
  height = F64(area.height * pitch)
  Line {
    middle: F64((area.x + area.right()) * pitch) / 2.0,
    baseline: F64(area.y * pitch) + baseline * height,
    width: F64(area.width * pitch),
    size: size * height,
  }
}

// Shrinks the letters as far as it takes, so that no figure is ever cut short.
pub fn Line.carve(self, text: Str, is_bold: Bool = false) -> Html {
  guess = ems(text)
  size = min(@size, @width / max(guess, 1.0))
  weight = if is_bold { 700 } else { 400 }
  x = @middle.to_fixed(1)
  y = @baseline.to_fixed(1)
  if text.chars.all(is_familiar) and size * guess * widest_share <= @width {
    return "<text x='{x}' y='{y}' font-size='{size.to_fixed(2)}' font-weight='{weight}' fill='{palette.ink}'>{text}</text>"
  }

  // The guess could be far enough out to matter, so the viewer is given a length to fit them to.
  length = (size * guess * usual_share).to_fixed(1)
  "<text x='{x}' y='{y}' font-size='{size.to_fixed(2)}' font-weight='{weight}' fill='{palette.ink}' textLength='{length}' lengthAdjust='spacingAndGlyphs'>{text}</text>"
}

// The real width of familiar characters, as a share of what `ems` guesses. Others have no limit.
const usual_share = 0.9
const widest_share = 1.5

fn is_familiar(c: Char) -> Bool { c is ' '..='~' | '→' | '−' | '…' }

// Cuts a name short if it would have to shrink to less than half its size.
pub fn Line.shorten(self, name: Str) -> Text {
  unicode.truncate(
    name,
    (2.0 * @width / @size / usual_ems).to_int() else panic("lines have a size"),
  )
}

// Makes the table's words safe to set in a line of ours. A viewer would let Hebrew or Arabic turn
// the figures and arrows beside it round, unless it's between Unicode's isolating marks.
pub fn isolate(words: Str) -> Text {
  if words.is_ascii() { return words }

  var inside = ""
  for c in words.chars {
    // A paragraph break, or such a mark of its own, would move the end of the isolation.
    if c is not '\u{2066}'..='\u{2069}' {
      inside.push_char(if c.is_space() { ' ' } else { c })
    }
  }

  "\u{2068}{inside}\u{2069}"
}

const usual_ems = 0.56

// The viewer chooses the font, so this is a generous guess at the text's width.
fn ems(text: Str) -> F64 {
  shown = text.words().list().join(" ")
  var total = 0.0
  for letter in unicode.graphemes(shown) {
    total += match letter {
      " " | "," | "." | "i" | "l" => 0.33
      "M" | "W" | "m" | "w" | "@" | "%" | "&" | "→" | "…" => 1.05
      _ if letter.chars.any(unicode.is_upper) => 0.76
      else => usual_ems * F64(unicode.display_width(letter))
    }
  }

  total
}

test "what a viewer shows as one character isn't stretched to the width of several" {
  expect ems(" a   \n b ") == ems("a b")
  expect ems("👩\u{200d}🍳") == ems("🍳")
}

test "a long line shrinks, and only a very long name is cut" {
  line = Line { middle: 50.0, baseline: 10.0, width: 56.0, size: 10.0 }
  expect line.carve("Rye").text().contains("font-size='10.00'")
  expect line.carve("0".repeat(20)).text().contains("font-size='5.00'")
  expect line.shorten("Pain au chocolat") == "Pain au chocolat"
  expect line.shorten("Pain au chocolat aux amandes").ends_with("…")
}
