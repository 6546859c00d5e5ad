// Sets lines of text so that they fit the stone that they're carved in.
import markup
import unicode
import ./grid { Area }
import ./palette
import ./stones { pitch }

pub const font = "Georgia, 'Times New Roman', serif"

// A place for one line, in the SVG's units. `size` is that of letters which need no shrinking, and
// no other line's letters come between `top` and `bottom`.
pub type Line { middle: F64, baseline: F64, width: F64, size: F64, top: Int, bottom: Int }

// All but the area are shares of its height.
pub fn Line.within(
  area: Area,
  baseline: F64,
  size: F64,
  top: F64 = 0.0,
  bottom: F64 = 1.0,
) -> Line {
  height = F64(area.height * pitch)
  y = F64(area.y * pitch)
  Line {
    middle: F64((area.x + area.right()) * pitch) / 2.0,
    baseline: y + baseline * height,
    width: F64(area.width * pitch),
    size: size * height,
    top: whole(y + top * height),
    bottom: whole(y + bottom * height),
  }
}

fn whole(length: F64) -> Int { length.round().to_int() else panic("a length is a number") }

// How far ordinary letters and their accents may reach above the baseline and below it, in ems.
const ascent = 1.25
const descent = 0.4

// A stack of accents is clipped to the line's place. The line is first fitted to that place, so
// that its figures and its ordinary accents aren't clipped too.
pub fn Line.carve(self, text: Str, is_bold: Bool = false) -> Html {
  if not has_stack(text) { return @set(text, is_bold) }

  em = F64(@bottom - @top) / (ascent + descent)
  fitted = Line { ..self, baseline: F64(@top) + ascent * em, size: min(@size, em) }
  left = whole(@middle - @width / 2.0)
  right = whole(@middle + @width / 2.0)

  // The border has a grid of its own, so it takes all four edges to tell two places apart.
  """
    <clipPath id='clip{left}_{@top}_{right}_{@bottom}'><path d='M{left} {@top}H{right}V{@bottom}H{left}z'/></clipPath>
    <g clip-path='url(#clip{left}_{@top}_{right}_{@bottom})'>{fitted.set(text, is_bold)}</g>
    """
}

// Whether a letter has more marks than an ordinary one, whose height the lines are spaced for.
fn has_stack(text: Str) -> Bool {
  if text.is_ascii() { return false }

  var marks = List<Char>()
  for c in unicode.nfc(text).chars {
    if unicode.is_default_ignorable(c) { continue }
    if is_mark(c) {
      // Scripts such as Thai and Devanagari put two different marks of their own on a letter.
      is_own = unicode.script(c) is not :inherited and not marks.has(c)
      if marks.size >= (if is_own { 2 } else { 1 }) { return true }
      marks.push(c)
    } else if unicode.char_width(c) > 0 {
      marks = unicode.nfd("{c}").chars.filter(part => is_mark(part))
    }
  }

  false
}

fn is_mark(c: Char) -> Bool { unicode.category(c) is :nonspacing_mark | :enclosing_mark }

// Shrinks the letters as far as it takes, so that no figure is ever cut short.
fn Line.set(self, text: Str, is_bold: Bool) -> Html {
  guess = ems(text)
  size = min(@size, @width / max(guess, 1.0))
  weight = if is_bold { 700 } else { 400 }
  x = @middle.to_fixed(1)
  y = @baseline.to_fixed(1)
  if text.chars.all(is_familiar) and size * guess * widest_share <= @width {
    return "<text x='{x}' y='{y}' font-size='{size.to_fixed(2)}' font-weight='{weight}' fill='{palette.ink}'>{text}</text>"
  }

  // The guess could be far enough out to matter, so the viewer is given a length to fit them to.
  length = (size * guess * usual_share).to_fixed(1)
  "<text x='{x}' y='{y}' font-size='{size.to_fixed(2)}' font-weight='{weight}' fill='{palette.ink}' textLength='{length}' lengthAdjust='spacingAndGlyphs'>{text}</text>"
}

// The real width of familiar characters, as a share of what `ems` guesses. Others have no limit.
const usual_share = 0.9
const widest_share = 1.5

fn is_familiar(c: Char) -> Bool { c is ' '..='~' | '→' | '−' | '…' }

// Cuts a name short if it would have to shrink to less than half its size.
pub fn Line.shorten(self, name: Str) -> Text {
  unicode.truncate(
    name,
    (2.0 * @width / @size / usual_ems).to_int() else panic("lines have a size"),
  )
}

// Makes the table's words safe to set in a line of ours. A viewer would let Hebrew or Arabic turn
// the figures and arrows beside it round, unless it's between Unicode's isolating marks.
pub fn isolate(words: Str) -> Text {
  if words.is_ascii() { return words }

  var inside = ""
  for c in words.chars {
    // A paragraph break, or such a mark of its own, would move the end of the isolation.
    if c is not '\u{2066}'..='\u{2069}' {
      inside.push_char(if c.is_space() { ' ' } else { c })
    }
  }

  "\u{2068}{inside}\u{2069}"
}

// Makes words that have a line to themselves read as they would within one of ours. Those that only
// run left to right are left alone, since the isolating marks would have `set` stretch them.
pub fn isolate_if_needed(words: Str) -> Text {
  if words.chars.any(is_right_to_left) { isolate(words) } else { words }
}

// Unicode sets these blocks aside for right-to-left scripts. The last four are its direction
// controls.
fn is_right_to_left(c: Char) -> Bool {
  c is '\u{590}'..='\u{8ff}' | '\u{fb1d}'..='\u{fdff}' | '\u{fe70}'..='\u{fefe}'
    or c is '\u{10800}'..='\u{10fff}' | '\u{1e800}'..='\u{1efff}'
    or c is '\u{200f}' | '\u{202b}' | '\u{202e}' | '\u{2067}'
}

const usual_ems = 0.56

// The viewer chooses the font, so this is a generous guess at the text's width.
fn ems(text: Str) -> F64 {
  shown = text.words().list().join(" ")
  var total = 0.0
  for letter in unicode.graphemes(shown) {
    total += match letter {
      " " | "," | "." | "i" | "l" => 0.33
      "M" | "W" | "m" | "w" | "@" | "%" | "&" | "→" | "…" => 1.05
      _ if letter.chars.any(unicode.is_upper) => 0.76
      else => usual_ems * F64(unicode.display_width(letter))
    }
  }

  total
}

test "what a viewer shows as one character isn't stretched to the width of several" {
  expect ems(" a   \n b ") == ems("a b")
  expect ems("👩\u{200d}🍳") == ems("🍳")
}

test "a long line shrinks, and only a very long name is cut" {
  line = Line { middle: 50.0, baseline: 10.0, width: 56.0, size: 10.0, top: 0, bottom: 14 }
  expect line.carve("Rye").text().contains("font-size='10.00'")
  expect line.carve("0".repeat(20)).text().contains("font-size='5.00'")
  expect line.shorten("Pain au chocolat") == "Pain au chocolat"
  expect line.shorten("Pain au chocolat aux amandes").ends_with("…")
}

test has_stack {
  "Tiếng Việt"                             => false
  "Tie\u{302}\u{301}ng Vie\u{323}\u{302}t" => false
  "ᾄδω"                                    => false
  "मैं ที่นี่"                                   => false
  "1\u{fe0f}\u{20e3}"                      => false
  "x\u{301}x\u{301}"                       => false
  "e\u{301}\u{301}"                        => true
  "ệ\u{323}"                               => true
  "x\u{301}\u{ad}\u{200b}\u{1}\u{301}"     => true
  "ก\u{e38}\u{e38}"                        => true
  "ก\u{e34}\u{e49}\u{e4a}"                 => true
}
