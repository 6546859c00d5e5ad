// Reads CSV a row at a time, and skips the blank rows. Plain tables and exports both start here.
import csv
import unicode
import ./failures { Unreadable }

// Returns the table's text, or refuses it with the line of its first byte that isn't UTF-8.
pub fn decode(take bytes: List<u8>) -> Text {
  claim if succeeds { result.bytes == old bytes }

  if bytes.find_invalid_utf8() is some(at) {
    fail Unreadable.at(1 + bytes[..at].count(byte => byte == '\n'), "the table isn't UTF-8 text")
  }

  bytes.into_text() else panic("no byte is invalid")
}

// `seen` is every row so far, blank or not, and is only there for the proofs.
pub type Reader {
  rest: csv.Reader,
  pub readonly text: Str,
  seen: ProofOnly<List<List<Text>>> = proof_only([]),
}
  claim @rest.has_failed() or is_read_up_to(@text, @seen, @rest)

pub fn Reader.new(text: Str) -> Reader {
  claim result.text == text and result.rows().size == 0 and result.is_sound()

  Reader { rest: csv.reader(text, ','), text }
}

// Moves to the next row that isn't blank, or returns false if there's none. It's inline for speed.
pub inline fn Reader.next(edit self) -> Bool {
  proved require @is_sound()
  claim @text == old @text
  claim if succeeds { @is_sound() }
  claim if succeeds and result { @rows() == (old self).rows() + [@cells()] }

  // It only ends once it has given every row, so damaged CSV is never read as far as the damage.
  claim if succeeds and not result {
    @rows() == (old self).rows()
      and if csv.rows(@text, ',') returns written {
        @rows() == written.filter(cells => is_filled(cells))
      }
  }

  claim if csv.rows(@text, ',') fails _ { fails or result }

  while (@rest.next() catch e { fail Unreadable.at(e.line, "{e.kind.message()}") }) {
    invariant @is_sound() and is_read_up_to(@text, @seen, @rest)
    invariant @rows() == (old self).rows()

    @seen = proof_only(@seen + [@rest.row])
    if not is_blank(@rest.row) { return true }
  }

  false
}

pub fn Reader.cells(self) -> [Text] { @rest.row }

// The line of the file on which the row starts.
pub fn Reader.line(self) -> Size { @rest.line }

fn is_blank(cells: [Text]) -> Bool {
  claim result == not is_filled(cells)

  cells.all(cell => unicode.trim(cell).is_empty())
}

// The rows that it has given so far.
pub spec fn Reader.rows(self) -> [List<Text>] { @seen.filter(cells => is_filled(cells)) }

pub spec fn Reader.is_sound(self) -> Bool { not @rest.has_failed() }

pub spec fn is_filled(cells: [Text]) -> Bool {
  any cell in cells { trimmed(cell).size > 0 }
}

// A proof's text may be of any size, but no real cell is too large to trim.
pub spec fn trimmed(cell: Str) -> [u8] {
  if cell.size <= Size.max_items() { unicode.trim(cell) } else { cell }
}

// Whether `seen` is the text's first rows, and `rest` has the others.
spec fn is_read_up_to(text: Str, seen: [List<Text>], rest: csv.Reader) -> Bool {
  whole = csv.table_of(csv.without_bom(text, true), ',')
  rest.separator_byte() == ','
    and not rest.is_exact()
    and rest.names.size == 0
    and rest.max_cells == csv.reader("", ',').max_cells
    and seen.size <= whole.size
    and csv.has_same_cells(seen, whole[..seen.size])
    and whole[seen.size..] == csv.table_of(rest.remaining(), ',')
    and (not csv.is_table(rest.remaining(), ',', rest.max_cells)
      or csv.is_table(csv.without_bom(text, true), ',', rest.max_cells))
}
