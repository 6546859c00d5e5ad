// Reads a plain table, in which each row is a stall: a name and two amounts.
import csv
import unicode
import ./amount { Amount }
import ./failures { Unreadable }
import ./figures { Figures, Stall }
import ./row { Row, parse_amount }
import ./sheet { is_filled, trimmed }

// The first row is a header if `has_header` says so, or if it has two different words for amounts.
pub fn parse(text: Str, has_header: Bool = false) -> Figures {
  // Damaged CSV is refused, and not read as far as the damage.
  claim if csv.rows(text, ',') fails _ { fails }

  claim if succeeds and csv.rows(text, ',') returns written {
    are_stalls_of(result.stalls, written.filter(cells => is_filled(cells)), has_header)
  }

  // A first row that says the same for both amounts is never dropped unasked.
  claim if succeeds and not has_header and csv.rows(text, ',') returns written {
    rows = written.filter(cells => is_filled(cells))
    if trimmed(rows[0][1]) == trimmed(rows[0][2]) { result.stalls.size == rows.size }
  }

  claim if succeeds {
    result.stalls.size > 0 and result.stalls.sum(stall => stall.before) <= amount.largest
  }

  var reader = sheet.Reader(text), figures = Figures { stalls: [] }
  var is_first = true, total: Amount = 0
  while reader.next() {
    invariant is_first == (reader.rows().size == 0)
    invariant total == figures.stalls.sum(stall => stall.before)
    invariant are_stalls_of(figures.stalls, reader.rows(), has_header)

    line = reader.line()
    cells = reader.cells()
    [name, before, after] = cells else fail Unreadable.at(
      line,
      "expected a name and two amounts, but found {cells.size.with_noun("cell", "cells")}",
    )

    is_repeated = unicode.trim(before) == unicode.trim(after)
    if is_first and (has_header or (is_word(before) and is_word(after) and not is_repeated)) {
      figures.headings = (unicode.trim(before), unicode.trim(after))
    } else {
      // This comes before the name is checked, since a header needn't have one.
      if is_first and is_repeated { check_not_heading(unicode.trim(before), line) }
      row = Row.parse(name, before, after, line)
      total = row.add_first_amount(total, line)
      figures.stalls.push(Stall { name: row.name, before: row.before, after: row.after })
    }

    is_first = false
  }

  if figures.stalls.is_empty() {
    fail Unreadable { message: "the table has no rows of figures" }
  }

  figures
}

fn is_word(cell: Str) -> Bool {
  // So a row of figures is never dropped as a header.
  claim if trimmed(cell).first() is some('0'..='9' | '.' | '-') { not result }

  unicode.trim(cell).chars.first() is some(c) and unicode.is_letter(c)
}

// Fails unless the cell is an amount. Only the user can say whether it's a heading or a gap.
fn check_not_heading(cell: Str, line: Int) {
  _ = parse_amount(cell, line) catch e {
    fail Unreadable { message: "{e.message}; --header accepts this row as a header" }
  }
}

// Whether each row but a header has become a stall, in order, and nothing else has.
spec fn are_stalls_of(stalls: [Stall], rows: [List<Text>], has_header: Bool) -> Bool {
  skipped = if rows.size > 0 and (has_header or has_headings(rows[0])) { 1 } else { 0 }
  stalls.size == rows.size - skipped
    and every i, stall in stalls { is_stall_of(stall, rows[i + skipped]) }
}

spec fn is_stall_of(stall: Stall, cells: [Text]) -> Bool {
  cells.size == 3
    and stall.name == trimmed(cells[0])
    and amount.spells(trimmed(cells[1]), stall.before)
    and amount.spells(trimmed(cells[2]), stall.after)
}

spec fn has_headings(cells: [Text]) -> Bool {
  cells.size == 3
    and trimmed(cells[1]) != trimmed(cells[2])
    and every cell in cells[1..] { cell.size <= Size.max_items() and is_word(cell) }
}
