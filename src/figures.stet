// The table of before and after figures, and how it's read from CSV.
import csv
import unicode
import ./amount { Amount }
import ./sheet { is_filled, trimmed }

// What one row of the table says.
pub data Row { name: Text, before: Amount, after: Amount }

// What's drawn as one awning and its shadow: the sum of `row_count` of the table's rows.
pub data Stall { name: Text, before: Amount, after: Amount, row_count: Size = 1 }

pub fn Stall.loss(self) -> Amount {
  if @after < @before { @before - @after } else { 0 }
}

pub fn Stall.grew(self) -> Bool { @after > @before }

pub data Figures {
  stalls: List<Stall>,
  headings: (Text, Text) = ("before", "after"),  // Those of the two columns of amounts.
  export_rows: Size? = none,  // How many rows the export had, whether or not they counted.
}

pub data Unreadable { message: Text }

pub fn Unreadable.at(line: Int, reason: Str) -> Unreadable {
  Unreadable { message: "line {line}: {reason}" }
}

// The first row is a header if `has_header` says so, or if it has two different words for amounts.
pub fn parse(text: Str, has_header: Bool = false) -> Figures {
  // Damaged CSV is refused, and not read as far as the damage.
  claim if csv.rows(text, ',') fails _ { fails }

  claim if succeeds and csv.rows(text, ',') returns written {
    are_stalls_of(result.stalls, written.filter(cells => is_filled(cells)), has_header)
  }

  // A first row that says the same for both amounts is never dropped unasked.
  claim if succeeds and not has_header and csv.rows(text, ',') returns written {
    lines = written.filter(cells => is_filled(cells))
    if trimmed(lines[0][1]) == trimmed(lines[0][2]) { result.stalls.size == lines.size }
  }

  claim if succeeds {
    result.stalls.size > 0 and result.stalls.sum(stall => stall.before) <= amount.largest
  }

  var reader = sheet.Reader(text), figures = Figures { stalls: [] }
  var is_first = true, total: Amount = 0
  while reader.next() {
    invariant reader.is_sound() and reader.text == text
    invariant is_first == (reader.rows().size == 0)
    invariant total == figures.stalls.sum(stall => stall.before)
    invariant are_stalls_of(figures.stalls, reader.rows(), has_header)

    line = reader.line()
    cells = reader.cells()
    [name, before, after] = cells else fail Unreadable.at(
      line,
      "expected a name and two amounts, but found {cells.size.with_noun("cell", "cells")}",
    )

    is_repeated = unicode.trim(before) == unicode.trim(after)
    if is_first and (has_header or (is_word(before) and is_word(after) and not is_repeated)) {
      figures.headings = (unicode.trim(before), unicode.trim(after))
    } else {
      // This comes before the name is checked, since a header needn't have one.
      if is_first and is_repeated { check_not_heading(unicode.trim(before), line) }
      row = parse_row(name, before, after, line)
      total = add_first_amount(total, row, line)
      figures.stalls.push(Stall { name: row.name, before: row.before, after: row.after })
    }

    is_first = false
  }

  if figures.stalls.is_empty() {
    fail Unreadable { message: "the table has no rows of figures" }
  }

  figures
}

pub fn parse_row(name: Str, before: Str, after: Str, line: Int) -> Row {
  claim if succeeds {
    result.name == trimmed(name)
      and amount.spells(trimmed(before), result.before)
      and amount.spells(trimmed(after), result.after)
  }

  if unicode.trim(name).is_empty() { fail Unreadable.at(line, "the row has no name") }
  Row {
    name: unicode.trim(name),
    before: parse_amount(unicode.trim(before), line),
    after: parse_amount(unicode.trim(after), line),
  }
}

pub fn add_first_amount(total: Amount, row: Row, line: Int) -> Amount {
  Amount.of(total + row.before)
    else fail Unreadable.at(line, "the first amounts add up to more than 10^18")
}

// Whether each row but a header has become a stall, in order, and nothing else has.
spec fn are_stalls_of(stalls: [Stall], lines: [List<Text>], has_header: Bool) -> Bool {
  skipped = if lines.size > 0 and (has_header or has_headings(lines[0])) { 1 } else { 0 }
  stalls.size == lines.size - skipped
    and every i, stall in stalls { is_stall_of(stall, lines[i + skipped]) }
}

spec fn is_stall_of(stall: Stall, cells: [Text]) -> Bool {
  cells.size == 3
    and stall.name == trimmed(cells[0])
    and amount.spells(trimmed(cells[1]), stall.before)
    and amount.spells(trimmed(cells[2]), stall.after)
}

spec fn has_headings(cells: [Text]) -> Bool {
  cells.size == 3
    and trimmed(cells[1]) != trimmed(cells[2])
    and every cell in cells[1..] { cell.size <= Size.max_items() and is_word(cell) }
}

fn is_word(cell: Str) -> Bool {
  // So a row of figures is never dropped as a header.
  claim if trimmed(cell).first() is some('0'..='9' | '.' | '-') { not result }

  unicode.trim(cell).chars.first() is some(c) and unicode.is_letter(c)
}

fn parse_amount(cell: Str, line: Int) -> Amount {
  amount.parse(cell) catch problem {
    fail Unreadable.at(line, "\"{unicode.truncate(cell, 40)}\" {problem.message}")
  }
}

// Fails unless the cell is an amount. Only the user can say whether it's a heading or a gap.
fn check_not_heading(cell: Str, line: Int) {
  _ = parse_amount(cell, line) catch e {
    fail Unreadable { message: "{e.message}; --header accepts this row as a header" }
  }
}
