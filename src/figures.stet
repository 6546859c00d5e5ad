// The table of before and after figures, and how it's read from CSV.
import csv
import unicode
import ./amount { Amount }

pub data Row { name: Text, before: Amount, after: Amount }

pub fn Row.loss(self) -> Amount {
  if @after < @before { @before - @after } else { 0 }
}

pub fn Row.grew(self) -> Bool { @after > @before }

// The headings are those of the two columns of amounts.
pub data Figures { rows: List<Row>, headings: (Text, Text) = ("before", "after") }

pub data Unreadable { message: Text }

// The first row is a header if `has_header` says so, or if it has words where the amounts go.
pub fn parse(text: Str, has_header: Bool = false) -> Figures {
  var reader = csv.reader(text, ','), figures = Figures { rows: [] }
  var is_first = true, total: Amount = 0
  while (reader.next() catch e { fail refusal(e.line, "{e.kind.message()}") }) {
    line = reader.line
    cells: List<Text> = reader.row.map(cell => Text(unicode.trim(cell)))
    if cells.all(cell => cell.is_empty()) { continue }
    [name, before, after] = cells else fail refusal(
      line,
      "expected a name and two amounts, but found {cells.size.with_noun("cell", "cells")}",
    )

    if is_first and (has_header or (is_word(before) and is_word(after))) {
      figures.headings = (before, after)
    } else {
      if name.is_empty() { fail refusal(line, "the row has no name") }
      row = Row { name, before: parse_amount(before, line), after: parse_amount(after, line) }
      total = Amount.of(total + row.before)
        else fail refusal(line, "the first amounts add up to more than 10^18")
      figures.rows.push(row)
    }

    is_first = false
  }

  if figures.rows.is_empty() {
    fail Unreadable { message: "the table has no rows of figures" }
  }

  figures
}

fn is_word(cell: Str) -> Bool { cell.char_list().first() is some(c) and unicode.is_letter(c) }

fn parse_amount(cell: Str, line: Int) -> Amount {
  amount.parse(cell) catch problem {
    fail refusal(line, "\"{unicode.truncate(cell, 40)}\" {problem.message}")
  }
}

fn refusal(line: Int, reason: Str) -> Unreadable { Unreadable { message: "line {line}: {reason}" } }
