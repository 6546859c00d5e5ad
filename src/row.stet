// One row's name and amounts, which are read in the same way from a plain table or an export.
import unicode
import ./amount { Amount }
import ./failures { Unreadable }
import ./sheet { trimmed }

pub data Row { name: Text, before: Amount, after: Amount }

// `line` is where the row starts in its file, for a refusal to name.
pub fn Row.parse(name: Str, before: Str, after: Str, line: Int) -> Row {
  claim if succeeds {
    result.name == trimmed(name)
      and amount.spells(trimmed(before), result.before)
      and amount.spells(trimmed(after), result.after)
  }

  if unicode.trim(name).is_empty() { fail Unreadable.at(line, "the row has no name") }
  Row {
    name: unicode.trim(name),
    before: parse_amount(unicode.trim(before), line),
    after: parse_amount(unicode.trim(after), line),
  }
}

// Returns the table's running total of first amounts, with this row's.
pub fn Row.add_first_amount(self, total: Amount, line: Int) -> Amount {
  Amount.of(total + @before)
    else fail Unreadable.at(line, "the first amounts add up to more than 10^18")
}

pub fn parse_amount(cell: Str, line: Int) -> Amount {
  amount.parse(cell) catch problem {
    fail Unreadable.at(line, "\"{unicode.truncate(cell, 40)}\" {problem.message}")
  }
}
