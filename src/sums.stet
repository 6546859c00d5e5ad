// Adds up the rows of each name.
import ./amount { Amount }
import ./figures { Row }

pub type Sums { by_name: Map<Text, Row> = Map(), offered: Amount = 0 }

pub fn Sums.new() -> Sums { Sums {} }

// `line` is where the row is in its file.
pub fn Sums.add(edit self, row: Row, line: Int) {
  // This limit covers each name's first amounts too.
  @offered = figures.add_first_amount(@offered, row, line)
  so_far = @by_name.get(row.name) else Row { name: row.name, before: 0, after: 0, sources: 0 }
  after = Amount.of(so_far.after + row.after)
    else fail figures.refusal(line, "this name's second amounts add up to more than 10^18")
  @by_name[row.name] = Row {
    name: row.name,
    before: so_far.before + row.before,
    after,
    sources: so_far.sources + 1,
  }
}

// Returns a row for each name. Text is compared by its UTF-8, which keeps code points in order.
pub fn Sums.stalls(self) -> List<Row> { @by_name.keys().sorted().map(name => @by_name[name]) }
