// Keeps the stalls that lost the most, and gathers the rest into one.
import ./amount { Amount }
import ./figures { Figures, Row, Unreadable }
import ./ranking

// With no `top`, every stall is kept.
pub fn keep_top(take figures: Figures, top: Size?) -> Figures {
  wanted = top else return figures
  is_gathered = choose(figures.rows, wanted)
  var kept = List<Row>(), rest = List<Row>()
  for at, row in figures.rows {
    if is_gathered[at] { rest.push(row) } else { kept.push(row) }
  }

  if rest.size < 2 { return figures }
  kept.push(sum_of(rest))
  Figures { ..figures, rows: kept }
}

// Marks the stalls that are to be gathered, if there are enough of them.
fn choose(rows: [Row], top: Size) -> List<Bool> {
  is_top = ranking.pick_largest(rows.map(row => row.loss()), min(top, rows.size), amount.largest)
  has_loss = List.filled_by(rows.size, at => not is_top[at] and rows[at].loss() > 0).has(true)

  // A gain that was summed with a loss would cancel it, and the goat would be too small.
  List.filled_by(rows.size, at => not is_top[at] and not (has_loss and rows[at].grew()))
}

fn sum_of(rest: [Row]) -> Row {
  // The first amounts were limited as they were read, but the second ones could even pass an i128.
  var after: Amount = 0
  for row in rest {
    after = Amount.of(after + row.after) else fail Unreadable {
      message: "the second amounts that --top gathers add up to more than 10^18",
    }
  }

  Row {
    name: "{rest.size.with_commas()} others",
    before: Amount(rest.sum(row => row.before)),
    after,
    sources: rest.sum(row => row.sources),
  }
}
