// Keeps the stalls that lost the most, and gathers the rest into one.
import ./amount { Amount }
import ./figures { Figures, Row, Unreadable }
import ./ranking
import ./tally { lost }

// With no `top`, every stall is kept.
pub fn keep_top(take figures: Figures, top: Size?) -> Figures {
  spec given = old figures
  claim if top is none { succeeds and result == given }

  // Every stall is kept in its order, or else summed into the last one.
  claim if top is some(count) and choose(given.rows, count) returns marks {
    small = marked(given.rows, marks, true)
    if small.size < 2 {
      succeeds and result == given
    } else if succeeds {
      result.rows.last() is some(others)
        and is_sum_of(others, small)
        and result.rows == marked(given.rows, marks, false) + [others]
    } else {
      small.sum(row => row.after) > amount.largest
    }
  }

  // Gathering hides no loss, and changes none of the border's totals.
  claim if succeeds {
    result.rows.sum(row => lost(row)) == given.rows.sum(row => lost(row))
      and result.rows.sum(row => row.before) == given.rows.sum(row => row.before)
      and result.rows.sum(row => row.sources) == given.rows.sum(row => row.sources)
      and result.export_rows == given.export_rows
      and result.headings == given.headings
  }

  // Nor does it move the blame: the main causes are the same stalls, in the same order.
  claim if succeeds { main_causes(result.rows) == main_causes(given.rows) }

  wanted = top else return figures
  is_gathered = choose(figures.rows, wanted)
  var kept = List<Row>(), rest = List<Row>()
  for at, row in figures.rows {
    spec done = figures.rows[..at]

    invariant kept == marked(done, is_gathered, false) and rest == marked(done, is_gathered, true)
    invariant is_permutation(kept + rest, done)

    if is_gathered[at] { rest.push(row) } else { kept.push(row) }
  }

  if rest.size < 2 { return figures }
  proof losses_add_up(rest)
  kept.push(sum_of(rest))
  Figures { ..figures, rows: kept }
}

spec fn main_causes(rows: [Row]) -> [Row] {
  rows.filter(row => lost(row) > 0 and every other in rows { lost(other) <= lost(row) })
}

spec fn marked(rows: [Row], marks: [Bool], mark: Bool) -> [Row] {
  claim every row in result {
    any i in 0..rows.size { rows[i] == row and marks.get(i) == mark }
  }

  last = rows.last() else return []
  earlier = marked(rows[..rows.size - 1], marks, mark)
  if marks.get(rows.size - 1) == mark { earlier + [last] } else { earlier }
}

spec fn is_sum_of(others: Row, rest: [Row]) -> Bool {
  others.before == rest.sum(row => row.before)
    and others.after == rest.sum(row => row.after)
    and others.sources == rest.sum(row => row.sources)
}

// Marks the stalls that are to be gathered, if there are enough of them.
fn choose(rows: [Row], top: Size) -> List<Bool> {
  claim result.size == rows.size

  // Those are all but the top ones, and any that grew if one that lost is among them.
  claim if biggest_losses(rows, top) returns best {
    loses = any i in 0..rows.size { not best[i] and lost(rows[i]) > 0 }
    every i, row in rows {
      result[i] == not (best[i] or (loses and row.after > row.before))
    }
  }

  is_top = biggest_losses(rows, top)
  has_loss = List.filled_by(rows.size, at => not is_top[at] and rows[at].loss() > 0).has(true)

  // A gain that was summed with a loss would cancel it, and the goat would be too small.
  List.filled_by(rows.size, at => not is_top[at] and not (has_loss and rows[at].grew()))
}

fn biggest_losses(rows: [Row], top: Size) -> List<Bool> {
  claim result.size == rows.size and result.count(is_top => is_top) == min(top, rows.size)
  claim every i in 0..rows.size {
    every j in 0..rows.size {
      if result[i] and not result[j] {
        lost(rows[i]) > lost(rows[j]) or (lost(rows[i]) == lost(rows[j]) and i < j)
      }
    }
  }

  ranking.pick_largest(rows.map(row => row.loss()), min(top, rows.size), amount.largest)
}

fn sum_of(rest: [Row]) -> Row {
  claim if succeeds { is_sum_of(result, rest) } else { rest.sum(row => row.after) > amount.largest }

  // The first amounts were limited as they were read, but the second ones could even pass an i128.
  var after: Amount = 0
  for row in rest {
    after = Amount.of(after + row.after) else fail Unreadable {
      message: "the second amounts that --top gathers add up to more than 10^18",
    }
  }

  Row {
    name: "{rest.size.with_commas()} others",
    before: Amount(rest.sum(row => row.before)),
    after,
    sources: rest.sum(row => row.sources),
  }
}

// Unless a gain meets a loss, a sum of stalls loses just what they did.
proof fn losses_add_up(rows: [Row]) {
  require rows.all(row => row.after <= row.before) or rows.all(row => row.after >= row.before)
  claim rows.sum(row => lost(row))
    == max(rows.sum(row => row.before) - rows.sum(row => row.after), 0)
}
