// Keeps the stalls that lost the most, and gathers the rest into one.
part proofs/gathering

import ./amount { Amount }
import ./figures { Figures, Row, Unreadable }
import ./ranking
import ./tally { lost }

// With no `top`, every stall is kept.
pub fn keep_top(take figures: Figures, top: Size?) -> Figures {
  spec given = old figures
  claim if top is none { succeeds and result == given }

  // Every stall is kept in its order, or else summed into the last one.
  claim if top is some(asked)
      and raised(given.rows, asked) returns count
      and choose(given.rows, count) returns marks {
    small = marked(given.rows, marks, true)
    if small.size < 2 {
      succeeds and result == given
    } else if succeeds {
      result.rows.last() is some(others)
        and is_sum_of(others, small)
        and result.rows == marked(given.rows, marks, false) + [others]
    } else {
      small.sum(row => row.after) > amount.largest
    }
  }

  // Gathering hides no loss, and changes none of the border's totals.
  claim if succeeds {
    result.rows.sum(row => lost(row)) == given.rows.sum(row => lost(row))
      and result.rows.sum(row => row.before) == given.rows.sum(row => row.before)
      and result.rows.sum(row => row.sources) == given.rows.sum(row => row.sources)
      and result.export_rows == given.export_rows
      and result.headings == given.headings
  }

  // Nor does it move the blame: the main causes are the same stalls, in the same order.
  claim if succeeds { main_causes(result.rows) == main_causes(given.rows) }

  wanted = top else return figures
  is_gathered = choose(figures.rows, raised(figures.rows, wanted))
  (kept, rest) = split(figures.rows, is_gathered)
  if rest.size < 2 { return figures }
  others = sum_of(rest)
  proof losses_add_up(rest)
  proof totals_stay(figures.rows, kept, rest, others)
  proof causes_stay(figures.rows, is_gathered, others)
  Figures { ..figures, rows: kept + [others] }
}

// Raises `top` by as little as it takes for the gathered stall not to be a main cause.
fn raised(rows: [Row], top: Size) -> Size {
  claim result >= top
  claim every count in top..=result {
    if choose(rows, Size(count)) returns marks { takes_blame(rows, marks) == (count < result) }
  }

  if not is_blamed(rows, top) { return top }

  // Keeping more stalls never adds to the gathered one's loss, so bisection finds the fewest.
  var too_few = top, enough = rows.size
  while enough - too_few > 1 {
    invariant top <= too_few < enough <= rows.size
    invariant is_blamed(rows, too_few)
    invariant if choose(rows, enough) returns marks { not takes_blame(rows, marks) }

    middle = (too_few + enough) / 2
    if is_blamed(rows, middle) { too_few = middle } else { enough = middle }
  }

  prove every count in top..enough {
    if choose(rows, Size(count)) returns marks { takes_blame(rows, marks) }
  } by {
    fewer_are_blamed(rows, Size(count), too_few)
  }

  enough
}

// Whether keeping `top` would leave a gathered stall that lost something, and no less than any.
fn is_blamed(rows: [Row], top: Size) -> Bool {
  claim choose(rows, top) returns _ and result == takes_blame(rows, choose(rows, top))

  (_, rest) = split(rows, choose(rows, top))
  loss = rest.sum(row => row.loss())
  rest.size >= 2 and loss > 0 and rows.all(row => row.loss() <= loss)
}

// Returns the stalls that are kept, and then the rest.
fn split(rows: [Row], is_gathered: [Bool]) -> (List<Row>, List<Row>) {
  proved require is_gathered.size == rows.size
  claim result.0 == marked(rows, is_gathered, false) and result.1 == marked(rows, is_gathered, true)
  claim is_permutation(result.0 + result.1, rows)

  var kept = List<Row>(), rest = List<Row>()
  for at, row in rows {
    invariant is_permutation(kept + rest, rows[..at])

    if is_gathered[at] { rest.push(row) } else { kept.push(row) }
  }

  (kept, rest)
}

spec fn main_causes(rows: [Row]) -> [Row] { losing(rows, worst_loss(rows)) }

spec fn losing(rows: [Row], loss: Int) -> [Row] {
  rows.filter(row => lost(row) == loss and loss > 0)
}

spec fn worst_loss(rows: [Row]) -> Int {
  claim result >= 0 and every row in rows { lost(row) <= result }
  claim result == 0 or any row in rows { lost(row) == result }

  last = rows.last() else return 0
  max(worst_loss(rows[..rows.size - 1]), lost(last))
}

spec fn takes_blame(rows: [Row], marks: [Bool]) -> Bool {
  rest = marked(rows, marks, true)
  rest.size >= 2 and rest.sum(row => lost(row)) >= max(worst_loss(rows), 1)
}

spec fn marked(rows: [Row], marks: [Bool], mark: Bool) -> [Row] {
  claim every row in result {
    any i in 0..rows.size { rows[i] == row and marks.get(i) == mark }
  }

  last = rows.last() else return []
  earlier = marked(rows[..rows.size - 1], marks, mark)
  if marks.get(rows.size - 1) == mark { earlier + [last] } else { earlier }
}

spec fn is_sum_of(others: Row, rest: [Row]) -> Bool {
  others.before == rest.sum(row => row.before)
    and others.after == rest.sum(row => row.after)
    and others.sources == rest.sum(row => row.sources)
}

// Marks the stalls that are to be gathered, if there are enough of them.
fn choose(rows: [Row], top: Size) -> List<Bool> {
  claim result.size == rows.size

  // Those are all but the top ones, and any that grew if one that lost is among them.
  claim if biggest_losses(rows, top) returns best {
    loses = any i in 0..rows.size { not best[i] and lost(rows[i]) > 0 }
    every i, row in rows {
      result[i] == not (best[i] or (loses and row.after > row.before))
    }
  }

  is_top = biggest_losses(rows, top)
  has_loss = List.filled_by(rows.size, at => not is_top[at] and rows[at].loss() > 0).has(true)

  // A gain that was summed with a loss would cancel it, and the goat would be too small.
  List.filled_by(rows.size, at => not is_top[at] and not (has_loss and rows[at].grew()))
}

fn biggest_losses(rows: [Row], top: Size) -> List<Bool> {
  claim result.size == rows.size and result.count(is_top => is_top) == min(top, rows.size)
  claim every i in 0..rows.size {
    every j in 0..rows.size {
      if result[i] and not result[j] {
        lost(rows[i]) > lost(rows[j]) or (lost(rows[i]) == lost(rows[j]) and i < j)
      }
    }
  }

  ranking.pick_largest(rows.map(row => row.loss()), min(top, rows.size), amount.largest)
}

fn sum_of(rest: [Row]) -> Row {
  claim if succeeds { is_sum_of(result, rest) } else { rest.sum(row => row.after) > amount.largest }

  // The first amounts were limited as they were read, but the second ones could even pass an i128.
  var after: Amount = 0
  for row in rest {
    after = Amount.of(after + row.after) else fail Unreadable {
      message: "the second amounts that --top gathers add up to more than 10^18",
    }
  }

  Row {
    name: "{rest.size.with_commas()} others",
    before: Amount(rest.sum(row => row.before)),
    after,
    sources: rest.sum(row => row.sources),
  }
}
