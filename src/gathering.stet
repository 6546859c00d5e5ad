// Keeps the stalls that lost the most, and gathers the rest into one.
part proofs/gathering

import ./amount { Amount }
import ./figures { Figures, Stall, Unreadable }
import ./ranking
import ./tally { lost }

// With no `top`, every stall is kept.
pub fn keep_top(take figures: Figures, top: Size?) -> Figures {
  spec given = old figures
  claim if top is none { succeeds and result == given }

  // Every stall is kept in its order, or else summed into the last one.
  claim if top is some(asked)
      and raised(given.stalls, asked) returns count
      and choose(given.stalls, count) returns marks {
    small = marked(given.stalls, marks, true)
    if small.size < 2 {
      succeeds and result == given
    } else if succeeds {
      result.stalls.last() is some(others)
        and is_sum_of(others, small)
        and result.stalls == marked(given.stalls, marks, false) + [others]
    } else {
      small.sum(stall => stall.after) > amount.largest
    }
  }

  // Gathering hides no loss, and changes none of the border's totals.
  claim if succeeds {
    result.stalls.sum(stall => lost(stall)) == given.stalls.sum(stall => lost(stall))
      and result.stalls.sum(stall => stall.before) == given.stalls.sum(stall => stall.before)
      and result.stalls.sum(stall => stall.row_count) == given.stalls.sum(stall => stall.row_count)
      and result.export_rows == given.export_rows
      and result.headings == given.headings
  }

  // Nor does it move the blame: the main causes are the same stalls, in the same order.
  claim if succeeds { main_causes(result.stalls) == main_causes(given.stalls) }

  wanted = top else return figures
  is_gathered = choose(figures.stalls, raised(figures.stalls, wanted))
  (kept, rest) = split(figures.stalls, is_gathered)
  if rest.size < 2 { return figures }
  others = sum_of(rest)
  proof losses_add_up(rest)
  proof totals_stay(figures.stalls, kept, rest, others)
  proof causes_stay(figures.stalls, is_gathered, others)
  Figures { ..figures, stalls: kept + [others] }
}

// Raises `top` by as little as it takes for the gathered stall not to be a main cause.
fn raised(stalls: [Stall], top: Size) -> Size {
  claim result >= top
  claim every count in top..=result {
    if choose(stalls, Size(count)) returns marks { takes_blame(stalls, marks) == (count < result) }
  }

  if not is_blamed(stalls, top) { return top }

  // Keeping more stalls never adds to the gathered one's loss, so bisection finds the fewest.
  var too_few = top, enough = stalls.size
  while enough - too_few > 1 {
    invariant top <= too_few < enough <= stalls.size
    invariant is_blamed(stalls, too_few)
    invariant if choose(stalls, enough) returns marks { not takes_blame(stalls, marks) }

    middle = (too_few + enough) / 2
    if is_blamed(stalls, middle) { too_few = middle } else { enough = middle }
  }

  prove every count in top..enough {
    if choose(stalls, Size(count)) returns marks { takes_blame(stalls, marks) }
  } by {
    fewer_are_blamed(stalls, Size(count), too_few)
  }

  enough
}

// Whether keeping `top` would leave a gathered stall that lost something, and no less than any.
fn is_blamed(stalls: [Stall], top: Size) -> Bool {
  claim choose(stalls, top) returns _ and result == takes_blame(stalls, choose(stalls, top))

  (_, rest) = split(stalls, choose(stalls, top))
  loss = rest.sum(stall => stall.loss())
  rest.size >= 2 and loss > 0 and stalls.all(stall => stall.loss() <= loss)
}

// Returns the stalls that are kept, and then the rest.
fn split(stalls: [Stall], is_gathered: [Bool]) -> (List<Stall>, List<Stall>) {
  proved require is_gathered.size == stalls.size
  claim result.0 == marked(stalls, is_gathered, false)
    and result.1 == marked(stalls, is_gathered, true)
  claim is_permutation(result.0 + result.1, stalls)

  var kept = List<Stall>(), rest = List<Stall>()
  for at, stall in stalls {
    invariant is_permutation(kept + rest, stalls[..at])

    if is_gathered[at] { rest.push(stall) } else { kept.push(stall) }
  }

  (kept, rest)
}

spec fn main_causes(stalls: [Stall]) -> [Stall] { losing(stalls, worst_loss(stalls)) }

spec fn losing(stalls: [Stall], loss: Int) -> [Stall] {
  stalls.filter(stall => lost(stall) == loss and loss > 0)
}

spec fn worst_loss(stalls: [Stall]) -> Int {
  claim result >= 0 and every stall in stalls { lost(stall) <= result }
  claim result == 0 or any stall in stalls { lost(stall) == result }

  last = stalls.last() else return 0
  max(worst_loss(stalls[..stalls.size - 1]), lost(last))
}

spec fn takes_blame(stalls: [Stall], marks: [Bool]) -> Bool {
  rest = marked(stalls, marks, true)
  rest.size >= 2 and rest.sum(stall => lost(stall)) >= max(worst_loss(stalls), 1)
}

spec fn marked(stalls: [Stall], marks: [Bool], mark: Bool) -> [Stall] {
  claim every stall in result {
    any i in 0..stalls.size { stalls[i] == stall and marks.get(i) == mark }
  }

  last = stalls.last() else return []
  earlier = marked(stalls[..stalls.size - 1], marks, mark)
  if marks.get(stalls.size - 1) == mark { earlier + [last] } else { earlier }
}

spec fn is_sum_of(others: Stall, rest: [Stall]) -> Bool {
  others.before == rest.sum(stall => stall.before)
    and others.after == rest.sum(stall => stall.after)
    and others.row_count == rest.sum(stall => stall.row_count)
}

// Marks the stalls that are to be gathered, if there are enough of them.
fn choose(stalls: [Stall], top: Size) -> List<Bool> {
  claim result.size == stalls.size

  // Those are all but the top ones, and any that grew if one that lost is among them.
  claim if biggest_losses(stalls, top) returns best {
    loses = any i in 0..stalls.size { not best[i] and lost(stalls[i]) > 0 }
    every i, stall in stalls {
      result[i] == not (best[i] or (loses and stall.after > stall.before))
    }
  }

  is_top = biggest_losses(stalls, top)
  has_loss = List.filled_by(stalls.size, at => not is_top[at] and stalls[at].loss() > 0).has(true)

  // A gain that was summed with a loss would cancel it, and the goat would be too small.
  List.filled_by(stalls.size, at => not is_top[at] and not (has_loss and stalls[at].grew()))
}

fn biggest_losses(stalls: [Stall], top: Size) -> List<Bool> {
  claim result.size == stalls.size and result.count(is_top => is_top) == min(top, stalls.size)
  claim every i in 0..stalls.size {
    every j in 0..stalls.size {
      if result[i] and not result[j] {
        lost(stalls[i]) > lost(stalls[j]) or (lost(stalls[i]) == lost(stalls[j]) and i < j)
      }
    }
  }

  ranking.pick_largest(stalls.map(stall => stall.loss()), min(top, stalls.size), amount.largest)
}

fn sum_of(rest: [Stall]) -> Stall {
  claim if succeeds {
    is_sum_of(result, rest)
  } else {
    rest.sum(stall => stall.after) > amount.largest
  }

  // The first amounts were limited as they were read, but the second ones could even pass an i128.
  var after: Amount = 0
  for stall in rest {
    after = Amount.of(after + stall.after) else fail Unreadable {
      message: "the second amounts that --top gathers add up to more than 10^18",
    }
  }

  Stall {
    name: "{rest.size.with_commas()} others",
    before: Amount(rest.sum(stall => stall.before)),
    after,
    row_count: rest.sum(stall => stall.row_count),
  }
}
