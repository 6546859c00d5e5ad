// Keeps the stalls that lost the most, and gathers the rest into one.
part proofs/gathering

import ./amount { Amount }
import ./failures { Unreadable }
import ./figures { Figures, Stall }
import ./ranking
import ./tally { lost }

type Fate = kept | gathered

// With no `top`, every stall is kept.
pub fn keep_top(take figures: Figures, top: Size?) -> Figures {
  spec given = old figures
  claim if top is none { succeeds and result == given }

  // Every stall is kept in its order, or else summed into the last one.
  claim if top is some(asked)
      and raise_top(given.stalls, asked) returns count
      and decide_fates(given.stalls, count) returns fates {
    to_gather = with_fate(given.stalls, fates, :gathered)
    if to_gather.size < 2 {
      succeeds and result == given
    } else if succeeds {
      result.stalls.last() is some(others)
        and is_sum_of(others, to_gather)
        and result.stalls == with_fate(given.stalls, fates, :kept) + [others]
    } else {
      to_gather.sum(stall => stall.after) > amount.largest
    }
  }

  // Gathering hides no loss, and changes none of the border's totals.
  claim if succeeds {
    result.stalls.sum(stall => lost(stall)) == given.stalls.sum(stall => lost(stall))
      and result.stalls.sum(stall => stall.before) == given.stalls.sum(stall => stall.before)
      and result.stalls.sum(stall => stall.row_count) == given.stalls.sum(stall => stall.row_count)
      and result.export_rows == given.export_rows
      and result.headings == given.headings
  }

  // Nor does it move the blame: the main causes are the same stalls, in the same order.
  claim if succeeds { main_causes(result.stalls) == main_causes(given.stalls) }

  wanted = top else return figures
  fates = decide_fates(figures.stalls, raise_top(figures.stalls, wanted))
  (kept, rest) = split(figures.stalls, fates)
  if rest.size < 2 { return figures }
  others = sum_of(rest)
  proof losses_add_up(rest)
  proof totals_stay(figures.stalls, kept, rest, others)
  proof causes_stay(figures.stalls, fates, others)
  Figures { ..figures, stalls: kept + [others] }
}

// Raises `top` by as little as it takes for the gathered stall not to be a main cause.
fn raise_top(stalls: [Stall], top: Size) -> Size {
  claim result >= top
  claim every count in top..=result {
    if decide_fates(stalls, Size(count)) returns fates {
      gathered_takes_blame(stalls, fates) == (count < result)
    }
  }

  if not would_blame_gathered(stalls, top) { return top }

  // Keeping more stalls never adds to the gathered one's loss, so bisection finds the fewest.
  var too_few = top, enough = stalls.size
  while enough - too_few > 1 {
    invariant top <= too_few < enough <= stalls.size
    invariant would_blame_gathered(stalls, too_few)
    invariant if decide_fates(stalls, enough) returns fates {
      not gathered_takes_blame(stalls, fates)
    }

    middle = (too_few + enough) / 2
    if would_blame_gathered(stalls, middle) { too_few = middle } else { enough = middle }
  }

  prove every count in top..enough {
    if decide_fates(stalls, Size(count)) returns fates { gathered_takes_blame(stalls, fates) }
  } by {
    fewer_are_blamed(stalls, Size(count), too_few)
  }

  enough
}

// Whether keeping `top` would leave a gathered stall that lost something, and no less than any.
fn would_blame_gathered(stalls: [Stall], top: Size) -> Bool {
  claim decide_fates(stalls, top) returns _
    and result == gathered_takes_blame(stalls, decide_fates(stalls, top))

  (_, rest) = split(stalls, decide_fates(stalls, top))
  loss = rest.sum(stall => stall.loss())
  rest.size >= 2 and loss > 0 and stalls.all(stall => stall.loss() <= loss)
}

// Returns each stall's fate if `top` are to be kept. It's for the caller to see that at least two
// are gathered.
fn decide_fates(stalls: [Stall], top: Size) -> List<Fate> {
  claim result.size == stalls.size

  // The top ones are kept, and so are any that grew if one of the rest lost something.
  claim if are_in_top(stalls, top) returns in_top {
    rest_lost = any i in 0..stalls.size { not in_top[i] and lost(stalls[i]) > 0 }
    every i, stall in stalls {
      (result[i] is :kept) == (in_top[i] or (rest_lost and stall.after > stall.before))
    }
  }

  is_top = are_in_top(stalls, top)
  has_rest_lost =
    List.filled_by(stalls.size, at => not is_top[at] and stalls[at].loss() > 0).has(true)

  // A gain that was summed with a loss would cancel it, and the goat would be too small.
  List.filled_by(stalls.size, at => {
    if is_top[at] or (has_rest_lost and stalls[at].grew()) { Fate.kept } else { Fate.gathered }
  })
}

// Returns whether each stall is among the `top` that lost the most. The earlier wins a tie.
fn are_in_top(stalls: [Stall], top: Size) -> List<Bool> {
  claim result.size == stalls.size and result.count(is_top => is_top) == min(top, stalls.size)
  claim every i in 0..stalls.size {
    every j in 0..stalls.size {
      if result[i] and not result[j] {
        lost(stalls[i]) > lost(stalls[j]) or (lost(stalls[i]) == lost(stalls[j]) and i < j)
      }
    }
  }

  ranking.pick_largest(stalls.map(stall => stall.loss()), min(top, stalls.size), amount.largest)
}

// Returns the stalls that are kept, and then the rest.
fn split(stalls: [Stall], fates: [Fate]) -> (List<Stall>, List<Stall>) {
  proved require fates.size == stalls.size
  claim result.0 == with_fate(stalls, fates, :kept)
    and result.1 == with_fate(stalls, fates, :gathered)
  claim is_permutation(result.0 + result.1, stalls)

  var kept = List<Stall>(), rest = List<Stall>()
  for at, stall in stalls {
    invariant is_permutation(kept + rest, stalls[..at])

    if fates[at] is :gathered { rest.push(stall) } else { kept.push(stall) }
  }

  (kept, rest)
}

// Returns the gathered stall.
fn sum_of(rest: [Stall]) -> Stall {
  claim if succeeds {
    is_sum_of(result, rest)
  } else {
    rest.sum(stall => stall.after) > amount.largest
  }

  // The first amounts were limited as they were read, but the second ones could even pass an i128.
  var after: Amount = 0
  for stall in rest {
    after = Amount.of(after + stall.after) else fail Unreadable {
      message: "the second amounts that --top gathers add up to more than 10^18",
    }
  }

  Stall {
    name: "{rest.size.with_commas()} others",
    before: Amount(rest.sum(stall => stall.before)),
    after,
    row_count: rest.sum(stall => stall.row_count),
  }
}

// The rest of this file is the terms that the claims above use.

spec fn main_causes(stalls: [Stall]) -> [Stall] { losing(stalls, worst_loss(stalls)) }

spec fn losing(stalls: [Stall], loss: Int) -> [Stall] {
  stalls.filter(stall => lost(stall) == loss and loss > 0)
}

spec fn worst_loss(stalls: [Stall]) -> Int {
  claim result >= 0 and every stall in stalls { lost(stall) <= result }
  claim result == 0 or any stall in stalls { lost(stall) == result }

  last = stalls.last() else return 0
  max(worst_loss(stalls[..stalls.size - 1]), lost(last))
}

// Whether there's a gathered stall, and it would be a main cause.
spec fn gathered_takes_blame(stalls: [Stall], fates: [Fate]) -> Bool {
  rest = with_fate(stalls, fates, :gathered)
  rest.size >= 2 and rest.sum(stall => lost(stall)) >= max(worst_loss(stalls), 1)
}

// The stalls that have this fate, in order.
spec fn with_fate(stalls: [Stall], fates: [Fate], fate: Fate) -> [Stall] {
  claim every stall in result {
    any i in 0..stalls.size { stalls[i] == stall and fates.get(i) == fate }
  }

  last = stalls.last() else return []
  earlier = with_fate(stalls[..stalls.size - 1], fates, fate)
  if fates.get(stalls.size - 1) == fate { earlier + [last] } else { earlier }
}

spec fn is_sum_of(others: Stall, rest: [Stall]) -> Bool {
  others.before == rest.sum(stall => stall.before)
    and others.after == rest.sum(stall => stall.after)
    and others.row_count == rest.sum(stall => stall.row_count)
}
