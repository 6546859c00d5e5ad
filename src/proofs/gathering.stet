// Why gathering keeps the totals and the main causes, and why N rises no further than it must.
part of gathering

// Unless a gain meets a loss, a sum of stalls loses just what they did.
proof fn losses_add_up(stalls: [Stall]) {
  require stalls.all(stall => stall.after <= stall.before)
    or stalls.all(stall => stall.after >= stall.before)
  claim stalls.sum(stall => lost(stall))
    == max(stalls.sum(stall => stall.before) - stalls.sum(stall => stall.after), 0)
}

proof fn totals_stay(stalls: [Stall], kept: [Stall], rest: [Stall], others: Stall) {
  require is_permutation(kept + rest, stalls)
  require is_sum_of(others, rest), lost(others) == rest.sum(stall => lost(stall))
  claim (kept + [others]).sum(stall => lost(stall)) == stalls.sum(stall => lost(stall))
  claim (kept + [others]).sum(stall => stall.before) == stalls.sum(stall => stall.before)
  claim (kept + [others]).sum(stall => stall.row_count) == stalls.sum(stall => stall.row_count)
}

proof fn causes_stay(stalls: [Stall], fates: [Fate], others: Stall) {
  require fates.size == stalls.size
  require lost(others) == with_fate(stalls, fates, :gathered).sum(stall => lost(stall))
  require lost(others) < max(worst_loss(stalls), 1)
  claim main_causes(with_fate(stalls, fates, :kept) + [others]) == main_causes(stalls)

  worst_are_kept(stalls, fates, worst_loss(stalls))
  kept = with_fate(stalls, fates, :kept)
  prove worst_loss(kept) == worst_loss(stalls)
}

// If the rest lost less than this between them, none of them lost this much.
proof fn worst_are_kept(stalls: [Stall], fates: [Fate], loss: Int) {
  require stalls.size <= fates.size
  require with_fate(stalls, fates, :gathered).sum(stall => lost(stall)) < max(loss, 1)
  claim losing(with_fate(stalls, fates, :kept), loss) == losing(stalls, loss)

  if stalls.size > 0 { worst_are_kept(stalls[..stalls.size - 1], fates, loss) }
}

// Keeping fewer stalls only adds to those that are gathered.
proof fn fewer_are_blamed(stalls: [Stall], fewer: Size, more: Size) {
  require fewer <= more
  claim if decide_fates(stalls, fewer) returns wide and decide_fates(stalls, more) returns narrow {
    if gathered_takes_blame(stalls, narrow) { gathered_takes_blame(stalls, wide) }
  }

  if decide_fates(stalls, fewer) returns wide
      and decide_fates(stalls, more) returns narrow
      and gathered_takes_blame(stalls, narrow) {
    few = are_in_top(stalls, fewer)
    many = are_in_top(stalls, more)

    // The many can't all be among the few, unless they're the same stalls.
    if is_subset(many, few) { subset_is_smaller(many, few) }

    // If one of the few weren't among the many, all of those would outrank it, and be among the
    // few.
    prove is_subset(few, many)
    subset_loses_less(stalls, narrow, wide)
  }
}

spec fn is_subset(narrow: [Bool], wide: [Bool]) -> Bool {
  narrow.size == wide.size and every i in 0..wide.size { wide[i] or not narrow[i] }
}

proof fn subset_is_smaller(narrow: [Bool], wide: [Bool]) {
  require is_subset(narrow, wide)
  claim narrow.count(is_top => is_top) < wide.count(is_top => is_top) or narrow == wide

  if wide.size > 0 {
    subset_is_smaller(narrow[..wide.size - 1], wide[..wide.size - 1])
  }
}

proof fn subset_loses_less(stalls: [Stall], narrow: [Fate], wide: [Fate]) {
  require narrow.size == wide.size, stalls.size <= wide.size
  require every i in 0..wide.size { wide[i] is :gathered or narrow[i] is :kept }
  claim with_fate(stalls, narrow, :gathered).size <= with_fate(stalls, wide, :gathered).size
  claim with_fate(stalls, narrow, :gathered).sum(stall => lost(stall))
    <= with_fate(stalls, wide, :gathered).sum(stall => lost(stall))

  if stalls.size > 0 { subset_loses_less(stalls[..stalls.size - 1], narrow, wide) }
}
