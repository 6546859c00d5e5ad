// Why gathering keeps the totals and the main causes, and why N rises no further than it must.
part of gathering

// Unless a gain meets a loss, a sum of stalls loses just what they did.
proof fn losses_add_up(rows: [Row]) {
  require rows.all(row => row.after <= row.before) or rows.all(row => row.after >= row.before)
  claim rows.sum(row => lost(row))
    == max(rows.sum(row => row.before) - rows.sum(row => row.after), 0)
}

proof fn totals_stay(rows: [Row], kept: [Row], rest: [Row], others: Row) {
  require is_permutation(kept + rest, rows)
  require is_sum_of(others, rest), lost(others) == rest.sum(row => lost(row))
  claim (kept + [others]).sum(row => lost(row)) == rows.sum(row => lost(row))
  claim (kept + [others]).sum(row => row.before) == rows.sum(row => row.before)
  claim (kept + [others]).sum(row => row.sources) == rows.sum(row => row.sources)
}

proof fn causes_stay(rows: [Row], marks: [Bool], others: Row) {
  require marks.size == rows.size
  require lost(others) == marked(rows, marks, true).sum(row => lost(row))
  require lost(others) < max(worst_loss(rows), 1)
  claim main_causes(marked(rows, marks, false) + [others]) == main_causes(rows)

  worst_are_kept(rows, marks, worst_loss(rows))
  kept = marked(rows, marks, false)
  prove worst_loss(kept) == worst_loss(rows)
}

// If the rest lost less than this between them, none of them lost this much.
proof fn worst_are_kept(rows: [Row], marks: [Bool], loss: Int) {
  require rows.size <= marks.size
  require marked(rows, marks, true).sum(row => lost(row)) < max(loss, 1)
  claim losing(marked(rows, marks, false), loss) == losing(rows, loss)

  if rows.size > 0 { worst_are_kept(rows[..rows.size - 1], marks, loss) }
}

// Keeping fewer stalls only adds to those that are gathered.
proof fn fewer_are_blamed(rows: [Row], fewer: Size, more: Size) {
  require fewer <= more
  claim if choose(rows, fewer) returns wide and choose(rows, more) returns narrow {
    if takes_blame(rows, narrow) { takes_blame(rows, wide) }
  }

  if choose(rows, fewer) returns wide
      and choose(rows, more) returns narrow
      and takes_blame(rows, narrow) {
    few = biggest_losses(rows, fewer)
    many = biggest_losses(rows, more)
    if is_subset(many, few) { subset_is_smaller(many, few) }

    // If one of the few weren't among the many, all of those would outrank it, and be among the
    // few.
    prove is_subset(few, many)
    subset_loses_less(rows, narrow, wide)
  }
}

spec fn is_subset(narrow: [Bool], wide: [Bool]) -> Bool {
  narrow.size == wide.size and every i in 0..wide.size { wide[i] or not narrow[i] }
}

proof fn subset_is_smaller(narrow: [Bool], wide: [Bool]) {
  require is_subset(narrow, wide)
  claim narrow.count(is_top => is_top) < wide.count(is_top => is_top) or narrow == wide

  if wide.size > 0 {
    subset_is_smaller(narrow[..wide.size - 1], wide[..wide.size - 1])
  }
}

proof fn subset_loses_less(rows: [Row], narrow: [Bool], wide: [Bool]) {
  require is_subset(narrow, wide), rows.size <= wide.size
  claim marked(rows, narrow, true).size <= marked(rows, wide, true).size
  claim marked(rows, narrow, true).sum(row => lost(row))
    <= marked(rows, wide, true).sum(row => lost(row))

  if rows.size > 0 { subset_loses_less(rows[..rows.size - 1], narrow, wide) }
}
