// Adds up the rows of each name.
import ./amount { Amount }
import ./failures { Unreadable }
import ./figures { Stall }
import ./row { Row }

// What one row of an export says, as the claims see it.
pub spec data Sale { name: [u8], before: Int, after: Int }

// Whether the stalls are in order of name, and each sale is in its own name's stall, just once.
pub spec fn are_sums_of(stalls: [Stall], sales: [Sale]) -> Bool {
  stalls.strictly_sorted((a, b) => a.name.bytes.less(b.name))
    and every stall in stalls { is_sum_of(stall, sales) }
    and every sale in sales {
      any stall in stalls { stall.name == sale.name }
    }
}

spec fn is_sum_of(stall: Stall, sales: [Sale]) -> Bool {
  own = sales.filter(sale => sale.name == stall.name)
  own.size > 0
    and stall.row_count == own.size
    and stall.before == own.sum(sale => sale.before)
    and stall.after == own.sum(sale => sale.after)
}

// The same sales, in any order, give the same stalls.
pub proof fn order_is_ignored(
  stalls: [Stall],
  sales: [Sale],
  other_stalls: [Stall],
  shuffled: [Sale],
) {
  require are_sums_of(stalls, sales), are_sums_of(other_stalls, shuffled)
  require is_permutation(sales, shuffled)
  claim stalls == other_stalls

  // Each list has all the other's stalls, and both are in order of name.
  prove every stall in stalls { other_stalls.has(stall) } by {
    // The same sales make the same stall, whichever order they're in.
    is_among(stall, sales, other_stalls, shuffled)
  }

  prove every stall in other_stalls { stalls.has(stall) } by {
    is_among(stall, shuffled, stalls, sales)
  }

  same_members_sorted(stalls, other_stalls, (a, b) => a.name.bytes.less(b.name))
}

proof fn is_among(stall: Stall, sales: [Sale], stalls: [Stall], shuffled: [Sale]) {
  require is_sum_of(stall, sales), are_sums_of(stalls, shuffled), is_permutation(sales, shuffled)
  claim stalls.has(stall)

  permutation_filter(sales, shuffled, sale => sale.name == stall.name)
}

// `added` is every sale so far, and is only there for the proofs.
pub type Sums {
  by_name: Map<Text, Stall> = Map(),
  offered: Amount = 0,
  pub readonly added: ProofOnly<List<Sale>> = proof_only([]),
}
  claim every name, stall in @by_name { stall.name == name and is_sum_of(stall, @added) }
  claim every sale in @added {
    sale.name.size <= Size.max_items() and is_utf8(sale.name) and @by_name.has(sale.name)
  }

pub fn Sums.new() -> Sums { Sums {} }

// `line` is where the row is in its file. It's inline for speed, since it runs for every row.
pub inline fn Sums.add(edit self, row: Row, line: Int) {
  claim if succeeds {
    @added == old @added + [Sale { name: row.name, before: row.before, after: row.after }]
  }

  // This limit covers each name's first amounts too.
  @offered = row.add_first_amount(@offered, line)
  if edit @by_name.get(row.name) is some(stall) {
    stall.after = Amount.of(stall.after + row.after)
      else fail Unreadable.at(line, "this name's second amounts add up to more than 10^18")
    stall.before += row.before
    stall.row_count += 1
  } else {
    @by_name[row.name] = Stall { name: row.name, before: row.before, after: row.after }
  }

  @added = proof_only(@added + [Sale { name: row.name, before: row.before, after: row.after }])
}

// Returns a stall for each name. Text is compared by its UTF-8, which keeps code points in order.
pub fn Sums.stalls(self) -> List<Stall> {
  claim are_sums_of(result, @added)

  names = @by_name.keys().sorted()
  stalls = names.map(name => @by_name[name])
  prove every sale in @added {
    any name in names { name == sale.name }
  }

  prove every i, name in names { stalls[i].name == name }
  stalls
}
