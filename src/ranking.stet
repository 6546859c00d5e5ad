// Picks the largest few of some amounts.
import ./amount { Amount }

// Marks the `wanted` largest of the values. The earliest wins a tie.
pub fn pick_largest(values: [i128], wanted: Size, ceiling: Amount) -> List<Bool> {
  proved require every value in values { 0 <= value <= ceiling }
  proved require wanted <= values.size
  claim result.size == values.size and result.count(is_picked => is_picked) == wanted
  claim if wanted <= values.count(value => value >= 1) {
    every i in 0..result.size {
      if result[i] { values[i] > 0 }
    }
  }

  claim every i in 0..result.size {
    every j in 0..result.size {
      if values[i] > values[j] and result[j] { result[i] }
    }
  }

  claim every j in 0..result.size {
    every i in 0..j {
      if values[i] == values[j] and result[j] { result[i] }
    }
  }

  // This finds the smallest value that's picked, by bisection.
  var cutoff: i128 = 0, too_high: i128 = ceiling + 1
  while too_high - cutoff > 1 {
    // The wanted number always lies between these two counts.
    invariant values.count(each => each >= too_high) <= wanted
    invariant wanted <= values.count(each => each >= cutoff)

    middle = (cutoff + too_high) / 2
    if count_from(values, middle) >= wanted { cutoff = middle } else { too_high = middle }
  }

  var ties = wanted - count_from(values, too_high), picked = List<Bool>()
  for at, value in values {
    invariant picked.size == at
    invariant picked.count(is_picked => is_picked)
        + ties
        + values[at..].count(each => each >= too_high)
      == wanted
    invariant 0
      <= ties
      <= values[at..].count(each => each >= cutoff) - values[at..].count(each => each >= too_high)
    invariant every i in 0..at {
      if picked[i] { values[i] >= cutoff } else { values[i] <= cutoff }
    }

    invariant every i in 0..at {
      if values[i] == cutoff and not picked[i] {
        ties == 0 and every j in i..at { values[j] != cutoff or not picked[j] }
      }
    }

    wins_tie = value == cutoff and ties > 0
    if wins_tie { ties -= 1 }
    picked.push(value > cutoff or wins_tie)
  }

  picked
}

fn count_from(values: [i128], least: i128) -> Size { values.count(value => value >= least) }
