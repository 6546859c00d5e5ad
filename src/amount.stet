// Exact amounts, as a table writes them.
part proofs/amount

// An amount is a count of 10^-18, which holds even a spreadsheet's 0.30000000000000004 exactly.
const places = 18
pub const one: i128 = 1_000_000_000_000_000_000
pub const largest: i128 = one * one

pub type Amount = i128 where 0 <= it <= largest

pub table Problem | message: Str {
  not_a_number    | "isn't a number such as 1200 or 12.5"
  negative        | "is negative"
  too_large       | "is more than 10^18"
  too_many_places | "has more than 18 decimal places"
}

// Whether the text's digits, with as many decimal places as follow its point, are this amount.
pub spec fn spells(text: [u8], amount: Int) -> Bool {
  decimals = text.cut('.').1 else []
  amount * Int(10).power(decimals.size) == value_of_digits(digits_in(text), 10) * one
}

// The amount that a text spells, if it spells one.
pub spec fn spelled(text: [u8]) -> Int {
  decimals = text.cut('.').1 else []
  value_of_digits(digits_in(text), 10) * one / Int(10).power(decimals.size)
}

spec fn digits_in(text: [u8]) -> [u8] { text.filter(b => '0' <= b <= '9') }

spec fn are_digits(text: [u8]) -> Bool {
  every b in text { '0' <= b <= '9' }
}

spec fn is_plain(text: [u8]) -> Bool {
  whole = text.cut('.').0
  decimals = text.cut('.').1 else []
  1 <= whole.size <= 18 and are_digits(whole) and decimals.size <= 18 and are_digits(decimals)
}

// Reads digits with an optional decimal point, and optional commas between the thousands.
pub fn parse(text: Str) -> Amount {
  claim if succeeds { spells(text, result) }

  // Nothing that would change a number's meaning is passed over, such as a sign or an exponent.
  claim if succeeds {
    every at, b in text.bytes {
      '0' <= b <= '9' or b == ',' or b == '.' or (b == '-' and at == 0 and result == 0)
    }
  }

  // A blank, or a dash, is never taken for 0.
  claim if succeeds { digits_in(text).size > 0 }

  // A plain number of up to 18 digits on each side of its point is never refused.
  claim if is_plain(text) { succeeds }

  (grouped, after_point) = text.trim_prefix("-").cut('.')
  if not has_commas_in_place(grouped) { fail Problem.not_a_number }
  whole = grouped.bytes.filter(b => b != ',')
  fraction = (after_point else "").bytes
  if whole.size + fraction.size == 0
      or not whole.all(b => b.is_digit())
      or not fraction.all(b => b.is_digit()) {
    fail Problem.not_a_number
  }

  kept = min(fraction.size, places)
  if fraction[kept..].any(b => b != '0') { fail Problem.too_many_places }

  digits = concat([whole, fraction[..kept], List.filled(places - kept, u8('0'))])
  proof shifted_point(whole, fraction, digits)
  proof if whole.size <= 18 { below_power(digits) }
  units = value_of(digits) else fail Problem.too_large
  if text.starts_with("-") and units > 0 { fail Problem.negative }
  proof read_in_parts(text, grouped, fraction)
  units
}

// Commas have to mark thousands, since 1,5 and 0,125 have decimal commas.
fn has_commas_in_place(text: Str) -> Bool {
  if not text.has(',') { return true }
  groups = text.split(',').list()
  1 <= groups[0].size <= 3
    and not text.starts_with("0")
    and groups[1..].all(group => group.size == 3)
}

fn value_of(digits: [u8]) -> Amount? {
  proved require are_digits(digits)
  claim (result is none) == (value_of_digits(digits, 10) > largest)
  claim if result is some(units) { units == value_of_digits(digits, 10) }

  var units: Amount = 0
  for at, digit in digits {
    proof valued_on(digits, 10, at + 1)
    units = try Amount.of(units * 10 + i128(digit - '0'))
  }

  units
}

// Writes an amount in full, as in 1,200.5.
pub fn show(amount: Amount) -> Text {
  claim spells(result, amount)

  whole = Int(amount / one).with_commas()
  var fraction = Int(amount % one).zero_pad(places)
  proof padded_fraction(amount % one)
  while fraction.ends_with("0") {
    // Dropping a final zero doesn't change what the decimals are worth.
    invariant (amount % one) * Int(10).power(fraction.size) == value_of_digits(fraction, 10) * one

    fraction.truncate(fraction.size - 1)
  }

  proof written_in_parts(amount, whole, fraction)
  if fraction.is_empty() { whole } else { "{whole}.{fraction}" }
}
