// Exact amounts, as a table writes them.

// An amount is a count of 10^-18, which holds even a spreadsheet's 0.30000000000000004 exactly.
const places = 18
pub const one: i128 = 1_000_000_000_000_000_000
pub const largest: i128 = one * one

pub type Amount = i128 where 0 <= it <= largest

pub table Problem | message: Str {
  not_a_number    | "isn't a number such as 1200 or 12.5"
  negative        | "is negative"
  too_large       | "is more than 10^18"
  too_many_places | "has more than 18 decimal places"
}

// Reads digits with an optional decimal point, and optional commas between the thousands.
pub fn parse(text: Str) -> Amount {
  (grouped, after_point) = text.trim_prefix("-").cut('.')
  whole = without_commas(grouped) else fail Problem.not_a_number
  fraction = after_point else ""
  digits = "{whole}{fraction}"
  if digits.is_empty() or not digits.bytes.all(b => b.is_digit()) { fail Problem.not_a_number }

  kept_places = fraction.first_bytes(places)
  if fraction.bytes[kept_places.size..].any(b => b != '0') { fail Problem.too_many_places }

  var units: Amount = 0
  for digit in "{whole}{kept_places.pad_end(places, '0')}".bytes {
    units = Amount.of(units * 10 + i128(digit - '0')) else fail Problem.too_large
  }

  if text.starts_with("-") and units > 0 { fail Problem.negative }
  units
}

// Returns none unless the commas mark thousands, since 1,5 and 0,125 have decimal commas.
fn without_commas(text: Str) -> Text? {
  groups = text.split(',').list()
  if groups.size > 1 {
    if not (1 <= groups[0].size <= 3) or text.starts_with("0") { return none }
    if groups[1..].any(group => group.size != 3) { return none }
  }

  groups.join("")
}

// Writes an amount in full, as in 1,200.5.
pub fn show(amount: Amount) -> Text {
  whole = Int(amount / one).with_commas()
  var fraction = Int(amount % one).zero_pad(places)
  while fraction.ends_with("0") { _ = fraction.pop() }
  if fraction.is_empty() { whole } else { "{whole}.{fraction}" }
}
