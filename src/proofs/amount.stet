// Why an amount is the number that its text spells.
part of amount

proof fn joined_value(front: [u8], back: [u8]) {
  claim value_of_digits(front + back, 10)
    == value_of_digits(front, 10) * Int(10).power(back.size) + value_of_digits(back, 10)

  if back.size > 0 { joined_value(front, back[..back.size - 1]) }
}

proof fn zeros_value(zeros: [u8]) {
  require every b in zeros { b == '0' }
  claim value_of_digits(zeros, 10) == 0

  if zeros.size > 0 { zeros_value(zeros[..zeros.size - 1]) }
}

proof fn below_power(digits: [u8]) {
  require are_digits(digits)
  claim value_of_digits(digits, 10) < Int(10).power(digits.size)
  claim if digits.size <= 36 { value_of_digits(digits, 10) < largest }

  if digits.size > 0 { below_power(digits[..digits.size - 1]) }
  if digits.size <= 36 { power_grows_with_exponent(10, digits.size, 36) }
  power_of_sum(10, 18, 18)
  one_is_power()
}

proof fn one_is_power() { claim Int(10).power(18) == one }

// Padding a fraction to 18 places, or dropping the zeros beyond them, multiplies it by 10^18.
proof fn shifted_point(whole: [u8], fraction: [u8], digits: [u8]) {
  spec kept = min(fraction.size, 18)

  require every b in fraction[kept..] { b == '0' }
  require digits == whole + fraction[..kept] + repeated_byte('0', 18 - kept)

  claim value_of_digits(digits, 10) * Int(10).power(fraction.size)
    == value_of_digits(whole + fraction, 10) * one

  if fraction.size <= 18 {
    zeros_value(repeated_byte('0', 18 - kept))
    joined_value(whole + fraction, repeated_byte('0', 18 - kept))
    power_of_sum(10, 18 - kept, kept)
  } else {
    zeros_value(fraction[18..])
    joined_value(digits, fraction[18..])
    power_of_sum(10, fraction.size - 18, 18)
  }
}

proof fn digits_without_commas(grouped: [u8]) {
  require are_digits(grouped.filter(b => b != ','))
  claim every b in grouped { '0' <= b <= '9' or b == ',' }
  claim digits_in(grouped) == grouped.filter(b => b != ',')
}

proof fn read_in_parts(text: [u8], grouped: [u8], fraction: [u8]) {
  spec unsigned = if text.starts_with("-") { text[1..] } else { text }

  require grouped == unsigned.cut('.').0 and fraction == (unsigned.cut('.').1 else [])
  require are_digits(grouped.filter(b => b != ',')) and are_digits(fraction)

  claim digits_in(text) == grouped.filter(b => b != ',') + fraction
  claim (text.cut('.').1 else []) == fraction
  claim every at, b in text {
    '0' <= b <= '9' or b == ',' or b == '.' or (b == '-' and at == 0)
  }

  digits_without_commas(grouped)
  prove unsigned == grouped or unsigned == grouped + ['.'] + fraction
}

proof fn padded_fraction(units: Int) {
  require 0 <= units < one
  claim zero_padded(units, 18).size == 18 and are_digits(zero_padded(units, 18))
  claim value_of_digits(zero_padded(units, 18), 10) == units and Int(10).power(18) == one
}

proof fn written_in_parts(amount: Int, whole: [u8], fraction: [u8]) {
  require amount >= 0 and whole == decimal_with_commas(amount / one) and are_digits(fraction)
  require (amount % one) * Int(10).power(fraction.size) == value_of_digits(fraction, 10) * one
  claim spells(if fraction.size == 0 { whole } else { whole + ['.'] + fraction }, amount)

  spec text = if fraction.size == 0 { whole } else { whole + ['.'] + fraction }
  decimal_without_commas(amount / one)
  decimal_back(amount / one)
  read_in_parts(text, whole, fraction)
  joined_value(decimal(amount / one), fraction)
}

pub proof fn spells_one_amount(text: [u8], amount: Int) {
  require spells(text, amount)
  claim spelled(text) == amount
}
