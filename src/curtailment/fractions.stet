// Reads a fraction from its digits, and rounds it up, so that no cable's load is understated.
import decimal
import json
import ./scenario { Fraction, NinePlaces }

pub table Refusal | reason: Str {
  null            | "is null"
  not_a_number    | "must be a number"
  out_of_range    | "must be 0 to 1"
  too_small       | "is too small: write 0, or at least 0.000000001"
}

// The number may be in quotes.
pub fn read_fraction(value: json.RawJson) -> Fraction fails Refusal {
  if value.text() == "null" { fail :null }
  number = json.Number.of(json.unquote(value.text()) else value.text()) else fail :not_a_number
  written = decimal.split(number.source) else fail :not_a_number
  (digits, exponent) = written.significant()
  if digits.is_empty() { return 0 }
  if written.is_negative { fail :out_of_range }
  round_up(digits, exponent + NinePlaces.places)
}

// Rounds `digits` times 10^`exponent` billionths up to a whole number of billionths.
fn round_up(digits: [u8], exponent: Int) -> Fraction fails Refusal {
  spec numerator = value_of_digits(digits, 10) * Int(10).power(max(exponent, 0))
  spec denominator = Int(10).power(max(-exponent, 0))

  claim if are_significant(digits) and succeeds {
    (result.units - 1) * denominator < numerator <= result.units * denominator
  }

  claim if are_significant(digits) {
    succeeds == (denominator <= numerator <= 1_000_000_000 * denominator)
  }

  if exponent >= 0 { return exactly(digits, exponent) else fail :out_of_range }

  kept = digits.size + exponent
  proof below_power(digits, -exponent)

  // So small a fraction may be only noise, and to round it up could stop a whole farm.
  if kept <= 0 { fail :too_small }

  prove if are_significant(digits) {
    1 <= value_of_digits(digits[..kept], 10)
      and value_of_digits(digits[..kept], 10) * denominator
        < numerator
        < (value_of_digits(digits[..kept], 10) + 1) * denominator
  } by {
    splits_at(digits, kept)
    below_power(digits[kept..], -exponent)
    valued_on(digits[..kept], 10, 1)
  }

  // The last of the dropped digits isn't 0, so there's always something to round up.
  rounded_down = digits[..kept].parse_digits(10) else fail :out_of_range
  of_billionths(rounded_down.checked_add(1)) else fail :out_of_range
}

fn exactly(digits: [u8], exponent: Int) -> Fraction? {
  of_billionths((try digits.parse_digits(10)).checked_mul(try Int(10).checked_pow(exponent)))
}

fn of_billionths(count: Int?) -> Fraction? { Fraction.of(NinePlaces.units(try count)) }

// They're all digits, with no 0 at either end.
spec fn are_significant(digits: [u8]) -> Bool {
  digits.size > 0
    and digits[0] != '0'
    and digits[digits.size - 1] != '0'
    and every digit in digits { '0' <= digit <= '9' }
}

// A number of at most `count` digits is below 10^`count`.
proof fn below_power(digits: [u8], count: Int) {
  claim if digits.size <= count and every digit in digits { '0' <= digit <= '9' } {
    value_of_digits(digits, 10) < Int(10).power(count)
  }

  if digits.size > 0 { below_power(digits[..digits.size - 1], count - 1) }
}

proof fn splits_at(digits: [u8], at: Int) {
  require 0 <= at <= digits.size
  claim value_of_digits(digits, 10)
    == value_of_digits(digits[..at], 10) * Int(10).power(digits.size - at)
      + value_of_digits(digits[at..], 10)

  if at < digits.size { splits_at(digits[..digits.size - 1], at) }
}
