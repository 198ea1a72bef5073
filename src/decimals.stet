// Arithmetic in which a number means the decimal that it prints as, so 0.3 is three tenths and not
// the nearest float. It's exact, and an answer that's a float is only rounded once.

import big { Integer }
import ./decimal_rule { in_units }

// Every float's decimal is a whole number of 10^-400.
const places = 400

// Returns a number in those units, with nothing rounded.
pub fn scaled_by_1e400(number: F64) -> Integer {
  claim result.value() == in_units(number)

  (digits, exponent) = digits_of(number)
  scaled_power_of_ten(exponent).mul_int(digits)
}

// Returns infinity if it's too large for a float. Neither number is negative.
pub fn product(a: F64, b: F64) -> F64 {
  ((a_digits, a_exponent), (b_digits, b_exponent)) = (digits_of(a), digits_of(b))
  (digits, exponent) = (i128(a_digits) * b_digits, a_exponent + b_exponent)

  // Reading text is slower, but takes any number of digits.
  if Int.of(digits) is some(few) { return F64.from_decimal(few, exponent) }
  "{digits}e{exponent}".to_float() else F64.infinity()
}

pub fn exact_mean(numbers: [F64]) -> F64 {
  // Those with the same exponent are added up first, since big numbers are slow.
  var sums = Map<Int, i128>(), total = Integer.from_int(0)
  for number in numbers {
    (digits, exponent) = digits_of(number)
    sums.get_or_insert(exponent, 0) += digits
  }

  for exponent, sum in sums {
    total = total.add(scaled_power_of_ten(exponent).mul(Integer.from_i128(sum)))
  }

  total.divide_to_float(scaled_by_1e400(1.0).mul_int(numbers.size))
    else panic("a mean needs a number")
}

fn digits_of(number: F64) -> (Int, Int) {
  number.decimal_digits() else panic("scales, lengths and areas are finite")
}

fn scaled_power_of_ten(exponent: Int) -> Integer { Integer.from_int(10).pow(places + exponent) }
