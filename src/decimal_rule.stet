// What a float means as a decimal, as the claims state it. Nothing here is built into the library.

import big

// The decimal that a number prints as, times 10^400.
pub spec fn in_units(number: F64) -> Int {
  (digits, exponent) = number.decimal_digits() else return 0
  digits * big.power(10, exponent + 400)
}
