// Turns a size in pixels into millimeters.

part proofs/millimeters

import ./decimals
import ./outline { Measures }

// Multiplying the floats could leave a length that's exactly on a limit just below it.
pub fn in_mm(pixels: F64, mm_per_pixel: F64) -> F64 {
  mm = decimals.product(pixels, mm_per_pixel)

  // The claim on shapes rests on this, and no proof can see that a float is near its decimal.
  if is_ordinary(mm_per_pixel) and is_ordinary(mm) and not is_near(pixels, mm / mm_per_pixel) {
    panic("a size moves only by rounding")
  }

  mm
}

// This is the range in which `Grade.shape_matches` promises anything, and it holds any real size or
// scale. A quotient of two such numbers is far from the ends of the floats, which round worse.
fn is_ordinary(mm: F64) -> Bool { 1e-9 <= mm <= 1e9 }

// From pixels to millimeters and back there are four roundings, each of about one part in 10^16.
// This allows over 20 times their sum, so that it never fails by rounding. It's also small enough
// that a length's error and a width's together fit in the 10^-12 of `Grade.shape_matches`.
fn is_near(a: F64, b: F64) -> Bool { b * (1.0 - 1e-14) <= a <= b * (1.0 + 1e-14) }
