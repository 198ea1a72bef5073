// Finds a lot's typical shell, and how many of those a region is worth.
//
// Areas are whole numbers of 10^-800 square millimeters, which is fine enough to hold any scale's
// square exactly. Floats would let the order of the trays move the last digit, and would round
// some regions of exactly two and a half shells down.

import big { Integer }
import ./record { LotProblem, TrayRecord }

const places = 800

// Where the typical shell's area came from.
pub type AreaSource = given | lot_mean

// Its area is `total_area` over `shell_count`. That's rounded in `area_mm2`, which is only to show.
pub data TypicalShell { total_area: Integer, shell_count: Size, area_mm2: F64, source: AreaSource }

// Returns none if there's neither a given area nor a graded oyster.
pub fn find(trays: [TrayRecord], given_mm2: F64?) -> TypicalShell? fails LotProblem {
  if given_mm2 is some(area_mm2) {
    if not 0.0 < area_mm2 < F64.infinity() { fail :bad_typical_area }
    return TypicalShell {
      total_area: exact_area(area_mm2),
      shell_count: 1,
      area_mm2,
      source: :given,
    }
  }

  shell_count = trays.sum(tray => tray.report.graded.size)
  if shell_count == 0 { return none }

  var total_area = Integer.from_int(0)
  for tray in trays { total_area = total_area.add(graded_area(tray)) }
  area_mm2 = mean_mm2(total_area, shell_count) else fail :area_too_large(
    trays.find_where(has_huge_shells) else panic("no tray reaches the mean")
  )

  TypicalShell { total_area, shell_count, area_mm2, source: :lot_mean }
}

fn graded_area(tray: TrayRecord) -> Integer {
  pixel_area(tray.mm_per_pixel).mul_int(tray.report.graded.sum(oyster => oyster.region.area))
}

fn has_huge_shells(tray: TrayRecord) -> Bool {
  not tray.report.graded.is_empty() and mean_mm2(graded_area(tray), tray.report.graded.size) is none
}

// Returns none if it's too large for a float.
fn mean_mm2(total_area: Integer, shell_count: Size) -> F64? {
  total_area.divide_to_float(exact_area(1.0).mul_int(shell_count))
}

// To the nearest whole shell, with halves up. Returns none if that's too large for an Int.
pub fn TypicalShell.count_in(self, pixels: Size, pixel_area: Integer) -> Int? {
  area = pixel_area.mul_int(pixels)
  count = area.mul_int(@shell_count).div_rounded(@total_area, :half_up)
  (count else panic("a typical shell has an area")).to_int()
}

// A number means the decimal that it prints as, so 0.3 is three tenths and not the nearest float.
pub fn pixel_area(mm_per_pixel: F64) -> Integer {
  (digits, exponent) = mm_per_pixel.decimal_digits() else panic("a scale is finite")
  Integer.from_int(10).pow(places + 2 * exponent).mul_int(digits).mul_int(digits)
}

fn exact_area(area_mm2: F64) -> Integer {
  (digits, exponent) = area_mm2.decimal_digits() else panic("an area is finite")
  Integer.from_int(10).pow(places + exponent).mul_int(digits)
}
