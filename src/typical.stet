// Finds a lot's typical shell, and how many of those a region is worth.
//
// Areas are whole numbers of 10^-800 square millimeters, which is fine enough to hold any scale's
// square exactly. Floats would let the order of the trays move the last digit, and would round
// some regions of exactly two and a half shells down.

import big { Integer }
import ./count_rule { Typical, lot_area }
import ./decimal_rule { in_units }
import ./decimals { scaled_by_1e400 }
import ./record { LotProblem, TrayRecord }

// Where the typical shell's area came from.
pub type AreaSource = given | lot_mean

// Its area is `total_area` over `shell_count`. That's rounded in `area_mm2`, which is only to show.
pub data TypicalShell { total_area: Integer, shell_count: Size, area_mm2: F64, source: AreaSource }
  where not total_area.negative

pub spec fn TypicalShell.model(self) -> Typical {
  Typical { area: @total_area.value(), count: @shell_count }
}

// Returns none if there's neither a given area nor a graded oyster.
pub fn find(trays: [TrayRecord], given_mm2: F64?) -> TypicalShell? fails LotProblem {
  claim if succeeds and result is some(shell) {
    shell.model() == count_rule.typical_of(trays, given_mm2)
  }

  if given_mm2 is some(area_mm2) {
    if not 0.0 < area_mm2 < F64.infinity() { fail :bad_typical_area }
    return TypicalShell {
      total_area: scaled_by_1e800(area_mm2),
      shell_count: 1,
      area_mm2,
      source: :given,
    }
  }

  shell_count = trays.sum(tray => tray.report.graded.size)
  if shell_count == 0 { return none }

  area_mm2 = mean_area_mm2(trays) else {
    at = trays.find_where(
      tray => not tray.report.graded.is_empty() and mean_area_mm2([tray]) is none
    )
    fail :area_too_large(at else panic("no tray reaches the mean"))
  }

  TypicalShell { total_area: graded_area(trays), shell_count, area_mm2, source: :lot_mean }
}

// Returns none if no oyster was graded, or if their mean area is too large for a float.
pub fn mean_area_mm2(trays: [TrayRecord]) -> F64? {
  shell_count = trays.sum(tray => tray.report.graded.size)
  graded_area(trays).divide_to_float(scaled_by_1e800(1.0).mul_int(shell_count))
}

pub fn graded_area(trays: [TrayRecord]) -> Integer {
  claim result.value() == lot_area(trays)

  var total = Integer.from_int(0)
  for done, tray in trays {
    invariant total.value() == lot_area(trays[..done])

    pixels = tray.report.graded.sum(oyster => oyster.region.area)
    total = total.add(pixel_area(tray.mm_per_pixel).mul_int(pixels))
  }

  total
}

// To the nearest whole shell, with halves up. Returns none if that's too large for an Int.
pub fn TypicalShell.count_in(self, pixels: Size, pixel_area: Integer) -> Int? {
  require not pixel_area.negative
  claim @total_area.value() > 0
  spec exact_count =
    count_rule.nearest(pixels * pixel_area.value() * @shell_count, @total_area.value())
  claim if result is some(shells) { shells == exact_count } else { exact_count >= 1 << 63 }

  area = pixel_area.mul_int(pixels)
  count = area.mul_int(@shell_count).div_rounded(@total_area, :half_up)
  (count else panic("a typical shell has an area")).to_int()
}

pub fn pixel_area(mm_per_pixel: F64) -> Integer {
  claim result.value() == in_units(mm_per_pixel) * in_units(mm_per_pixel)

  side = scaled_by_1e400(mm_per_pixel)
  side.mul(side)
}

// It's a strip 1 mm wide.
fn scaled_by_1e800(area_mm2: F64) -> Integer { scaled_by_1e400(area_mm2).mul(scaled_by_1e400(1.0)) }
