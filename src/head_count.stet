// Counts a lot's shells, and estimates those in clumps and cut regions from their areas.

import ./record { LotProblem, TrayRecord }
import ./report { Region }
import ./typical { AreaSource, TypicalShell }

// The estimated number of shells in one clump or cut region.
pub data Estimate { label: u32, shells: Int }

// The shells of a tray or a lot. Only `graded` is a true count, and the others are estimates.
pub data Shells { graded: Int, in_clumps: Int, in_cut: Int, total: Int }

// Its two lists are in the same order as the report's.
pub data TrayCount { clumps: List<Estimate>, cut: List<Estimate>, shells: Shells }

pub data HeadCount {
  // The area of the typical shell, which the estimates rest on.
  typical_area_mm2: F64,
  area_source: AreaSource,
  // One for each tray, in the order that they were given.
  trays: List<TrayCount>,
  // The whole lot's.
  shells: Shells,
}

pub fn count_lot(trays: [TrayRecord], shell: TypicalShell) -> HeadCount fails LotProblem {
  var counts = List<TrayCount>()
  for at, tray in trays {
    counts.push(count_tray(tray, shell) else fail :too_many_in_tray(at))
  }

  shells = Shells.of(
    graded: counts.sum(tray => i128(tray.shells.graded)),
    in_clumps: counts.sum(tray => i128(tray.shells.in_clumps)),
    in_cut: counts.sum(tray => i128(tray.shells.in_cut)),
  ) else fail :too_many_in_lot
  HeadCount { typical_area_mm2: shell.area_mm2, area_source: shell.source, trays: counts, shells }
}

// This and the functions below return none if a count is too large for an Int.
fn count_tray(tray: TrayRecord, shell: TypicalShell) -> TrayCount? {
  clumps = try estimate(tray.report.clumps, tray.mm_per_pixel, shell, at_least: 1)

  // The rest of a cut shell is in another picture, and the larger piece is the one that counts.
  cut = try estimate(tray.report.cut, tray.mm_per_pixel, shell, at_least: 0)
  shells = try Shells.of(
    graded: tray.report.graded.size,
    in_clumps: clumps.sum(clump => i128(clump.shells)),
    in_cut: cut.sum(piece => i128(piece.shells)),
  )
  TrayCount { clumps, cut, shells }
}

fn estimate(
  regions: [Region],
  mm_per_pixel: F64,
  shell: TypicalShell,
  at_least: Int,
) -> List<Estimate>? {
  pixel_area = typical.pixel_area(mm_per_pixel)
  var estimates = List<Estimate>()
  for region in regions {
    shells = max(try shell.count_in(region.area, pixel_area), at_least)
    estimates.push(Estimate { label: region.label, shells })
  }

  estimates
}

fn Shells.of(graded: i128, in_clumps: i128, in_cut: i128) -> Shells? {
  total = try Int.of(graded + in_clumps + in_cut)
  Shells { graded: Int(graded), in_clumps: Int(in_clumps), in_cut: Int(in_cut), total }
}
