// The rule for a head count, as the claims state it. Its arithmetic is exact, and nothing here is
// built into the library.

import ./decimal_rule { in_units }
import ./record { TrayRecord }
import ./report { Region }

pub spec fn area_of(pixels: Int, tray: TrayRecord) -> Int {
  pixels * (in_units(tray.mm_per_pixel) * in_units(tray.mm_per_pixel))
}

// The area of a tray's graded oysters.
pub spec fn tray_area(tray: TrayRecord) -> Int {
  area_of(tray.report.graded.sum(oyster => oyster.region.area), tray)
}

pub spec fn lot_area(trays: [TrayRecord]) -> Int { trays.sum(tray => tray_area(tray)) }

// This many typical shells have this area.
pub spec data Typical { count: Int, area: Int }

pub spec fn typical_of(trays: [TrayRecord], given_mm2: F64?) -> Typical {
  if given_mm2 is some(area_mm2) {
    Typical { count: 1, area: in_units(area_mm2) * in_units(1.0) }
  } else {
    Typical { count: trays.sum(tray => tray.report.graded.size), area: lot_area(trays) }
  }
}

// The whole number that's nearest to a fraction, with halves up.
pub spec fn nearest(top: Int, bottom: Int) -> Int {
  claim result >= 0

  if top >= 0 and bottom > 0 { (2 * top + bottom) / (2 * bottom) } else { 0 }
}

pub spec fn Typical.in_cut(self, region: Region, tray: TrayRecord) -> Int {
  nearest(area_of(region.area, tray) * @count, @area)
}

pub spec fn Typical.in_clump(self, region: Region, tray: TrayRecord) -> Int {
  max(@in_cut(region, tray), 1)
}

pub spec fn Typical.in_clumps_of(self, tray: TrayRecord) -> Int {
  tray.report.clumps.sum(region => @in_clump(region, tray))
}

pub spec fn Typical.in_cut_of(self, tray: TrayRecord) -> Int {
  tray.report.cut.sum(region => @in_cut(region, tray))
}

// Debris counts as none.
pub spec fn Typical.in_tray(self, tray: TrayRecord) -> Int {
  tray.report.graded.size + @in_clumps_of(tray) + @in_cut_of(tray)
}

pub proof fn trays_add_up(rule: Typical, trays: [TrayRecord]) {
  claim trays.sum(tray => rule.in_tray(tray))
    == trays.sum(tray => tray.report.graded.size)
      + trays.sum(tray => rule.in_clumps_of(tray))
      + trays.sum(tray => rule.in_cut_of(tray))
  claim trays.sum(tray => rule.in_clumps_of(tray)) >= trays.sum(tray => tray.report.clumps.size)
  claim trays.sum(tray => rule.in_cut_of(tray)) >= 0

  if trays.size > 0 { trays_add_up(rule, trays[..trays.size - 1]) }
}
