// Counts a lot's shells, and estimates those in clumps and cut regions from their areas.

import ./count_rule { Typical }
import ./record { LotProblem, TrayRecord }
import ./report { Region }
import ./typical { AreaSource, TypicalShell }

// The estimated number of shells in one clump or cut region.
pub data Estimate { label: u32, shells: Int }

// The shells of a tray or a lot. Only `graded` is a true count, and the others are estimates.
pub data Shells { graded: Int, in_clumps: Int, in_cut: Int, total: Int }

// Its two lists are in the same order as the report's.
pub data TrayCount { clumps: List<Estimate>, cut: List<Estimate>, shells: Shells }

pub data HeadCount {
  // The area of the typical shell, which the estimates rest on.
  typical_area_mm2: F64,
  area_source: AreaSource,
  // One for each tray, in the order that they were given.
  trays: List<TrayCount>,
  // The whole lot's.
  shells: Shells,
}

// Whether each clump and cut region has one estimate, under its own label, and it's the rule's.
pub spec fn TrayCount.follows(self, rule: Typical, tray: TrayRecord) -> Bool {
  @clumps.size == tray.report.clumps.size
    and @cut.size == tray.report.cut.size
    and (every at, region in tray.report.clumps {
      @clumps[at].label == region.label and @clumps[at].shells == rule.in_clump(region, tray)
    })
    and every at, region in tray.report.cut {
      @cut[at].label == region.label and @cut[at].shells == rule.in_cut(region, tray)
    }
}

pub spec fn Shells.add_up_to(self, graded: Int, in_clumps: Int, in_cut: Int) -> Bool {
  @graded == graded
    and @in_clumps == in_clumps
    and @in_cut == in_cut
    and @total == graded + in_clumps + in_cut
}

pub spec fn HeadCount.is_sum_of_trays(self) -> Bool {
  @shells.graded == @trays.sum(tray => tray.shells.graded)
    and @shells.in_clumps == @trays.sum(tray => tray.shells.in_clumps)
    and @shells.in_cut == @trays.sum(tray => tray.shells.in_cut)
    and @shells.total == @trays.sum(tray => tray.shells.total)
}

pub fn count_lot(trays: [TrayRecord], shell: TypicalShell) -> HeadCount fails LotProblem {
  spec rule = shell.model()
  claim if succeeds {
    result.trays.size == trays.size
      and every at, tray in trays { result.trays[at].is_right(rule, tray) }
  }

  claim if succeeds {
    result.shells.add_up_to(
      trays.sum(tray => tray.report.graded.size),
      trays.sum(tray => rule.in_clumps_of(tray)),
      trays.sum(tray => rule.in_cut_of(tray)),
    )
  }

  claim if succeeds { result.is_sum_of_trays() }
  claim if fails :too_many_in_tray(at) { at < trays.size and rule.in_tray(trays[at]) >= 1 << 63 }
  claim if fails { fails :too_many_in_tray(_) or fails :too_many_in_lot }
  claim if succeeds {
    identical(result.typical_area_mm2, shell.area_mm2) and result.area_source == shell.source
  }

  claim fails == (trays.sum(tray => rule.in_tray(tray)) >= 1 << 63)

  proof count_rule.trays_add_up(rule, trays)
  var counts = List<TrayCount>()
  for at, tray in trays {
    counts.push(count_tray(tray, shell) else fail :too_many_in_tray(at))
  }

  prove counts.sum(tray => tray.shells.graded) == trays.sum(tray => tray.report.graded.size)
  prove counts.sum(tray => tray.shells.in_clumps) == trays.sum(tray => rule.in_clumps_of(tray))
  prove counts.sum(tray => tray.shells.in_cut) == trays.sum(tray => rule.in_cut_of(tray))
  prove counts.sum(tray => tray.shells.total) == trays.sum(tray => rule.in_tray(tray))
  shells = Shells.of(
    graded: counts.sum(tray => i128(tray.shells.graded)),
    in_clumps: counts.sum(tray => i128(tray.shells.in_clumps)),
    in_cut: counts.sum(tray => i128(tray.shells.in_cut)),
  ) else fail :too_many_in_lot
  HeadCount { typical_area_mm2: shell.area_mm2, area_source: shell.source, trays: counts, shells }
}

spec fn TrayCount.is_right(self, rule: Typical, tray: TrayRecord) -> Bool {
  @follows(rule, tray)
    and @shells.add_up_to(tray.report.graded.size, rule.in_clumps_of(tray), rule.in_cut_of(tray))
}

// This and the functions below return none if a count is too large for an Int.
fn count_tray(tray: TrayRecord, shell: TypicalShell) -> TrayCount? {
  claim if result is some(count) { count.is_right(shell.model(), tray) }
  claim (result is none) == (shell.model().in_tray(tray) >= 1 << 63)

  clumps = try estimate(tray.report.clumps, tray, shell, at_least: 1)

  // The rest of a cut shell is in another picture, and the larger piece is the one that counts.
  cut = try estimate(tray.report.cut, tray, shell, at_least: 0)
  shells = try Shells.of(
    graded: tray.report.graded.size,
    in_clumps: clumps.sum(clump => i128(clump.shells)),
    in_cut: cut.sum(piece => i128(piece.shells)),
  )
  TrayCount { clumps, cut, shells }
}

fn estimate(
  regions: [Region],
  tray: TrayRecord,
  shell: TypicalShell,
  at_least: Int,
) -> List<Estimate>? {
  spec rule = shell.model()
  claim if result is some(found) {
    found.size == regions.size and every at, region in regions {
      found[at].label == region.label
        and found[at].shells == max(rule.in_cut(region, tray), at_least)
    }
  } else {
    any region in regions { rule.in_cut(region, tray) >= 1 << 63 }
  }

  pixel_area = typical.pixel_area(tray.mm_per_pixel)
  var estimates = List<Estimate>()
  for region in regions {
    shells = max(try shell.count_in(region.area, pixel_area), at_least)
    estimates.push(Estimate { label: region.label, shells })
  }

  estimates
}

fn Shells.of(graded: i128, in_clumps: i128, in_cut: i128) -> Shells? {
  require graded >= 0, in_clumps >= 0, in_cut >= 0
  claim if result is some(shells) { shells.add_up_to(graded, in_clumps, in_cut) }
  claim (result is none) == (graded + in_clumps + in_cut >= 1 << 63)

  total = try Int.of(graded + in_clumps + in_cut)
  Shells { graded: Int(graded), in_clumps: Int(in_clumps), in_cut: Int(in_cut), total }
}
