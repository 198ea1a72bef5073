// Sums up a lot from the records of its trays.

import ./head_count { HeadCount, count_lot }
import ./record { LotProblem, TrayRecord, graded_in }
import ./settings { Settings }
import ./sizes { Lengths, ShapeCounts }
import ./typical

// How many regions there are of each kind.
pub data RegionCounts { graded: Size, clumps: Size, cut: Size, debris: Size }

// What's known of a whole lot.
pub data Summary {
  // The graded oysters, with a row for each size grade from 0 up.
  sizes: List<ShapeCounts>,
  // This is absent if no oyster was graded.
  lengths: Lengths?,
  regions: RegionCounts,
  // This is absent if no oyster was graded and no typical area was given.
  head_count: HeadCount?,
}

pub fn summarize(trays: [TrayRecord], settings: Settings, typical_area_mm2: F64?) -> Summary
    fails LotProblem {
  claim if succeeds {
    result.regions.graded == trays.sum(tray => tray.report.graded.size)
  }

  claim if succeeds {
    identical(result.lengths, sizes.lengths_of(graded_in(trays)))
  }

  if settings.fault() is some(setting) { fail :bad_setting(setting) }
  for at, tray in trays { tray.check(at, settings) }

  shell = typical.find(trays, typical_area_mm2)
  grades = trays.flat_map(tray => tray.report.graded.map(oyster => oyster.grade))
  proof one_grade_for_each_oyster(trays)
  Summary {
    sizes: sizes.count_by_grade(grades, settings.grade_starts_mm.size + 1),
    lengths: sizes.lengths_of(grades),
    regions: RegionCounts {
      graded: grades.size,
      clumps: trays.sum(tray => tray.report.clumps.size),
      cut: trays.sum(tray => tray.report.cut.size),
      debris: trays.sum(tray => tray.report.debris.size),
    },
    head_count: if shell is some(known) { count_lot(trays, known) } else { none },
  }
}

// `summarize` can be proved without this, but only by a long search.
proof fn one_grade_for_each_oyster(trays: [TrayRecord]) {
  claim graded_in(trays).size == trays.sum(tray => tray.report.graded.size)
}
