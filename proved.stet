// Rules that compare two calls of the library. Nothing here is built into it.

import ./oysters { Mask, grade_tray, grade_tray_with_rim, summarize_lot }
import ./src/grading
import ./src/grid { Grid }
import ./src/lot { Summary }
import ./src/necks
import ./src/numbering { divides_like }
import ./src/outline
import ./src/pinholes { only_patches_pinholes }
import ./src/proofs/order
import ./src/record { TrayRecord }
import ./src/report { Report }
import ./src/rim_rule
import ./src/rims
import ./src/settings { Settings }
import ./src/shapes { Shape }
import ./src/tally { reaches_edge }

// Grades a mask, and then the same mask with any of the pixels of its pinholes turned to shell.
pub fn pinholes_change_nothing(
  grid: Grid,
  pierced: [u8],
  patched: [u8],
  mm_per_pixel: F64,
  settings: Settings,
  edit labels: [u32],
  edit patched_labels: [u32],
) -> (Report, Report) {
  proved require only_patches_pinholes(patched, grid, pierced) and labels == patched_labels

  // The shells are divided in the same way.
  claim if succeeds { divides_like(labels, patched_labels) }

  // Each gets the same verdict, length, width, size grade and shape.
  claim if succeeds {
    every at, label in labels {
      label == 0 or identical(result.0.verdict_on(label), result.1.verdict_on(patched_labels[at]))
    }
  }

  Grid { width, height } = grid
  spec image = labels
  report = grade_tray(Mask { pixels: pierced, width, height }, mm_per_pixel, settings, edit labels)
  patched_mask = Mask { pixels: patched, width, height }
  patched_report = grade_tray(patched_mask, mm_per_pixel, settings, edit patched_labels)

  proof pinholes.patching_changes_no_filling(patched, grid, pierced)
  spec whole =
    necks.labels_after_split(grid, pinholes.fill(grid, pierced), settings.max_neck_ratio, image)
  prove every at, label in labels {
    if label != 0 {
      identical(report.verdict_on(label), patched_report.verdict_on(patched_labels[at]))
    }
  } by {
    pinholes.patching_leaves_the_edge(at, grid, pierced, patched, labels, patched_labels)
    measures = outline.measures_of_label(whole[at], grid, whole)
    is_cut = reaches_edge(label, labels, width, height)
    if report.verdict_on(label) is some(a)
        and patched_report.verdict_on(patched_labels[at]) is some(b) {
      grading.one_verdict_suits(a, b, measures, is_cut, mm_per_pixel, settings)
    }
  }

  (report, patched_report)
}

// The same, with a rim.
pub fn pinholes_change_nothing_with_a_rim(
  grid: Grid,
  pierced: [u8],
  patched: [u8],
  rim: Int,
  mm_per_pixel: F64,
  settings: Settings,
  edit labels: [u32],
  edit patched_labels: [u32],
) -> (Report, Report) {
  proved require only_patches_pinholes(patched, grid, pierced) and labels == patched_labels
  proved require rim > 0

  claim if succeeds { divides_like(labels, patched_labels) }
  claim if succeeds {
    every at, label in labels {
      label == 0 or identical(result.0.verdict_on(label), result.1.verdict_on(patched_labels[at]))
    }
  }

  Grid { width, height } = grid
  spec image = labels
  mask = Mask { pixels: pierced, width, height }
  report = grade_tray_with_rim(mask, rim, mm_per_pixel, settings, edit labels)
  patched_mask = Mask { pixels: patched, width, height }
  patched_report =
    grade_tray_with_rim(patched_mask, rim, mm_per_pixel, settings, edit patched_labels)

  proof pinholes.patching_changes_no_filling(patched, grid, pierced)
  spec filled = pinholes.fill(grid, pierced)
  spec cleared = rims.without_rim(grid, filled, rim)
  spec inside = necks.labels_after_split(grid, cleared, settings.max_neck_ratio, image)
  prove every at, label in labels {
    if label != 0 and not rim_rule.lies_in_rim(at, grid, rim) {
      identical(report.verdict_on(label), patched_report.verdict_on(patched_labels[at]))
    }
  } by {
    measures = outline.measures_of_label(inside[at], grid, inside)
    is_cut = rim_rule.touches_rim(inside[at], inside, filled, grid, rim)
    if report.verdict_on(label) is some(a)
        and patched_report.verdict_on(patched_labels[at]) is some(b) {
      grading.one_verdict_suits(a, b, measures, is_cut, mm_per_pixel, settings)
    }
  }

  (report, patched_report)
}

// Sums up a lot, and then the same trays in any other order.
pub fn order_changes_nothing(
  trays: [TrayRecord],
  shuffled: [TrayRecord],
  settings: Settings,
  typical_area_mm2: F64?,
) -> (Summary, Summary) {
  proved require is_permutation(trays, shuffled)

  claim if succeeds {
    result.0.sizes == result.1.sizes and result.0.regions == result.1.regions
  }

  claim if succeeds { identical(result.0.lengths, result.1.lengths) }
  claim if succeeds {
    (result.0.head_count is none) == (result.1.head_count is none)
  }

  claim if succeeds and result.0.head_count is some(a) and result.1.head_count is some(b) {
    identical(a.typical_area_mm2, b.typical_area_mm2)
      and a.area_source == b.area_source
      and a.shells == b.shells
  }

  first = summarize_lot(trays, settings, typical_area_mm2)
  second = summarize_lot(shuffled, settings, typical_area_mm2)
  proof order.same_grades(trays, shuffled)
  prove record.graded_in(trays).size <= Size.max_items()
  proof order.same_estimates(trays, shuffled, typical_area_mm2)
  proof order.same_counts(record.graded_in(trays), record.graded_in(shuffled))
  proof order.lengths_are_positive(trays, settings)
  proof order.same_lengths(record.graded_in(trays), record.graded_in(shuffled))
  proof order.same_mean_area(trays, shuffled)
  prove every size, row in first.sizes {
    every shape: Shape { row.of(shape) == second.sizes[size].of(shape) }
  }

  prove every size, row in first.sizes { row == second.sizes[size] } by {
    other = second.sizes[size]
    prove row.of(:round) == other.of(:round)
      and row.of(:oval) == other.of(:oval)
      and row.of(:long) == other.of(:long)
  }

  (first, second)
}
