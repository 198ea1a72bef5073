// Splits the touching shells in a tray's silhouette, and grades each oyster by length and shape.
// Sums up a lot that fills many trays.

part src/call_rule

import ./src/count_rule
import ./src/depth
import ./src/grid { Grid, max_pixels }
import ./src/lot { Summary }
import ./src/necks
import ./src/numbering { divides_like, is_in_row_order }
import ./src/outline
import ./src/pinholes
import ./src/record { LotProblem, TrayRecord, graded_in }
import ./src/regions
import ./src/report { Report, survey }
import ./src/rim_rule
import ./src/rims
import ./src/settings { BadSetting, Settings }
import ./src/shapes { Shape }
import ./src/sizes
import ./src/tally { area_of, reaches_edge }
import ./src/typical
import ./src/watershed { covers }

// A tray's silhouette.
pub data Mask {
  // A byte for each pixel, row by row with no padding. 0 is bare tray, and anything else is shell.
  pixels: [u8],
  width: Int,
  height: Int,
}

// Why a call was refused.
pub type Problem =
  // The width or the height is under 1, or there are too many pixels for 32-bit labels.
  | bad_dimensions
  // The mask doesn't have width * height pixels.
  | wrong_mask_size
  // The label image doesn't have width * height pixels.
  | wrong_labels_size
  // The scale isn't a finite number above 0.
  | bad_scale
  | bad_setting(BadSetting)
  // The rim is negative, or leaves no pixel inside it.
  | bad_rim

// Limits that suit young shells. There's nothing in them to free.
export fn default_settings() -> Settings {
  claim result.are_sound()

  Settings {}
}

// Fills `labels`, which is laid out as the mask is, with 0 for bare tray and a label from 1 up for
// each pixel of shell. Returns what each label is. Shells are divided and graded as if each
// pinhole, which is a hole of up to 9 pixels, were filled.
export fn grade_tray(
  mask: Mask,
  mm_per_pixel: F64,
  settings: Settings,
  edit labels: [u32],
) -> Report fails Problem {
  // Only bad arguments are refused. A refusal names one, and leaves the label image alone.
  claim succeeds == are_good_arguments(mask, 0, mm_per_pixel, settings, labels)
  claim if fails Problem(problem) {
    problem.is_true_of(mask, 0, mm_per_pixel, settings, labels) and labels == old labels
  }

  claim if succeeds { accounts_for_every_pixel(result, labels, mask) }

  // No shell on the picture's edge is graded, and no other is called cut.
  claim if succeeds {
    every oyster in result.graded {
      not reaches_edge(oyster.region.label, labels, mask.width, mask.height)
    }
  }

  claim if succeeds {
    every region in result.cut { reaches_edge(region.label, labels, mask.width, mask.height) }
  }

  // An oyster's grades are those of its reported length and width, and its length is in range.
  claim if succeeds {
    every oyster in result.graded { oyster.grade.is_consistent(mm_per_pixel, settings) }
  }

  // Shells are divided as they are with their pinholes filled, and only at convincing necks. Each
  // region is judged by its own measures.
  claim if succeeds {
    picture = Grid { width: mask.width, height: mask.height }
    filled = pinholes.fill(picture, mask.pixels)
    whole = necks.labels_after_split(picture, filled, settings.max_neck_ratio, old labels)
    depths = depth.squared_depths(picture, filled)
    necks.has_only_necks(whole, picture, depths, settings.max_neck_ratio)
      and judges_each_region(result, labels, whole, filled, picture, 0, mm_per_pixel, settings)
  }

  grade_tray_with_rim(mask, 0, mm_per_pixel, settings, edit labels)
}

// Grades a tray as `grade_tray` does, leaving out the first and last `rim` rows and columns. Their
// pixels that aren't bare are one region of debris, and the shells inside are divided and graded
// as if those were bare tray. But a region that touches one of them, even at a corner, is cut.
export fn grade_tray_with_rim(
  mask: Mask,
  rim: Int,
  mm_per_pixel: F64,
  settings: Settings,
  edit labels: [u32],
) -> Report fails Problem {
  // Only bad arguments are refused. A refusal names one, and leaves the label image alone.
  claim succeeds == are_good_arguments(mask, rim, mm_per_pixel, settings, labels)
  claim if fails Problem(problem) {
    problem.is_true_of(mask, rim, mm_per_pixel, settings, labels) and labels == old labels
  }

  claim if succeeds { accounts_for_every_pixel(result, labels, mask) }

  // The rim's pixels are one region of debris, so none of them is graded or counted.
  claim if succeeds {
    picture = Grid { width: mask.width, height: mask.height }
    rim_rule.is_one_piece_of_debris(labels, result, picture, rim)
      and rim_rule.is_never_counted(labels, result, picture, rim)
  }

  // No oyster is graded if part of it may be out of the picture, or under the rim.
  claim if succeeds {
    picture = Grid { width: mask.width, height: mask.height }
    every oyster in result.graded {
      not reaches_edge(oyster.region.label, labels, mask.width, mask.height)
        and not rim_rule.touches_rim(oyster.region.label, labels, mask.pixels, picture, rim)
    }
  }

  // An oyster's grades are those of its reported length and width, and its length is in range.
  claim if succeeds {
    every oyster in result.graded { oyster.grade.is_consistent(mm_per_pixel, settings) }
  }

  // Shells are divided as they are with their pinholes filled and the rim bare. A region is cut
  // exactly when it touches the edge or what's in the rim, and any other is judged by its measures.
  claim if succeeds {
    picture = Grid { width: mask.width, height: mask.height }
    filled = pinholes.fill(picture, mask.pixels)
    cleared = rims.without_rim(picture, filled, rim)
    inside = necks.labels_after_split(picture, cleared, settings.max_neck_ratio, old labels)
    judges_each_region(result, labels, inside, filled, picture, rim, mm_per_pixel, settings)
  }

  grid = mask.grid()
  if labels.size != grid.size() { fail :wrong_labels_size }
  if not 0.0 < mm_per_pixel < F64.infinity() { fail :bad_scale }
  if settings.fault() is some(setting) { fail :bad_setting(setting) }
  if not 0 <= rim <= (min(grid.width, grid.height) - 1) / 2 { fail :bad_rim }

  // Shells are divided and measured with their pinholes filled, but only their own pixels count.
  filled = pinholes.fill(grid, mask.pixels)
  verdicts = regions.divide_and_judge(grid, filled, rim, mm_per_pixel, settings, edit labels)
  spec divided = labels
  old_labels = pinholes.reopen(mask.pixels, verdicts.size, edit labels)

  // No pinhole is on the picture's edge, so a region reaches that just when its filled one does.
  prove every at, label in labels {
    if label != 0 {
      reaches_edge(label, labels, grid.width, grid.height)
        == reaches_edge(divided[at], divided, grid.width, grid.height)
    }
  } by {
    pinholes.patching_leaves_the_edge(at, grid, mask.pixels, filled, labels, divided)
  }

  prove every i, old_label in old_labels {
    reaches_edge(i + 1, labels, grid.width, grid.height)
      == reaches_edge(old_label, divided, grid.width, grid.height)
  }

  survey(grid, labels, old_labels.map(label => verdicts[label - 1]))
}

// Grades a tray as `grade_tray` does, and returns its report as a record to keep for the lot.
export fn record_tray(
  mask: Mask,
  mm_per_pixel: F64,
  settings: Settings,
  edit labels: [u32],
) -> TrayRecord fails Problem {
  claim if succeeds {
    result.mm_per_pixel == mm_per_pixel and result.settings == settings.numbers()
  }

  claim if fails { labels == old labels }

  record_tray_with_rim(mask, 0, mm_per_pixel, settings, edit labels)
}

// The same for `grade_tray_with_rim`. Trays with different rims can be in one lot.
export fn record_tray_with_rim(
  mask: Mask,
  rim: Int,
  mm_per_pixel: F64,
  settings: Settings,
  edit labels: [u32],
) -> TrayRecord fails Problem {
  claim if succeeds {
    result.mm_per_pixel == mm_per_pixel and result.settings == settings.numbers()
  }

  claim if fails { labels == old labels }
  claim if succeeds {
    picture = Grid { width: mask.width, height: mask.height }
    rim_rule.is_one_piece_of_debris(labels, result.report, picture, rim)
  }

  report = grade_tray_with_rim(mask, rim, mm_per_pixel, settings, edit labels)
  TrayRecord { report, mm_per_pixel, settings: settings.numbers() }
}

// Sums up the trays, which all have to have been graded with `settings`. The records are only read.
// Clumps and cut regions are counted by the typical area, or with none by the graded oysters' mean.
export fn summarize_lot(
  trays: [TrayRecord],
  settings: Settings,
  typical_area_mm2: F64? = none,
) -> Summary fails LotProblem {
  spec rule = count_rule.typical_of(trays, typical_area_mm2)

  // No tray gets in with other settings, a bad scale or a damaged record.
  claim if succeeds {
    settings.are_sound() and every tray in trays { tray.belongs(settings) }
  }

  // Nothing else is refused, apart from a bad typical area and figures that are too large.
  spec is_too_many = trays.sum(tray => rule.in_tray(tray)) >= 1 << 63
  claim if settings.are_sound() and every tray in trays { tray.belongs(settings) } {
    if typical_area_mm2 is some(area) {
      succeeds == (area.is_finite() and area > 0.0 and not is_too_many)
    } else {
      fails == (rule.count > 0 and (is_too_many or typical.mean_area_mm2(trays) is none))
    }
  }

  // A refusal names what really is wrong.
  claim if fails :bad_setting(setting) { not settings.is_sound(setting) }
  claim if fails :bad_scale(at) { at < trays.size and not trays[at].has_good_scale() }
  claim if fails :other_settings(at) {
    at < trays.size and trays[at].settings != settings.numbers()
  }

  claim if fails :damaged_record(at) { at < trays.size and not trays[at].is_intact(settings) }
  claim if fails :bad_typical_area {
    typical_area_mm2 is some(area) and not (area.is_finite() and area > 0.0)
  }

  claim if fails :area_too_large(at) {
    at < trays.size and typical.mean_area_mm2([trays[at]]) is none
  }

  claim if fails :too_many_in_tray(at) { at < trays.size and rule.in_tray(trays[at]) >= 1 << 63 }
  claim if fails :too_many_in_lot { is_too_many }

  // The size table has a place for each size grade and shape, which counts graded oysters alone.
  claim if succeeds {
    result.sizes.size == settings.grade_starts_mm.size + 1 and every size, row in result.sizes {
      every shape: Shape {
        row.of(shape) == sizes.count_of(size, shape, graded_in(trays))
      }
    }
  }

  // There are lengths exactly when an oyster was graded, and they come from those oysters alone.
  claim if succeeds { (result.lengths is none) == (graded_in(trays).size == 0) }
  claim if succeeds {
    identical(result.lengths, sizes.lengths_of(graded_in(trays)))
  }

  claim if succeeds {
    result.regions.graded == trays.sum(tray => tray.report.graded.size)
      and result.regions.clumps == trays.sum(tray => tray.report.clumps.size)
      and result.regions.cut == trays.sum(tray => tray.report.cut.size)
      and result.regions.debris == trays.sum(tray => tray.report.debris.size)
  }

  // There's a head count unless nothing gives a typical area, and it says which one it rests on.
  claim if succeeds {
    (result.head_count is none) == (typical_area_mm2 is none and result.regions.graded == 0)
  }

  claim if succeeds and result.head_count is some(heads) {
    if typical_area_mm2 is some(area) {
      area.is_finite()
        and area > 0.0
        and heads.area_source == :given
        and heads.typical_area_mm2 == area
    } else {
      heads.area_source == :lot_mean
        and identical(some(heads.typical_area_mm2), typical.mean_area_mm2(trays))
    }
  }

  // Each clump and cut region is counted once, by the rule.
  claim if succeeds and result.head_count is some(heads) {
    heads.trays.size == trays.size
      and every at, tray in trays { heads.trays[at].follows(rule, tray) }
  }

  // The regions add up to their tray, and the trays to the lot.
  claim if succeeds and result.head_count is some(heads) {
    every at, tray in heads.trays {
      tray.shells.add_up_to(
        trays[at].report.graded.size,
        tray.clumps.sum(clump => clump.shells),
        tray.cut.sum(piece => piece.shells),
      )
    }
  }

  claim if succeeds and result.head_count is some(heads) { heads.is_sum_of_trays() }
  claim if succeeds and result.head_count is some(heads) {
    heads.shells.add_up_to(
      trays.sum(tray => tray.report.graded.size),
      trays.sum(tray => rule.in_clumps_of(tray)),
      trays.sum(tray => rule.in_cut_of(tray)),
    )
  }

  // No shell that's plainly there goes uncounted.
  claim if succeeds and result.head_count is some(heads) {
    heads.shells.total >= result.regions.graded + result.regions.clumps
  }

  proof count_rule.trays_add_up(rule, trays)
  lot.summarize(trays, settings, typical_area_mm2)
}

fn Mask.grid(self) -> Grid fails Problem {
  if @width < 1 or @height < 1 or @width > max_pixels / @height { fail :bad_dimensions }
  if @pixels.size != @width * @height { fail :wrong_mask_size }
  Grid { width: @width, height: @height }
}
