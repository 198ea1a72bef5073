// What the caller keeps of each tray of a lot, and what can be wrong with a lot.

import ./grading { Grade, falls_in }
import ./grid { max_pixels }
import ./report { Region, Report }
import ./settings { BadSetting, Settings }

// All that a lot needs of one tray. It points into nothing that the tray was graded from.
pub data TrayRecord {
  report: Report,
  mm_per_pixel: F64,
  // The numbers in the settings that it was graded with. They're only for comparing.
  settings: List<F64>,
}

// The grades of all the trays' graded oysters.
pub spec fn graded_in(trays: [TrayRecord]) -> [Grade] {
  trays.flat_map(tray => tray.report.graded.map(oyster => oyster.grade))
}

// Why a lot wasn't summarized. A case that holds a number names a tray, counting from 0.
pub type LotProblem =
  | bad_setting(BadSetting)
  // The tray's scale isn't a finite number above 0.
  | bad_scale(Size)
  // The tray wasn't graded with the lot's settings.
  | other_settings(Size)
  // A region's area, an oyster's length, size grade or shape, or the number of labels is
  // impossible.
  | damaged_record(Size)
  // The typical area that was given isn't a finite number above 0.
  | bad_typical_area
  // The mean area of the lot's oysters is too large for a float, and so is that of this tray's.
  | area_too_large(Size)
  // The tray's head count is too large for 64 bits. Its scale or the typical area may be wrong.
  | too_many_in_tray(Size)
  // Each tray's head count fits, but their sum doesn't.
  | too_many_in_lot

pub spec fn TrayRecord.has_good_scale(self) -> Bool {
  @mm_per_pixel.is_finite() and @mm_per_pixel > 0.0
}

pub spec fn TrayRecord.is_intact(self, settings: Settings) -> Bool {
  @report.label_count >= 0
    and (every region in @report.regions() { 1 <= region.area < 1 << 32 })
    and every oyster in @report.graded {
      oyster.grade.length_mm > 0.0
        and not settings.rules_out(oyster.grade.length_mm)
        and falls_in(oyster.grade.length_mm, oyster.grade.size, settings.grade_starts_mm)
        and oyster.grade.shape < 3
    }
}

pub spec fn TrayRecord.belongs(self, settings: Settings) -> Bool {
  @has_good_scale() and @settings == settings.numbers() and @is_intact(settings)
}

// The caller holds the records, and may have read them back from its own files. A value from C that
// doesn't fit its type aborts before it gets here, so a record has no ranged types or variants.
pub fn TrayRecord.check(self, at: Size, settings: Settings) fails LotProblem {
  proved require settings.are_sound()
  claim succeeds == @belongs(settings)

  if not 0.0 < @mm_per_pixel < F64.infinity() { fail :bad_scale(at) }
  if @settings != settings.numbers() { fail :other_settings(at) }
  if not is_possible(@report, settings) { fail :damaged_record(at) }
}

fn is_possible(report: Report, settings: Settings) -> Bool {
  report.label_count >= 0
    and report.graded.all(oyster => fits_a_picture(oyster.region))
    and report.cut.all(fits_a_picture)
    and report.clumps.all(fits_a_picture)
    and report.debris.all(fits_a_picture)
    and report.graded.all(oyster => is_possible_grade(oyster.grade, settings))
}

fn fits_a_picture(region: Region) -> Bool { 0 < region.area <= max_pixels }

fn is_possible_grade(grade: Grade, settings: Settings) -> Bool {
  grade.length_mm > 0.0
    and settings.min_length_mm <= grade.length_mm <= settings.max_length_mm
    and grade.size == grading.size_grade(grade.length_mm, settings.grade_starts_mm)
    and grade.known_shape() is not none
}
