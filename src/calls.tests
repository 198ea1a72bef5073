// Helpers that pass a picture to the library's own calls, and read the report.

import /oysters { Mask, default_settings }
import ./grading { Verdict }
import ./pictures { Picture }
import ./record { TrayRecord }
import ./report { Region, Report }
import ./settings { Settings }

pub fn mask_of(picture: Picture) -> Mask {
  Mask { pixels: picture.pixels, width: picture.grid.width, height: picture.grid.height }
}

// Returns the report and the labels. With no rim, this makes the call that doesn't take one.
pub fn graded(picture: Picture, mm_per_pixel: F64 = 0.25, rim: Int? = none) -> (Report, List<u32>) {
  var labels = picture.stale_labels()
  (mask, settings) = (mask_of(picture), default_settings())
  report = if rim is some(pixels) {
    oysters.grade_tray_with_rim(mask, pixels, mm_per_pixel, settings, edit labels)
  } else {
    oysters.grade_tray(mask, mm_per_pixel, settings, edit labels)
  }

  (report, labels)
}

// The same for a record.
pub fn recorded(
  picture: Picture,
  mm_per_pixel: F64 = 0.25,
  settings: Settings = Settings {},
  rim: Int? = none,
) -> TrayRecord {
  var labels = picture.stale_labels()
  if rim is some(pixels) {
    oysters.record_tray_with_rim(mask_of(picture), pixels, mm_per_pixel, settings, edit labels)
  } else {
    oysters.record_tray(mask_of(picture), mm_per_pixel, settings, edit labels)
  }
}

// The numbers of oysters, cut shells, clumps and pieces of debris.
pub fn counts(report: Report) -> (Int, Int, Int, Int) {
  (report.graded.size, report.cut.size, report.clumps.size, report.debris.size)
}

// All that's reported of each label, in order of label.
pub fn rows(report: Report) -> List<(Region, Verdict)> {
  var found = report.graded.map(oyster => (oyster.region, Verdict.graded(oyster.grade)))
  for region in report.cut { found.push((region, :cut)) }
  for region in report.clumps { found.push((region, :clump)) }
  for region in report.debris { found.push((region, :debris)) }
  found.sorted_by(((region, _)) => region.label)
}
