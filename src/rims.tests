// Tests of trays that have a rim, through the library's own calls.

import /oysters { Mask, grade_tray, grade_tray_with_rim, record_tray_with_rim, summarize_lot }
import ./head_count { Shells }
import ./lot { RegionCounts }
import ./pictures { Oval, Picture }
import ./record { TrayRecord }
import ./report { Region, Report }

// Each oval is given by its center, and by how far it reaches along a row and along a column.
fn picture_of(width: Int, height: Int, ovals: [(F64, F64, F64, F64)]) -> Picture {
  Picture.of_ovals(width, height, ovals.map(((x, y, across, down)) => Oval {
    x,
    y,
    length: 2.0 * across,
    width: 2.0 * down,
  }))
}

// Sets every pixel of the first and last so many columns and rows.
fn with_band(take picture: Picture, columns: Int, rows: Int, value: u8 = 1) -> Picture {
  Grid { width, height } = picture.grid
  for y in 0..height {
    for x in 0..width {
      if min(x, width - 1 - x) < columns or min(y, height - 1 - y) < rows {
        picture.pixels[y * width + x] = value
      }
    }
  }

  picture
}

fn mask_of(picture: Picture) -> Mask {
  Mask { pixels: picture.pixels, width: picture.grid.width, height: picture.grid.height }
}

fn graded(picture: Picture, rim: Int, mm_per_pixel: F64 = 0.25) -> (Report, List<u32>) {
  var labels = picture.stale_labels()
  report = grade_tray_with_rim(mask_of(picture), rim, mm_per_pixel, Settings {}, edit labels)
  (report, labels)
}

fn graded_with_no_rim(picture: Picture, mm_per_pixel: F64 = 0.25) -> (Report, List<u32>) {
  var labels = picture.stale_labels()
  report = grade_tray(mask_of(picture), mm_per_pixel, Settings {}, edit labels)
  (report, labels)
}

fn recorded(picture: Picture, rim: Int) -> TrayRecord {
  var labels = picture.stale_labels()
  record_tray_with_rim(mask_of(picture), rim, 0.25, Settings {}, edit labels)
}

fn shells_in(trays: [TrayRecord]) -> Shells? {
  summarize_lot(trays, Settings {}).head_count?.shells
}

// The numbers of oysters, cut shells, clumps and pieces of debris.
fn counts(report: Report) -> (Int, Int, Int, Int) {
  (report.graded.size, report.cut.size, report.clumps.size, report.debris.size)
}

fn tray_o() -> Picture {
  ovals = [(60.0, 40.0, 36.0, 20.0), (160.0, 40.0, 20.0, 20.0), (250.0, 40.0, 45.0, 15.0)]
  picture_of(320, 80, ovals)
}

fn tray_f() -> Picture { with_band(tray_o(), 8, 8) }

fn tray_g() -> Picture {
  with_band(picture_of(140, 140, [(70.0, 70.0, 40.0, 15.0), (70.0, 70.0, 15.0, 40.0)]), 6, 0)
}

fn expect_oysters_of_o(report: Report, first_label: u32) {
  expect report.graded.map(oyster => oyster.region) == [
    Region { label: first_label, area: 2249, center_x: 60.0, center_y: 40.0 },
    Region { label: first_label + 1, area: 1257, center_x: 160.0, center_y: 40.0 },
    Region { label: first_label + 2, area: 2117, center_x: 250.0, center_y: 40.0 },
  ]
  expect report.graded.map(oyster => oyster.grade.length_mm) == [18.25, 10.25, 22.75]
}

test "the rim is one region of debris, and adds nothing to the head count" {
  (report, _) = graded(tray_f(), 8)
  expect counts(report) == (3, 0, 0, 1)
  expect report.debris[0] == Region { label: 1, area: 6144, center_x: 159.5, center_y: 39.5 }
  expect_oysters_of_o(report, 2)
  expect shells_in([recorded(tray_f(), 8)])?.total == 3
}

test "a rim may be wider than its band" { expect graded(tray_f(), 12) == graded(tray_f(), 8) }

test "with no rim, or one of 0, the band is a cut region" {
  (report, labels) = graded_with_no_rim(tray_f())
  expect counts(report) == (3, 1, 0, 0) and report.cut[0].label == 1
  expect report.graded == graded(tray_f(), 8).0.graded
  expect graded(tray_f(), 0) == (report, labels)
  expect shells_in([recorded(tray_f(), 0)])?.total == 6
}

test "a rim that's all bare is no region" {
  (report, _) = graded(tray_o(), 8)
  expect counts(report) == (3, 0, 0, 0) and report.label_count == 3
  expect_oysters_of_o(report, 1)
}

test "bands that aren't joined have one label" {
  (report, labels) = graded(tray_g(), 6)
  expect counts(report) == (0, 0, 1, 1) and labels[0] == 1 and labels[139] == 1
  expect report.debris[0] == Region { label: 1, area: 1680, center_x: 69.5, center_y: 69.5 }
  expect report.clumps[0].label == 2 and report.clumps[0].area == 2905
}

test "the rim's label follows the scan of the rows" {
  (report, _) = graded(picture_of(100, 80, [(50.0, 30.0, 20.0, 20.0), (50.0, 78.0, 1.0, 1.0)]), 4)
  expect report.graded[0].region.label == 1 and report.debris[0].label == 2
}

test "trays with different rims can be in one lot" {
  summary = summarize_lot([recorded(tray_f(), 8), recorded(tray_g(), 6)], Settings {})
  expect summary.regions == RegionCounts { graded: 3, clumps: 1, cut: 0, debris: 2 }
  expect summary.head_count is some(heads)
    and heads.typical_area_mm2.to_fixed(3) == "117.146"
    and heads.shells == Shells { graded: 3, in_clumps: 2, in_cut: 0, total: 5 }
}

test "a rim that's negative or leaves no pixel is refused, and the labels are left alone" {
  (width, height, widest) = each((320, 80, 39), (80, 320, 39), (81, 81, 40), (1, 1, 0))
  bare = picture_of(width, height, [])
  expect graded(bare, widest).0 == Report {}

  var labels = bare.stale_labels()
  for rim in [widest + 1, -1, Int.max_value(), Int.min_value()] {
    expect grade_tray_with_rim(mask_of(bare), rim, 0.25, Settings {}, edit labels) fails :bad_rim
    expect recorded(bare, rim) fails :bad_rim
  }

  expect labels == bare.stale_labels()
}

test "a shell that lies partly in the rim is graded by the part that's inside" {
  shell = picture_of(100, 60, [(44.0, 30.0, 40.0, 20.0)])
  (report, _) = graded(shell, 8)
  expect counts(report) == (1, 0, 0, 1)
  expect report.graded == graded_with_no_rim(with_band(shell, 8, 8, value: 0)).0.graded
}

// If the rim were cleared first, the pinhole would open into it, and be a notch.
test "a pinhole at the rim's border doesn't change a grade" {
  whole = picture_of(60, 40, [(30.0, 12.0, 16.0, 8.0)])
  pierced = whole.without(Oval { x: 30.0, y: F64(each(8..=10)), length: 3.0, width: 3.0 })
  expect counts(graded(whole, 8).0) == (1, 0, 0, 1)
  expect graded(pierced, 8).0.graded.map(oyster => oyster.grade)
    == graded(whole, 8).0.graded.map(oyster => oyster.grade)
}
