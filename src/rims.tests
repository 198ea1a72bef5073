// Tests of trays that have a rim, through the library's own calls.

import /oysters { grade_tray_with_rim, summarize_lot }
import ./calls { counts, graded, mask_of, recorded, rows }
import ./grading { Verdict }
import ./head_count { Shells }
import ./lot { RegionCounts }
import ./pictures { Oval, Picture, SmallSide, picture_of }
import ./record { TrayRecord }
import ./report { Region, Report }
import ./settings { Settings }

// Sets every pixel of the first and last so many columns and rows.
fn with_band(take picture: Picture, columns: Int, rows: Int, value: u8 = 1) -> Picture {
  Grid { width, height } = picture.grid
  for y in 0..height {
    for x in 0..width {
      if min(x, width - 1 - x) < columns or min(y, height - 1 - y) < rows {
        picture.pixels[y * width + x] = value
      }
    }
  }

  picture
}

fn shells_in(trays: [TrayRecord]) -> Shells? {
  summarize_lot(trays, Settings {}).head_count?.shells
}

fn three_oysters() -> Picture {
  ovals = [(60.0, 40.0, 36.0, 20.0), (160.0, 40.0, 20.0, 20.0), (250.0, 40.0, 45.0, 15.0)]
  picture_of(320, 80, ovals)
}

fn oysters_in_a_band() -> Picture { with_band(three_oysters(), 8, 8) }

fn clump_between_bands() -> Picture {
  with_band(picture_of(140, 140, [(70.0, 70.0, 40.0, 15.0), (70.0, 70.0, 15.0, 40.0)]), 6, 0)
}

fn expect_three_oysters(report: Report, first_label: u32) {
  expect report.graded.map(oyster => oyster.region) == [
    Region { label: first_label, area: 2249, center_x: 60.0, center_y: 40.0 },
    Region { label: first_label + 1, area: 1257, center_x: 160.0, center_y: 40.0 },
    Region { label: first_label + 2, area: 2117, center_x: 250.0, center_y: 40.0 },
  ]
  expect report.graded.map(oyster => oyster.grade.length_mm) == [18.25, 10.25, 22.75]
}

test "the rim is one region of debris, and adds nothing to the head count" {
  (report, _) = graded(oysters_in_a_band(), rim: 8)
  expect counts(report) == (3, 0, 0, 1)
  expect report.debris[0] == Region { label: 1, area: 6144, center_x: 159.5, center_y: 39.5 }
  expect_three_oysters(report, 2)
  expect shells_in([recorded(oysters_in_a_band(), rim: 8)])?.total == 3
}

test "a rim may be wider than its band" {
  expect graded(oysters_in_a_band(), rim: 12) == graded(oysters_in_a_band(), rim: 8)
}

test "with no rim, or one of 0, the band is a cut region" {
  (report, labels) = graded(oysters_in_a_band())
  expect counts(report) == (3, 1, 0, 0) and report.cut[0].label == 1
  expect report.graded == graded(oysters_in_a_band(), rim: 8).0.graded
  expect graded(oysters_in_a_band(), rim: 0) == (report, labels)
  expect shells_in([recorded(oysters_in_a_band(), rim: 0)])?.total == 6
}

test "a rim that's all bare is no region" {
  (report, _) = graded(three_oysters(), rim: 8)
  expect counts(report) == (3, 0, 0, 0) and report.label_count == 3
  expect_three_oysters(report, 1)
}

test "bands that aren't joined have one label" {
  (report, labels) = graded(clump_between_bands(), rim: 6)
  expect counts(report) == (0, 0, 1, 1) and labels[0] == 1 and labels[139] == 1
  expect report.debris[0] == Region { label: 1, area: 1680, center_x: 69.5, center_y: 69.5 }
  expect report.clumps[0].label == 2 and report.clumps[0].area == 2905
}

test "the rim's label follows the scan of the rows" {
  (report, _) =
    graded(picture_of(100, 80, [(50.0, 30.0, 20.0, 20.0), (50.0, 78.0, 1.0, 1.0)]), rim: 4)
  expect report.graded[0].region.label == 1 and report.debris[0].label == 2
}

test "trays with different rims can be in one lot" {
  summary = summarize_lot(
    [recorded(oysters_in_a_band(), rim: 8), recorded(clump_between_bands(), rim: 6)],
    Settings {},
  )
  expect summary.regions == RegionCounts { graded: 3, clumps: 1, cut: 0, debris: 2 }
  expect summary.head_count is some(heads)
    and heads.typical_area_mm2.to_fixed(3) == "117.146"
    and heads.shells == Shells { graded: 3, in_clumps: 2, in_cut: 0, total: 5 }
}

test "a rim that's negative or leaves no pixel is refused, and the labels are left alone" {
  (width, height, widest) = each((320, 80, 39), (80, 320, 39), (81, 81, 40), (1, 1, 0))
  bare = picture_of(width, height, [])
  expect graded(bare, rim: widest).0 == Report {}

  var labels = bare.stale_labels()
  for rim in [widest + 1, -1, Int.max_value(), Int.min_value()] {
    expect grade_tray_with_rim(mask_of(bare), rim, 0.25, Settings {}, edit labels) fails :bad_rim
    expect recorded(bare, rim: rim) fails :bad_rim
  }

  expect labels == bare.stale_labels()
}

test "a bad scale is named before a bad setting, and that before a bad rim" {
  (bare, unsound) = (picture_of(3, 2, []), Settings { max_neck_ratio: 2.0 })
  var labels = bare.stale_labels()
  mask = mask_of(bare)
  expect grade_tray_with_rim(mask, -1, 0.0, unsound, edit labels) fails :bad_scale
  expect grade_tray_with_rim(mask, -1, 1.0, unsound, edit labels) fails :bad_setting(:neck_ratio)
  expect grade_tray_with_rim(mask, -1, 1.0, Settings {}, edit labels) fails :bad_rim
}

test "a shell that lies partly in the rim is cut" {
  expect counts(graded(picture_of(100, 60, [(44.0, 30.0, 40.0, 20.0)]), rim: 8).0) == (0, 1, 0, 1)
}

test "a pinhole at the rim's border neither divides a cut shell nor gets it graded" {
  whole = picture_of(60, 40, [(30.0, 12.0, 16.0, 8.0)])
  pierced = whole.without(Oval { x: 30.0, y: F64(each(8..=10)), length: 3.0, width: 3.0 })
  expect counts(graded(whole, rim: 8).0) == (0, 1, 0, 1)
  expect counts(graded(pierced, rim: 8).0) == (0, 1, 0, 1)
}

test "a speck that touches the rim's pixel at a corner is cut, and isn't debris" {
  (report, _) = graded(Picture.parse("#.....\n.#..#.\n......"), rim: 1)
  expect counts(report) == (0, 1, 0, 2) and report.cut[0].label == 2
}

test "a shell that runs through the rim to the picture's edge is still cut" {
  (x, y) = each((30.0, 50.0), (79.0, 50.0), (55.0, 20.0), (55.0, 80.0))
  (rim, band) = each((1, 0), (1, 1), (8, 0), (8, 8), (12, 8))
  (report, _) = graded(with_band(picture_of(110, 100, [(x, y, 40.0, 20.0)]), band, band), rim: rim)
  expect counts(report) == (0, 1, 0, 1)
}

test "an oyster that leans on such a shell is graded, unless its own tip is in the rim" {
  (x, expected) = each((48.0, (1, 1, 0, 1)), (44.0, (0, 2, 0, 1)))
  pair = picture_of(110, 100, [(30.0, 30.0, 40.0, 20.0), (x, 68.0, 40.0, 20.0)])
  expect counts(graded(pair, rim: 8).0) == expected
}

test "a shell that leans on the band is cut, even at a convincing neck" {
  tray = with_band(picture_of(110, 100, [(55.0, 40.0, 30.0, 20.0)]), 20, 20)
  expect counts(graded(tray).0) == (1, 1, 0, 0)
  expect counts(graded(tray, rim: 20).0) == (0, 1, 0, 1)
}

// With no rim, the middle one touches the band's region in two places, and is joined to it.
test "a shell that's clear of the rim is graded, whatever the band does to its neighbors" {
  ovals = [(75.0, 46.0, 20.0, 20.0), (108.0, 68.0, 20.0, 20.0), (141.0, 46.0, 20.0, 20.0)]
  tray = with_band(picture_of(220, 150, ovals), 40, 40)
  expect counts(graded(tray).0) == (0, 1, 0, 0)
  expect counts(graded(tray, rim: 40).0) == (1, 2, 0, 1)
}

test "a clump whose notches are in the rim is cut" {
  cross = picture_of(160, 160, [(45.0, 80.0, 40.0, 15.0), (25.0, 80.0, 15.0, 40.0)])
  expect counts(graded(with_band(cross, 42, 42, value: 0)).0) == (1, 0, 0, 0)
  expect counts(graded(cross, rim: 42).0) == (0, 1, 0, 1)
}

fn cut_areas(report: Report) -> List<Int> { report.cut.map(region => region.area) }

test "a thin shell that runs under the band to the picture's edge is cut" {
  (report, _) =
    graded(with_band(picture_of(320, 240, [(60.0, 120.0, 60.0, 10.0)]), 20, 20), rim: 20)
  expect counts(report) == (0, 1, 0, 1) and cut_areas(report) == [1667]
}

test "a shell whose tip is in the rim is cut, with a band or without" {
  band = each(0, 20)
  (report, _) =
    graded(with_band(picture_of(200, 140, [(48.0, 70.0, 40.0, 12.0)]), band, band), rim: 20)
  expect counts(report) == (0, 1, 0, 1) and cut_areas(report) == [1361]
}

test "a whole shell that leans on the band is cut" {
  (report, _) = graded(with_band(picture_of(200, 140, [(60.0, 70.0, 40.0, 20.0)]), 20, 20), rim: 20)
  expect counts(report) == (0, 1, 0, 1) and cut_areas(report) == [2509]
}

test "a small shell that leans on the band drops out of the head count" {
  ovals = [(60.0, 60.0, 45.0, 25.0), (160.0, 60.0, 45.0, 25.0), (250.0, 20.0, 20.0, 12.9)]
  bare_rim = recorded(picture_of(320, 120, ovals), rim: 8)
  expect counts(bare_rim.report) == (3, 0, 0, 0) and shells_in([bare_rim])?.total == 3

  banded = recorded(with_band(picture_of(320, 120, ovals), 8, 8), rim: 8)
  expect counts(banded.report) == (2, 1, 0, 1) and cut_areas(banded.report) == [805]
  expect shells_in([banded])?.total == 2
}

test "what's too long for one oyster is cut if it touches the band, and isn't a clump" {
  too_long = picture_of(380, 100, [(190.0, 50.0, 170.0, 40.0)])
  (alone, _) = graded(too_long)
  expect counts(alone) == (0, 0, 1, 0) and alone.clumps[0].area == 21_341

  (banded, _) = graded(with_band(too_long, 10, 10), rim: 10)
  expect counts(banded) == (0, 1, 0, 1) and cut_areas(banded) == [21_340]
  expect banded.debris[0].area == 9200
}

test "a shell is graded if it's a pixel clear of the band, or beside a bare rim" {
  (x, band) = each((61.0, 20), (60.0, 0))
  (report, _) =
    graded(with_band(picture_of(200, 140, [(x, 70.0, 40.0, 20.0)]), band, band), rim: 20)
  expect report.graded.map(oyster => oyster.grade.length_mm) == [20.25] and report.cut.is_empty()
}

test "a tray's rounded corner is cut, and counts as no shell" {
  ovals = [(100.0, 60.0, 36.0, 20.0), (200.0, 60.0, 36.0, 20.0)]
  var tray = with_band(picture_of(320, 120, ovals), 8, 8)
  for at, pixel in picture_of(38, 38, [(38.0, 38.0, 30.0, 30.0)]).pixels {
    if pixel == 0 { tray.pixels[at / 38 * 320 + at % 38] = 1 }
  }

  (report, _) = graded(tray, rim: 8)
  expect counts(report) == (2, 1, 0, 1) and report.cut[0].label == 2 and cut_areas(report) == [225]
  expect shells_in([recorded(tray, rim: 8)])?.total == 2
}

// How many rows or columns lie between a pixel and the nearest edge.
fn margin(at: Size, grid: Grid) -> Int {
  (x, y) = (at % grid.width, at / grid.width)
  min(min(x, grid.width - 1 - x), min(y, grid.height - 1 - y))
}

// Works out the whole answer by README.md's rules for a rim, from a call with no rim.
fn expect_answer_by_the_rules(picture: Picture, rim: Int, mm_per_pixel: F64) {
  (grid, filled) = (picture.grid, picture.with_pinholes_filled())
  (inside, inside_labels) = graded(with_band(filled, rim, rim, value: 0), mm_per_pixel)
  inside_rows = rows(inside)

  var touched = Set<u32>()
  for at, pixel in filled.pixels {
    if pixel == 0 or margin(at, grid) >= rim { continue }
    (x, y) = (at % grid.width, at / grid.width)
    for row in max(y - 1, 0)..min(y + 2, grid.height) {
      for column in max(x - 1, 0)..min(x + 2, grid.width) {
        touched.add(inside_labels[row * grid.width + column])
      }
    }
  }

  // A Map keeps the order in which the scan meets its keys. The rim's pixels are under 0.
  var shell_pixels = Map<u32, List<Size>>()
  for at, pixel in picture.pixels {
    if pixel != 0 { shell_pixels.get_or_insert(inside_labels[at], []).push(at) }
  }

  var expected_labels = List.filled(grid.size(), u32(0)), expected_rows = List<(Region, Verdict)>()
  for inside_label, pixels in shell_pixels {
    var verdict = if inside_label == 0 { Verdict.debris } else { inside_rows[inside_label - 1].1 }
    if inside_label != 0 and touched.has(inside_label) { verdict = :cut }

    region = Region {
      label: u32(expected_rows.size + 1),
      area: pixels.size,
      center_x: F64(pixels.sum(at => at % grid.width)) / F64(pixels.size),
      center_y: F64(pixels.sum(at => at / grid.width)) / F64(pixels.size),
    }

    expected_rows.push((region, verdict))
    for at in pixels { expected_labels[at] = region.label }
  }

  (report, labels) = graded(picture, mm_per_pixel, rim)
  expect report.label_count == expected_rows.size
  expect rows(report) == expected_rows
  expect labels == expected_labels
}

type SmallRim = Int where 0 <= it <= 12

test "a heap with a rim is graded by the rules" (seed: u32, rim: SmallRim, band: SmallRim) {
  heap = Picture.heap(seed)
  for picture in [heap, with_band(heap, band, band), with_band(heap, band, 0)] {
    expect_answer_by_the_rules(picture.with_glints(seed), rim, 1.0)
  }
}

test "noise with any rim is graded by the rules" (width: SmallSide, height: SmallSide, seed: u32) {
  for rim in 0..(min(width, height) + 1) / 2 {
    expect_answer_by_the_rules(Picture.noise(width, height, seed), rim, 2.0)
  }
}
