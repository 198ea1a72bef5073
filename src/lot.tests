// Tests of whole lots, through the library's own calls.

import random
import /oysters { record_tray, summarize_lot }
import ./calls { mask_of, recorded }
import ./grading { Grade }
import ./head_count { Estimate, Shells }
import ./pictures { Picture, picture_of }
import ./report { Oyster, Region, Report }
import ./shapes { Shape }

fn three_oysters(mm_per_pixel: F64 = 0.25, settings: Settings = Settings {}) -> TrayRecord {
  ovals = [(50.0, 30.0, 36.0, 20.0), (150.0, 30.0, 20.0, 20.0), (240.0, 30.0, 45.0, 15.0)]
  recorded(picture_of(300, 60, ovals), mm_per_pixel, settings)
}

fn one_clump(mm_per_pixel: F64 = 0.25) -> TrayRecord {
  recorded(picture_of(120, 120, [(60.0, 60.0, 40.0, 15.0), (60.0, 60.0, 15.0, 40.0)]), mm_per_pixel)
}

fn two_cut_and_a_speck() -> TrayRecord {
  ovals = [(30.0, 30.0, 40.0, 20.0), (225.0, 30.0, 40.0, 20.0), (120.0, 30.0, 3.0, 3.0)]
  recorded(picture_of(200, 60, ovals), 0.25)
}

fn summary_of(trays: [TrayRecord], typical_area_mm2: F64? = none) -> Summary {
  summarize_lot(trays, Settings {}, typical_area_mm2)
}

fn Summary.heads(self) -> read HeadCount { @head_count else panic("there's no head count") }

// Each size grade's round, oval and long oysters.
fn size_table(summary: Summary) -> List<(Int, Int, Int)> {
  summary.sizes.map(row => (Int(row.round), Int(row.oval), Int(row.long)))
}

// The shortest, median, mean and longest, and the deviation.
fn lengths_of(summary: Summary) -> Text {
  Lengths { shortest_mm, median_mm, mean_mm, longest_mm, deviation_mm } =
    summary.lengths else return "none"
  [shortest_mm, median_mm, mean_mm, longest_mm, deviation_mm].map(mm => mm.to_fixed(3)).join(" ")
}

fn typical_of(summary: Summary) -> Text {
  "{summary.heads().typical_area_mm2.to_fixed(3)} {summary.heads().area_source}"
}

fn expect_sizes_of_three_oysters(summary: Summary) {
  expect lengths_of(summary) == "10.250 18.250 17.083 22.750 5.169"
  expect size_table(summary) == [(0, 0, 0), (1, 0, 0), (0, 1, 0), (0, 0, 1), (0, 0, 0), (0, 0, 0)]
}

fn expect_no_sizes(summary: Summary) {
  expect summary.sizes == List.filled(6, ShapeCounts {}) and summary.lengths is none
}

test "a record has the labels and the report that grading gives" (seed: u32) {
  picture = Picture.heap(seed)
  var labels = picture.stale_labels(), graded_labels = picture.stale_labels()
  record = record_tray(mask_of(picture), 0.5, Settings {}, edit labels)
  expect record.report == oysters.grade_tray(mask_of(picture), 0.5, Settings {}, edit graded_labels)
  expect labels == graded_labels and record.mm_per_pixel == 0.5
}

test "one tray of oysters" {
  expect three_oysters().report.graded.map(oyster => oyster.region.area).sorted()
    == [1257, 2117, 2249]
  summary = summary_of([three_oysters()])
  expect_sizes_of_three_oysters(summary)
  expect summary.regions == RegionCounts { graded: 3, clumps: 0, cut: 0, debris: 0 }
  expect typical_of(summary) == "117.146 lot_mean" and summary.heads().shells.total == 3
}

test "oysters, a clump and cut shells, in any order" {
  trays = [three_oysters(), one_clump(), two_cut_and_a_speck()]
  order = each([0, 1, 2], [0, 2, 1], [1, 0, 2], [1, 2, 0], [2, 0, 1], [2, 1, 0])
  summary = summary_of(order.map(at => trays[at]))
  expect_sizes_of_three_oysters(summary)
  expect summary.regions == RegionCounts { graded: 3, clumps: 1, cut: 2, debris: 1 }
  expect typical_of(summary) == "117.146 lot_mean"

  heads = summary.heads()
  expect heads.trays.map(tray => tray.shells.total) == order.map(at => [3, 2, 1][at])
  expect heads.trays.flat_map(tray => tray.clumps) == [Estimate { label: 1, shells: 2 }]
  expect heads.trays.flat_map(tray => tray.cut)
    == [Estimate { label: 1, shells: 1 }, Estimate { label: 2, shells: 0 }]
  expect heads.shells == Shells { graded: 3, in_clumps: 2, in_cut: 1, total: 6 }
}

test "a clump's area is by its own tray's scale" {
  expect summary_of([three_oysters(), one_clump(0.5)]).heads().shells
    == Shells { graded: 3, in_clumps: 6, in_cut: 0, total: 9 }
}

test "a later tray at another scale changes an earlier one's count" {
  expect summary_of([three_oysters(), one_clump()]).heads().shells
    == Shells { graded: 3, in_clumps: 2, in_cut: 0, total: 5 }

  after = summary_of([three_oysters(), one_clump(), three_oysters(0.5)])
  expect size_table(after) == [(0, 0, 0), (1, 0, 0), (0, 1, 0), (1, 0, 1), (0, 1, 0), (0, 0, 1)]
  expect lengths_of(after) == "10.250 21.625 25.625 45.500 11.822"
  expect typical_of(after) == "292.865 lot_mean"
  expect after.heads().shells == Shells { graded: 6, in_clumps: 1, in_cut: 0, total: 7 }
}

test "a clump alone" {
  summary = summary_of([one_clump()])
  expect_no_sizes(summary)
  expect summary.regions == RegionCounts { graded: 0, clumps: 1, cut: 0, debris: 0 }
  expect summary.head_count is none

  // It's exactly two and a half of these.
  given = summary_of([one_clump()], 72.625)
  expect_no_sizes(given)
  expect typical_of(given) == "72.625 given" and given.heads().shells.total == 3
}

test "a clump is at least one shell, and a cut region may be none" {
  summary = summary_of([three_oysters(), one_clump(), two_cut_and_a_speck()], 1000.0)
  expect_sizes_of_three_oysters(summary)
  expect summary.heads().trays[2].cut.map(piece => piece.shells) == [0, 0]
  expect summary.heads().shells == Shells { graded: 3, in_clumps: 1, in_cut: 0, total: 4 }
}

test "no trays" {
  summary = summary_of([])
  expect_no_sizes(summary)
  expect summary.regions == RegionCounts { graded: 0, clumps: 0, cut: 0, debris: 0 }
  expect summary.head_count is none and summary_of([], 100.0).heads().shells.total == 0
}

test "a bad or tiny typical area is refused, and the lot can still be counted" {
  trays = [three_oysters(), one_clump()]
  for area in [0.0, -1.0, F64.infinity(), F64.nan()] {
    expect summary_of(trays, area) fails :bad_typical_area
    expect summary_of([], area) fails :bad_typical_area
  }

  expect summary_of(trays, 1e-300) fails :too_many_in_tray(1)
  expect summary_of(trays).heads().shells.total == 5
}

test "the size table has the lot's own grades" {
  settings = Settings { grade_starts_mm: [20.0] }
  expect size_table(summarize_lot([three_oysters(0.25, settings)], settings))
    == [(1, 1, 0), (0, 0, 1)]
}

test "a tray that was graded with any other setting is refused" {
  for other in [
    Settings { max_neck_ratio: 0.81 },
    Settings { max_notch_ratio: 0.17 },
    Settings { min_length_mm: 3.0 },
    Settings { max_length_mm: 81.0 },
    Settings { grade_starts_mm: [10.0, 15.0, 20.0, 30.0, 46.0] },
    Settings { grade_starts_mm: [10.0, 15.0, 20.0, 30.0] },
    Settings { oval_elongation: 1.31 },
    Settings { long_elongation: 2.01 },
  ] {
    trays = [one_clump(), three_oysters(0.25, other)]
    expect summarize_lot(trays, Settings {}) fails :other_settings(1)
    expect summarize_lot(trays, other) fails :other_settings(0)
  }
}

test "bad settings are refused, even with no trays" {
  expect summarize_lot([], Settings { max_neck_ratio: 2.0 }) fails :bad_setting(:neck_ratio)
}

test "a bad scale is refused, both in grading and in a record" {
  scale = each(0.0, -1.0, F64.infinity(), F64.nan())
  expect one_clump(scale) fails :bad_scale
  expect summary_of([
    two_cut_and_a_speck(),
    TrayRecord { ..one_clump(), mm_per_pixel: scale },
  ]) fails :bad_scale(1)
}

test "a record with an impossible oyster is refused" {
  var damaged = three_oysters()
  edit oyster = damaged.report.graded[1]
  match each(0..4) {
    0 => oyster.region.area = each(0, 1 << 32)
    1 => oyster.grade.size = each(0, 6)
    2 => oyster.grade.length_mm = each(F64.nan(), 50.0)
    else => oyster.grade = Grade { ..oyster.grade, length_mm: F64.infinity(), size: 5 }
  }

  expect summary_of([one_clump(), damaged]) fails :damaged_record(1)
}

// A record with regions of these many pixels. An oyster's length and shape follow from its area.
fn made_up(
  mm_per_pixel: F64,
  graded: [Int] = [],
  clumps: [Int] = [],
  cut: [Int] = [],
  debris: [Int] = [],
) -> TrayRecord {
  var report = Report {}
  for kind, areas in [graded, clumps, cut, debris] {
    for area in areas {
      report.label_count += 1
      region = Region { label: u32(report.label_count), area, center_x: 0.0, center_y: 0.0 }
      match kind {
        0 => report.graded.push(Oyster { region, grade: made_up_grade(area) })
        1 => report.clumps.push(region)
        2 => report.cut.push(region)
        else => report.debris.push(region)
      }
    }
  }

  TrayRecord { report, mm_per_pixel, settings: Settings {}.numbers() }
}

fn made_up_grade(area: Int) -> Grade {
  length_mm = 4.0 + F64(area * 37 % 760) / 10.1
  size = [10.0, 15.0, 20.0, 30.0, 45.0].count(start => start <= length_mm)
  Grade { length_mm, width_mm: 3.0, size, shape: u8(area % 3) }
}

test "half a shell rounds up, at any scale" {
  tray = made_up(F64(each(1..100)) / 100.0, graded: [99, 101], clumps: [249, 250], cut: [49, 50])
  counts = copy summary_of([tray]).heads().trays[0]
  expect (counts.clumps + counts.cut).map(estimate => estimate.shells) == [2, 3, 0, 1]
}

// The float nearest to 0.3 is a little less, and the one nearest to 0.1 a little more.
test "scales and areas are the decimals that were written" {
  expect summary_of([made_up(0.3, clumps: [249, 250])], 9.0).heads().shells.total == 2 + 3
  expect summary_of([made_up(0.5, cut: [1])], 0.1).heads().shells.total == 3
}

test "a count is given up to the most that 64 bits hold" {
  // Each pixel is 10^9 shells, and the limit is a little over 9.223 * 10^18.
  (third, rest) = (3_074_457_345, 3_074_457_346)
  full = made_up(1.0, clumps: [third, third], cut: [rest])
  expect summary_of([full], 1e-9).heads().shells.total == 9_223_372_036_000_000_000
  expect summary_of([full, made_up(1.0, cut: [1])], 1e-9) fails :too_many_in_lot

  over = made_up(1.0, clumps: [third, rest], cut: [rest])
  expect summary_of([full, over, over], 1e-9) fails :too_many_in_tray(1)
}

test "a tray with an absurd scale is named" {
  expect summary_of([three_oysters(), one_clump(1e200)]) fails :too_many_in_tray(1)

  settings = Settings { max_length_mm: F64.max_value() }
  trays = [three_oysters(0.25, settings), three_oysters(1e200, settings)]
  expect summarize_lot(trays, settings) fails :area_too_large(1)
  expect summarize_lot(trays, settings, 100.0).heads().shells.total == 6
}

test "areas that are too small for a float are still counted" {
  summary = summary_of([made_up(5e-324, graded: [100], clumps: [300])])
  expect summary.heads().typical_area_mm2 == 0.0 and summary.heads().shells.total == 4
}

test "what the library records is never called damaged, whatever the scale" (
  seed: u32,
  scale: F64,
) {
  settings = Settings { min_length_mm: 0.0, max_length_mm: F64.max_value() }
  if 0.0 < scale < F64.infinity() {
    record = recorded(Picture.heap(seed).with_glints(seed), scale, settings)
    summary = summarize_lot([record], settings, F64.max_value()) catch :too_many_in_tray(0) {
      return
    }

    expect summary.regions.graded == record.report.graded.size
  }
}

// Its scales are whole hundredths of a millimeter. Small areas and few scales make halves common.
fn drawn_lot(seed: u32) -> List<TrayRecord> {
  var rng = random.new(seed)
  (most_pixels, scale_count) = ([4, 40, 5000][rng.below(3)], 1 + rng.below(7))
  List.filled_by(rng.below(7), _ => {
    areas = List.filled_by(4, _ => List.filled_by(rng.below(5), _ => 1 + rng.below(most_pixels)))
    scale = [0.3, 0.6, 0.1, 0.07, 0.25, 0.33, 1.1][rng.below(scale_count)]
    made_up(scale, areas[0], areas[1], areas[2], areas[3])
  })
}

// In ten-thousandths of a square millimeter.
fn plain_area(region: Region, tray: TrayRecord) -> Int {
  hundredths = (tray.mm_per_pixel * 100.0).round().to_int() else panic("too large")
  region.area * hundredths * hundredths
}

test "a lot's figures are those of a plain model" (seed: u32, given_tenths: u8?) {
  trays = drawn_lot(seed)
  tenths = given_tenths.map(drawn => 1 + Int(drawn))
  summary = summary_of(trays, tenths.map(area => F64(area) / 10.0))

  graded = trays.flat_map(tray => tray.report.graded.map(oyster => oyster.grade))
  for size, (round, oval, long) in size_table(summary) {
    expect [round, oval, long] == Shape.all.map(
      shape => graded.count(grade => grade.size == size and grade.shape == shape.number())
    )
  }

  expect summary.lengths == sizes.describe(graded.map(grade => grade.length_mm).sorted())
  expect (summary.head_count is none) == (graded.is_empty() and tenths is none)
  heads = summary.head_count else return

  // `count` typical shells have an area of `total`.
  (total, count) = if tenths is some(area) {
    (area * 1000, 1)
  } else {
    (trays.sum(tray => tray.report.graded.sum(one => plain_area(one.region, tray))), graded.size)
  }

  expect heads.typical_area_mm2 == F64(total) / F64(count * 10_000)
  expect heads.trays.size == trays.size
  for at, tray in trays {
    shells = [tray.report.clumps, tray.report.cut].map(regions => {
      regions.map(region => (2 * plain_area(region, tray) * count + total) / (2 * total))
    })

    (in_clumps, in_cut, found) = (shells[0].map(n => max(n, 1)), shells[1], heads.trays[at])
    expect found.clumps.map(clump => clump.shells) == in_clumps
    expect found.cut.map(piece => piece.shells) == in_cut
    expect found.shells.total == tray.report.graded.size + in_clumps.sum() + in_cut.sum()
  }

  expect heads.shells.total == heads.trays.sum(tray => tray.shells.total)
}

test "the order of the trays changes no figure, even in its last digit" (seed: u32, order: u32) {
  trays = drawn_lot(seed)
  var places = List.filled_by(trays.size, at => at), rng = random.new(order)
  rng.shuffle(edit places)

  var expected = summary_of(trays)
  if edit expected.head_count is some(heads) { heads.trays = places.map(at => heads.trays[at]) }
  expect summary_of(places.map(at => trays[at])) == expected
}

test "clumps, cut shells and debris move no size figure" (seed: u32) {
  trays = drawn_lot(seed)
  graded_only =
    trays.map(tray => TrayRecord { ..tray, report: Report { graded: tray.report.graded } })
  (whole, bare) =
    (summary_of(trays + [one_clump(), two_cut_and_a_speck()]), summary_of(graded_only))
  expect whole.sizes == bare.sizes and whole.lengths == bare.lengths
  expect whole.head_count?.typical_area_mm2 == bare.head_count?.typical_area_mm2
}
