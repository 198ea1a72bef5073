import random
import ./src/calls { counts, graded, mask_of, rows }
import ./src/grading { Verdict }
import ./src/grid { Point }
import ./src/pictures { Oval, Picture, SmallSide, disc, oval, packed_tray, touching_pair }
import ./src/report { Region }
import ./src/shapes { Shape }

fn report_on(ovals: [Oval]) -> Report { graded(Picture.of_ovals(120, 100, ovals), 0.5).0 }

test "an empty tray has nothing to report" { expect report_on([]) == Report {} }

test "a picture that's all shell is one cut region" {
  expect counts(report_on([disc(60.0, 50.0, 500.0)])) == (0, 1, 0, 0)
}

test "touching oysters are each graded" {
  report = report_on([
    Oval { x: 40.0, y: 50.0, length: 70.0, width: 28.0, degrees: 90.0 },
    disc(65.0, 50.0, 25.0),
  ])
  expect counts(report) == (2, 0, 0, 0)

  (long, round) = (report.graded[0], report.graded[1])
  expect long.grade.size == 4 and long.grade.shape == Shape.long.number()
  expect round.grade.size == 1 and round.grade.shape == Shape.round.number()
  expect (long.grade.length_mm - 35.0).abs() <= 0.5 and (long.grade.width_mm - 14.0).abs() <= 0.5
  expect (round.region.center_x - 65.0).abs() <= 0.5 and (round.region.center_y - 50.0).abs() <= 0.5
}

// Within 3 pixels of where they touch, the silhouette doesn't show whose a pixel is.
test "oysters that only touch keep their own pixels and sizes" (seed: u32) {
  pair = touching_pair(seed)
  picture = Picture.of_ovals(130, 130, pair)
  (report, labels) = graded(picture, 0.5)
  expect counts(report) == (2, 0, 0, 0)

  for oyster in report.graded {
    Region { label, center_x, center_y, .. } = oyster.region
    own = pair.min_by(oval => (oval.x - center_x).hypot(oval.y - center_y)) else panic("a pair")
    expect (oyster.grade.length_mm / 0.5 - own.length).abs() <= 3.0
    expect (oyster.grade.width_mm / 0.5 - own.width).abs() <= 3.0

    with_margin = Oval { ..own, length: own.length + 6.0, width: own.width + 6.0 }
    for at, other in labels {
      if other == label { expect with_margin.has(picture.grid.point(at)) }
    }
  }
}

test "a shell is cut at any of the four edges" {
  (x, y) = each((10.0, 50.0), (109.0, 50.0), (60.0, 10.0), (60.0, 89.0))
  expect counts(report_on([disc(x, y, 21.0)])) == (0, 1, 0, 0)
  expect counts(report_on([disc(x, y, 19.0)])) == (1, 0, 0, 0)
}

test "an oyster that leans on a cut shell is still graded" {
  expect counts(report_on([disc(5.0, 50.0, 30.0), disc(33.0, 50.0, 30.0)])) == (1, 1, 0, 0)
}

test "shells that cross are a clump" {
  shell = Oval { x: 60.0, y: 50.0, length: 60.0, width: 30.0, degrees: F64(each(0..6) * 15) }
  expect counts(report_on([shell, Oval { ..shell, degrees: shell.degrees + 80.0 }])) == (0, 0, 1, 0)
}

test "two round shells that overlap by up to a third are both graded" {
  report = report_on([disc(35.0, 50.0, 42.0), disc(F64(35 + each(28..44)), 50.0, 42.0)])
  expect counts(report) == (2, 0, 0, 0)
}

test "a neck that's just too wide to cut makes a clump, and not one large oyster" {
  (apart, angle) = (F64(each(52..72)) / 2.0, F64(each(0..4) * 15).to_radians())
  other = disc(35.0 + apart * angle.cos(), 35.0 + apart * angle.sin(), 42.0)
  expect counts(report_on([disc(35.0, 35.0, 42.0), other])) is (2, 0, 0, 0) | (0, 0, 1, 0)
}

test "grit is labeled but not graded" {
  expect counts(report_on([disc(20.0, 20.0, 1.0), disc(40.0, 20.0, 6.0)])) == (0, 0, 0, 2)
}

test "bad arguments are refused, and the labels are left alone" {
  var labels = List.filled(6, u32(77))
  pixels = List.filled(6, u8(1))
  (mask, settings) = (Mask { pixels, width: 3, height: 2 }, default_settings())
  for (width, height) in [(0, 2), (3, 0), (-3, -2), (1 << 16, 1 << 16), (1 << 62, 1 << 62)] {
    expect grade_tray(
      Mask { pixels, width, height },
      1.0,
      settings,
      edit labels,
    ) fails :bad_dimensions
  }

  for scale in [0.0, -1.0, F64.infinity(), 0.0 / 0.0] {
    expect grade_tray(mask, scale, settings, edit labels) fails :bad_scale
  }

  expect grade_tray(Mask { ..mask, height: 3 }, 1.0, settings, edit labels) fails :wrong_mask_size
  expect grade_tray(mask, 1.0, settings, edit labels[..5]) fails :wrong_labels_size
  expect grade_tray(mask, 1.0, Settings { max_neck_ratio: 2.0 }, edit labels) fails :bad_setting(
    :neck_ratio
  )
  expect labels.all(label => label == 77)
}

// The claims only speak of calls that return, so this also shows that odd masks don't panic.
test "every pixel of any mask is accounted for" (width: SmallSide, height: SmallSide, seed: u32) {
  for picture in [Picture.noise(width, height, seed), Picture.heap(seed)] {
    (report, labels) = graded(picture, 0.5)
    regions =
      report.graded.map(oyster => oyster.region) + report.cut + report.clumps + report.debris
    expect labels.map(label => u8(label != 0)) == picture.pixels
    expect report.graded.map(oyster => oyster.region.label).is_sorted()
    for list in [report.cut, report.clumps, report.debris] {
      expect list.map(region => region.label).is_sorted()
    }

    expect regions.size == report.label_count and regions.all(region => region.area > 0)
    expect regions.sum(region => region.area) == picture.pixels.count(pixel => pixel != 0)
  }
}

// The claims compare calls that start from the same label image, so they'd allow it to matter.
test "what the label image held before changes nothing" (seed: u32, other_seed: u32) {
  picture = Picture.heap(seed).with_glints(seed)
  var labels = graded(Picture.heap(other_seed), 0.5).1
  report = grade_tray(mask_of(picture), 0.5, default_settings(), edit labels)
  expect (report, labels) == graded(picture, 0.5)
}

fn side_by_side() -> Picture {
  Picture.of_ovals(100, 100, [oval(50.0, 30.0, 40.0, 20.0), oval(50.0, 69.0, 40.0, 20.0)])
}

// Clears the square whose top left pixel is at x, y.
fn with_hole(take picture: Picture, x: Int, y: Int, side: Int = 1) -> Picture {
  for row in y..y + side {
    start = picture.grid.index(Point { x, y: row })
    picture.pixels[start..start + side].fill(0)
  }

  picture
}

// Each oyster's label, area, length, size grade and shape.
fn size_table(report: Report) -> List<(u32, Int, Text, Int, Shape?)> {
  report.graded.map(oyster => {
    (region, grade) = (oyster.region, oyster.grade)
    (region.label, region.area, grade.length_mm.to_fixed(2), grade.size, grade.known_shape())
  })
}

test "100 pixels at 0.29 mm reach a limit of 29 mm" {
  (settings, size) = each(
    (Settings { grade_starts_mm: [10.0, 20.0, 29.0] }, 3),
    (Settings { min_length_mm: 29.0, grade_starts_mm: [30.0] }, 0),
  )
  picture = Picture.of_ovals(140, 80, [oval(69.5, 40.0, 49.5, 20.0)])
  var labels = picture.stale_labels()
  report = grade_tray(mask_of(picture), 0.29, settings, edit labels)
  expect report.graded.map(oyster => (oyster.grade.length_mm, oyster.grade.size)) == [(29.0, size)]
}

// Alone, the first is 14.25 mm long, and grade 2 starts at 15.
test "an oyster isn't put in a larger grade by the one that it touches" {
  pair = Picture.of_ovals(110, 130, [oval(45.0, 45.0, 27.0, 28.0), oval(72.0, 93.0, 26.0, 27.0)])
  grade = graded(pair, 0.25).0.graded[0].grade
  expect grade.size == 1 and (grade.length_mm - 14.25).abs() <= 0.25
}

test "an oyster isn't made a clump by the one that it touches" {
  expect counts(report_on([oval(45.0, 45.0, 23.0, 23.0), oval(91.0, 53.0, 24.0, 23.0)]))
    == (2, 0, 0, 0)
}

test "a pinhole doesn't cut an oyster in two" {
  (report, labels) = graded(with_hole(side_by_side(), 50, 73), 0.25)
  expect size_table(report) == [(1, 2508, "20.25", 3, :long), (2, 2507, "20.25", 3, :long)]
  expect report.label_count == 2 and labels[73 * 100 + 50] == 0
}

test "a pinhole of nine pixels doesn't cut an oyster in two" {
  (report, _) = graded(with_hole(side_by_side(), 49, 71, side: 3), 0.25)
  expect size_table(report) == [(1, 2508, "20.25", 3, :long), (2, 2499, "20.25", 3, :long)]
  expect report.label_count == 2
}

test "a pinhole doesn't split an oyster that another's tip leans on" {
  pair = Picture.of_ovals(100, 140, [oval(50.0, 30.0, 40.0, 20.0), oval(50.0, 88.0, 20.0, 40.0)])
  (report, _) = graded(with_hole(pair, 49, 38), 0.25)
  expect size_table(report) == [(1, 2520, "20.25", 3, :oval), (2, 2486, "19.58", 2, :oval)]
  expect report.label_count == 2
}

test "a pinhole doesn't get half of a cut shell graded" {
  pair = Picture.of_ovals(100, 100, [oval(58.0, 30.0, 40.0, 20.0), oval(59.0, 69.0, 40.0, 20.0)])
  (report, _) = graded(with_hole(pair, 57, 66), 0.25)
  expect size_table(report) == [(1, 2508, "20.25", 3, :long)]
  expect report.cut.map(region => (region.label, region.area)) == [(2, 2507)]
  expect report.label_count == 2
}

test "a pinhole neither makes a clump of two oysters nor moves the line between them" {
  pair = Picture.of_ovals(100, 50, [disc(30.0, 25.0, 40.0), disc(68.0, 25.0, 40.0)])
  (x, y) = each((61, 24), (72, 42))
  (report, _) = graded(with_hole(pair, x, y), 0.25)
  expect size_table(report) == [(1, 1256, "10.25", 1, :round), (2, 1242, "10.25", 1, :round)]
  expect report.label_count == 2
}

test "a large hole is no pinhole, so a hollow square is a clump" {
  grid = Grid { width: 30, height: 30 }
  pixels = List.filled_by(grid.size(), at => u8(5 <= at % 30 <= 24 and 5 <= at / 30 <= 24))
  (report, _) = graded(with_hole(Picture { grid, pixels }, 7, 7, side: 16), 0.25)
  expect counts(report) == (0, 0, 1, 0) and report.clumps[0].area == 144
}

test "a lone oyster with a larger hole is graded whole" {
  (radius, area) = each((2.0, 2496), (5.0, 2428), (8.0, 2312))
  shell = Picture.of_ovals(100, 60, [oval(50.0, 30.0, 40.0, 20.0)])
  (report, _) = graded(shell.without(oval(50.0, 30.0, radius, radius)), 0.25)
  expect report.label_count == 1
  expect size_table(report) is [(1, pixels, "20.25", _, _)] and pixels == area
}

test "a larger hole doesn't get half of a lone cut shell graded" {
  radius = each(2.0, 5.0, 8.0)
  shell = Picture.of_ovals(100, 60, [oval(30.0, 30.0, 40.0, 20.0)])
  expect counts(graded(shell.without(oval(30.0, 30.0, radius, radius)), 0.25).0) == (0, 1, 0, 0)
}

// A hole that nearly severs a shell leaves a real neck, so some of these do come apart.
test "a larger hole seldom divides a lone oyster" {
  var rng = random.new(1), divided = 0, graded_as_two = 0
  for _ in 0..1000 {
    length = 30.0 + 25.0 * rng.float()
    shell = Oval { x: 30.0, y: 30.0, length, width: length / (1.0 + 1.5 * rng.float()) }
    hole = disc(
      30.0 + shell.length * 0.6 * (rng.float() - 0.5),
      30.0 + shell.width * 0.6 * (rng.float() - 0.5),
      4.0 + shell.width * 0.4 * rng.float(),
    )
    picture = Picture.of_ovals(60, 60, [Oval { ..shell, degrees: 30.0 * rng.float() }])
    (report, _) = graded(picture.without(hole), 0.5)
    divided += Int(report.label_count > 1)
    graded_as_two += Int(report.graded.size > 1)
  }

  expect divided <= 34 and graded_as_two == 0
}

test "two ovals that cross at their middles are one clump" {
  cross = Picture.of_ovals(120, 120, [oval(60.0, 60.0, 40.0, 15.0), oval(60.0, 60.0, 15.0, 40.0)])
  (report, _) = graded(cross, 0.25)
  expect counts(report) == (0, 0, 1, 0) and report.clumps[0].area == 2905
}

test "a bump of two pixels makes a small oyster a clump" {
  var picture = Picture.of_ovals(40, 40, [oval(20.0, 20.0, 12.0, 7.5)])
  (smooth, _) = graded(picture, 0.5)
  expect counts(smooth) == (1, 0, 0, 0)
  expect smooth.graded[0].grade.length_mm == 12.5 and smooth.graded[0].region.area == 283

  for y in [11, 12] { picture.pixels[picture.grid.index(Point { x: 20, y })] = 1 }
  (rough, _) = graded(picture, 0.5)
  expect counts(rough) == (0, 0, 1, 0) and rough.clumps[0].area == 285
}

// Eight rows of eight ovals, each of which touches all those around it.
fn packed_ovals() -> List<Oval> {
  List.filled_by(64, at => {
    (i, j) = (at % 8, at / 8)
    oval(F64(50 + 80 * i + 40 * (j % 2)), F64(30 + 34 * j), 40.0, 20.0)
  })
}

test "shells that touch on all sides are each graded" {
  (report, _) = graded(Picture.of_ovals(720, 320, packed_ovals()), 0.25)
  expect counts(report) == (64, 0, 0, 0)
  expect report.graded.all(oyster => 19.75 <= oyster.grade.length_mm <= 20.75)
}

// The shells that are neither under the dropped one nor touch one that is.
fn farther_out(shells: [Oval], dropped: Oval) -> List<Oval> {
  stacked = shells.filter(shell => shell.is_against(dropped))
  shells.filter(shell => not stacked.any(other => shell.is_against(other)))
}

test "one stacked shell doesn't cost the rest of the tray its sizes" {
  (width, area, cut_count) = each((720, 160_011, 0), (670, 157_967, 4))
  dropped = oval(330.0, 166.0, 20.0, 20.0)
  picture = Picture.of_ovals(width, 320, packed_ovals() + [dropped])
  (report, labels) = graded(picture, 0.25)
  expect rows(report).sum(((region, _)) => region.area) == area
  expect report.cut.size == cut_count
  expect report.graded.all(oyster => oyster.grade.length_mm <= 21.0)

  var own_labels = Set<u32>()
  for shell in farther_out(packed_ovals(), dropped) {
    label = labels[picture.grid.index(shell.center())]
    own_labels.add(label)
    verdict = rows(report)[label - 1].1
    if shell.x + 40.0 >= F64(width) {
      expect verdict is :cut
    } else {
      expect verdict is :graded(grade) and 19.75 <= grade.length_mm <= 20.75
    }
  }

  expect own_labels.size == 50
}

test "wherever a shell is dropped, those farther out are graded as they were" (
  seed: u32,
  drop_seed: u32,
) {
  var rng = random.new(drop_seed)
  (x, y, width) = (240.0 * rng.float(), 240.0 * rng.float(), 12.0 + 40.0 * rng.float())
  dropped = Oval { x, y, length: width * (1.0 + rng.float()), width, degrees: 180.0 * rng.float() }
  shells = packed_tray(seed)
  tray = Picture.of_ovals(240, 240, shells)
  (before, labels_before) = graded(tray, 0.5)
  (after, labels_after) = graded(Picture.of_ovals(240, 240, shells + [dropped]), 0.5)
  expect before.graded.size >= shells.size / 3

  for shell in farther_out(shells, dropped) {
    at = tray.grid.index(shell.center())
    if rows(before)[labels_before[at] - 1].1 is :graded(grade) {
      expect rows(after)[labels_after[at] - 1].1 == :graded(grade)
    }
  }
}

// Works out a picture's whole answer from that of the same picture with no pinholes.
fn expect_answer_as_if_filled(picture: Picture, mm_per_pixel: F64) {
  (filled_report, filled_labels) = graded(picture.with_pinholes_filled(), mm_per_pixel)
  filled_rows = rows(filled_report)

  // A Map keeps the order in which the scan meets its keys.
  var shell_pixels = Map<u32, List<Point>>()
  for at, pixel in picture.pixels {
    if pixel != 0 {
      shell_pixels.get_or_insert(filled_labels[at], []).push(picture.grid.point(at))
    }
  }

  var expected_labels = List.filled(picture.pixels.size, u32(0))
  var expected_rows = List<(Region, Verdict)>()
  for filled_label, points in shell_pixels {
    region = Region {
      label: u32(expected_rows.size + 1),
      area: points.size,
      center_x: F64(points.sum(point => point.x)) / F64(points.size),
      center_y: F64(points.sum(point => point.y)) / F64(points.size),
    }

    expected_rows.push((region, filled_rows[filled_label - 1].1))
    for point in points { expected_labels[picture.grid.index(point)] = region.label }
  }

  (report, labels) = graded(picture, mm_per_pixel)
  expect report.label_count == expected_rows.size
  expect rows(report) == expected_rows
  expect labels == expected_labels
}

test "in a heap, no pinhole changes how shells are divided or graded" (seed: u32, glint_seed: u32) {
  expect_answer_as_if_filled(Picture.heap(seed).with_glints(glint_seed), 1.0)
}

test "in noise, no pinhole changes how shells are divided or graded" (
  width: SmallSide,
  height: SmallSide,
  seed: u32,
) {
  expect_answer_as_if_filled(Picture.noise(width, height, seed), 2.0)
}

// Drawn pictures hardly ever have a region that begins inside the mask, as the second does here.
test "oysters keep their own grades when a pinhole changes the order of their labels" {
  heap = Picture.of_ovals(70, 70, [
    oval(51.0, 18.0, 13.0, 13.0),
    oval(42.0, 20.0, 9.0, 13.0),
    oval(38.0, 39.0, 12.0, 13.0),
    oval(48.0, 37.0, 5.0, 8.0),
    oval(31.0, 39.0, 12.0, 4.0),
    oval(18.0, 36.0, 10.0, 10.0),
  ])
  pierced = with_hole(heap, 35, 25)
  middle = heap.grid.index(Point { x: 38, y: 39 })
  expect graded(heap, 0.5).1[middle] == 2 and graded(pierced, 0.5).1[middle] == 3
  expect_answer_as_if_filled(pierced, 0.5)
}
