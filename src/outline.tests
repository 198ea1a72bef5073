import ./pictures { Oval, Picture, SmallSide, disc, divided }
import ./tally { tally_labels }

fn measures_of(picture: Picture) -> Measures {
  first = picture.pixels.find(1) else panic("the picture has a shell")
  labels = picture.pixels.map(pixel => u32(pixel))
  measure(picture.grid, labels, picture.grid.point(first), labels.count(label => label == 1))
}

// Measures the regions with labels 1 to `count`.
fn measure_all(grid: Grid, labels: [u32], count: Size) -> List<Measures> {
  tally_labels(grid, labels, count).map(tally => measure(grid, labels, tally.first, tally.area))
}

test "a single pixel has a length and a width" {
  measures = measures_of(Picture.parse("#"))
  expect measures.length == 1.0 and 0.7 < measures.width < 0.71 and measures.notch_depth == 0.0
}

// A length that's a whole number of pixels has to be exact, or it could miss a grade's limit.
test "a whole number of pixels is measured exactly, even on a slant" (m: u8, n: u8, times: u8) {
  (a, b, k) = (Int(m), Int(n), Int(times))
  far = Point { x: k * (a * a - b * b), y: k * 2 * a * b }
  expect longest_span([Point { x: 0, y: 0 }, far]) == F64(k * (a * a + b * b))
}

test "the two deepest notches count, and a hole isn't one" {
  measures = measures_of(Picture.parse("""
    ##.##.####
    ##.#######
    ##.#####.#
    ##########
    #####.####
    #####.####
    """))
  expect measures.width == 6.0 and measures.notch_depth == 5.0
  expect measures.solidity == 53.0 / 60.0
}

test "an oval measures true to a pixel at any angle" {
  oval = Oval {
    x: 40.3,
    y: 39.6,
    length: 70.0,
    width: each(12.0, 41.0, 70.0),
    degrees: F64(each(0..36) * 5),
  }

  measures = measures_of(Picture.of_ovals(80, 80, [oval]))
  expect (measures.length - oval.length).abs() <= 1.0
  expect (measures.width - oval.width).abs() <= 1.0
  expect measures.notch_depth < 2.0
}

// Finds each region's outer points without walking around it.
fn side_middles_by_label(grid: Grid, labels: [u32], count: Size) -> List<List<Point>> {
  var side_middles = List.filled(count + 1, List<Point>())
  for at, label in labels {
    pixel = grid.point(at)
    for (x, y) in [(0, 1), (1, 0), (0, -1), (-1, 0)] {
      side_middles[label].push(Point { x: 2 * pixel.x + x, y: 2 * pixel.y + y })
    }
  }

  side_middles
}

test "a length agrees with a search of every two points" (
  width: SmallSide,
  height: SmallSide,
  seed: u32,
) {
  picture = Picture.noise(width, height, seed)
  (count, labels) = divided(picture)
  side_middles = side_middles_by_label(picture.grid, labels, count)
  for label in 1..=count {
    var longest = 0
    for at, a in side_middles[label] {
      for b in side_middles[label][..at] { longest = max(longest, a.squared_distance(b)) }
    }

    first = labels.find(u32(label)) else panic("each label is used")
    area = labels.count(other => other == label)
    measures = measure(picture.grid, labels, picture.grid.point(first), area)
    expect (measures.length - F64(longest).sqrt() / 2.0).abs() < 1e-9
    expect 0.0 < measures.width <= measures.length and 0.0 < measures.solidity <= 1.0
  }
}

test "the notches between two discs are as deep as geometry says, at any angle" {
  (apart, angle) = (each(12.0, 24.0, 36.0), F64(each(0..12) * 15 + 4).to_radians())
  (dx, dy) = (apart / 2.0 * angle.cos(), apart / 2.0 * angle.sin())
  pair =
    Picture.of_ovals(80, 80, [disc(40.0 - dx, 40.0 - dy, 40.0), disc(40.0 + dx, 40.0 + dy, 40.0)])
  neck = (40.0 * 40.0 - apart * apart).sqrt()

  // Rounding can add half a pixel at the top and at the bottom of each notch. Its tip is lost where
  // it's too narrow to hold a pixel, so a sharper one loses more.
  lost_tips = 2.0.sqrt() * 40.0 / neck
  expect -lost_tips <= measures_of(pair).notch_depth - (40.0 - neck) <= 2.0
}

// Wraps a string around the points, from each corner to the next, and ends where it began.
fn wrapped(points: [Point]) -> List<Point> {
  first = points.min_by(point => (point.x, point.y)) else panic("a region has a pixel")
  var corners: List<Point> = [first], from = first
  loop {
    var to = from
    for point in points {
      turn = (to.x - from.x) * (point.y - from.y) - (to.y - from.y) * (point.x - from.x)
      if turn < 0 or (turn == 0 and from.squared_distance(point) > from.squared_distance(to)) {
        to = point
      }
    }

    corners.push(to)
    if to == first { return corners }
    from = to
  }
}

test "a width and a solidity agree with a string wrapped around the region" (
  width: SmallSide,
  height: SmallSide,
  seed: u32,
) {
  for picture in [Picture.noise(width, height, seed), Picture.heap(seed).with_glints(seed)] {
    (count, labels) = divided(picture)
    side_middles = side_middles_by_label(picture.grid, labels, count)
    for i, measures in measure_all(picture.grid, labels, count) {
      corners = wrapped(side_middles[i + 1])
      var narrowest = F64.infinity(), hull_area = 0.5
      for side in 1..corners.size {
        (a, b) = (corners[side - 1], corners[side])
        across = corners.map(corner => corner.x * (b.y - a.y) - corner.y * (b.x - a.x)).sorted()
        narrowest = min(
          narrowest,
          F64(across[across.size - 1] - across[0]) / F64(a.squared_distance(b)).sqrt() / 2.0,
        )
        hull_area += F64(a.x * b.y - a.y * b.x) / 8.0
      }

      expect (measures.width - narrowest).abs() < 1e-9
      expect measures.solidity == F64(labels.count(label => label == i + 1)) / hull_area
    }
  }
}

// A turn moves the place where the walk around an outline begins and ends.
test "a quarter turn changes no region's notches" (width: SmallSide, height: SmallSide, seed: u32) {
  for picture in [Picture.noise(width, height, seed), Picture.heap(seed).with_glints(seed)] {
    (count, labels) = divided(picture)
    turned_grid = Grid { width: picture.grid.height, height: picture.grid.width }
    turned_labels = List.filled_by(labels.size, at => {
      Point { x, y } = turned_grid.point(at)
      labels[picture.grid.index(Point { x: y, y: turned_grid.width - 1 - x })]
    })

    turned = measure_all(turned_grid, turned_labels, count)
    for i, measures in measure_all(picture.grid, labels, count) {
      expect (measures.notch_depth - turned[i].notch_depth).abs() < 1e-9
    }
  }
}
