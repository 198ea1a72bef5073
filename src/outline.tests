import ./necks
import ./pictures { Oval, Picture, SmallSide }

fn measures_of(picture: Picture) -> Measures {
  first = picture.pixels.find(1) else panic("the picture has a shell")
  labels = picture.pixels.map(pixel => u32(pixel))
  measure(picture.grid, labels, picture.grid.point(first), labels.count(label => label == 1))
}

test "a single pixel has a length and a width" {
  measures = measures_of(Picture.parse("#"))
  expect measures.length == 1.0 and 0.7 < measures.width < 0.71 and measures.notch_depth == 0.0
}

test "the two deepest notches count, and a hole isn't one" {
  measures = measures_of(Picture.parse("""
    ##.##.####
    ##.#######
    ##.#####.#
    ##########
    #####.####
    #####.####
    """))
  expect measures.width == 6.0 and measures.notch_depth == 5.0
  expect measures.solidity == 53.0 / 60.0
}

test "an oval measures true to a pixel at any angle" {
  oval = Oval {
    x: 40.3,
    y: 39.6,
    length: 70.0,
    width: each(12.0, 41.0, 70.0),
    degrees: F64(each(0..36) * 5),
  }

  measures = measures_of(Picture.of_ovals(80, 80, [oval]))
  expect (measures.length - oval.length).abs() <= 1.0
  expect (measures.width - oval.width).abs() <= 1.0
  expect measures.notch_depth < 2.0
}

// Finds each region's outer points without walking around it.
test "a length agrees with a search of every two points" (
  width: SmallSide,
  height: SmallSide,
  seed: u32,
) {
  picture = Picture.noise(width, height, seed)
  var labels = picture.stale_labels()
  count = necks.split(picture.grid, picture.pixels, 0.8, edit labels)

  var side_middles = List.filled(count + 1, List<Point>())
  for at, label in labels {
    pixel = picture.grid.point(at)
    for (x, y) in [(0, 1), (1, 0), (0, -1), (-1, 0)] {
      side_middles[label].push(Point { x: 2 * pixel.x + x, y: 2 * pixel.y + y })
    }
  }

  for label in 1..=count {
    var longest = 0
    for at, a in side_middles[label] {
      for b in side_middles[label][..at] { longest = max(longest, a.squared_distance(b)) }
    }

    first = labels.find(u32(label)) else panic("each label is used")
    area = labels.count(other => other == label)
    measures = measure(picture.grid, labels, picture.grid.point(first), area)
    expect (measures.length - F64(longest).sqrt() / 2.0).abs() < 1e-9
    expect 0.0 < measures.width <= measures.length and 0.0 < measures.solidity <= 1.0
  }
}
