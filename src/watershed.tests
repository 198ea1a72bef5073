import ./pictures { Picture, SmallSide, disc, parse_labels }

test "basins are numbered from the deepest, and join across corners" {
  picture = Picture.parse("""
    #...###
    .#..###
    ....###
    """)
  var labels = picture.stale_labels()
  expect flood(picture.grid, picture.pixels, picture.depths(), edit labels) == [4, 1]
  expect labels == parse_labels("""
    2...111
    .2..111
    ....111
    """)
}

test "the basins of two discs stop at the line across their neck, at any angle" {
  angle = F64(each(0..12) * 15 + 7).to_radians()
  (dx, dy) = (angle.cos(), angle.sin())
  discs = [-1.0, 1.0].map(side => disc(50.0 + side * 18.0 * dx, 50.0 + side * 18.0 * dy, 48.0))
  picture = Picture.of_ovals(100, 100, discs)
  var labels = picture.stale_labels()
  _ = flood(picture.grid, picture.pixels, picture.depths(), edit labels)

  // Rounding to pixels can seed a third, thin basin along the neck, which lies on both sides.
  for at, label in labels {
    point = picture.grid.point(at)
    past_neck = F64(point.x - 50) * dx + F64(point.y - 50) * dy
    if label == 1 { expect past_neck <= 1.5 }
    if label == 2 { expect past_neck >= -1.5 }
  }
}

test "a basin's center is its deepest pixel" (width: SmallSide, height: SmallSide, seed: u32) {
  picture = Picture.noise(width, height, seed)
  var labels = picture.stale_labels()
  center_depths = flood(picture.grid, picture.pixels, picture.depths(), edit labels)

  var deepest = List.filled(center_depths.size + 1, u32(0))
  for at, squared_depth in picture.depths() {
    deepest[labels[at]] = max(deepest[labels[at]], squared_depth)
  }

  expect deepest[0] == 0 and deepest[1..] == center_depths
  expect center_depths.reversed().is_sorted()
}

// Floods the whole picture a level at a time, and starts a basin wherever none has arrived.
fn plain_flood(picture: Picture) -> List<u32> {
  (grid, depths) = (picture.grid, picture.depths())
  var labels = List.filled(grid.size(), u32(0))
  var discs = List.filled_by(grid.size(), at => at)
  var count: u32 = 0
  for at in discs.filter(at => depths[at] > 0).sorted_by(at => -Int(depths[at])) {
    here = grid.point(at)
    var best = Int.min_value()
    for step in neighbor_steps {
      if not grid.has(here.plus(step)) { continue }
      other = grid.index(here.plus(step))
      for disc in [discs[other], other] {
        power = Int(depths[disc]) - here.squared_distance(grid.point(disc))
        if labels[other] == 0 or power <= best { continue }

        (best, labels[at]) = (power, labels[other])
        if power > depths[at] { discs[at] = disc }
      }
    }

    if labels[at] == 0 {
      count += 1
      labels[at] = count
    }
  }

  labels
}

test "the basins are those of a flood by levels" (width: SmallSide, height: SmallSide, seed: u32) {
  for picture in [Picture.noise(width, height, seed), Picture.heap(seed)] {
    var labels = picture.stale_labels()
    _ = flood(picture.grid, picture.pixels, picture.depths(), edit labels)
    expect labels == plain_flood(picture)
  }
}
