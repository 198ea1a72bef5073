import ./pictures { Oval, Picture, SmallSide, disc, parse_labels }

fn labeled(picture: Picture, max_neck_ratio: F64 = 0.8) -> (Size, List<u32>) {
  var labels = picture.stale_labels()
  count = split(picture.grid, picture.pixels, max_neck_ratio, edit labels)
  (count, labels)
}

test is_convincing {
  15.0, 20.0, 0.75 => true
  15.1, 20.0, 0.75 => false
  1.0, 3.0, 0.75   => true
  2.0, 3.0, 0.75   => false
}

test "a neck is cut, a stub isn't, and labels follow the rows" {
  picture = Picture.parse("""
    ###.......
    ###.......
    ###.......
    ...#####..
    ...#####..
    ...#######
    ...#####..
    ...#####..
    """)
  expected = parse_labels("""
    111.......
    111.......
    111.......
    ...22222..
    ...22222..
    ...2222222
    ...22222..
    ...22222..
    """)
  expect labeled(picture) == (2, expected)
}

test "one shell stays whole, at any angle and however long it is" {
  (width, degrees) = (each(7.0, 20.0, 45.0), F64(each(0..18) * 10))
  expect labeled(Picture.of_ovals(80, 80, [
    Oval { x: 40.3, y: 39.6, length: 70.0, width, degrees },
  ])).0 == 1
}

test "a hole in a silhouette doesn't split it" {
  var picture =
    Picture.of_ovals(90, 60, [Oval { x: 45.0, y: 30.0, length: 80.0, width: 36.0, degrees: 20.0 }])
  hole = disc(each(30.0, 45.0), each(24.0, 30.0), each(1.0, 6.0))
  for at in 0..picture.pixels.size {
    if hole.has(picture.grid.point(at)) { picture.pixels[at] = 0 }
  }

  expect labeled(picture).0 == 1
}

test "the ratio decides whether a neck is convincing" {
  // The neck is 0.66 of a disc's width.
  pair = Picture.of_ovals(90, 50, [disc(30.0, 25.0, 40.0), disc(60.0, 25.0, 40.0)])
  expect labeled(pair, 0.72).0 == 2
  expect labeled(pair, 0.6).0 == 1
}

test "shells that touch on all sides come apart" {
  discs = List.filled_by(16, i => disc(F64(15 + i % 4 * 20), F64(15 + i / 4 * 20), 21.0))
  expect labeled(Picture.of_ovals(90, 90, discs)).0 == 16
}

// Looks at every two pixels that touch, with none of the basins or spans that `split` keeps.
fn expect_whole_regions_with_narrow_necks(picture: Picture) {
  (count, labels) = labeled(picture)
  var widths = List.filled(count + 1, 0.0)
  for at, squared in picture.depths() {
    widths[labels[at]] = max(widths[labels[at]], 2.0 * F64(squared).sqrt())
  }

  var pieces = UnionFind.new(), piece_count = labels.count(label => label != 0)
  var contacts = Map<(u32, u32), List<Point>>()
  for a in 0..labels.size {
    for b in a + 1..min(a + picture.grid.width + 2, labels.size) {
      (p, q) = (picture.grid.point(a), picture.grid.point(b))
      if labels[a] == 0 or labels[b] == 0 or p.squared_distance(q) > 2 { continue }
      if labels[a] == labels[b] {
        piece_count -= Int(pieces.union(a, b))
      } else {
        pair = (min(labels[a], labels[b]), max(labels[a], labels[b]))
        contacts.get_or_insert(pair, []).push(p.plus(q))
      }
    }
  }

  expect piece_count == count
  for (a, b), doubled in contacts {
    limit = 0.8 * min(widths[a], widths[b])
    expect doubled.all(p => doubled.all(q => p.distance(q) / 2.0 < limit))
  }
}

test "in noise, each region is one piece and each neck is narrow" (
  width: SmallSide,
  height: SmallSide,
  seed: u32,
) {
  expect_whole_regions_with_narrow_necks(Picture.noise(width, height, seed))
}

test "in a heap, each region is one piece and each neck is narrow" (seed: u32) {
  expect_whole_regions_with_narrow_necks(Picture.heap(seed))
}
