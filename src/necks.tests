import ./pictures { Oval, Picture, SmallSide, disc, divided, packed_tray, parse_labels }

test is_convincing {
  15.0, 20.0, 0.75 => true
  15.1, 20.0, 0.75 => false
  1.0, 3.0, 0.75   => true
  2.0, 3.0, 0.75   => false
}

test "a neck is cut, a stub isn't, and labels follow the rows" {
  picture = Picture.parse("""
    ###.......
    ###.......
    ###.......
    ...#####..
    ...#####..
    ...#######
    ...#####..
    ...#####..
    """)
  expected = parse_labels("""
    111.......
    111.......
    111.......
    ...22222..
    ...22222..
    ...2222222
    ...22222..
    ...22222..
    """)
  expect divided(picture) == (2, expected)
}

test "one shell stays whole, at any angle and however long it is" {
  (width, degrees) = (each(7.0, 20.0, 45.0), F64(each(0..18) * 10))
  expect divided(Picture.of_ovals(80, 80, [
    Oval { x: 40.3, y: 39.6, length: 70.0, width, degrees },
  ])).0 == 1
}

test "a hole in a silhouette doesn't split it" {
  shell = Oval { x: 45.0, y: 30.0, length: 80.0, width: 36.0, degrees: 20.0 }
  hole = disc(each(30.0, 45.0), each(24.0, 30.0), each(1.0, 6.0))
  expect divided(Picture.of_ovals(90, 60, [shell]).without(hole)).0 == 1
}

test "the ratio decides whether a neck is convincing" {
  // The neck is 0.66 of a disc's width.
  pair = Picture.of_ovals(90, 50, [disc(30.0, 25.0, 40.0), disc(60.0, 25.0, 40.0)])
  expect divided(pair, 0.72).0 == 2
  expect divided(pair, 0.6).0 == 1
}

test "shells that touch on all sides come apart" {
  discs = List.filled_by(16, i => disc(F64(15 + i % 4 * 20), F64(15 + i / 4 * 20), 21.0))
  expect divided(Picture.of_ovals(90, 90, discs)).0 == 16
}

// A line across the shell's body could end on the one that leans on it.
test "a shell that another leans on stays whole" {
  shell = Oval { x: 40.0, y: 50.0, length: 70.0, width: each(14.0, 24.0) }
  (x, width) = (F64(each(0..6) * 5 + 25), each(10.0, 20.0))
  leaning = Oval { x, y: 33.0 - shell.width / 2.0, length: 40.0, width, degrees: each(70.0, 90.0) }
  picture = Picture.of_ovals(80, 70, [shell, leaning])
  labels = divided(picture).1
  expect labels[50 * 80 + 10..50 * 80 + 70].all(label => label == labels[50 * 80 + 40])
}

test "a neck has to be 2 pixels narrower than its thinner side, whatever the ratio" {
  pinched = Picture.parse("""
    ###...
    ###...
    ###...
    ...###
    ...###
    ...###
    """)
  barely_pinched = Picture.parse("""
    ###..###
    ########
    ########
    """)
  expect divided(pinched, 0.99).0 == 2
  expect divided(barely_pinched, 0.99).0 == 1
}

type Percent = Int where 1 <= it <= 99

// Chains together the contacts that are within a pixel of each other. They're in half pixels.
fn unbroken_lines(contacts: [Point]) -> List<List<Point>> {
  var chains = UnionFind.new(), lines = Map<Size, List<Point>>()
  for i, p in contacts {
    for j, q in contacts[..i] {
      if (p.x - q.x).abs() <= 2 and (p.y - q.y).abs() <= 2 { _ = chains.union(i, j) }
    }
  }

  for i, p in contacts { lines.get_or_insert(chains.find(i), []).push(p) }
  lines.values()
}

// Looks at every two pixels that touch, with none of the basins or spans that `split` keeps.
fn expect_whole_regions_with_narrow_necks(picture: Picture, ratio: F64) {
  (count, labels) = divided(picture, ratio)
  thicknesses = picture.depths().map(squared => 2.0 * F64(squared).sqrt() - 1.0)
  var widths = List.filled(count + 1, 0.0)
  for at, thickness in thicknesses { widths[labels[at]] = max(widths[labels[at]], thickness) }
  widest_necks = widths.map(width => min(ratio * width, width - 2.0) + 1e-9)

  var pieces = UnionFind.new(), piece_count = labels.count(label => label != 0)
  var contacts = Map<(u32, u32), List<Point>>()
  for a in 0..labels.size {
    for b in a + 1..min(a + picture.grid.width + 2, labels.size) {
      (p, q) = (picture.grid.point(a), picture.grid.point(b))
      if labels[a] == 0 or labels[b] == 0 or p.squared_distance(q) > 2 { continue }
      if labels[a] == labels[b] {
        piece_count -= Int(pieces.union(a, b))
      } else {
        // A line across a body may be short, where it ends on a third region, but it's deep.
        thickness = min(thicknesses[a], thicknesses[b])
        expect thickness <= min(widest_necks[labels[a]], widest_necks[labels[b]])

        pair = (min(labels[a], labels[b]), max(labels[a], labels[b]))
        contacts.get_or_insert(pair, []).push(p.plus(q))
      }
    }
  }

  expect piece_count == count
  for (a, b), doubled in contacts {
    limit = min(widest_necks[a], widest_necks[b])
    for line in unbroken_lines(doubled) {
      expect line.all(p => line.all(q => p.distance(q) / 2.0 + 1.0 <= limit))
    }
  }
}

test "in noise, each region is one piece and each neck is narrow" (
  width: SmallSide,
  height: SmallSide,
  seed: u32,
  percent: Percent,
) {
  for ratio in [0.8, F64(percent) / 100.0] {
    expect_whole_regions_with_narrow_necks(Picture.noise(width, height, seed), ratio)
  }
}

test "in a heap, each region is one piece and each neck is narrow" (seed: u32, percent: Percent) {
  for ratio in [0.8, F64(percent) / 100.0] {
    expect_whole_regions_with_narrow_necks(Picture.heap(seed), ratio)
  }
}

test "around a stack, each region is one piece and each neck is narrow" {
  stack = Picture.of_ovals(160, 160, packed_tray(u32(each(0..12))) + [disc(80.0, 80.0, 30.0)])
  expect_whole_regions_with_narrow_necks(stack, 0.8)
}
