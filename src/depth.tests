import ./grid { Point }
import ./pictures { Picture, SmallSide }

// Tries every pixel of bare tray, including a frame around the picture.
fn plain_squared_depth(picture: Picture, from: Point) -> Int {
  var best = Int.max_value()
  for y in -1..=picture.grid.height {
    for x in -1..=picture.grid.width {
      to = Point { x, y }
      if not picture.grid.has(to) or picture.pixels[picture.grid.index(to)] == 0 {
        best = min(best, from.squared_distance(to))
      }
    }
  }

  best
}

test "the picture's edge counts as bare tray" {
  picture = Picture.parse("###\n###\n###")
  expect squared_depths(picture.grid, picture.pixels) == [1, 1, 1, 1, 4, 1, 1, 1, 1]
}

test "depths agree with a search of every pixel" (width: SmallSide, height: SmallSide, seed: u32) {
  picture = Picture.noise(width, height, seed)
  for at, depth in squared_depths(picture.grid, picture.pixels) {
    expect depth == plain_squared_depth(picture, picture.grid.point(at))
  }
}

// Noise is seldom more than a few pixels deep, and the claim on necks relies on these depths.
test "depths agree with that search in a heap with holes in it" (seed: u32) {
  picture = Picture.heap(seed).with_glints(seed)
  for at, depth in squared_depths(picture.grid, picture.pixels) {
    expect depth
      == if picture.pixels[at] == 0 {
        0
      } else {
        plain_squared_depth(picture, picture.grid.point(at))
      }
  }
}

test "a long strip is one pixel deep" {
  grid = each(Grid { width: 1, height: 140_000 }, Grid { width: 140_000, height: 1 })
  expect squared_depths(grid, List.filled(grid.size(), u8(255))).all(depth => depth == 1)
}
