// Masks for the tests to work on.

import graph { UnionFind }
import random
import ./depth
import ./grid { Grid, Point, side_steps }
import ./necks

pub data Picture { grid: Grid, pixels: List<u8> }

// A dot is bare tray, and any other character is shell.
pub fn Picture.parse(drawing: Str) -> Picture {
  rows = drawing.lines()
  var pixels = List<u8>()
  for row in rows {
    for character in row.bytes { pixels.push(u8(character != '.')) }
  }

  Picture { grid: Grid { width: rows[0].size, height: rows.size }, pixels }
}

// A dot is bare tray, and a digit is a label.
pub fn parse_labels(drawing: Str) -> List<u32> {
  drawing.replace("\n", "").replace(".", "0").bytes.map(digit => u32(digit - '0'))
}

pub type SmallSide = Int where 1 <= it <= 20

// Scattered pixels. The seed also chooses how dense they are, from none to all.
pub fn Picture.noise(width: SmallSide, height: SmallSide, seed: u32) -> Picture {
  var rng = random.new(seed)
  tenths = rng.below(11)
  pixels = List.filled_by(width * height, _ => u8(rng.below(10) < tenths))
  Picture { grid: Grid { width, height }, pixels }
}

// Its sizes are in pixels, and it's turned clockwise from lying along a row.
pub data Oval { x: F64, y: F64, length: F64, width: F64, degrees: F64 = 0.0 }

// An oval by its center, and by how far it reaches along a row and along a column.
pub fn oval(x: F64, y: F64, across: F64, down: F64) -> Oval {
  Oval { x, y, length: 2.0 * across, width: 2.0 * down }
}

pub fn disc(x: F64, y: F64, diameter: F64) -> Oval {
  Oval { x, y, length: diameter, width: diameter }
}

pub fn Oval.has(self, point: Point) -> Bool {
  (dx, dy) = (F64(point.x) - @x, F64(point.y) - @y)
  (sin, cos) = (@degrees.to_radians().sin(), @degrees.to_radians().cos())
  (along, across) = ((dx * cos + dy * sin) / @length, (dy * cos - dx * sin) / @width)
  along * along + across * across <= 0.25
}

pub fn Oval.center(self) -> Point {
  (x, y) = (@x.round().to_int() else panic("too far"), @y.round().to_int() else panic("too far"))
  Point { x, y }
}

// Whether two ovals overlap, or come within about 2 pixels of each other.
pub fn Oval.is_against(self, other: Oval) -> Bool {
  grown = Oval { ..other, length: other.length + 4.0, width: other.width + 4.0 }
  (sin, cos) = (@degrees.to_radians().sin(), @degrees.to_radians().cos())
  for degrees in 0..360 by 3 {
    turn = F64(degrees).to_radians()
    (along, across) = (@length / 2.0 * turn.cos(), @width / 2.0 * turn.sin())
    on_rim = disc(@x + along * cos - across * sin, @y + along * sin + across * cos, 1.0)
    if grown.has(on_rim.center()) { return true }
  }

  @has(other.center())
}

// The same oval, moved so that it ends at x, y in the direction of `degrees`.
pub fn Oval.ending_at(self, x: F64, y: F64, degrees: F64) -> Oval {
  (turn, aim) = (@degrees.to_radians(), (degrees - @degrees).to_radians())
  span = (@length * aim.cos()).hypot(@width * aim.sin())
  along = @length * @length * aim.cos() / span / 2.0
  across = @width * @width * aim.sin() / span / 2.0
  Oval {
    ..self,
    x: x - along * turn.cos() + across * turn.sin(),
    y: y - along * turn.sin() - across * turn.cos(),
  }
}

// Two ovals of 40 to 60 pixels that touch near the middle of a picture 130 pixels square, and
// don't overlap.
pub fn touching_pair(seed: u32) -> List<Oval> {
  var rng = random.new(seed)
  (x, y, degrees) = (64.0 + rng.float(), 64.0 + rng.float(), 360.0 * rng.float())
  List.filled_by(2, side => {
    length = 40.0 + 20.0 * rng.float()
    oval = Oval { x, y, length, width: length / (1.0 + rng.float()), degrees: 180.0 * rng.float() }
    oval.ending_at(x, y, degrees + 180.0 * F64(side))
  })
}

// Rows of equal ovals at any angle, each of which touches the six around it. They're large enough
// that the gaps between them aren't pinholes, and are centered in a picture 240 pixels square.
pub fn packed_tray(seed: u32) -> List<Oval> {
  var rng = random.new(seed), ovals = List<Oval>()
  (width, degrees, overlap) = (26.0 + 4.0 * rng.float(), 180.0 * rng.float(), 0.5 * rng.float())
  length = width * (1.0 + rng.float())
  (sin, cos) = (degrees.to_radians().sin(), degrees.to_radians().cos())
  closeness = 1.0 - overlap / width
  for row in -9..=9 {
    for place in -9..=9 {
      along = closeness * length * (F64(place) + F64(row % 2) / 2.0)
      across = closeness * width * F64(row) * F64(0.75).sqrt()
      (x, y) = (120.0 + along * cos - across * sin, 120.0 + along * sin + across * cos)
      if 0.0 <= x <= 239.0 and 0.0 <= y <= 239.0 {
        ovals.push(Oval { x, y, length, width, degrees })
      }
    }
  }

  ovals
}

pub fn Picture.of_ovals(width: Int, height: Int, ovals: [Oval]) -> Picture {
  grid = Grid { width, height }
  var pixels = List.filled(grid.size(), u8(0))
  for oval in ovals {
    center = oval.center()
    reach = (max(oval.length, oval.width) / 2.0).to_int() else panic("too large")
    for y in max(center.y - reach - 1, 0)..min(center.y + reach + 2, height) {
      for x in max(center.x - reach - 1, 0)..min(center.x + reach + 2, width) {
        if oval.has(Point { x, y }) { pixels[y * width + x] = 1 }
      }
    }
  }

  Picture { grid, pixels }
}

// Each tuple has the arguments of `oval`.
pub fn picture_of(width: Int, height: Int, ovals: [(F64, F64, F64, F64)]) -> Picture {
  Picture.of_ovals(width, height, ovals.map(((x, y, across, down)) => oval(x, y, across, down)))
}

// Turns an oval to bare tray.
pub fn Picture.without(take self, hole: Oval) -> Picture {
  for at in 0..@pixels.size {
    if hole.has(@grid.point(at)) { @pixels[at] = 0 }
  }

  self
}

pub fn Picture.depths(self) -> List<u32> { depth.squared_depths(@grid, @pixels) }

// A label image that holds rubbish, as a caller's may.
pub fn Picture.stale_labels(self) -> List<u32> { List.filled(@pixels.size, u32(77)) }

// Splits a picture at its necks, and returns the number of regions and their labels.
pub fn divided(picture: Picture, max_neck_ratio: F64 = 0.8) -> (Size, List<u32>) {
  var labels = picture.stale_labels()
  count = necks.split(picture.grid, picture.pixels, max_neck_ratio, edit labels)
  (count, labels)
}

// A few shells thrown anywhere, so that some touch, some overlap and some cross the edge.
pub fn Picture.heap(seed: u32) -> Picture {
  var rng = random.new(seed)
  ovals = List.filled_by(8, _ => Oval {
    x: 48.0 * rng.float(),
    y: 40.0 * rng.float(),
    length: 10.0 + 8.0 * rng.float(),
    width: 5.0 + 5.0 * rng.float(),
    degrees: 180.0 * rng.float(),
  })

  Picture.of_ovals(48, 40, ovals)
}

// Clears crooked patches of 1 to 12 pixels anywhere, as glints would. Some are too large to be
// pinholes, and some run into each other, the bare tray or the picture's edge.
pub fn Picture.with_glints(take self, seed: u32) -> Picture {
  var rng = random.new(seed)
  for _ in 0..1 + rng.below(30) {
    var patch: List<Point> = [@grid.point(rng.below(@grid.size()))]
    size = 1 + rng.below(12)
    while patch.size < size {
      patch.push_unique(patch[rng.below(patch.size)].plus(side_steps[rng.below(4)]))
    }

    for point in patch {
      if @grid.has(point) { @pixels[@grid.index(point)] = 0 }
    }
  }

  self
}

// The plain model of a pinhole: a whole patch of bare pixels, joined by their sides, that has at
// most 9 pixels and none in the first or last row or column.
pub fn Picture.with_pinholes_filled(self) -> Picture {
  (width, size) = (@grid.width, @pixels.size)
  var patches = UnionFind.new()
  for at, pixel in @pixels {
    if pixel != 0 { continue }
    if at % width > 0 and @pixels[at - 1] == 0 { _ = patches.union(at, at - 1) }
    if at >= width and @pixels[at - width] == 0 { _ = patches.union(at, at - width) }
  }

  patch_of = patches.labels(size)
  var areas = List.filled(size, 0), is_inside = List.filled(size, true)
  for at, patch in patch_of {
    areas[patch] += 1
    if not (width <= at < size - width and 0 < at % width < width - 1) { is_inside[patch] = false }
  }

  pixels = List.filled_by(size, at => {
    u8(@pixels[at] != 0 or (areas[patch_of[at]] <= 9 and is_inside[patch_of[at]]))
  })

  Picture { grid: @grid, pixels }
}
