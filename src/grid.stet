// The pixels of a picture, which are numbered row by row from the top left.

// Labels and pixel numbers are kept in 32 bits.
pub const max_pixels = (1 << 32) - 1

pub type Side = Int where 1 <= it <= max_pixels

pub data Grid { width: Side, height: Side } where width * height <= max_pixels

// x grows to the right, and y downward.
pub data Point { x: Int, y: Int }

pub fn Grid.size(self) -> Size { @width * @height }

pub fn Grid.has(self, point: Point) -> Bool { 0 <= point.x < @width and 0 <= point.y < @height }

pub fn Grid.is_on_edge(self, point: Point) -> Bool {
  point.x == 0 or point.y == 0 or point.x == @width - 1 or point.y == @height - 1
}

pub fn Grid.index(self, point: Point) -> Int { point.y * @width + point.x }

pub fn Grid.point(self, index: Size) -> Point {
  // Other claims say where a pixel is by calling this.
  claim 0 <= result.x < @width and result.y * @width + result.x == index

  Point { x: index % @width, y: index / @width }
}

pub fn Point.squared_distance(self, other: Point) -> Int {
  (dx, dy) = (@x - other.x, @y - other.y)
  dx * dx + dy * dy
}

pub fn Point.distance(self, other: Point) -> F64 { F64(@x - other.x).hypot(F64(@y - other.y)) }

pub fn Point.plus(self, step: Point) -> Point { Point { x: @x + step.x, y: @y + step.y } }

// The steps to a pixel's eight neighbors.
pub const neighbor_steps: [Point; 8] = [
  Point { x: -1, y: 0 },
  Point { x: 0, y: -1 },
  Point { x: 1, y: 0 },
  Point { x: 0, y: 1 },
  Point { x: -1, y: -1 },
  Point { x: 1, y: -1 },
  Point { x: -1, y: 1 },
  Point { x: 1, y: 1 },
]

// The steps to the four of those that share a side with it.
pub const side_steps: [Point] = neighbor_steps[..4]

// Returns the first of a pixel's neighbors that passes a test.
pub fn Grid.find_neighbor(self, index: Size, passes: fn(Size) -> Bool) -> Size? {
  here = @point(index)
  for step in neighbor_steps {
    there = here.plus(step)
    if @has(there) and passes(@index(there)) { return @index(there) }
  }

  none
}
