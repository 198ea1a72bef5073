// The exact Euclidean distance transform, by the two passes of Meijster, Roerdink and Hesselink.

import ./grid { Grid }

// A pixel's depth is its distance to the nearest pixel of bare tray. All that's outside the picture
// counts as bare tray.
pub fn squared_depths(grid: Grid, mask: [u8]) -> List<u32> {
  require mask.size == grid.size()

  var depths = vertical_depths(grid, mask), envelope = List<Parabola>()
  for y in 0..grid.height {
    start = y * grid.width
    spread_along_row(edit depths[start..start + grid.width], edit envelope)
  }

  depths
}

// Each pixel's distance to the nearest bare tray in its own column.
fn vertical_depths(grid: Grid, mask: [u8]) -> List<u32> {
  var depths = List.filled(mask.size, u32(0))
  for at, pixel in mask {
    above = if at >= grid.width { depths[at - grid.width] } else { 0 }
    if pixel != 0 { depths[at] = above + 1 }
  }

  for at in reverse 0..mask.size {
    below = if at + grid.width < mask.size { depths[at + grid.width] } else { 0 }
    if below < depths[at] { depths[at] = below + 1 }
  }

  depths
}

// The squared distance along a row to the bare tray that's nearest in one column. No earlier
// column's is nearer from `start` on.
type Parabola { column: Int, vertical_depth: Int, start: Int }

// It's an i128 since the square of a very long row's length doesn't fit in an Int.
fn Parabola.at(self, x: Int) -> i128 {
  (across, down) = (i128(x - @column), i128(@vertical_depth))
  across * across + down * down
}

// Turns a row's vertical depths into squared depths. `envelope` is scratch space.
fn spread_along_row(edit row: [u32], edit envelope: List<Parabola>) {
  var start = 0
  while start < row.size {
    var end = start
    while end < row.size and row[end] != 0 { end += 1 }
    if end > start { spread_along_run(edit row[start..end], edit envelope) }
    start = end + 1
  }
}

// A run has bare tray just past both of its ends, so nothing farther along the row can be nearer.
fn spread_along_run(edit run: [u32], edit envelope: List<Parabola>) {
  envelope.clear()
  add_column(edit envelope, -1, 0)
  for x, depth in run { add_column(edit envelope, x, depth) }
  add_column(edit envelope, run.size, 0)

  var nearest = 0
  for x in 0..run.size {
    while nearest + 1 < envelope.size and envelope[nearest + 1].start <= x { nearest += 1 }
    run[x] = u32(envelope[nearest].at(x))
  }
}

// Adds a column's parabola to the lower envelope of those on its left.
fn add_column(edit envelope: List<Parabola>, column: Int, vertical_depth: Int) {
  var added = Parabola { column, vertical_depth, start: 0 }
  while envelope.last() is some(last) {
    // The gap between two parabolas closes by the same amount at each step to the right.
    gap = added.at(last.start) - last.at(last.start)
    if gap >= 0 {
      added.start = last.start + 1 + Int(u64(gap) / u64(2 * (column - last.column)))
      break
    }

    _ = envelope.pop()
  }

  envelope.push(added)
}
