// Counts each label's pixels, and notes where they lie.

import ./grid { Grid, Point }

pub data Tally {
  area: Size = 0,
  touches_edge: Bool = false,
  // The leftmost pixel of the label's top row.
  first: Point = Point { x: 0, y: 0 },
  position_sum: Point = Point { x: 0, y: 0 },
}

fn Tally.with_pixel(self, pixel: Point, is_on_edge: Bool) -> Tally {
  Tally {
    area: @area + 1,
    touches_edge: @touches_edge or is_on_edge,
    first: if @area == 0 { pixel } else { @first },
    position_sum: @position_sum.plus(pixel),
  }
}

pub spec fn area_of(label: Int, labels: [u32]) -> Int { labels.count(other => other == label) }

// The index of the label's first pixel, or 0 if it has none.
pub spec fn start_of(label: Int, labels: [u32]) -> Int {
  labels.find_where(other => other == label) else 0
}

// Whether the label is in the first or last row or column of a label image.
pub spec fn reaches_edge(label: Int, labels: [u32], width: Int, height: Int) -> Bool {
  width > 0 and any at in 0..labels.size {
    labels[at] == label
      and (at / width == 0
        or at / width == height - 1
        or at % width == 0
        or at % width == width - 1)
  }
}

// Returns the tallies of labels 1 to `count`.
pub fn tally_labels(grid: Grid, labels: [u32], count: Size) -> List<Tally> {
  claim result.size == count
  claim every i, tally in result { tally.area == area_of(i + 1, labels) }
  claim every i, tally in result {
    tally.touches_edge == reaches_edge(i + 1, labels, grid.width, grid.height)
  }

  claim every i, tally in result { tally.first == grid.point(start_of(i + 1, labels)) }
  claim result.sum(tally => tally.area) == labels.count(label => label != 0)

  var tallies = List.filled(count, Tally {})
  for at, label in labels {
    // The claims hold for the pixels that have been counted so far.
    invariant every i, tally in tallies { tally.area == area_of(i + 1, labels[..at]) }
    invariant every i, tally in tallies {
      tally.touches_edge == reaches_edge(i + 1, labels[..at], grid.width, grid.height)
    }

    if label == 0 { continue }
    pixel = grid.point(at)
    tallies[label - 1] = tallies[label - 1].with_pixel(pixel, grid.is_on_edge(pixel))
  }

  tallies
}
