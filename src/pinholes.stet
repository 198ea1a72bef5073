// A glint on a wet shell leaves a pinhole in its silhouette: a whole patch of bare pixels, joined
// by their sides, that's small and doesn't reach the picture's edge.

import ./grid { Grid, Point, side_steps }
import ./numbering { divides_like, is_in_row_order, renumber }
import ./watershed { covers }

// A larger hole can't be told from a gap between shells.
const max_pinhole_area = 9

// Returns a copy of the mask in which every pinhole is shell.
pub fn fill(grid: Grid, mask: [u8]) -> List<u8> {
  require mask.size == grid.size()
  claim result.size == mask.size
  claim every at, pixel in mask { pixel == 0 or result[at] != 0 }

  var filled = copy mask, patch = List<Point>()
  for at in grid.width..mask.size {
    // A pinhole's first pixel has shell on its left and above it, which few other bare pixels do.
    if mask[at] != 0 or mask[at - 1] == 0 or mask[at - grid.width] == 0 { continue }
    if gather_pinhole(grid, mask, grid.point(at), edit patch) {
      for pixel in patch { filled[grid.index(pixel)] = 1 }
    }
  }

  filled
}

// Returns whether the bare pixel `start` is in a pinhole. If it is, `patch` gets all its pixels.
fn gather_pinhole(grid: Grid, mask: [u8], start: Point, edit patch: List<Point>) -> Bool {
  patch.clear()
  patch.push(start)
  var done = 0
  while done < patch.size {
    pixel = patch[done]
    if grid.is_on_edge(pixel) or patch.size > max_pinhole_area { return false }
    for step in side_steps {
      neighbor = pixel.plus(step)
      if mask[grid.index(neighbor)] == 0 { patch.push_unique(neighbor) }
    }

    done += 1
  }

  true
}

// Turns the filled mask's `count` labels into labels of the mask itself. A region can lose its
// first pixel or all of them, so they're numbered afresh. Returns what each new label used to be.
pub fn reopen(mask: [u8], count: Size, edit labels: [u32]) -> List<Size> {
  require labels.size == mask.size
  proved require every at, pixel in mask { pixel == 0 or labels[at] != 0 }
  claim covers(labels, mask, result.size) and is_in_row_order(labels, result.size)
  claim every at, label in labels { label == 0 or result[label - 1] == (old labels)[at] }
  claim divides_like(labels, old labels)

  for at, pixel in mask {
    invariant every i, label in labels {
      label == if i < at and mask[i] == 0 { 0 } else { (old labels)[i] }
    }

    if pixel == 0 { labels[at] = 0 }
  }

  renumber(edit labels, List.filled_by(count + 1, label => label))
}
