// A glint on a wet shell leaves a pinhole in its silhouette: a whole patch of bare pixels, joined
// by their sides, that's small and doesn't reach the picture's edge.

part proofs/pinholes

import ./grid { Grid, Point, side_steps }
import ./numbering { divides_like, is_in_row_order, renumber }
import ./tally { reaches_edge }
import ./watershed { covers }

// A larger hole can't be told from a gap between shells.
const max_pinhole_area = 9

pub spec fn is_in_pinhole(pixel: Point, grid: Grid, mask: [u8]) -> Bool {
  any hole: List<Point> { is_small_hole(hole, grid, mask) and hole.has(pixel) }
}

// Whether these are at most 9 bare pixels, off the picture's edge, with no other bare pixel beside
// them. They needn't be joined, since each part of such a hole is one too.
spec fn is_small_hole(hole: [Point], grid: Grid, mask: [u8]) -> Bool {
  hole.size <= 9 and every pixel in hole { is_walled(pixel, hole, grid, mask) }
}

// Whether a pixel is bare and off the picture's edge, and has only shell or the hole on each side.
spec fn is_walled(pixel: Point, hole: [Point], grid: Grid, mask: [u8]) -> Bool {
  Point { x, y } = pixel
  0 < x < grid.width - 1
    and 0 < y < grid.height - 1
    and is_bare(pixel, grid, mask)
    and every other in [
      Point { x: x - 1, y },
      Point { x, y: y - 1 },
      Point { x: x + 1, y },
      Point { x, y: y + 1 },
    ] {
      if is_bare(other, grid, mask) { hole.has(other) }
    }
}

spec fn is_bare(pixel: Point, grid: Grid, mask: [u8]) -> Bool {
  mask.get(pixel.y * grid.width + pixel.x) == 0
}

// Whether `patched` is the same silhouette, with any of the pixels of its pinholes turned to shell.
pub spec fn only_patches_pinholes(patched: [u8], grid: Grid, mask: [u8]) -> Bool {
  patched.size == mask.size and every at, pixel in mask {
    (patched[at] == 0) == (pixel == 0) or (pixel == 0 and is_in_pinhole(grid.point(at), grid, mask))
  }
}

// Returns a mask that has 1 for each pixel of shell or of a pinhole, and 0 for the others.
pub fn fill(grid: Grid, mask: [u8]) -> List<u8> {
  require mask.size == grid.size()
  claim result.size == mask.size
  claim every at, pixel in mask {
    result[at] == Int(pixel != 0 or is_in_pinhole(grid.point(at), grid, mask))
  }

  var filled = mask.map(pixel => u8(pixel != 0)), patch = List<Point>()
  for at in grid.width..mask.size {
    // Pinholes are filled whole, and none that the scan has met is left.
    invariant has_whole_pinholes(filled, grid, mask)
    invariant every i in 0..at {
      if is_in_pinhole(grid.point(i), grid, mask) { filled[i] == 1 }
    }

    // A pinhole's first pixel has shell on its left and above it, which few other bare pixels do.
    proof pinhole_goes_on(at, grid, mask)
    if mask[at] != 0 or mask[at - 1] == 0 or mask[at - grid.width] == 0 { continue }
    if gather_pinhole(grid, mask, grid.point(at), edit patch) {
      spec before = filled
      for done, pixel in patch {
        invariant is_painted(filled, before, patch[..done], grid)

        filled[grid.index(pixel)] = 1
      }

      proof adds_a_whole_pinhole(filled, before, patch, grid, mask)
    }
  }

  filled
}

// Returns whether the bare pixel `start` is in a pinhole. If it is, `patch` gets all its pixels.
fn gather_pinhole(grid: Grid, mask: [u8], start: Point, edit patch: List<Point>) -> Bool {
  proved require is_bare(start, grid, mask) and grid.has(start)
  claim if result { is_small_hole(patch, grid, mask) and patch.has(start) }
  claim if is_in_pinhole(start, grid, mask) { result }

  patch.clear()
  patch.push(start)
  var done = 0
  while done < patch.size {
    invariant patch.has(start) and patch.all_distinct(pixel => pixel)
    invariant 0 <= done <= patch.size and done <= 9
    invariant every pixel in patch { grid.has(pixel) and is_bare(pixel, grid, mask) }
    invariant every pixel in patch[..done] { is_walled(pixel, patch, grid, mask) }
    invariant is_in_each_hole(patch, start, grid, mask)

    pixel = patch[done]
    proof fits_a_pinhole(patch, start, grid, mask)
    if grid.is_on_edge(pixel) or patch.size > max_pinhole_area { return false }
    spec before = patch
    for i, step in side_steps {
      invariant before.is_prefix_of(patch) and patch.all_distinct(other => other)
      invariant every other in patch { grid.has(other) and is_bare(other, grid, mask) }
      invariant every taken in side_steps[..i] {
        if is_bare(pixel.plus(taken), grid, mask) { patch.has(pixel.plus(taken)) }
      }

      invariant is_in_each_hole(patch, start, grid, mask)

      neighbor = pixel.plus(step)
      if mask[grid.index(neighbor)] == 0 { patch.push_unique(neighbor) }
    }

    done += 1
  }

  true
}

// Turns the filled mask's `count` labels into labels of the mask itself. A region can lose its
// first pixel or all of them, so they're numbered afresh. Returns what each new label used to be.
pub fn reopen(mask: [u8], count: Size, edit labels: [u32]) -> List<Size> {
  require labels.size == mask.size
  proved require every at, pixel in mask { pixel == 0 or labels[at] != 0 }
  claim covers(labels, mask, result.size) and is_in_row_order(labels, result.size)
  claim every at, label in labels { label == 0 or result[label - 1] == (old labels)[at] }
  claim divides_like(labels, old labels)

  for at, pixel in mask {
    if pixel == 0 { labels[at] = 0 }
  }

  renumber(edit labels, List.filled_by(count + 1, label => label))
}
