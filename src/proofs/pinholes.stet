// Why `fill` finds every pinhole, and nothing else.

part of pinholes

// Whether no small hole could have `start` without having the whole patch.
spec fn is_in_each_hole(patch: [Point], start: Point, grid: Grid, mask: [u8]) -> Bool {
  every hole: List<Point> {
    if is_small_hole(hole, grid, mask) and hole.has(start) {
      every pixel in patch { hole.has(pixel) }
    }
  }
}

// So a patch that has grown too large, or reached the edge, didn't start in a pinhole.
proof fn fits_a_pinhole(patch: [Point], start: Point, grid: Grid, mask: [u8]) {
  require patch.all_distinct(pixel => pixel), is_in_each_hole(patch, start, grid, mask)
  claim if is_in_pinhole(start, grid, mask) {
    patch.size <= 9 and every pixel in patch { not grid.is_on_edge(pixel) }
  }

  prove every hole: List<Point> {
    if is_small_hole(hole, grid, mask) and hole.has(start) { patch.size <= 9 }
  } by {
    pigeonhole(patch, pixel => pixel, hole)
  }
}

// Whether only pinholes have been filled, and the filling never stops short of the next pixel to
// the right or below. The scan relies on that when it skips a pixel.
spec fn has_whole_pinholes(filled: [u8], grid: Grid, mask: [u8]) -> Bool {
  filled.size == mask.size and every at, pixel in mask {
    filled[at] == Int(pixel != 0)
      or (filled[at] == 1
        and is_in_pinhole(grid.point(at), grid, mask)
        and filled.get(at + 1) == 1
        and filled.get(at + grid.width) == 1)
  }
}

// Whether the patch's pixels have been set to 1, and no others have changed.
spec fn is_painted(after: [u8], before: [u8], patch: [Point], grid: Grid) -> Bool {
  after.size == before.size
    and (every pixel in patch { after.get(pixel.y * grid.width + pixel.x) == 1 })
    and every at, value in after {
      value == before[at]
        or (value == 1 and any pixel in patch { pixel.y * grid.width + pixel.x == at })
    }
}

proof fn adds_a_whole_pinhole(
  after: [u8],
  before: [u8],
  hole: List<Point>,
  grid: Grid,
  mask: [u8],
) {
  require mask.size == grid.size(), has_whole_pinholes(before, grid, mask)
  require is_small_hole(hole, grid, mask), is_painted(after, before, hole, grid)
  claim has_whole_pinholes(after, grid, mask)

  prove every pixel in hole {
    at = pixel.y * grid.width + pixel.x
    0 <= at
      and at + grid.width < mask.size
      and grid.point(at) == pixel
      and is_in_pinhole(pixel, grid, mask)
      and after[at + 1] == 1
      and after[at + grid.width] == 1
  }
}

// A bare pixel that's above a pinhole's, or on its left, is in the pinhole too.
proof fn pinhole_goes_on(at: Size, grid: Grid, mask: [u8]) {
  require mask.size == grid.size(), grid.width <= at < mask.size
  claim if is_in_pinhole(grid.point(at), grid, mask) {
    mask[at] == 0
      and (mask[at - 1] != 0 or is_in_pinhole(grid.point(at - 1), grid, mask))
      and (mask[at - grid.width] != 0 or is_in_pinhole(grid.point(at - grid.width), grid, mask))
  }
}

// What's left of a pinhole is still one, and patching it makes no other hole small enough.
pub proof fn patching_changes_no_filling(patched: [u8], grid: Grid, mask: [u8]) {
  require mask.size == grid.size(), only_patches_pinholes(patched, grid, mask)
  claim fill(grid, patched) == fill(grid, mask)

  prove every at in 0..mask.size {
    (patched[at] != 0 or is_in_pinhole(grid.point(at), grid, patched))
      == (mask[at] != 0 or is_in_pinhole(grid.point(at), grid, mask))
  } by {
    here = grid.point(at)
    prove every hole: List<Point> {
      if is_small_hole(hole, grid, mask) and hole.has(here) and patched[at] == 0 {
        is_in_pinhole(here, grid, patched)
      }
    } by {
      rest_of_hole_is_a_pinhole(hole, here, patched, grid, mask)
    }

    prove every hole: List<Point> {
      if is_small_hole(hole, grid, patched) and hole.has(here) { is_in_pinhole(here, grid, mask) }
    } by {
      patching_makes_no_pinhole(hole, here, patched, grid, mask)
    }
  }
}

proof fn rest_of_hole_is_a_pinhole(
  hole: List<Point>,
  pixel: Point,
  patched: [u8],
  grid: Grid,
  mask: [u8],
) {
  require only_patches_pinholes(patched, grid, mask), is_small_hole(hole, grid, mask)
  require hole.has(pixel), is_bare(pixel, grid, patched)
  claim is_in_pinhole(pixel, grid, patched)

  rest = hole.filter(other => is_bare(other, grid, patched))
  prove is_small_hole(rest, grid, patched) and rest.has(pixel)
}

// Any pixels of the hole that weren't in a pinhole before would have made one by themselves.
proof fn patching_makes_no_pinhole(
  hole: List<Point>,
  pixel: Point,
  patched: [u8],
  grid: Grid,
  mask: [u8],
) {
  require mask.size == grid.size(), only_patches_pinholes(patched, grid, mask)
  require is_small_hole(hole, grid, patched), hole.has(pixel)
  claim is_in_pinhole(pixel, grid, mask)

  new = hole.filter(other => not is_in_pinhole(other, grid, mask))
  prove every other in new { is_walled(other, new, grid, mask) } by {
    stays_walled(other, hole, new, patched, grid, mask)
  }
}

proof fn stays_walled(
  pixel: Point,
  hole: [Point],
  new: [Point],
  patched: [u8],
  grid: Grid,
  mask: [u8],
) {
  require mask.size == grid.size(), only_patches_pinholes(patched, grid, mask)
  require is_walled(pixel, hole, grid, patched), not is_in_pinhole(pixel, grid, mask)
  require every other in hole { is_in_pinhole(other, grid, mask) or new.has(other) }
  claim is_walled(pixel, new, grid, mask)
}

// No pinhole is on the picture's edge, so patching takes no region to it.
pub proof fn patching_leaves_the_edge(
  at: Size,
  grid: Grid,
  pierced: [u8],
  patched: [u8],
  labels: [u32],
  patched_labels: [u32],
) {
  require labels.size == pierced.size,
    only_patches_pinholes(patched, grid, pierced),
    divides_like(labels, patched_labels)
  require every i in 0..labels.size {
    (labels[i] == 0) == (pierced[i] == 0) and (patched_labels[i] == 0) == (patched[i] == 0)
  }

  require at < labels.size, labels[at] != 0
  claim reaches_edge(labels[at], labels, grid.width, grid.height)
    == reaches_edge(patched_labels[at], patched_labels, grid.width, grid.height)
}
