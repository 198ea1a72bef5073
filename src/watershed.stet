// Floods the mask outward from its deepest pixels, until the basins meet.
//
// Every local peak of depth seeds a basin, so a shell usually gets several. It's easier to judge a
// dividing line once it's drawn than to choose the right seeds beforehand.

import ./grid { Grid, neighbor_steps }

// Whether the pixels of shell, and no others, have labels, which run from 1 to `count`.
pub spec fn covers(labels: [u32], mask: [u8], count: Int) -> Bool {
  labels.size == mask.size
    and every at in 0..mask.size { (labels[at] != 0) == (mask[at] != 0) and labels[at] <= count }
}

// Whether each basin has a pixel as deep as `center_depths` says, and the deepest come first.
pub spec fn has_centers(labels: [u32], depths: [u32], center_depths: [u32]) -> Bool {
  depths.size == labels.size and every i, depth in center_depths {
    (any at, label in labels { label == i + 1 and depths[at] == depth })
      and every earlier in center_depths[..i] { earlier >= depth }
  }
}

// Labels each pixel with its basin, and returns the depth of each basin's center. Basin 1 comes
// first, and none is deeper than an earlier one. All the depths are squared.
pub fn flood(grid: Grid, mask: [u8], depths: [u32], edit labels: [u32]) -> List<u32> {
  require mask.size == grid.size(), depths.size == mask.size, labels.size == mask.size
  require every at, pixel in mask { (pixel == 0) == (depths[at] == 0) }
  claim covers(labels, mask, result.size)
  claim has_centers(labels, depths, result)

  centers = find_centers(grid, mask, depths)
  var discs = List.filled(mask.size, u32(0)), waiting = List<Size>()
  labels.fill(0)
  for basin, at in centers {
    invariant every i, center in centers[..basin] { labels[center] == i + 1 }

    (labels[at], discs[at]) = (u32(basin + 1), at)
  }

  // A pixel's basin depends only on the neighbors that the flood reaches before it. So this climbs
  // from each pixel to those, and labels them on the way back. That gives the same basins as
  // flooding the whole picture a level at a time, but works on one shell while it's in the cache.
  for start, pixel in mask {
    invariant every i, center in centers { labels[center] == i + 1 }

    if pixel == 0 { continue }
    waiting.clear()
    while labels[start] == 0 {
      invariant stays_within(labels, mask, centers.size)
      invariant every at in 0..start { mask[at] == 0 or labels[at] != 0 }
      invariant every at in waiting { at < mask.size and mask[at] != 0 }
      invariant every at in waiting {
        every center in centers { center != at }
      }

      top = waiting.last() else start
      uphill = grid.find_neighbor(top, other => {
        labels[other] == 0 and floods_before(depths, other, top)
      })

      if uphill is some(next) {
        waiting.push(next)
      } else {
        pull = strongest_pull(grid, depths, discs, labels, top)
          else panic("only a center has nothing uphill")
        labels[top] = pull.basin
        discs[top] = if pull.power > depths[top] { pull.disc } else { u32(top) }
        _ = waiting.pop()
      }
    }
  }

  centers.map(at => depths[at])
}

spec fn stays_within(labels: [u32], mask: [u8], count: Int) -> Bool {
  labels.size == mask.size
    and every at, label in labels { label <= count and (label == 0 or mask[at] != 0) }
}

// The flood goes from deep to shallow, and along the rows where pixels are equally deep.
fn floods_before(depths: [u32], a: Size, b: Size) -> Bool {
  depths[a] > depths[b] or (depths[a] == depths[b] and a < b)
}

// The pixels that the flood reaches before any of their neighbors, deepest first.
fn find_centers(grid: Grid, mask: [u8], depths: [u32]) -> List<u32> {
  proved require depths.size == mask.size
  claim every at in result { at < mask.size and mask[at] != 0 }
  claim result.all_distinct(at => at)
  claim every i, at in result {
    every earlier in result[..i] { depths[earlier] >= depths[at] }
  }

  var centers = List<u32>()
  for at, pixel in mask {
    if pixel != 0 and grid.find_neighbor(at, other => floods_before(depths, other, at)) is none {
      centers.push(u32(at))
    }
  }

  centers.sort_by_int(at => -Int(depths[at]))
  centers
}

// Each pixel is the center of a disc that just fits in the mask, and the flood hands these on. A
// disc's power at a pixel is its squared radius less the squared distance from its center. Going by
// power makes two basins meet in a straight line across their neck. Going by the deepest neighbor
// would bend that line toward the grid's axes.
type Pull { basin: u32, disc: u32, power: Int }

// Of the discs that a pixel's flooded neighbors hold, and their own, finds the one with most power
// there. A large disc can just miss its shell's rim, and without the neighbors' own discs, the next
// shell's basin could then creep along that rim.
fn strongest_pull(grid: Grid, depths: [u32], discs: [u32], labels: [u32], at: Size) -> Pull? {
  here = grid.point(at)
  var strongest: Pull? = none
  for step in neighbor_steps {
    if not grid.has(here.plus(step)) { continue }
    neighbor = grid.index(here.plus(step))
    if labels[neighbor] == 0 { continue }

    for disc in [discs[neighbor], u32(neighbor)] {
      power = Int(depths[disc]) - here.squared_distance(grid.point(disc))
      if strongest is some(pull) and pull.power >= power { continue }
      strongest = Pull { basin: labels[neighbor], disc, power }
    }
  }

  strongest
}
