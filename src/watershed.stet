// Floods the mask outward from its deepest pixels, until the basins meet.
//
// Every local peak of depth seeds a basin, so a shell usually gets several. It's easier to judge a
// dividing line once it's drawn than to choose the right seeds beforehand.

import ./grid { Grid, neighbor_steps }

// Whether the pixels of shell, and no others, have labels, which run from 1 to `count`.
pub spec fn covers(labels: [u32], mask: [u8], count: Int) -> Bool {
  labels.size == mask.size
    and every at in 0..mask.size { (labels[at] != 0) == (mask[at] != 0) and labels[at] <= count }
}

// Labels each pixel with its basin, and returns the depth of each basin's center. Basin 1 comes
// first, and none is deeper than an earlier one. All the depths are squared.
pub fn flood(grid: Grid, mask: [u8], depths: [u32], edit labels: [u32]) -> List<u32> {
  require mask.size == grid.size(), depths.size == mask.size, labels.size == mask.size
  claim covers(labels, mask, result.size)

  order = deepest_first(mask, depths)
  var center_depths = List<u32>(), discs = List.filled(mask.size, u32(0))
  labels.fill(0)
  for done, at in order {
    invariant every flooded in order[..done] { labels[flooded] != 0 }
    invariant every i, label in labels {
      label <= center_depths.size and (label == 0 or mask[i] != 0)
    }

    discs[at] = at
    if strongest_pull(grid, depths, discs, labels, at) is some(pull) {
      labels[at] = pull.basin
      if pull.power > depths[at] { discs[at] = pull.disc }
    } else {
      center_depths.push(depths[at])
      labels[at] = u32(center_depths.size)
    }
  }

  center_depths
}

// The pixels of shell, in the order that they're flooded.
fn deepest_first(mask: [u8], depths: [u32]) -> List<u32> {
  claim every at in result { at < mask.size and mask[at] != 0 }
  claim every at, pixel in mask {
    pixel == 0 or any listed in result { listed == at }
  }

  var order = List<u32>()
  for at, pixel in mask {
    invariant every listed in order { listed < at and mask[listed] != 0 }
    invariant every i in 0..at {
      mask[i] == 0 or any listed in order { listed == i }
    }

    if pixel != 0 { order.push(u32(at)) }
  }

  order.sort_by_int(at => -Int(depths[at]))
  order
}

// Each pixel is the center of a disc that just fits in the mask, and the flood hands these on. A
// disc's power at a pixel is its squared radius less the squared distance from its center. Going by
// power makes two basins meet in a straight line across their neck. Going by the deepest neighbor
// would bend that line toward the grid's axes.
type Pull { basin: u32, disc: u32, power: Int }

// Of the discs that a pixel's flooded neighbors hold, finds the one with most power there.
fn strongest_pull(grid: Grid, depths: [u32], discs: [u32], labels: [u32], at: Size) -> Pull? {
  here = grid.point(at)
  var strongest: Pull? = none
  for step in neighbor_steps {
    if not grid.has(here.plus(step)) { continue }
    neighbor = grid.index(here.plus(step))
    if labels[neighbor] == 0 { continue }

    disc = discs[neighbor]
    power = Int(depths[disc]) - here.squared_distance(grid.point(disc))
    if strongest is some(pull) and pull.power >= power { continue }
    strongest = Pull { basin: labels[neighbor], disc, power }
  }

  strongest
}
