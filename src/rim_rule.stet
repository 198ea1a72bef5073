// The rules for a tray's rim, as the claims state them. Nothing here is built into the library.

import ./grid { Grid }
import ./report { Report }

// Whether a pixel is in the first or last `rim` rows or columns.
pub spec fn lies_in_rim(at: Size, grid: Grid, rim: Int) -> Bool {
  (x, y) = (at % grid.width, at / grid.width)
  x < rim or y < rim or x >= grid.width - rim or y >= grid.height - rim
}

// Whether the rim's labeled pixels, and no others, share a label, which is reported as debris.
pub spec fn is_one_piece_of_debris(labels: [u32], report: Report, grid: Grid, rim: Int) -> Bool {
  every at, label in labels {
    if label != 0 and lies_in_rim(at, grid, rim) {
      report.verdict_on(label) is some(:debris) and every other in 0..labels.size {
        labels[other] == 0 or (labels[other] == label) == lies_in_rim(other, grid, rim)
      }
    }
  }
}

// Whether nothing that's graded, or that a head count looks at, has a pixel in the rim.
pub spec fn is_never_counted(labels: [u32], report: Report, grid: Grid, rim: Int) -> Bool {
  every at, label in labels {
    if lies_in_rim(at, grid, rim) {
      (every oyster in report.graded { oyster.region.label != label })
        and (every region in report.cut { region.label != label })
        and (every region in report.clumps { region.label != label })
    }
  }
}

// Whether a pixel touches, by a side or a corner, a pixel of the rim that isn't bare.
pub spec fn is_against_rim(at: Size, mask: [u8], grid: Grid, rim: Int) -> Bool {
  any other in 0..mask.size {
    mask[other] != 0 and lies_in_rim(other, grid, rim) and are_neighbors(at, other, grid)
  }
}

// No pixel is its own neighbor.
spec fn are_neighbors(a: Size, b: Size, grid: Grid) -> Bool {
  a != b
    and -1 <= a % grid.width - b % grid.width <= 1
    and -1 <= a / grid.width - b / grid.width <= 1
}

// Whether a label has a pixel that's against the rim.
pub spec fn touches_rim(label: Int, labels: [u32], mask: [u8], grid: Grid, rim: Int) -> Bool {
  any at in 0..labels.size { labels[at] == label and is_against_rim(at, mask, grid, rim) }
}
