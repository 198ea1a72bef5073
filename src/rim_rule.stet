// The rules for a tray's rim, as the claims state them. Nothing here is built into the library.

import ./grading { Verdict }
import ./grid { Grid }
import ./regions { Division }
import ./report { Report }
import ./tally

// Whether a pixel is in the first or last `rim` rows or columns.
pub spec fn is_within(at: Size, grid: Grid, rim: Int) -> Bool {
  (x, y) = (at % grid.width, at / grid.width)
  x < rim or y < rim or x >= grid.width - rim or y >= grid.height - rim
}

// Whether the rim's labeled pixels, and no others, share a label, which is reported as debris.
pub spec fn is_one_piece_of_debris(labels: [u32], report: Report, grid: Grid, rim: Int) -> Bool {
  every at, label in labels {
    if label != 0 and is_within(at, grid, rim) {
      report.verdict_on(label) is some(:debris) and every other in 0..labels.size {
        labels[other] == 0 or (labels[other] == label) == is_within(other, grid, rim)
      }
    }
  }
}

// Whether a pixel touches, by a side or a corner, a pixel of the rim that isn't bare.
pub spec fn is_against_rim(at: Size, mask: [u8], grid: Grid, rim: Int) -> Bool {
  any other in 0..mask.size {
    mask[other] != 0 and is_within(other, grid, rim) and are_touching(at, other, grid)
  }
}

pub spec fn are_touching(a: Size, b: Size, grid: Grid) -> Bool {
  -1 <= a % grid.width - b % grid.width <= 1 and -1 <= a / grid.width - b / grid.width <= 1
}

// Whether a label has such a pixel.
pub spec fn touches_rim(label: Int, labels: [u32], mask: [u8], grid: Grid, rim: Int) -> Bool {
  any at in 0..labels.size { labels[at] == label and is_against_rim(at, mask, grid, rim) }
}

// The verdict on a label of `inside`, where the rim is bare and so has label 0. It's the one that
// the label has there, unless that would grade what's mostly cut or a clump in `rimless`.
pub spec fn verdict_for(
  label: Int,
  inside: Division,
  rimless: Division,
  grid: Grid,
  rim: Int,
) -> Verdict {
  verdict = inside.verdicts.get(label - 1) else return :debris
  size = inside.labels.size
  in_cut = pixels_in(:cut, label, inside.labels, rimless, size)
  in_clumps = pixels_in(:clump, label, inside.labels, rimless, size)
  is_withheld = verdict is :graded(_)
    and is_beside(label, inside.labels, grid, rim)
    and 2 * (in_cut + in_clumps) >= tally.area_of(label, inside.labels)
  if not is_withheld { verdict } else if in_clumps > in_cut { :clump } else { :cut }
}

// Whether a label has a pixel in the rim or next to it.
pub spec fn is_beside(label: Int, labels: [u32], grid: Grid, rim: Int) -> Bool {
  any at in 0..labels.size { labels[at] == label and is_within(at, grid, rim + 1) }
}

// How many of a label's pixels before `end` get this verdict in another division.
pub spec fn pixels_in(
  verdict: Verdict,
  label: Int,
  labels: [u32],
  other: Division,
  end: Int,
) -> Int {
  range_list(0, end)
    .count(at => labels.get(at) == label and identical(other.verdict_at(at), verdict))
}
