// The tray's rim shows as a band along the sides of the picture, and isn't shell.

import ./grading { Settings, Verdict }
import ./grid { Grid }
import ./necks
import ./outline
import ./regions { Division }
import ./rim_rule { is_beside, is_within, pixels_in, verdict_for }
import ./tally { area_of, reaches_edge }
import ./watershed { covers }

// Whether a pixel is in the first or last `rim` rows or columns.
fn is_in_rim(at: Size, grid: Grid, rim: Size) -> Bool {
  claim result == is_within(at, grid, rim)

  pixel = grid.point(at)
  not (rim <= pixel.x < grid.width - rim and rim <= pixel.y < grid.height - rim)
}

// Divides and judges the shells as if the rim were bare tray. The rim's own pixels get the label
// after theirs, which may have no pixels, and are debris.
pub fn divide_and_judge(
  grid: Grid,
  filled: [u8],
  rim: Size,
  mm_per_pixel: F64,
  settings: Settings,
  edit labels: [u32],
) -> List<Verdict> {
  claim covers(labels, filled, result.size)
  claim every verdict in result {
    if verdict is :graded(grade) { grade.is_consistent(mm_per_pixel, settings) }
  }

  claim if rim == 0 {
    labels == necks.labels_after_split(grid, filled, settings.max_neck_ratio, old labels)
  }

  claim if rim == 0 {
    every i, verdict in result {
      (verdict is :cut) == reaches_edge(i + 1, labels, grid.width, grid.height)
    }
  }

  claim if rim == 0 {
    every i, verdict in result {
      measures = outline.measures_of_label(i + 1, grid, labels)
      touches_edge = reaches_edge(i + 1, labels, grid.width, grid.height)
      verdict.suits(measures, touches_edge, mm_per_pixel, settings)
    }
  }

  claim if rim > 0 {
    result.last() is some(:debris) and every at, label in labels {
      label == 0 or (label == result.size) == is_within(at, grid, rim)
    }
  }

  claim if rim > 0 {
    before = regions.division_of(grid, filled, mm_per_pixel, settings, old labels)
    inside =
      regions.division_of(grid, without_rim(grid, filled, rim), mm_per_pixel, settings, old labels)
    inside.labels.size == labels.size and every at, label in labels {
      if label != 0 {
        inside.labels[at] == (if label == result.size { 0 } else { label })
          and identical(
            result[label - 1],
            verdict_for(inside.labels[at], inside, before, grid, rim),
          )
      }
    }
  }

  if rim == 0 {
    return regions.divide_and_judge(grid, filled, mm_per_pixel, settings, edit labels)
  }

  rimless = regions.division_of(grid, filled, mm_per_pixel, settings, labels)
  cleared = without_rim(grid, filled, rim)
  var verdicts = regions.divide_and_judge(grid, cleared, mm_per_pixel, settings, edit labels)
  for i, origin in origins_of(grid, labels, verdicts.size, rim, rimless) {
    verdicts[i] = origin.overrule(verdicts[i])
  }

  verdicts.push(:debris)
  for at, pixel in filled {
    if pixel != 0 and cleared[at] == 0 { labels[at] = u32(verdicts.size) }
  }

  verdicts
}

pub fn without_rim(grid: Grid, mask: [u8], rim: Size) -> List<u8> {
  claim result.size == mask.size
  claim every at, pixel in mask {
    result[at] == if is_within(at, grid, rim) { 0 } else { pixel }
  }

  List.filled_by(mask.size, at => if is_in_rim(at, grid, rim) { 0 } else { mask[at] })
}

// Where a region inside the rim lies, and how many of its pixels get no grade if there's no rim.
type Origin { is_beside_rim: Bool = false, area: Size = 0, in_cut: Size = 0, in_clumps: Size = 0 }

// What the rim leaves of a cut shell or a clump can look like one whole oyster. This goes by half
// of the region, since a few pixels of a shell that only leans on the band can be the band's.
fn Origin.overrule(self, verdict: Verdict) -> Verdict {
  if verdict is :graded(_) and @is_beside_rim and 2 * (@in_cut + @in_clumps) >= @area {
    if @in_cut >= @in_clumps { :cut } else { :clump }
  } else {
    verdict
  }
}

// Returns the origins of labels 1 to `count`.
fn origins_of(
  grid: Grid,
  labels: [u32],
  count: Size,
  rim: Size,
  rimless: Division,
) -> List<Origin> {
  claim result.size == count
  claim every i, origin in result {
    origin.is_true_of(i + 1, labels, labels.size, grid, rim, rimless)
  }

  var origins = List.filled(count, Origin {})
  for at, label in labels {
    invariant every i, origin in origins {
      origin.is_true_of(i + 1, labels, at, grid, rim, rimless)
    }

    if label == 0 { continue }
    verdict = rimless.verdicts[rimless.labels[at] - 1]
    edit origin = origins[label - 1]
    origin.is_beside_rim = origin.is_beside_rim or is_in_rim(at, grid, rim + 1)
    origin.area += 1
    origin.in_cut += Int(verdict is :cut)
    origin.in_clumps += Int(verdict is :clump)
  }

  origins
}

// Whether this sums up the label's pixels before `end`.
spec fn Origin.is_true_of(
  self,
  label: Int,
  labels: [u32],
  end: Int,
  grid: Grid,
  rim: Int,
  rimless: Division,
) -> Bool {
  0 <= end <= labels.size
    and @is_beside_rim == is_beside(label, labels[..end], grid, rim)
    and @area == area_of(label, labels[..end])
    and @in_cut == pixels_in(:cut, label, labels, rimless, end)
    and @in_clumps == pixels_in(:clump, label, labels, rimless, end)
}
