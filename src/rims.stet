// The tray's rim shows as a band along the sides of the picture, and isn't shell.

import ./grading { Settings, Verdict }
import ./grid { Grid }
import ./necks
import ./outline
import ./regions
import ./rim_rule { is_against_rim, lies_in_rim, touches_rim }
import ./tally { reaches_edge }
import ./watershed { covers }

// Whether a pixel is in the first or last `rim` rows or columns.
fn is_in_rim(at: Size, grid: Grid, rim: Size) -> Bool {
  claim result == lies_in_rim(at, grid, rim)

  pixel = grid.point(at)
  not (rim <= pixel.x < grid.width - rim and rim <= pixel.y < grid.height - rim)
}

// Divides and judges the shells as if the rim were bare tray, but those that touch what's in it are
// cut. The rim's own pixels get the label after theirs, which may have no pixels, and are debris.
pub fn divide_and_judge(
  grid: Grid,
  filled: [u8],
  rim: Size,
  mm_per_pixel: F64,
  settings: Settings,
  edit labels: [u32],
) -> List<Verdict> {
  claim covers(labels, filled, result.size)
  claim every verdict in result {
    if verdict is :graded(grade) { grade.is_consistent(mm_per_pixel, settings) }
  }

  claim if rim == 0 {
    labels == necks.labels_after_split(grid, filled, settings.max_neck_ratio, old labels)
  }

  claim if rim == 0 {
    every i, verdict in result {
      (verdict is :cut) == reaches_edge(i + 1, labels, grid.width, grid.height)
    }
  }

  claim if rim == 0 {
    every i, verdict in result {
      measures = outline.measures_of_label(i + 1, grid, labels)
      is_cut = reaches_edge(i + 1, labels, grid.width, grid.height)
      verdict.suits(measures, is_cut, mm_per_pixel, settings)
    }
  }

  claim if rim > 0 {
    result.last() is some(:debris) and every at, label in labels {
      label == 0 or (label == result.size) == lies_in_rim(at, grid, rim)
    }
  }

  claim if rim > 0 {
    cleared = without_rim(grid, filled, rim)
    inside = necks.labels_after_split(grid, cleared, settings.max_neck_ratio, old labels)
    inside.size == labels.size and every at, label in labels {
      inside[at] == (if label == result.size { 0 } else { label })
    }
  }

  claim if rim > 0 {
    cleared = without_rim(grid, filled, rim)
    inside = necks.labels_after_split(grid, cleared, settings.max_neck_ratio, old labels)
    every label in 1..result.size {
      measures = outline.measures_of_label(label, grid, inside)
      is_cut = touches_rim(label, inside, filled, grid, rim)
      result[label - 1].suits(measures, is_cut, mm_per_pixel, settings)
    }
  }

  if rim == 0 {
    return regions.divide_and_judge(grid, filled, mm_per_pixel, settings, edit labels)
  }

  cleared = without_rim(grid, filled, rim)
  var verdicts = regions.divide_and_judge(grid, cleared, mm_per_pixel, settings, edit labels)

  // A silhouette can't tell leaning on the rim from lying under it.
  for i, is_cut in find_touching(grid, labels, verdicts.size, filled, rim) {
    if is_cut { verdicts[i] = :cut }
  }

  verdicts.push(:debris)
  for at, pixel in filled {
    if pixel != 0 and cleared[at] == 0 { labels[at] = u32(verdicts.size) }
  }

  verdicts
}

pub fn without_rim(grid: Grid, mask: [u8], rim: Size) -> List<u8> {
  claim result.size == mask.size
  claim every at, pixel in mask {
    result[at] == if lies_in_rim(at, grid, rim) { 0 } else { pixel }
  }

  List.filled_by(mask.size, at => if is_in_rim(at, grid, rim) { 0 } else { mask[at] })
}

// Returns whether each label from 1 to `count` touches a pixel of the rim that isn't bare.
fn find_touching(grid: Grid, labels: [u32], count: Size, mask: [u8], rim: Size) -> List<Bool> {
  require labels.size == grid.size(), mask.size == grid.size()
  claim result.size == count
  claim every i, touches in result { touches == touches_rim(i + 1, labels, mask, grid, rim) }

  var touching = List.filled(count, false)
  for at, label in labels {
    if label != 0 and has_neighbor_in_rim(at, mask, grid, rim) { touching[label - 1] = true }
  }

  touching
}

fn has_neighbor_in_rim(at: Size, mask: [u8], grid: Grid, rim: Size) -> Bool {
  proved require at < mask.size and mask.size == grid.size()
  claim result == is_against_rim(at, mask, grid, rim)

  // Few pixels are near enough for their neighbors to be worth a look.
  is_in_rim(at, grid, rim + 1)
    and grid.find_neighbor(at, other => mask[other] != 0 and is_in_rim(other, grid, rim))
      is not none
}
