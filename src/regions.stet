// Divides a mask whose pinholes are filled into regions, and judges each one.

import ./grading { Verdict }
import ./grid { Grid }
import ./necks
import ./outline
import ./rim_rule { lies_in_rim, touches_rim }
import ./rims
import ./settings { Settings }
import ./tally { reaches_edge, tally_labels }
import ./watershed { covers }

// Labels each pixel with its region, and returns the verdict on each label, from label 1 on. The
// last label is the rim's, and may have no pixels.
pub fn divide_and_judge(
  grid: Grid,
  filled: [u8],
  rim: Size,
  mm_per_pixel: F64,
  settings: Settings,
  edit labels: [u32],
) -> List<Verdict> {
  claim covers(labels, filled, result.size)
  claim every verdict in result {
    if verdict is :graded(grade) { grade.is_consistent(mm_per_pixel, settings) }
  }

  claim result.last() is some(:debris) and every at, label in labels {
    label == 0 or (label == result.size) == lies_in_rim(at, grid, rim)
  }

  spec cleared = rims.without_rim(grid, filled, rim)
  spec inside = necks.labels_after_split(grid, cleared, settings.max_neck_ratio, old labels)
  claim inside.size == labels.size and every at, label in labels {
    inside[at] == (if label == result.size { 0 } else { label })
  }

  claim every label in 1..result.size {
    measures = outline.measures_of_label(label, grid, inside)
    is_cut = reaches_edge(label, inside, grid.width, grid.height)
      or touches_rim(label, inside, filled, grid, rim)
    result[label - 1].suits(measures, is_cut, mm_per_pixel, settings)
  }

  count = rims.split_inside(grid, filled, rim, settings.max_neck_ratio, edit labels)

  // A silhouette can't tell leaning on the rim from lying under it.
  touching_rim = rims.find_touching(grid, labels, count, filled, rim)
  var verdicts = List<Verdict>()
  for i, tally in tally_labels(grid, labels, count) {
    measures = outline.measure(grid, labels, tally.first, tally.area)
    is_cut = tally.touches_edge or touching_rim[i]
    verdicts.push(grading.judge(measures, is_cut, mm_per_pixel, settings))
  }

  verdicts.push(:debris)
  rims.label_rim(grid, filled, rim, verdicts.size, edit labels)
  verdicts
}
