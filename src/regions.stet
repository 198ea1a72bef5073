// Divides a mask whose pinholes are filled into regions, and judges each one.

import ./grading { Settings, Verdict }
import ./grid { Grid }
import ./necks
import ./outline
import ./tally { reaches_edge, tally_labels }
import ./watershed { covers }

// Labels each pixel with its region, and returns the verdict on each label, from label 1 on.
pub fn divide_and_judge(
  grid: Grid,
  filled: [u8],
  mm_per_pixel: F64,
  settings: Settings,
  edit labels: [u32],
) -> List<Verdict> {
  claim covers(labels, filled, result.size)
  claim labels == necks.labels_after_split(grid, filled, settings.max_neck_ratio, old labels)
  claim every verdict in result {
    if verdict is :graded(grade) { grade.is_consistent(mm_per_pixel, settings) }
  }

  claim every i, verdict in result {
    (verdict is :cut) == reaches_edge(i + 1, labels, grid.width, grid.height)
  }

  claim every i, verdict in result {
    measures = outline.measures_of_label(i + 1, grid, labels)
    is_cut = reaches_edge(i + 1, labels, grid.width, grid.height)
    verdict.suits(measures, is_cut, mm_per_pixel, settings)
  }

  count = necks.split(grid, filled, settings.max_neck_ratio, edit labels)
  tally_labels(grid, labels, count).map(tally => {
    measures = outline.measure(grid, labels, tally.first, tally.area)
    grading.judge(measures, tally.touches_edge, mm_per_pixel, settings)
  })
}
