// The tray's rim shows as a band along the sides of the picture, and isn't shell.

import ./grading { Settings, Verdict }
import ./grid { Grid }
import ./regions

// Whether a pixel is in the first or last `rim` rows or columns.
fn is_in_rim(at: Size, grid: Grid, rim: Size) -> Bool {
  pixel = grid.point(at)
  not (rim <= pixel.x < grid.width - rim and rim <= pixel.y < grid.height - rim)
}

// Divides and judges the shells as if the rim were bare tray. The rim's own pixels get the label
// after theirs, which may have no pixels, and are debris.
pub fn divide_and_judge(
  grid: Grid,
  filled: [u8],
  rim: Size,
  mm_per_pixel: F64,
  settings: Settings,
  edit labels: [u32],
) -> List<Verdict> {
  if rim == 0 {
    return regions.divide_and_judge(grid, filled, mm_per_pixel, settings, edit labels)
  }

  cleared = without_rim(grid, filled, rim)
  var verdicts = regions.divide_and_judge(grid, cleared, mm_per_pixel, settings, edit labels)

  verdicts.push(:debris)
  for at, pixel in filled {
    if pixel != 0 and cleared[at] == 0 { labels[at] = u32(verdicts.size) }
  }

  verdicts
}

fn without_rim(grid: Grid, mask: [u8], rim: Size) -> List<u8> {
  List.filled_by(mask.size, at => if is_in_rim(at, grid, rim) { 0 } else { mask[at] })
}
