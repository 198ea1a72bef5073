// The tray's rim shows as a band along the sides of the picture, and isn't shell.
//
// A rim of 0 has no pixels. Each step returns early for it, only to save a pass over the picture.

import ./grid { Grid }
import ./necks
import ./rim_rule { is_against_rim, lies_in_rim, touches_rim }
import ./watershed { covers }

// Divides the shells as if the rim were bare tray, and returns the number of labels.
pub fn split_inside(
  grid: Grid,
  mask: [u8],
  rim: Size,
  max_neck_ratio: F64,
  edit labels: [u32],
) -> Size {
  spec cleared = without_rim(grid, mask, rim)
  claim covers(labels, cleared, result)
  claim labels == necks.labels_after_split(grid, cleared, max_neck_ratio, old labels)

  if rim == 0 { return necks.split(grid, mask, max_neck_ratio, edit labels) }
  necks.split(grid, without_rim(grid, mask, rim), max_neck_ratio, edit labels)
}

pub fn without_rim(grid: Grid, mask: [u8], rim: Size) -> List<u8> {
  claim result.size == mask.size
  claim every at, pixel in mask {
    result[at] == if lies_in_rim(at, grid, rim) { 0 } else { pixel }
  }

  List.filled_by(mask.size, at => if is_in_rim(at, grid, rim) { 0 } else { mask[at] })
}

// Returns whether each label from 1 to `count` touches a pixel of the rim that isn't bare.
pub fn find_touching(grid: Grid, labels: [u32], count: Size, mask: [u8], rim: Size) -> List<Bool> {
  require labels.size == grid.size(), mask.size == grid.size()
  claim result.size == count
  claim every i, touches in result { touches == touches_rim(i + 1, labels, mask, grid, rim) }

  var touching = List.filled(count, false)
  if rim == 0 { return touching }
  for at, label in labels {
    if label != 0 and has_neighbor_in_rim(at, mask, grid, rim) { touching[label - 1] = true }
  }

  touching
}

// Gives one label to the pixels that `split_inside` left out, which are the rim's that aren't bare.
pub fn label_rim(grid: Grid, mask: [u8], rim: Size, label: Size, edit labels: [u32]) {
  proved require labels.size == mask.size and mask.size == grid.size()
  proved require every at, pixel in mask {
    (labels[at] == 0) == (pixel == 0 or lies_in_rim(at, grid, rim))
  }

  claim every at, pixel in mask {
    labels[at] == if pixel != 0 and lies_in_rim(at, grid, rim) { label } else { (old labels)[at] }
  }

  if rim == 0 { return }
  for at, pixel in mask {
    if pixel != 0 and labels[at] == 0 { labels[at] = u32(label) }
  }
}

fn has_neighbor_in_rim(at: Size, mask: [u8], grid: Grid, rim: Size) -> Bool {
  proved require at < mask.size and mask.size == grid.size()
  claim result == is_against_rim(at, mask, grid, rim)

  // Few pixels are near enough for their neighbors to be worth a look.
  is_in_rim(at, grid, rim + 1)
    and grid.find_neighbor(at, other => mask[other] != 0 and is_in_rim(other, grid, rim))
      is not none
}

// Whether a pixel is in the first or last `rim` rows or columns.
fn is_in_rim(at: Size, grid: Grid, rim: Size) -> Bool {
  claim result == lies_in_rim(at, grid, rim)

  pixel = grid.point(at)
  not (rim <= pixel.x < grid.width - rim and rim <= pixel.y < grid.height - rim)
}
