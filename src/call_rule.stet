// What the calls that grade a tray promise, as their claims state it. Nothing here is built into
// the library.

part of oysters

spec fn are_good_arguments(
  mask: Mask,
  rim: Int,
  mm_per_pixel: F64,
  settings: Settings,
  labels: [u32],
) -> Bool {
  mask.has_room_for(rim)
    and mask.width * mask.height == mask.pixels.size
    and labels.size == mask.pixels.size
    and labels.size < 1 << 32
    and mm_per_pixel.is_finite()
    and mm_per_pixel > 0.0
    and settings.are_sound()
}

spec fn Mask.has_room_for(self, rim: Int) -> Bool {
  rim >= 0 and 2 * rim < @width and 2 * rim < @height
}

// Whether the argument that a refusal names really is bad.
spec fn Problem.is_true_of(
  self,
  mask: Mask,
  rim: Int,
  mm_per_pixel: F64,
  settings: Settings,
  labels: [u32],
) -> Bool {
  match self {
    :bad_dimensions => mask.width < 1 or mask.height < 1 or mask.width * mask.height >= 1 << 32
    :wrong_mask_size => mask.pixels.size != mask.width * mask.height
    :wrong_labels_size => labels.size != mask.width * mask.height
    :bad_scale => not (mm_per_pixel.is_finite() and mm_per_pixel > 0.0)
    :bad_setting(setting) => not settings.is_sound(setting)
    :bad_rim => not mask.has_room_for(rim) and mask.width >= 1 and mask.height >= 1
  }
}

// Whether every pixel that isn't bare has a label, which is reported once, with its true area. The
// labels run from 1 in the order of the rows, and none is without a pixel.
spec fn accounts_for_every_pixel(report: Report, labels: [u32], mask: Mask) -> Bool {
  covers(labels, mask.pixels, report.label_count)
    and report.lists_each_label_once()
    and (every region in report.regions() { region.area == area_of(region.label, labels) })
    and report.total_area() == mask.pixels.count(pixel => pixel != 0)
    and is_in_row_order(labels, report.label_count)
}

// Whether the labels divide the shells as `divided` does, and each has the verdict that its region
// there should get. `filled` has the pinholes filled, and `divided` leaves out the rim.
spec fn judges_each_region(
  report: Report,
  labels: [u32],
  divided: [u32],
  filled: [u8],
  grid: Grid,
  rim: Int,
  mm_per_pixel: F64,
  settings: Settings,
) -> Bool {
  divides_like(labels, divided) and every at, label in labels {
    if label != 0 and not rim_rule.lies_in_rim(at, grid, rim) {
      measures = outline.measures_of_label(divided[at], grid, divided)
      is_cut = reaches_edge(label, labels, grid.width, grid.height)
        or rim_rule.touches_rim(divided[at], divided, filled, grid, rim)
      report.verdict_on(label) is some(verdict)
        and verdict.suits(measures, is_cut, mm_per_pixel, settings)
    }
  }
}
