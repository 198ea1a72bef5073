// Keeps the watershed's dividing lines that cross a convincing neck, and removes the others.

part neck_rule, proofs/necks

import graph { UnionFind }
import ./depth
import ./grid { Grid, Point, neighbor_steps }
import ./numbering { renumber }
import ./watershed { covers, has_centers }

// Rounding an outline to pixels can pinch it by about a pixel on each side.
const min_pinch = 2.0

// The widths are in pixels, and `body_width` is that of the thinner of the two sides.
fn is_convincing(neck_width: F64, body_width: F64, max_neck_ratio: F64) -> Bool {
  neck_width <= max_neck_ratio * body_width and neck_width + min_pinch <= body_width
}

// Labels each pixel with its region, and returns the number of regions. They're numbered in the
// order that a scan of the rows meets them.
pub fn split(grid: Grid, mask: [u8], max_neck_ratio: F64, edit labels: [u32]) -> Size {
  require mask.size == grid.size(), labels.size == mask.size
  claim covers(labels, mask, result)
  claim has_only_necks(labels, grid, depth.squared_depths(grid, mask), max_neck_ratio)

  depths = depth.squared_depths(grid, mask)
  center_depths = watershed.flood(grid, mask, depths, edit labels)
  var lines = dividing_lines(grid, depths, labels)
  spec basins = labels
  spec basin_lines = lines
  groups = merge_doubtful(edit lines, center_depths, max_neck_ratio)
  count = renumber(edit labels, groups).size
  proof groups_meet_at_necks(
    labels, basins, groups, lines, basin_lines, grid, depths, center_depths, max_neck_ratio,
  )
  count
}

// The labels that `split` leaves in a label image. Claims use this, since they can't edit one.
pub fn labels_after_split(grid: Grid, mask: [u8], max_neck_ratio: F64, image: [u32]) -> List<u32> {
  var labels = copy image
  _ = split(grid, mask, max_neck_ratio, edit labels)
  labels
}

// A dividing line. `low` and `high` are the corners of the smallest box around it, in half pixels
// since it runs between pixels, and `squared_depth` is that of its deepest point.
type Line { low: Point, high: Point, squared_depth: u32 }

fn Line.include(edit self, other: Line) {
  @low = Point { x: min(@low.x, other.low.x), y: min(@low.y, other.low.y) }
  @high = Point { x: max(@high.x, other.high.x), y: max(@high.y, other.high.y) }
  @squared_depth = max(@squared_depth, other.squared_depth)
}

// A line is measured from end to end, across any gaps, or a hole in one shell's silhouette would
// pass for a pair of narrow necks. Its depth counts too, as a short line deep in a shell is no
// neck.
fn Line.neck_width(self) -> F64 {
  claim identical(result, @width())

  max(@low.distance(@high) / 2.0 + 1.0, width_at(@squared_depth))
}

// A depth reaches to the middle of a bare pixel, which is half a pixel outside the shell.
fn width_at(squared_depth: u32) -> F64 { 2.0 * F64(squared_depth).sqrt() - 1.0 }

// The line between each pair of basins that touch, with the lower label first.
type Lines = Map<(u32, u32), Line>

fn dividing_lines(grid: Grid, depths: [u32], labels: [u32]) -> Lines {
  proved require labels.size == grid.size() and depths.size == labels.size
  claim are_in_order(result) and has_contacts_before(labels.size, result, labels, grid, depths)

  var lines = Lines()
  for at, label in labels {
    if label == 0 { continue }
    here = grid.point(at)
    for done, step in neighbor_steps {
      invariant are_in_order(lines) and has_contacts_before(at, lines, labels, grid, depths)
      invariant every taken in neighbor_steps[..done] {
        if grid.has(here.plus(taken)) {
          has_contact(lines, at, grid.index(here.plus(taken)), labels, grid, depths)
        }
      }

      there = here.plus(step)
      if not grid.has(there) { continue }
      neighbor = grid.index(there)
      if labels[neighbor] <= label { continue }

      between = here.plus(there)
      line = Line { low: between, high: between, squared_depth: min(depths[at], depths[neighbor]) }
      lines.get_or_insert((label, labels[neighbor]), line).include(line)
    }

    proof steps_reach_all_that_touch(at, grid)
  }

  lines
}

// Returns each label's group, which is named after its deepest basin. `lines` becomes the lines
// between the groups.
fn merge_doubtful(edit lines: Lines, center_depths: [u32], max_neck_ratio: F64) -> List<Size> {
  proved require are_in_order(lines)
  claim are_groups(result) and result.size == center_depths.size + 1
  claim gathers_into_necks(lines, old lines, result, center_depths, max_neck_ratio)

  // A merge can join two short lines into a doubtful one, so this goes on until nothing changes.
  var groups = UnionFind.new()
  while merge_once(edit groups, lines, center_depths, max_neck_ratio) {
    invariant is_grouping(groups) and are_in_order(lines) and gathers(lines, old lines, groups)

    lines = lines_between(edit groups, lines)
  }

  groups.labels(center_depths.size + 1)
}

// Returns whether it merged anything. The widest necks go first, so that a shell's own basins have
// come together by the time that its true necks are judged.
fn merge_once(
  edit groups: UnionFind,
  lines: Lines,
  center_depths: [u32],
  max_neck_ratio: F64,
) -> Bool {
  proved require is_grouping(groups) and are_in_order(lines)
  claim is_grouping(groups) and only_merges(groups, old groups)
  claim result or groups.has_same_roots(old groups)
  claim result or every (a, b), line in lines {
    is_settled(a, b, line.width(), old groups, center_depths, max_neck_ratio)
  }

  var widest_first = lines.map((pair, line) => (pair, line.neck_width())), has_merged = false
  widest_first.sort_by(((_, neck_width)) => -neck_width)
  for done, ((a, b), neck_width) in widest_first {
    invariant is_grouping(groups) and only_merges(groups, old groups)
    invariant has_merged or groups.has_same_roots(old groups)
    invariant has_merged or every (pair, width) in widest_first[..done] {
      is_settled(pair.0, pair.1, width, old groups, center_depths, max_neck_ratio)
    }

    // A set's root is its lowest number, so the higher root is the thinner group's deepest basin.
    thinner = max(groups.find(a), groups.find(b))
    if not is_convincing(neck_width, width_at(center_depths[thinner - 1]), max_neck_ratio) {
      if groups.union(a, b) { has_merged = true }
    }
  }

  has_merged
}

fn lines_between(edit groups: UnionFind, lines: Lines) -> Lines {
  proved require is_grouping(groups) and are_in_order(lines)
  claim groups.has_same_roots(old groups)
    and are_in_order(result)
    and gathers(result, lines, old groups)

  var joined = Lines()
  for (a, b), line in lines {
    invariant groups.has_same_roots(old groups) and are_in_order(joined)
    invariant every pair, part in lines {
      _rest.has(pair) or takes_in(joined, pair.0, pair.1, part, old groups)
    }

    (first, second) = (u32(groups.find(a)), u32(groups.find(b)))
    if first != second {
      joined.get_or_insert((min(first, second), max(first, second)), line).include(line)
    }
  }

  joined
}
