// Keeps the watershed's dividing lines that cross a convincing neck, and removes the others.

part neck_rule, proofs/necks

import graph { UnionFind }
import ./depth
import ./grid { Grid, Point, neighbor_steps }
import ./numbering { renumber }
import ./watershed { covers, has_centers }

// Rounding an outline to pixels can pinch it by about a pixel on each side.
const min_pinch = 2.0

// The widths are in pixels, and `body_width` is that of the thinner of the two sides.
fn is_convincing(neck_width: F64, body_width: F64, max_neck_ratio: F64) -> Bool {
  neck_width <= max_neck_ratio * body_width and neck_width + min_pinch <= body_width
}

// Labels each pixel with its region, and returns the number of regions. They're numbered in the
// order that a scan of the rows meets them.
pub fn split(grid: Grid, mask: [u8], max_neck_ratio: F64, edit labels: [u32]) -> Size {
  require mask.size == grid.size(), labels.size == mask.size
  claim covers(labels, mask, result)
  claim has_only_necks(labels, grid, depth.squared_depths(grid, mask), max_neck_ratio)

  depths = depth.squared_depths(grid, mask)
  center_depths = watershed.flood(grid, mask, depths, edit labels)
  var lines = dividing_lines(grid, depths, labels), groups = UnionFind.new()
  spec basins = labels
  spec basin_lines = lines
  merge_doubtful(edit groups, edit lines, center_depths, max_neck_ratio)
  spec parts = groups
  spec part_lines = lines

  // The groups so far are called parts. A hole in one shell would pass for a pair of narrow necks,
  // so the lines between two parts are now judged as one. That's done only once, since each shell
  // that a clump takes in can give it a second line with the next, all the way across the tray.
  lines = bridge_gaps(lines)
  spec bridged_lines = lines
  merge_doubtful(edit groups, edit lines, center_depths, max_neck_ratio)
  count = renumber(edit labels, groups.labels(center_depths.size + 1)).size

  spec part_names = names_of(basins, parts)
  spec names = names_of(basins, groups)
  proof contacts_stay_in_lines(part_names, basins, part_lines, basin_lines, parts, grid, depths)
  proof names_have_centers(part_names, basins, parts, depths, center_depths)
  proof names_have_centers(names, basins, groups, depths, center_depths)
  proof groups_meet_at_necks(
    labels, names, part_names, groups, lines, bridged_lines, part_lines, grid, depths,
    center_depths, max_neck_ratio,
  )
  count
}

// The labels that `split` leaves in a label image. Claims use this, since they can't edit one.
pub fn labels_after_split(grid: Grid, mask: [u8], max_neck_ratio: F64, image: [u32]) -> List<u32> {
  var labels = copy image
  _ = split(grid, mask, max_neck_ratio, edit labels)
  labels
}

// A dividing line. `low` and `high` are the corners of the smallest box around it, in half pixels
// since it runs between pixels, and `squared_depth` is that of its deepest point.
type Line { low: Point, high: Point, squared_depth: u32 }

fn Line.include(edit self, other: Line) {
  @low = Point { x: min(@low.x, other.low.x), y: min(@low.y, other.low.y) }
  @high = Point { x: max(@high.x, other.high.x), y: max(@high.y, other.high.y) }
  @squared_depth = max(@squared_depth, other.squared_depth)
}

// Whether two lines' boxes come within a pixel of each other, which makes them one line.
fn Line.meets(self, other: Line) -> Bool {
  @low.y - 2 <= other.high.y
    and other.low.y - 2 <= @high.y
    and @low.x - 2 <= other.high.x
    and other.low.x - 2 <= @high.x
}

// A line is measured from end to end. Its depth counts too, as a short line deep in a shell is no
// neck.
fn Line.neck_width(self) -> F64 {
  claim identical(result, @width())

  max(@low.distance(@high) / 2.0 + 1.0, width_at(@squared_depth))
}

// A depth reaches to the middle of a bare pixel, which is half a pixel outside the shell.
fn width_at(squared_depth: u32) -> F64 { 2.0 * F64(squared_depth).sqrt() - 1.0 }

// The lines between two regions, no two of which meet. They're in order of `high.y`, so that a
// border with very many needn't be searched from its top each time.
type Border = List<Line>

fn add_line(edit border: Border, line: Line) {
  proved require are_apart(border)
  claim are_apart(border) and holds(border, line) and holds_all(border, old border)

  var joined = line
  while find_meeting(border, joined) is some(at) {
    invariant are_apart(border) and joined.contains(line)
    invariant every other in old border { joined.contains(other) or border.has(other) }

    joined.include(border.remove(at))
  }

  border.insert(border.partition_point(other => other.high.y <= joined.high.y), joined)
}

fn find_meeting(border: Border, line: Line) -> Size? {
  proved require are_apart(border)
  claim if result is some(at) { at < border.size }
  claim if result is none {
    every other in border { other.is_clear_of(line) }
  }

  start = border.partition_point(other => other.high.y < line.low.y - 2)
  border[start..].find_where(other => other.meets(line)).map(at => start + at)
}

fn add_lines(edit border: Border, lines: [Line]) {
  proved require are_apart(border)
  claim are_apart(border) and holds_all(border, lines) and holds_all(border, old border)

  for line in lines { add_line(edit border, line) }
}

// One line that runs across all of a border's gaps.
fn whole_line(border: Border) -> Line {
  claim every line in border { result.contains(line) }

  var whole = border[0]
  for line in border { whole.include(line) }
  whole
}

// The border between each pair of regions that touch, with the lower label first.
type Lines = Map<(u32, u32), Border>

fn dividing_lines(grid: Grid, depths: [u32], labels: [u32]) -> Lines {
  proved require labels.size == grid.size() and depths.size == labels.size
  claim are_in_order(result) and has_contacts_before(labels.size, result, labels, grid, depths)

  var lines = Lines()
  for at, label in labels {
    if label == 0 { continue }
    here = grid.point(at)
    for done, step in neighbor_steps {
      invariant are_in_order(lines) and has_contacts_before(at, lines, labels, grid, depths)
      invariant every taken in neighbor_steps[..done] {
        if grid.has(here.plus(taken)) {
          has_contact(lines, at, grid.index(here.plus(taken)), labels, grid, depths)
        }
      }

      there = here.plus(step)
      if not grid.has(there) { continue }
      neighbor = grid.index(there)
      if labels[neighbor] <= label { continue }

      between = here.plus(there)
      line = Line { low: between, high: between, squared_depth: min(depths[at], depths[neighbor]) }
      add_line(edit lines.get_or_insert((label, labels[neighbor]), []), line)
    }

    proof steps_reach_all_that_touch(at, grid)
  }

  lines
}

fn bridge_gaps(lines: Lines) -> Lines {
  claim bridges(result, lines)

  var bridged = Lines()
  for pair, border in lines { bridged[pair] = [whole_line(border)] }
  bridged
}

// Merges groups until each line between them is a convincing neck. A group is named after its
// deepest basin, and `lines` is kept up to date with them.
fn merge_doubtful(
  edit groups: UnionFind,
  edit lines: Lines,
  center_depths: [u32],
  max_neck_ratio: F64,
) {
  proved require is_grouping(groups) and are_between(lines, groups)
  claim is_grouping(groups) and only_merges(groups, old groups) and are_between(lines, groups)
  claim gathers(lines, old lines, groups) and are_necks(lines, center_depths, max_neck_ratio)

  // A merge can join two short lines into a doubtful one, so this goes on until nothing changes.
  while merge_once(edit groups, lines, center_depths, max_neck_ratio) {
    invariant is_grouping(groups) and only_merges(groups, old groups)
    invariant are_between(lines, groups) and gathers(lines, old lines, groups)

    lines = lines_between(edit groups, lines)
  }
}

// Returns whether it merged anything. The widest borders go first, so that a shell's own basins
// have come together by the time that its true necks are judged.
fn merge_once(
  edit groups: UnionFind,
  lines: Lines,
  center_depths: [u32],
  max_neck_ratio: F64,
) -> Bool {
  proved require is_grouping(groups) and are_between(lines, groups)
  claim is_grouping(groups) and only_merges(groups, old groups)
  claim result or groups.has_same_roots(old groups)
  claim result or are_necks(lines, center_depths, max_neck_ratio)

  var widest_first = lines.map((pair, border) => (pair, whole_line(border).neck_width()))
  var has_merged = false
  widest_first.sort_by(((_, width)) => -width)
  for done, ((a, b), _) in widest_first {
    invariant is_grouping(groups) and only_merges(groups, old groups)
    invariant has_merged or groups.has_same_roots(old groups)
    invariant has_merged or every (pair, _) in widest_first[..done] {
      lines.get(pair) is some(border) and is_settled(border, pair.1, center_depths, max_neck_ratio)
    }

    // A set's root is its lowest number, so the higher root is the thinner group's deepest basin.
    body_width = width_at(center_depths[max(groups.find(a), groups.find(b)) - 1])
    if not lines[(a, b)].all(line => is_convincing(line.neck_width(), body_width, max_neck_ratio)) {
      if groups.union(a, b) { has_merged = true }
    }
  }

  has_merged
}

fn lines_between(edit groups: UnionFind, lines: Lines) -> Lines {
  proved require is_grouping(groups) and are_in_order(lines)
  claim groups.has_same_roots(old groups)
    and are_between(result, old groups)
    and gathers(result, lines, old groups)

  var joined = Lines()
  for (a, b), border in lines {
    invariant groups.has_same_roots(old groups) and are_between(joined, old groups)
    invariant every pair, other in lines {
      _rest.has(pair) or takes_in(joined, pair.0, pair.1, other, old groups)
    }

    (first, second) = (u32(groups.find(a)), u32(groups.find(b)))
    if first != second {
      add_lines(edit joined.get_or_insert((min(first, second), max(first, second)), []), border)
    }
  }

  joined
}
