// Why the lines that `split` keeps are all convincing necks.

part of necks

// Whether the lines take in the place where these pixels touch, if the first has the lower label.
spec fn has_contact(
  lines: Lines,
  a: Int,
  b: Int,
  labels: [u32],
  grid: Grid,
  depths: [u32],
) -> Bool {
  if 0 <= a < labels.size and 0 <= b < labels.size and 0 < labels[a] < labels[b] {
    lines.get((labels[a], labels[b])) is some(line) and line.spans(a, b, grid, depths)
  }
}

// The same, for each pixel before `end` and all that touch it.
spec fn has_contacts_before(
  end: Int,
  lines: Lines,
  labels: [u32],
  grid: Grid,
  depths: [u32],
) -> Bool {
  every a in 0..end {
    every b in 0..labels.size {
      if are_touching(a, b, grid) { has_contact(lines, a, b, labels, grid, depths) }
    }
  }
}

proof fn steps_reach_all_that_touch(a: Size, grid: Grid) {
  require a < grid.size()
  claim every b in 0..grid.size() {
    if a != b and are_touching(a, b, grid) {
      any step in neighbor_steps {
        grid.has(grid.point(a).plus(step)) and grid.index(grid.point(a).plus(step)) == b
      }
    }
  }
}

// Whether each label's group is named after its lowest label, and bare tray is in none.
spec fn are_groups(groups: [Size]) -> Bool {
  every label, group in groups {
    group <= label and groups[group] == group and (group == 0) == (label == 0)
  }
}

spec fn Line.contains(self, other: Line) -> Bool {
  @low.x <= other.low.x
    and @low.y <= other.low.y
    and @high.x >= other.high.x
    and @high.y >= other.high.y
    and @squared_depth >= other.squared_depth
}

spec fn are_in_order(lines: Lines) -> Bool {
  every (a, b), _ in lines { 0 < a < b }
}

// The same as `are_groups`, while they're still being merged.
spec fn is_grouping(groups: UnionFind) -> Bool {
  every label: Size {
    group = groups.smallest_in_set(label)
    0 <= group <= label and groups.smallest_in_set(group) == group and (group == 0) == (label == 0)
  }
}

// Whether every group from before is still together.
spec fn only_merges(after: UnionFind, before: UnionFind) -> Bool {
  every label: Size {
    after.smallest_in_set(before.smallest_in_set(label)) == after.smallest_in_set(label)
  }
}

// Whether `part`, which runs between a and b, is inside one group or in the line between theirs.
spec fn takes_in(lines: Lines, a: u32, b: u32, part: Line, groups: UnionFind) -> Bool {
  (first, second) = (groups.smallest_in_set(a), groups.smallest_in_set(b))
  if first != second {
    0 <= first <= a
      and 0 <= second <= b
      and lines.get((u32(min(first, second)), u32(max(first, second)))) is some(line)
      and line.contains(part)
  }
}

// Whether `joined` has lost no part of a line that's still between two groups.
spec fn gathers(joined: Lines, lines: Lines, groups: UnionFind) -> Bool {
  every (a, b), line in lines { takes_in(joined, a, b, line, groups) }
}

// Whether a line this wide between a and b gives no reason to merge.
spec fn is_settled(
  a: u32,
  b: u32,
  neck_width: F64,
  groups: UnionFind,
  center_depths: [u32],
  max_neck_ratio: F64,
) -> Bool {
  (first, second) = (groups.smallest_in_set(a), groups.smallest_in_set(b))
  if first != second {
    center_depths.get(max(first, second) - 1) is some(depth)
      and is_neck(neck_width, depth, max_neck_ratio)
  }
}

// The same, where each line that's left is also a convincing neck for its thinner group.
spec fn gathers_into_necks(
  necks: Lines,
  lines: Lines,
  groups: [Size],
  center_depths: [u32],
  max_neck_ratio: F64,
) -> Bool {
  every (a, b), line in lines {
    if 0 < a < b < groups.size and groups[a] != groups[b] {
      (deeper, thinner) = (min(groups[a], groups[b]), max(groups[a], groups[b]))
      thinner <= b
        and necks.get((u32(deeper), u32(thinner))) is some(neck)
        and neck.contains(line)
        and center_depths.get(thinner - 1) is some(depth)
        and is_neck(neck.width(), depth, max_neck_ratio)
    }
  }
}

// Each contact between two groups is in a line between basins, and that line is in their neck.
proof fn groups_meet_at_necks(
  labels: [u32],
  basins: [u32],
  groups: [Size],
  necks: Lines,
  lines: Lines,
  grid: Grid,
  depths: [u32],
  center_depths: [u32],
  max_neck_ratio: F64,
) {
  require labels.size == basins.size, groups.size == center_depths.size + 1, are_groups(groups)
  require has_centers(basins, depths, center_depths)
  require has_contacts_before(basins.size, lines, basins, grid, depths)
  require gathers_into_necks(necks, lines, groups, center_depths, max_neck_ratio)
  require every at, basin in basins { basin < groups.size and (basin == 0) == (labels[at] == 0) }
  require every a in 0..labels.size {
    every b in 0..labels.size {
      (labels[a] == labels[b]) == (groups[basins[a]] == groups[basins[b]])
    }
  }

  claim has_only_necks(labels, grid, depths, max_neck_ratio)

  prove every a in 0..labels.size {
    every b in 0..labels.size {
      if 0 < labels[a] and 0 < labels[b] and labels[a] != labels[b] and are_touching(a, b, grid) {
        any line: Line {
          line.spans_contacts(labels[a], labels[b], labels, grid, depths)
            and line.is_neck_between(labels[a], labels[b], labels, depths, max_neck_ratio)
        }
      }
    }
  } by {
    (first, second) = (groups[basins[a]], groups[basins[b]])
    prove has_contact(lines, a, b, basins, grid, depths)
      and has_contact(lines, b, a, basins, grid, depths)
    neck = necks[(u32(min(first, second)), u32(max(first, second)))]
    prove every c in 0..labels.size {
      every d in 0..labels.size {
        if labels[c] == labels[a] and labels[d] == labels[b] and are_touching(c, d, grid) {
          neck.spans(c, d, grid, depths)
        }
      }
    } by {
      prove has_contact(lines, c, d, basins, grid, depths)
        and has_contact(lines, d, c, basins, grid, depths)
    }

    prove min(center_depths[first - 1], center_depths[second - 1])
      == center_depths[max(first, second) - 1]

    prove neck.is_neck_between(labels[a], labels[b], labels, depths, max_neck_ratio)
  }
}
