// Why the lines that `split` keeps are all convincing necks.

part of necks

// Whether the lines take in the place where these pixels touch, if the first has the lower label.
spec fn has_contact(
  lines: Lines,
  a: Int,
  b: Int,
  labels: [u32],
  grid: Grid,
  depths: [u32],
) -> Bool {
  if 0 <= a < labels.size and 0 <= b < labels.size and 0 < labels[a] < labels[b] {
    lines.get((labels[a], labels[b])) is some(border)
      and any line in border { line.spans(a, b, grid, depths) }
  }
}

// The same, for each pixel before `end` and all that touch it.
spec fn has_contacts_before(
  end: Int,
  lines: Lines,
  labels: [u32],
  grid: Grid,
  depths: [u32],
) -> Bool {
  every a in 0..end {
    every b in 0..labels.size {
      if are_touching(a, b, grid) { has_contact(lines, a, b, labels, grid, depths) }
    }
  }
}

proof fn steps_reach_all_that_touch(a: Size, grid: Grid) {
  require a < grid.size()
  claim every b in 0..grid.size() {
    if a != b and are_touching(a, b, grid) {
      any step in neighbor_steps {
        grid.has(grid.point(a).plus(step)) and grid.index(grid.point(a).plus(step)) == b
      }
    }
  }
}

spec fn Line.contains(self, other: Line) -> Bool {
  @low.x <= other.low.x
    and @low.y <= other.low.y
    and @high.x >= other.high.x
    and @high.y >= other.high.y
    and @squared_depth >= other.squared_depth
}

spec fn holds(border: [Line], part: Line) -> Bool {
  any line in border { line.contains(part) }
}

spec fn holds_all(border: [Line], lines: [Line]) -> Bool {
  every line in lines { holds(border, line) }
}

// Whether there's more than a pixel between two lines' boxes.
spec fn Line.is_clear_of(self, other: Line) -> Bool {
  @high.x + 2 < other.low.x
    or other.high.x + 2 < @low.x
    or @high.y + 2 < other.low.y
    or other.high.y + 2 < @low.y
}

// Whether the lines are in order, and each is clear of the others.
spec fn are_apart(border: [Line]) -> Bool {
  every i, line in border {
    every earlier in border[..i] { earlier.high.y <= line.high.y and earlier.is_clear_of(line) }
  }
}

spec fn are_in_order(lines: Lines) -> Bool {
  every (a, b), border in lines { 0 < a < b and are_apart(border) }
}

// The same, where each label is the name of a group.
spec fn are_between(lines: Lines, groups: UnionFind) -> Bool {
  are_in_order(lines) and every (a, b), _ in lines {
    groups.smallest_in_set(a) == a and groups.smallest_in_set(b) == b
  }
}

// Whether `bridged` has one line in place of each border.
spec fn bridges(bridged: Lines, lines: Lines) -> Bool {
  (every pair, border in bridged { lines.has(pair) and border.size == 1 })
    and every pair, border in lines {
      bridged.get(pair) is some([whole]) and every line in border { whole.contains(line) }
    }
}

// Whether each label's group is named after its lowest label, and bare tray is in none.
spec fn is_grouping(groups: UnionFind) -> Bool {
  every label: Size {
    group = groups.smallest_in_set(label)
    0 <= group <= label and groups.smallest_in_set(group) == group and (group == 0) == (label == 0)
  }
}

// Whether every group from before is still together.
spec fn only_merges(after: UnionFind, before: UnionFind) -> Bool {
  every label: Size {
    after.smallest_in_set(before.smallest_in_set(label)) == after.smallest_in_set(label)
  }
}

// Whether the border between a and b is inside one group, or in the border between theirs.
spec fn takes_in(lines: Lines, a: u32, b: u32, border: [Line], groups: UnionFind) -> Bool {
  (first, second) = (groups.smallest_in_set(a), groups.smallest_in_set(b))
  if first != second {
    0 <= first <= a
      and 0 <= second <= b
      and lines.get((u32(min(first, second)), u32(max(first, second)))) is some(joined)
      and holds_all(joined, border)
  }
}

// Whether `joined` has lost no part of a line that's still between two groups.
spec fn gathers(joined: Lines, lines: Lines, groups: UnionFind) -> Bool {
  every (a, b), border in lines { takes_in(joined, a, b, border, groups) }
}

// Whether each of a border's lines is a convincing neck for its thinner group.
spec fn is_settled(
  border: [Line],
  thinner: u32,
  center_depths: [u32],
  max_neck_ratio: F64,
) -> Bool {
  center_depths.get(thinner - 1) is some(depth)
    and every line in border { is_neck(line.width(), depth, max_neck_ratio) }
}

spec fn are_necks(lines: Lines, center_depths: [u32], max_neck_ratio: F64) -> Bool {
  every (_, b), border in lines { is_settled(border, b, center_depths, max_neck_ratio) }
}

// The name of each pixel's group.
spec fn names_of(labels: [u32], groups: UnionFind) -> [u32] {
  labels.map(label => u32.of(groups.smallest_in_set(label)) else 0)
}

spec fn are_names(names: [u32], labels: [u32], groups: UnionFind) -> Bool {
  names.size == labels.size
    and every at, label in labels { names[at] == groups.smallest_in_set(label) }
}

// Whether each group has a pixel as deep as the basin that it's named after, deepest first.
spec fn has_named_centers(names: [u32], depths: [u32], center_depths: [u32]) -> Bool {
  depths.size == names.size
    and (every i, depth in center_depths {
      every earlier in center_depths[..i] { earlier >= depth }
    })
    and every name in names {
      name == 0
        or any at, other in names { other == name and center_depths.get(name - 1) == depths[at] }
    }
}

proof fn names_have_centers(
  names: [u32],
  basins: [u32],
  groups: UnionFind,
  depths: [u32],
  center_depths: [u32],
) {
  require is_grouping(groups), are_names(names, basins, groups)
  require has_centers(basins, depths, center_depths)
  require every basin in basins { basin <= center_depths.size }
  claim has_named_centers(names, depths, center_depths)
}

proof fn contacts_stay_in_lines(
  names: [u32],
  labels: [u32],
  joined: Lines,
  lines: Lines,
  groups: UnionFind,
  grid: Grid,
  depths: [u32],
) {
  require is_grouping(groups), are_names(names, labels, groups), gathers(joined, lines, groups)
  require has_contacts_before(labels.size, lines, labels, grid, depths)
  claim has_contacts_before(names.size, joined, names, grid, depths)

  prove every a in 0..names.size {
    every b in 0..names.size {
      if are_touching(a, b, grid) { has_contact(joined, a, b, names, grid, depths) }
    }
  } by {
    prove has_contact(lines, a, b, labels, grid, depths)
      and has_contact(lines, b, a, labels, grid, depths)
  }
}

// A line in the border between the groups of two pixels is a whole neck between their labels.
proof fn line_is_a_neck(
  neck: Line,
  a: Size,
  b: Size,
  labels: [u32],
  names: [u32],
  necks: Lines,
  grid: Grid,
  depths: [u32],
  center_depths: [u32],
  max_neck_ratio: F64,
) {
  require is_made_of(labels, names), is_made_of(names, labels), are_divided(a, b, labels, grid)
  require has_named_centers(names, depths, center_depths)
  require has_contacts_before(names.size, necks, names, grid, depths)
  require are_in_order(necks), are_necks(necks, center_depths, max_neck_ratio)
  require necks.get((min(names[a], names[b]), max(names[a], names[b]))) is some(border)
    and border.has(neck)
  claim neck.is_unclipped(labels[a], labels[b], labels, grid, depths)
  claim neck.is_neck_between(labels[a], labels[b], labels, depths, max_neck_ratio)

  prove every c in 0..labels.size {
    every d in 0..labels.size {
      if labels[c] == labels[a] and labels[d] == labels[b] and are_touching(c, d, grid) {
        neck.spans(c, d, grid, depths) or not neck.is_near(c, d, grid)
      }
    }
  } by {
    prove has_contact(necks, c, d, names, grid, depths)
      and has_contact(necks, d, c, names, grid, depths)
  }

  prove min(center_depths[names[a] - 1], center_depths[names[b] - 1])
    == center_depths[max(names[a], names[b]) - 1]
}

proof fn parts_meet_at_necks(
  parts: [u32],
  necks: Lines,
  grid: Grid,
  depths: [u32],
  center_depths: [u32],
  max_neck_ratio: F64,
) {
  require has_named_centers(parts, depths, center_depths)
  require has_contacts_before(parts.size, necks, parts, grid, depths)
  require are_in_order(necks), are_necks(necks, center_depths, max_neck_ratio)
  claim are_parts(parts, grid, depths, max_neck_ratio)

  prove every a in 0..parts.size {
    every b in 0..parts.size {
      if are_divided(a, b, parts, grid) {
        any line: Line {
          line.spans(a, b, grid, depths)
            and line.is_unclipped(parts[a], parts[b], parts, grid, depths)
            and line.is_neck_between(parts[a], parts[b], parts, depths, max_neck_ratio)
        }
      }
    }
  } by {
    border = necks[(min(parts[a], parts[b]), max(parts[a], parts[b]))]
    if border.first_where(line => line.spans(a, b, grid, depths)) is some(neck) {
      line_is_a_neck(neck, a, b, parts, parts, necks, grid, depths, center_depths, max_neck_ratio)
    }
  }
}

// Each contact between two groups is in the one line between two parts, and that's in their neck.
proof fn groups_meet_at_necks(
  labels: [u32],
  names: [u32],
  parts: [u32],
  groups: UnionFind,
  necks: Lines,
  bridged: Lines,
  part_necks: Lines,
  grid: Grid,
  depths: [u32],
  center_depths: [u32],
  max_neck_ratio: F64,
) {
  require is_made_of(labels, names), is_made_of(names, labels)
  require is_grouping(groups), are_names(names, parts, groups)
  require has_named_centers(parts, depths, center_depths)
  require has_named_centers(names, depths, center_depths)
  require has_contacts_before(parts.size, part_necks, parts, grid, depths)
  require are_in_order(part_necks), are_necks(part_necks, center_depths, max_neck_ratio)
  require bridges(bridged, part_necks), gathers(necks, bridged, groups)
  require are_in_order(necks), are_necks(necks, center_depths, max_neck_ratio)
  claim has_only_necks(labels, grid, depths, max_neck_ratio)

  parts_meet_at_necks(parts, part_necks, grid, depths, center_depths, max_neck_ratio)
  prove is_made_of(labels, parts)
  prove has_contacts_before(parts.size, bridged, parts, grid, depths)
  contacts_stay_in_lines(names, parts, necks, bridged, groups, grid, depths)
  prove every a in 0..labels.size {
    every b in 0..labels.size {
      if are_divided(a, b, labels, grid) {
        any line: Line {
          line.spans_contacts(parts[a], parts[b], parts, grid, depths)
            and line.is_unclipped(labels[a], labels[b], labels, grid, depths)
            and line.is_neck_between(labels[a], labels[b], labels, depths, max_neck_ratio)
        }
      }
    }
  } by {
    prove has_contact(bridged, a, b, parts, grid, depths)
      and has_contact(bridged, b, a, parts, grid, depths)
    whole = bridged[(min(parts[a], parts[b]), max(parts[a], parts[b]))][0]
    border = necks[(min(names[a], names[b]), max(names[a], names[b]))]
    prove holds(border, whole)
    if border.first_where(line => line.contains(whole)) is some(neck) {
      line_is_a_neck(neck, a, b, labels, names, necks, grid, depths, center_depths, max_neck_ratio)
      prove every c in 0..parts.size {
        every d in 0..parts.size {
          if parts[c] == parts[a] and parts[d] == parts[b] and are_touching(c, d, grid) {
            neck.spans(c, d, grid, depths)
          }
        }
      } by {
        prove has_contact(bridged, c, d, parts, grid, depths)
          and has_contact(bridged, d, c, parts, grid, depths)
      }
    }
  }
}
