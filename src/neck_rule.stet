// What `split` promises of the dividing lines that it keeps, in terms of the pixels.

part of necks

// Whether any two regions that touch do so only within necks that are convincing for both. Each
// region is made of whole parts, and one neck takes in every place where two of those touch.
pub spec fn has_only_necks(labels: [u32], grid: Grid, depths: [u32], max_neck_ratio: F64) -> Bool {
  any parts: [u32] {
    are_parts(parts, grid, depths, max_neck_ratio)
      and is_made_of(labels, parts)
      and every a in 0..labels.size {
        every b in 0..labels.size {
          if are_divided(a, b, labels, grid) {
            any line: Line {
              line.spans_contacts(parts[a], parts[b], parts, grid, depths)
                and line.is_unclipped(labels[a], labels[b], labels, grid, depths)
                and line.is_neck_between(labels[a], labels[b], labels, depths, max_neck_ratio)
            }
          }
        }
      }
  }
}

// Parts can't be chosen to suit the claim, since each line between them is a convincing neck too.
spec fn are_parts(parts: [u32], grid: Grid, depths: [u32], max_neck_ratio: F64) -> Bool {
  every a in 0..parts.size {
    every b in 0..parts.size {
      if are_divided(a, b, parts, grid) {
        any line: Line {
          line.spans(a, b, grid, depths)
            and line.is_unclipped(parts[a], parts[b], parts, grid, depths)
            and line.is_neck_between(parts[a], parts[b], parts, depths, max_neck_ratio)
        }
      }
    }
  }
}

spec fn is_made_of(labels: [u32], parts: [u32]) -> Bool {
  parts.size == labels.size and every a in 0..labels.size {
    (parts[a] == 0) == (labels[a] == 0) and every b in 0..labels.size {
      if parts[a] == parts[b] { labels[a] == labels[b] }
    }
  }
}

// Whether a dividing line runs between two pixels.
spec fn are_divided(a: Size, b: Size, labels: [u32], grid: Grid) -> Bool {
  a < labels.size
    and b < labels.size
    and 0 < labels[a]
    and 0 < labels[b]
    and labels[a] != labels[b]
    and are_touching(a, b, grid)
}

// Whether two pixels share a side or a corner, or are the same one.
spec fn are_touching(a: Size, b: Size, grid: Grid) -> Bool {
  (p, q) = (grid.point(a), grid.point(b))
  -1 <= p.x - q.x <= 1 and -1 <= p.y - q.y <= 1
}

// Whether every place where two labels touch is within the line's box, and no deeper than it says.
spec fn Line.spans_contacts(
  self,
  first: Int,
  second: Int,
  labels: [u32],
  grid: Grid,
  depths: [u32],
) -> Bool {
  every a in 0..labels.size {
    every b in 0..labels.size {
      if labels[a] == first and labels[b] == second and are_touching(a, b, grid) {
        @spans(a, b, grid, depths)
      }
    }
  }
}

// Whether the line goes as far as the two labels go on touching. It spans every place where they
// touch, apart from those that are more than a pixel from its box.
spec fn Line.is_unclipped(
  self,
  first: Int,
  second: Int,
  labels: [u32],
  grid: Grid,
  depths: [u32],
) -> Bool {
  every a in 0..labels.size {
    every b in 0..labels.size {
      if labels[a] == first and labels[b] == second and are_touching(a, b, grid) {
        @spans(a, b, grid, depths) or not @is_near(a, b, grid)
      }
    }
  }
}

spec fn Line.is_near(self, a: Size, b: Size, grid: Grid) -> Bool {
  (p, q) = (grid.point(a), grid.point(b))
  @low.x - 2 <= p.x + q.x <= @high.x + 2 and @low.y - 2 <= p.y + q.y <= @high.y + 2
}

spec fn Line.spans(self, a: Size, b: Size, grid: Grid, depths: [u32]) -> Bool {
  (p, q) = (grid.point(a), grid.point(b))
  @low.x <= p.x + q.x <= @high.x
    and @low.y <= p.y + q.y <= @high.y
    and min(depths.get(a) else 0, depths.get(b) else 0) <= @squared_depth
}

// Whether each label has a pixel deep enough for the line to be a neck.
spec fn Line.is_neck_between(
  self,
  first: Int,
  second: Int,
  labels: [u32],
  depths: [u32],
  max_neck_ratio: F64,
) -> Bool {
  depths.size == labels.size and any a in 0..labels.size {
    any b in 0..labels.size {
      labels[a] == first
        and labels[b] == second
        and is_neck(@width(), min(depths[a], depths[b]), max_neck_ratio)
    }
  }
}

// The rule of README.md, for a thinner side whose middle is this deep. It's written apart from
// `is_convincing` and `neck_width`, so that a slip in those can't change it.
spec fn is_neck(width: F64, body_squared_depth: u32, max_neck_ratio: F64) -> Bool {
  body = 2.0 * F64(body_squared_depth).sqrt() - 1.0
  width <= max_neck_ratio * body and width + 2.0 <= body
}

spec fn Line.width(self) -> F64 {
  end_to_end = F64(@low.x - @high.x).hypot(F64(@low.y - @high.y)) / 2.0 + 1.0
  max(end_to_end, 2.0 * F64(@squared_depth).sqrt() - 1.0)
}
