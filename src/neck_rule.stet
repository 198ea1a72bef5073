// What `split` promises of the dividing lines that it keeps, in terms of the pixels.

part of necks

// Whether any two regions that touch do so only within a neck that's convincing for both.
pub spec fn has_only_necks(labels: [u32], grid: Grid, depths: [u32], max_neck_ratio: F64) -> Bool {
  depths.size == labels.size and every a in 0..labels.size {
    every b in 0..labels.size {
      if 0 < labels[a] and 0 < labels[b] and labels[a] != labels[b] and are_touching(a, b, grid) {
        any line: Line {
          line.spans_contacts(labels[a], labels[b], labels, grid, depths)
            and line.is_neck_between(labels[a], labels[b], labels, depths, max_neck_ratio)
        }
      }
    }
  }
}

spec fn are_touching(a: Size, b: Size, grid: Grid) -> Bool {
  (p, q) = (grid.point(a), grid.point(b))
  -1 <= p.x - q.x <= 1 and -1 <= p.y - q.y <= 1
}

// Whether every place where two labels touch is within the line's box, and no deeper than it says.
spec fn Line.spans_contacts(
  self,
  first: Int,
  second: Int,
  labels: [u32],
  grid: Grid,
  depths: [u32],
) -> Bool {
  every a in 0..labels.size {
    every b in 0..labels.size {
      if labels[a] == first and labels[b] == second and are_touching(a, b, grid) {
        @spans(a, b, grid, depths)
      }
    }
  }
}

spec fn Line.spans(self, a: Size, b: Size, grid: Grid, depths: [u32]) -> Bool {
  (p, q) = (grid.point(a), grid.point(b))
  @low.x <= p.x + q.x <= @high.x
    and @low.y <= p.y + q.y <= @high.y
    and min(depths.get(a) else 0, depths.get(b) else 0) <= @squared_depth
}

// Whether each label has a pixel deep enough for the line to be a neck.
spec fn Line.is_neck_between(
  self,
  first: Int,
  second: Int,
  labels: [u32],
  depths: [u32],
  max_neck_ratio: F64,
) -> Bool {
  depths.size == labels.size and any a in 0..labels.size {
    any b in 0..labels.size {
      labels[a] == first
        and labels[b] == second
        and is_neck(@width(), min(depths[a], depths[b]), max_neck_ratio)
    }
  }
}

// The rule of NOTES.md, for a thinner side whose middle is this deep. It's written apart from
// `is_convincing` and `neck_width`, so that a slip in those can't change it.
spec fn is_neck(width: F64, body_squared_depth: u32, max_neck_ratio: F64) -> Bool {
  body = 2.0 * F64(body_squared_depth).sqrt() - 1.0
  width <= max_neck_ratio * body and width + 2.0 <= body
}

spec fn Line.width(self) -> F64 {
  end_to_end = F64(@low.x - @high.x).hypot(F64(@low.y - @high.y)) / 2.0 + 1.0
  max(end_to_end, 2.0 * F64(@squared_depth).sqrt() - 1.0)
}
