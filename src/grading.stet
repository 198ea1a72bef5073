// Decides whether a region is one whole oyster, and if so what its grades are.

import ./decimals
import ./millimeters { in_mm }
import ./outline { Measures }
import ./settings { Settings }
import ./shapes { Shape, shape_of }

// What's known of one whole oyster.
pub data Grade {
  // The greatest distance across the shell.
  length_mm: F64,
  // The narrowest slot that its silhouette would pass through.
  width_mm: F64,
  // How many of `grade_starts_mm` its length has reached. It's an Int, and not a Size, so that a
  // damaged record is refused: a value from C that doesn't fit its type aborts the process.
  size: Int,
  // The number of its Shape. It's a plain byte for the same reason.
  shape: u8,
}

// Returns none only for a grade in a damaged record.
pub fn Grade.known_shape(self) -> Shape? { Shape.from_number(@shape) }

// Whether the shape is that of the reported length over the reported width. It's chosen in pixels,
// so that the scale's rounding can't move a shell that's exactly on a limit, and so the two
// elongations can differ in their last digits. Absurd sizes are left out, since they round worse.
pub spec fn Grade.shape_matches(self, mm_per_pixel: F64, settings: Settings) -> Bool {
  elongation = @length_mm / @width_mm
  if 1e-9 <= mm_per_pixel <= 1e9 and 1e-9 <= @length_mm <= 1e9 and 1e-9 <= @width_mm <= 1e9 {
    @known_shape() is some(shape)
      and shape.allows(elongation * (1.0 - 1e-12), elongation * (1.0 + 1e-12), settings)
  }
}

// Whether the size grade and the shape are those of the reported figures, and the length is in
// range.
pub spec fn Grade.is_consistent(self, mm_per_pixel: F64, settings: Settings) -> Bool {
  falls_in(@length_mm, @size, settings.grade_starts_mm)
    and @shape_matches(mm_per_pixel, settings)
    and not settings.rules_out(@length_mm)
}

pub type Verdict = graded(Grade) | cut | clump | debris

// The rules for each verdict. Their numbers are those of NOTES.md, and aren't shared with the code.
pub spec fn Verdict.suits(
  self,
  measures: Measures,
  is_cut: Bool,
  mm_per_pixel: F64,
  settings: Settings,
) -> Bool {
  length_mm = decimals.product(measures.length, mm_per_pixel)
  elongation = measures.length / measures.width
  is_short = length_mm < settings.min_length_mm
  is_clump = length_mm > settings.max_length_mm
    or measures.solidity < 0.75
    or (measures.notch_depth >= 2.0
      and measures.notch_depth > settings.max_notch_ratio * measures.width)
  match self {
    :cut => is_cut
    :debris => not is_cut and is_short
    :clump => not is_cut and not is_short and is_clump
    :graded(grade) => {
      not (is_cut or is_short or is_clump)
        and identical(grade.length_mm, length_mm)
        and identical(grade.width_mm, decimals.product(measures.width, mm_per_pixel))
        and falls_in(length_mm, grade.size, settings.grade_starts_mm)
        and grade.known_shape() is some(shape)
        and shape.allows(elongation, elongation, settings)
    }
  }
}

pub proof fn one_verdict_suits(
  a: Verdict,
  b: Verdict,
  measures: Measures,
  is_cut: Bool,
  mm_per_pixel: F64,
  settings: Settings,
) {
  require settings.are_sound()
  require a.suits(measures, is_cut, mm_per_pixel, settings)
  require b.suits(measures, is_cut, mm_per_pixel, settings)
  claim identical(a, b)
}

// A region is cut if part of it may be outside the picture, or under the rim.
pub fn judge(measures: Measures, is_cut: Bool, mm_per_pixel: F64, settings: Settings) -> Verdict {
  claim result.suits(measures, is_cut, mm_per_pixel, settings)
  claim if result is :graded(grade) { grade.shape_matches(mm_per_pixel, settings) }

  // Nothing is known about the part that's hidden, however small the rest is.
  if is_cut { return :cut }

  length_mm = in_mm(measures.length, mm_per_pixel)
  if length_mm < settings.min_length_mm { return :debris }
  if length_mm > settings.max_length_mm { return :clump }
  if is_notched(measures, settings) or measures.solidity < min_solidity { return :clump }

  width_mm = in_mm(measures.width, mm_per_pixel)
  proof millimeters.scaling_keeps_elongation(measures, length_mm, width_mm, mm_per_pixel)
  :graded(Grade {
    length_mm,
    width_mm,
    size: size_grade(length_mm, settings.grade_starts_mm),
    shape: shape_of(measures.length / measures.width, settings).number(),
  })
}

// Anything hollower isn't one shell, however smooth it is outside. It may be an elastic band.
const min_solidity = 0.75

// The steps in a smooth shell's outline make notches that add up to less than this many pixels.
const min_notch_depth = 2.0

fn is_notched(measures: Measures, settings: Settings) -> Bool {
  measures.notch_depth >= min_notch_depth
    and measures.notch_depth > settings.max_notch_ratio * measures.width
}

// Whether a length has reached the start of this size grade, and not that of the next.
pub spec fn falls_in(length_mm: F64, size: Int, starts_mm: [F64]) -> Bool {
  0 <= size <= starts_mm.size
    and (size == 0 or starts_mm[size - 1] <= length_mm)
    and (size == starts_mm.size or not starts_mm[size] <= length_mm)
}

pub fn size_grade(length_mm: F64, starts_mm: [F64]) -> Size {
  claim falls_in(length_mm, result, starts_mm)

  starts_mm.find_where(start => not start <= length_mm) else starts_mm.size
}

pub proof fn longer_is_never_graded_smaller(shorter: F64, longer: F64, starts_mm: [F64]) {
  require shorter <= longer
  claim size_grade(shorter, starts_mm) <= size_grade(longer, starts_mm)
}
