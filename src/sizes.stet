// Works out a lot's size figures from its graded oysters.

import math
import ./decimals
import ./grading { Grade }
import ./shapes { Shape }

// How many oysters of one size grade have each shape.
pub data ShapeCounts { round: Size = 0, oval: Size = 0, long: Size = 0 }

pub spec fn ShapeCounts.of(self, shape: Shape) -> Int {
  match shape {
    :round => @round
    :oval => @oval
    :long => @long
  }
}

pub spec fn count_of(size: Int, shape: Shape, grades: [Grade]) -> Int {
  grades.count(grade => grade.size == size and grade.shape == shape.number())
}

pub fn count_by_grade(grades: [Grade], size_count: Size) -> List<ShapeCounts> {
  claim result.size == size_count
  claim every size, row in result {
    every shape: Shape { row.of(shape) == count_of(size, shape, grades) }
  }

  var rows = List.filled(size_count, ShapeCounts {})
  for grade in grades {
    shape = grade.known_shape() else panic("a damaged record was let in")
    match shape {
      :round => rows[grade.size].round += 1
      :oval => rows[grade.size].oval += 1
      :long => rows[grade.size].long += 1
    }
  }

  rows
}

// The spread of the graded oysters' lengths.
pub data Lengths {
  shortest_mm: F64,
  // With an even number of oysters, this is the mean of the middle two.
  median_mm: F64,
  mean_mm: F64,
  longest_mm: F64,
  // The standard deviation, dividing by the number of oysters.
  deviation_mm: F64,
}

pub fn lengths_of(grades: [Grade]) -> Lengths? {
  claim (result is none) == grades.is_empty()

  describe(grades.map(grade => grade.length_mm).sorted())
}

// The lengths are finite, above 0 and in rising order.
pub fn describe(lengths_mm: [F64]) -> Lengths? {
  (shortest_mm, longest_mm) = (try lengths_mm.first(), try lengths_mm.last())
  (below, above) = (lengths_mm[(lengths_mm.size - 1) / 2], lengths_mm[lengths_mm.size / 2])

  // Measuring from the shortest gives equal lengths no deviation. In units of a power of two near
  // the longest, no sum or square overflows.
  (_, exponent) = longest_mm.frexp()
  extras = lengths_mm.map(length => (length - shortest_mm).ldexp(-exponent))
  mean_extra = float_mean(extras)
  variance = float_mean(extras.map(extra => (extra - mean_extra) * (extra - mean_extra)))
  Lengths {
    shortest_mm,
    median_mm: decimals.exact_mean([below, above]),
    mean_mm: decimals.exact_mean(lengths_mm),
    longest_mm,
    deviation_mm: variance.sqrt().ldexp(exponent),
  }
}

// The deviation is worked out in floats, and not from the lengths' decimals.
fn float_mean(values: [F64]) -> F64 { math.exact_sum(values) / F64(values.size) }
