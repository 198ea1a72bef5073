// Why a shape that's chosen in pixels also fits the reported millimeters.

part of millimeters

pub proof fn scaling_keeps_elongation(
  measures: Measures,
  length_mm: F64,
  width_mm: F64,
  scale: F64,
) {
  spec applies = is_ordinary(length_mm)
    and is_ordinary(width_mm)
    and is_ordinary(scale)
    and is_near(measures.length, length_mm / scale)
    and is_near(measures.width, width_mm / scale)
  claim if applies {
    length_mm / width_mm * (1.0 - 1e-12) <= measures.length / measures.width
  }

  claim if applies {
    length_mm / width_mm * (1.0 + 1e-12) >= measures.length / measures.width
  }

  if applies {
    (shortest, longest) = (length_mm / scale * (1.0 - 1e-14), length_mm / scale * (1.0 + 1e-14))
    (narrowest, widest) = (width_mm / scale * (1.0 - 1e-14), width_mm / scale * (1.0 + 1e-14))
    quotient_grows(shortest, measures.length, measures.width, widest)
    quotient_grows(measures.length, longest, narrowest, measures.width)
    prove length_mm / width_mm * (1.0 - 1e-12) <= shortest / widest
    prove length_mm / width_mm * (1.0 + 1e-12) >= longest / narrowest
  }
}

proof fn quotient_grows(short: F64, long: F64, narrow: F64, wide: F64) {
  require 1e-19 <= short <= long <= 1e19, 1e-19 <= narrow <= wide <= 1e19
  claim short / wide <= long / narrow
}
