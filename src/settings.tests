test "no setting may be negative, infinite or NaN" {
  bad = each(-1.0, F64.infinity(), 0.0 / 0.0)
  expect Settings { max_neck_ratio: bad }.fault() == :neck_ratio
  expect Settings { max_notch_ratio: bad }.fault() == :notch_ratio
  expect Settings { min_length_mm: bad }.fault() == :length_range
  expect Settings { max_length_mm: bad }.fault() == :length_range
  expect Settings { grade_starts_mm: [bad] }.fault() == :grade_starts
  expect Settings { oval_elongation: bad }.fault() == :elongations
  expect Settings { long_elongation: bad }.fault() == :elongations
}

test "limits have to be in order" {
  expect Settings {}.fault() is none
  expect Settings { grade_starts_mm: [], min_length_mm: 0.0 }.fault() is none
  expect Settings { max_neck_ratio: each(0.0, 1.0) }.fault() == :neck_ratio
  expect Settings { min_length_mm: 81.0 }.fault() == :length_range
  expect Settings { grade_starts_mm: [5.0, 9.0, each(8.0, 9.0)] }.fault() == :grade_starts
  expect Settings { oval_elongation: 2.1 }.fault() == :elongations
}
