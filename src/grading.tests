import big { Integer }
import random

// The sizes are in pixels of half a millimeter.
fn verdict_on(length: F64, width: F64, notch_depth: F64 = 0.0, solidity: F64 = 1.0) -> Verdict {
  judge(Measures { length, width, notch_depth, solidity }, false, 0.5, Settings {})
}

test "a whole oyster is graded in millimeters" {
  expect verdict_on(50.0, 30.0)
    == :graded(Grade { length_mm: 25.0, width_mm: 15.0, size: 3, shape: Shape.oval.number() })
}

test "a length on a limit gets the larger grade" {
  expect [9.99, 10.0, 19.99, 20.0, 500.0].map(length => size_grade(length, [10.0, 20.0]))
    == [0, 1, 1, 2, 2]
  expect size_grade(12.0, []) == 0
}

// The float that's nearest to a * b / 10^places.
fn nearest(a: Int, b: Int, places: Size) -> F64 {
  Integer.from_int(a).mul_int(b).divide_to_float(Integer.from_int(10).pow(places))
    else panic("too large")
}

// A decimal of up to 15 digits is the shortest that gives its float.
test "at any scale, whole pixels give the exact size, and every limit judges that" (seed: u32) {
  var rng = random.new(seed)
  for digit_count in 1..=15 {
    (digits, places) = (1 + rng.below(10.pow(digit_count)), rng.below([6, 300][rng.below(2)]))
    length = 1 + rng.below([200, 1 << 32][rng.below(2)])
    width = 1 + rng.below(length)
    measures = Measures { length: F64(length), width: F64(width), notch_depth: 0.0, solidity: 1.0 }
    limit = nearest(length, digits, places)
    settings = Settings { min_length_mm: limit, max_length_mm: limit, grade_starts_mm: [limit] }
    expect judge(measures, false, nearest(1, digits, places), settings) is :graded(grade)
      and (grade.length_mm, grade.width_mm, grade.size)
        == (limit, nearest(width, digits, places), 1)
  }
}

// At 0.09 mm a pixel, the reported length over the reported width rounds to just under 1.3.
test "a shell that's exactly on a limit gets the longer shape at any scale" {
  measures = Measures { length: 65.0, width: 50.0, notch_depth: 0.0, solidity: 1.0 }
  verdict = judge(measures, false, F64(each(7..100)) / 100.0, Settings {})
  expect verdict is :graded(grade) and grade.shape == Shape.oval.number()
}

test "what's too short is debris, and what's too long is a clump" {
  expect verdict_on(7.9, 6.0) is :debris
  expect verdict_on(8.0, 6.0) is :graded(_)
  expect verdict_on(160.0, 90.0) is :graded(_)
  expect verdict_on(160.1, 90.0) is :clump
}

test "deep notches make a clump, but the steps between pixels don't" {
  expect verdict_on(60.0, 50.0, 8.0) is :graded(_)
  expect verdict_on(60.0, 50.0, 8.1) is :clump
  expect verdict_on(9.0, 5.0, 1.9) is :graded(_)
}

test "a hollow region is a clump" {
  expect verdict_on(60.0, 50.0, solidity: 0.75) is :graded(_)
  expect verdict_on(60.0, 50.0, solidity: 0.74) is :clump
}

test "what's cut gets no other verdict, whatever it measures" (measures: Measures) {
  expect judge(measures, true, 0.5, Settings {}) is :cut
}
