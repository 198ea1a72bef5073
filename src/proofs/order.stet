// Why the order of a lot's trays changes none of its figures.

import /src/count_rule { lot_area, typical_of }
import /src/grading { Grade }
import /src/record { TrayRecord, graded_in }
import /src/settings { Settings }
import /src/shapes { Shape }
import /src/sizes
import /src/typical

pub proof fn same_grades(a: [TrayRecord], b: [TrayRecord]) {
  require is_permutation(a, b)
  claim is_permutation(graded_in(a), graded_in(b))

  prove every grade in graded_in(a) + graded_in(b) {
    graded_in(a).count_of(grade) == graded_in(b).count_of(grade)
  } by {
    // A grade's count is a sum over the trays, which their order doesn't change.
    counted_by_tray(a, grade)
    counted_by_tray(b, grade)
  }
}

proof fn counted_by_tray(trays: [TrayRecord], grade: Grade) {
  claim graded_in(trays).count_of(grade) == trays.sum(tray => graded_in([tray]).count_of(grade))

  if trays.size > 0 { counted_by_tray(trays[..trays.size - 1], grade) }
}

// Lengths above 0 can only tie if they're the same float, so there's one way to sort them.
pub proof fn same_lengths(a: [Grade], b: [Grade]) {
  require is_permutation(a, b), every grade in a { grade.length_mm > 0.0 }
  claim identical(sizes.lengths_of(a), sizes.lengths_of(b))

  (x, y) = (a.map(grade => grade.length_mm), b.map(grade => grade.length_mm))
  prove every length in y.sorted() { length > 0.0 }
  permutation_sorted(x.sorted(), y.sorted(), (p, q) => p < q)
}

pub proof fn same_mean_area(a: [TrayRecord], b: [TrayRecord]) {
  require is_permutation(a, b)
  claim if typical.mean_area_mm2(a) returns x {
    if typical.mean_area_mm2(b) returns y { identical(x, y) }
  }

  prove a.sum(tray => tray.report.graded.size) == b.sum(tray => tray.report.graded.size)
  prove if typical.graded_area(a) returns x {
    if typical.graded_area(b) returns y { identical(x, y) }
  } by {
    typical.graded_area(a).equals_by_value(typical.graded_area(b))
  }
}

pub proof fn same_estimates(a: [TrayRecord], b: [TrayRecord], given_mm2: F64?) {
  require is_permutation(a, b)

  spec (rule, other) = (typical_of(a, given_mm2), typical_of(b, given_mm2))
  claim rule == other
  claim a.sum(tray => rule.in_clumps_of(tray)) == b.sum(tray => other.in_clumps_of(tray))
  claim a.sum(tray => rule.in_cut_of(tray)) == b.sum(tray => other.in_cut_of(tray))
}

pub proof fn lengths_are_positive(trays: [TrayRecord], settings: Settings) {
  require every tray in trays { tray.belongs(settings) }
  claim every grade in graded_in(trays) { grade.length_mm > 0.0 }
}

pub proof fn same_counts(a: [Grade], b: [Grade]) {
  require is_permutation(a, b)
  claim every size: Int {
    every shape: Shape {
      sizes.count_of(size, shape, a) == sizes.count_of(size, shape, b)
    }
  }
}
