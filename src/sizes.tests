test "equal lengths have that mean, and no deviation" {
  length = each(0.1, 17.3, 5e-324, F64.max_value())
  expect describe(List.filled(each(1..8), length)) == Lengths {
    shortest_mm: length,
    median_mm: length,
    mean_mm: length,
    longest_mm: length,
    deviation_mm: 0.0,
  }
}

test "huge lengths don't overflow, and tiny ones don't vanish" {
  unit = F64(1).ldexp(each(-1070, 0, 1020))
  expect describe([2.0, 4.0, 4.0, 4.0, 5.0, 5.0, 7.0, 9.0].map(length => length * unit))
    == Lengths {
      shortest_mm: 2.0 * unit,
      median_mm: 4.5 * unit,
      mean_mm: 5.0 * unit,
      longest_mm: 9.0 * unit,
      deviation_mm: 2.0 * unit,
    }
}

test "the figures are those of the plain formulas" (drawn: List<u16>) {
  lengths = drawn.map(hundredths => 4.0 + F64(hundredths) / 100.0).sorted()
  found = describe(lengths)
  expect (found is none) == lengths.is_empty()
  if found is some(figures) {
    (count, half) = (F64(lengths.size), lengths.size / 2)
    median = if lengths.size % 2 == 1 {
      lengths[half]
    } else {
      (lengths[half - 1] + lengths[half]) / 2.0
    }

    average = lengths.sum() / count
    deviation = (lengths.sum(length => (length - average).powi(2)) / count).sqrt()
    expect figures.shortest_mm == lengths.min() and figures.longest_mm == lengths.max()
    expect (figures.median_mm - median).abs() <= 1e-12
    expect (figures.mean_mm - average).abs() <= 1e-11
    expect (figures.deviation_mm - deviation).abs() <= 1e-11
  }
}

// Dividing two whole numbers gives the float that's nearest to their exact quotient.
test "the median and the mean are those of the exact decimals" (drawn: List<u16>) {
  thousandths = drawn.map(extra => 4000 + Int(extra)).sorted()
  figures = describe(thousandths.map(length => F64(length) / 1000.0)) else return
  count = thousandths.size
  expect figures.median_mm == F64(thousandths[(count - 1) / 2] + thousandths[count / 2]) / 2000.0
  expect figures.mean_mm == F64(thousandths.sum()) / F64(1000 * count)
}
