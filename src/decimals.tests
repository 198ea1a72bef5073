test "a product is that of the decimals, however many digits it has" {
  expect product(100.0, 0.29) == 29.0 and product(7.2, 0.75) == 5.4
  expect product(1001.0, 0.30000000000000004) == 300.30000000000004004
}

test "a product may be too large for a float, or too small" {
  expect product(each(2.0, 1001.0), F64.max_value()) == F64.infinity()
  expect product(100.0, 5e-324) == 5e-322
  expect product(each(1e-200, 1.2345678901234567e-200), 1.2345678901234567e-200) == 0.0
}
