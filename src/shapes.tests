test "an elongation on a limit gets the longer shape" {
  expect [1.0, 1.29, 1.3, 1.99, 2.0].map(ratio => shape_of(ratio, Settings {}))
    == [:round, :round, :oval, :oval, :long]
}
