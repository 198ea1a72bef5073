import ./pictures { parse_labels }

test "each label's pixels are counted and placed" {
  labels = parse_labels("""
    ..1...
    2..3..
    ..33.4
    .5....
    """)
  tallies = tally_labels(Grid { width: 6, height: 4 }, labels, 5)
  expect tallies.map(tally => tally.area) == [1, 1, 3, 1, 1]
  expect tallies.map(tally => tally.touches_edge) == [true, true, false, true, true]
  expect tallies[2].first == Point { x: 3, y: 1 }
  expect tallies[2].position_sum == Point { x: 8, y: 5 }
}
