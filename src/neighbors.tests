import ./rows { origin, put_star, report }

test "a batch ends once its neighbors have 2,000 reports" {
  var state = State {}
  for (star, count) in [("a", 500), ("b", 500), ("c", 500), ("d", 499), ("e", 1), ("f", 1)] {
    put_star(edit state, star, "ann")
    for number in 0..count { state.reports.put("{star}{number}", report("ann", star)) }
  }

  (first, rest) = (Batch(state, "ours", origin, from: 0), Batch(state, "ours", origin, from: 5))
  expect first.neighbors.map(neighbor => neighbor.star.id) == ["a", "b", "c", "d", "e"]
  expect rest.neighbors.map(neighbor => neighbor.star.id) == ["f"]
  expect first.next == 5 and rest.next is none
}
