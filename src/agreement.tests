import ./samples { rhythm_of }

const same = Ratio { first: 1, second: 1 }
const double = Ratio { first: 2, second: 1 }

fn exactly(beats: Int) -> Bounds { Bounds { low: beats, high: beats } }

test "periods agree up to the very edge of their uncertainties" {
  a = rhythm_of((10, 0.01), (0, 0))
  expect beats_apart(a, rhythm_of((10.03, 0.02), (0, 0)), same) == exactly(0)
  expect beats_apart(a, rhythm_of((10.030000001, 0.02), (0, 0)), same) is none
}

test "doubling a period doubles its uncertainty" {
  a = rhythm_of((10, 0), (0, 0))
  expect beats_apart(a, rhythm_of((5.01, 0.01), (5, 0)), double) == exactly(1)
  expect beats_apart(a, rhythm_of((5.010000001, 0.01), (5, 0)), double) is none
}

test "the timing may drift by the period's uncertainty in each cycle" {
  a = rhythm_of((10, 0.001), (0, 0.01))
  expect beats_apart(a, rhythm_of((10, 0.001), (1000.12, 0.01)), same) == exactly(100)
  expect beats_apart(a, rhythm_of((10, 0.001), (-999.88, 0.01)), same) == exactly(100)
  expect beats_apart(a, rhythm_of((10, 0.001), (1000.120000001, 0.01)), same) is none
}

test "the beat that suits the timing has to suit both periods too" {
  // Only 10.1 days suits both periods, and the dips need 10.
  expect beats_apart(rhythm_of((10, 0.1), (0, 0)), rhythm_of((10.2, 0.1), (100, 0)), same) is none
}

test "over a long gap, the count of beats is lost" {
  (a, b) = (rhythm_of((10, 0.2), (0, 0)), rhythm_of((10, 0.2), (1000, 0)))
  expect beats_apart(a, b, same) == Bounds { low: 99, high: 102 }
}
