type Top = Int where -200 <= it <= 200
type Bottom = Int where 1 <= it <= 12

test "an estimate is the middle rounded up, with the least uncertainty that covers both ends" (
  a: (Top, Bottom),
  b: (Top, Bottom),
) {
  // These are the two ends, in parts of a size that makes both whole.
  (low, high, parts) = (min(a.0 * b.1, b.0 * a.1), max(a.0 * b.1, b.0 * a.1), a.1 * b.1)
  (first, second) = (Fraction { top: a.0, bottom: a.1 }, Fraction { top: b.0, bottom: b.1 })
  interval = if low == a.0 * b.1 {
    Interval { low: first, high: second }
  } else {
    Interval { low: second, high: first }
  }

  Estimate { value, uncertainty } = interval.estimate()
  expect 2 * (value.units - 1) * parts < low + high <= 2 * value.units * parts

  farther = max(value.units * parts - low, high - value.units * parts)
  expect (uncertainty.units - 1) * parts < farther <= uncertainty.units * parts
}

test "intervals that only touch overlap" {
  ten = Interval.around(10, 1)
  expect ten.overlap(Interval.around(13, 2)) == Interval.around(11, 0)
  expect ten.overlap(Interval.around(13.000_000_001, 2)) is none
}
