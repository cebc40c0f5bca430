import random
import ./rhythm { Days, Period }
import ./samples { posted_in_order, rhythm_of }

// Groups reports of these periods, which all have a dip on the same day.
fn grouped(periods: [Period]) -> List<List<Period>> {
  reports = posted_in_order(periods.map(period => rhythm_of((period, 0), (0, 0))))
  group(reports).map(signal => signal.map(report => report.content.period))
}

expect grouped([]).is_empty()
expect grouped([10, 7, 5, 14, 11]) == [[10, 5], [7, 14], [11]]

test "a firm report that links to two signals makes them one" {
  expect grouped([1, 8]) == [[1], [8]]
  expect grouped([1, 8, 4]) == [[1, 4, 8]]
}

type WholeDays = Int where 1 <= it <= 30

test "signals are in the order of their earliest reports" (days: List<WholeDays>) {
  periods = Set.of(days).keys().map(count => Period(Days(count)))
  places = grouped(periods).map(signal => signal.filter_map(period => periods.find(period)))
  expect places.all(signal => signal.first() == signal.min())
  expect places.map(signal => signal[0]).is_sorted()
}

// Uncertainties are drawn in millionths of the period, so the test needn't work out their shares.
const shares: [Int] = [0, 999, 1_000, 1_001, 10_000, 10_000, 100_000, 500_000]

test "a rough report never changes which sharper reports share a signal" (seed: Int) {
  var rng = random.new(seed)
  drawn = List.filled_by(10, _ => shares[rng.below(shares.size)])
  reports = posted_in_order(drawn.map(share => {
    period = 2 + rng.below(23)
    day = if rng.below(4) == 0 { 2_000 } else { rng.below(3) }
    rhythm_of((Days(period), Days(0.000_001) * (period * share)), (Days(day), 0.01))
  }))

  for at, guess in reports {
    if drawn[at] <= 1_000 { continue }
    (with_it, without_it) = (group(reports), group(reports.filter(report => report != guess)))
    for i, a in reports {
      for j, b in reports {
        if (drawn[i], i) < (drawn[at], at) and (drawn[j], j) < (drawn[at], at) {
          expect with_it.any(signal => signal.has(a) and signal.has(b))
            == without_it.any(signal => signal.has(a) and signal.has(b))
        }
      }
    }
  }
}
