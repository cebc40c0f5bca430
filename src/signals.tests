import ./rhythm { Days, Period }
import ./samples { rhythm_of }

// Groups reports of these periods, which all have a dip on the same day.
fn grouped(periods: [Period]) -> List<List<Period>> {
  reports = periods.map(period => Entry {
    id: "{period}",
    author_name: "ann",
    posted_at: Moment.epoch(),
    content: rhythm_of((period, 0), (0, 0)),
  })

  group(reports).map(signal => signal.map(report => report.content.period))
}

expect grouped([]).is_empty()
expect grouped([10, 7, 5, 14, 11]) == [[10, 5], [7, 14], [11]]

test "a report that links to two signals makes them one" {
  expect grouped([1, 8]) == [[1], [8]]
  expect grouped([1, 8, 4]) == [[1, 4, 8]]
}

type WholeDays = Int where 1 <= it <= 30

test "signals are in the order of their earliest reports" (days: List<WholeDays>) {
  periods = Set.of(days).keys().map(count => Period(Days(count)))
  places = grouped(periods).map(signal => signal.filter_map(period => periods.find(period)))
  expect places.all(signal => signal.first() == signal.min())
  expect places.map(signal => signal[0]).is_sorted()
}
