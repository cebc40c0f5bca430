import ./rhythm { Days, Period, Uncertainty }
import ./samples { rhythm_of }

fn report(id: Str, period: Period, uncertainty: Uncertainty) -> Report {
  content = rhythm_of((period, uncertainty), (0, 0))
  Report { id, author_name: "ann", posted_at: Moment.epoch(), content }
}

fn anchor_of(rough: Report, others: [Report]) -> Text? { choose(rough, sharpest_first(others))?.id }

test "shares are compared exactly, even those of the longest periods" {
  longer = report("a", 100_000, 99_999.999999999)
  shorter = report("b", 99_999.999999999, 99_999.999999998)
  expect is_sharper(shorter, longer) and not is_sharper(longer, shorter)
}

test "of two equal shares, the older is the sharper" {
  (older, newer) = (report("a", 30, 3), report("b", 10, 1))
  expect is_sharper(older, newer) and not is_sharper(newer, older) and not is_sharper(older, older)
}

test "1:2 and 2:1 are equally simple, so the sharper report decides" {
  rough = report("c", 12, 0.1)
  expect anchor_of(rough, [report("a", 6, 0.001), report("b", 24, 0.001)]) == "b"
  expect anchor_of(rough, [report("a", 24, 0.01), report("b", 6, 0.001)]) == "b"
}

test "each ratio is chosen over the less simple ones, however sharp those are" {
  rough = report("z", 12, 0.1)
  periods: [Period] = [12, 6, 36, 8, 48, 9]
  for at, period in periods {
    rivals = periods[at + 1..].map(each => report("{each}", each, 0))
    expect anchor_of(rough, rivals + [report("simplest", period, 0.001)]) == "simplest"
  }
}
