import ./samples { on_day, rhythm_of }

const ten_days = rhythm_of((10, 0.01), (0, 0.1)).prediction()

fn due(start: Days, end: Days, limit: Size = 20) -> List<DueWindow> {
  Dates { start: on_day(start), end: on_day(end) }.due_windows(ten_days, limit).0
}

test "the windows that are listed are the first whose middles are inside" {
  expect due(-10, 20).map(window => window.cycle) == [-1, 0, 1, 2]
  expect due(-9.999999999, 19.999999999).map(window => window.cycle) == [0, 1]
  expect due(-10, 20, limit: 3).map(window => window.cycle) == [-1, 0, 1]
  expect due(10.000000001, 19.999999999).is_empty()
}

test "a window is partial unless both of its ends are inside" {
  expect due(-10.11, 20.12).map(window => window.is_partial) == [false, false, false, false]
  expect due(-10.109999999, 20.119999999).map(window => window.is_partial)
    == [true, false, false, true]
  expect due(10, 10.001).map(window => window.is_partial) == [true]
}
