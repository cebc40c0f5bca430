import ./rhythm { Days, Rhythm }
import ./samples { on_day, rhythm_of }

const ten_days = rhythm_of((10, 0.01), (0, 0.1)).prediction()

fn covered_cycle(start: Days, end: Days) -> Int? {
  covered_window(Watch { start: on_day(start), end: on_day(end) }, ten_days)?.cycle
}

test "a watch has to reach both ends of the window" {
  expect covered_cycle(29.87, 30.13) == 3
  expect covered_cycle(29.870000001, 35) is none
  expect covered_cycle(25, 30.129999999) is none
}

test "windows widen going back in time too" {
  expect covered_cycle(-30.13, -29.87) == -3
  expect covered_cycle(-30.129999999, -25) is none
  expect covered_cycle(-35, -29.870000001) is none
}

test "half of each of two windows rules nothing out" { expect covered_cycle(10, 20) is none }

test "a night that once was enough is too short years later" {
  expect covered_cycle(9.8, 10.2) == 1
  expect covered_cycle(999.8, 1000.2) is none
}

test "the first of several windows is given, even that of the reported dip" {
  expect covered_cycle(5, 100) == 1
  expect covered_cycle(-5, 100) == 0
}

test "any watch can be set against any rhythm" (watch: Watch, reported: Rhythm) {
  if covered_window(watch, reported.prediction()) is some(window) {
    expect watch.start <= window.start <= window.end <= watch.end
  }
}

test "a window grows on each side by half the duration, rounded up" {
  brief = Prediction { ..ten_days, duration: each(0.000_000_003, 0.000_000_004) }
  expect covered_window(Watch { start: on_day(25), end: on_day(35) }, brief)
    == Window { cycle: 3, start: on_day(29.869_999_998), end: on_day(30.130_000_002) }
}
