import ./rhythm { Days }
import ./samples { rhythm_of }

// Returns none if one of them is left out.
fn fit_of(rhythms: [Rhythm]) -> Prediction? {
  var fit = Fit(rhythms[0])
  for rhythm in rhythms[1..] {
    if not fit.admit(rhythm) { return none }
  }

  fit.prediction()
}

test "one report predicts just what it says" (only: Rhythm) {
  expect fit_of([only]) == only.prediction()
}

test "a period that needs more than nine places is rounded up, and still covered" {
  expect fit_of([rhythm_of((3.33, 0.01), (0, 0)), rhythm_of((3.33, 0.01), (10, 0))])
    == rhythm_of((3.333_333_334, 0.000_000_001), (10, 0)).prediction()
}

test "a sharp period and an early dip narrow the time of a vague later one" {
  expect fit_of([rhythm_of((10, 0.0001), (0, 0.001)), rhythm_of((10, 0.005), (100, 0.05))])
    == rhythm_of((10, 0.0001), (100, 0.002)).prediction()
}

test "reports of the same dip keep the periods and times that they share" {
  (a, b) = (rhythm_of((100, 40), (0, 0.01)), rhythm_of((80, 30), (0.01, 0.01)))
  expect fit_of([b, a, rhythm_of((130, 50), (0, 0.01))])
    == rhythm_of((95, 15), (0.005, 0.005)).prediction()
}

test "a report is left out as soon as no count of periods fits, or a second does" {
  exact = rhythm_of((10, 0), (0, 0))
  side = each(1, -1)
  expect fit_of([exact, rhythm_of((10, 0), (Days(11) * side, 1))]) is not none
  expect fit_of([exact, rhythm_of((10, 0), (Days(11) * side, 0.999_999_999))]) is none
  expect fit_of([exact, rhythm_of((10, 0), (Days(11) * side, 8.999_999_999))]) is not none
  expect fit_of([exact, rhythm_of((10, 0), (Days(11) * side, 9))]) is none
}

test "a count that each dip allows alone, but not both together, doesn't make a second" {
  // The dip between these two is by day 11, though each alone would allow day 12.
  (first, second) = (rhythm_of((10, 1), (0, 1)), rhythm_of((10, 1), (20, 1)))
  expect fit_of([first, second, rhythm_of((10, 1), (19, 7.5))]) is not none
  expect fit_of([first, second, rhythm_of((10, 1), (19, 8))]) is none
}

test "the longest duration is kept, even if it's over half of the period that's left" {
  long = rhythm_of((100, 40), (0, 0), duration: 50)
  fit = fit_of([rhythm_of((70, 1), (0, 0), duration: 1), long, rhythm_of((70, 1), (0, 0))])
  expect fit?.period == 70 and fit?.duration == 50
}

test "the last dip may turn out to be after the last date that a report can give" {
  (sharp, vague) = (rhythm_of((10, 0), (39_990.5, 0)), rhythm_of((10, 0), (40_000, 1)))
  expect fit_of([sharp, vague])?.dip_time == 2_500_000.5
}

test "the shortest period can be counted over the longest time" {
  (first, last) = (
    rhythm_of((0.000_000_001, 0), (-60_000, 0)),
    rhythm_of((0.000_000_002, 0.000_000_001), (40_000, 0)),
  )
  expect fit_of([first, last]) == rhythm_of((0.000_000_001, 0), (40_000, 0)).prediction()
  expect fit_of([last, Rhythm { ..last, dip_time: 2_400_000, dip_time_uncertainty: 100_000 }])
    is none
}

test "any rhythms can be tried together" (first: Rhythm, others: List<Rhythm>) {
  var fit = Fit(first)
  for other in others { _ = fit.admit(other) }
  expect fit.prediction().period_uncertainty <= first.period_uncertainty
}
