import random { Rng }
import ./model
import ./planning { Dates }
import ./rhythm { Days, Rhythm }
import ./samples { on_day, posted_in_order, rhythm_of }

// A planet, in billionths of a day. Its dips are at `epoch`, and each `period` before and after.
data Simulated { period: Int, epoch: Int }

// Returns a value that misses the truth by at most `reach`, and an uncertainty that covers the
// miss.
fn measure(edit rng: Rng, truth: Int, reach: Int) -> (Days, Days) {
  uncertainty = rng.below(reach + 1)
  (Days.units(truth + rng.below(2 * uncertainty + 1) - uncertainty), Days.units(uncertainty))
}

// Some reports are so vague that the count of periods is lost.
fn Simulated.observe(self, edit rng: Rng, orbit: Int) -> Rhythm {
  period = measure(edit rng, @period, @period / [3, 10, 1_000][rng.below(3)])
  dip = measure(edit rng, @epoch + orbit * @period, @period / [1, 2, 5, 20][rng.below(4)])
  duration = rng.below(period.0.units / 2 + 1)
  rhythm_of(period, dip, if duration % 3 == 0 { none } else { Days.units(duration) })
}

// With periods of a few billionths, ties and rounding come up all the time.
test "reports of similar planets are combined as the model does it" (seed: Int) {
  var rng = random.new(seed)
  scale = [1, 1, 1_000_000_007][rng.below(3)]
  planets = List.filled_by(1 + rng.below(2), _ => Simulated {
    period: (30 + rng.below(3)) * scale,
    epoch: rng.below(8) * scale,
  })

  reports = posted_in_order(List.filled_by(7, _ => {
    planets[rng.below(planets.size)].observe(edit rng, orbit: rng.below(13) - 6)
  }))

  expect combine(reports).map(each => (each.reports.map(report => report.id), each.rhythm))
    == model.combine(reports.map(report => (report.id, report.content)))
}

test "a planet dips wholly inside each window that its honest reports give" (seed: Int) {
  var rng = random.new(seed)
  planet = Simulated { period: 2 + rng.below(10.pow(1 + rng.below(11))), epoch: 0 }
  orbits = min(10.pow(rng.below(14)), Days(30_000).units / planet.period)
  reports = posted_in_order(List.filled_by(12, _ => {
    planet.observe(edit rng, orbit: rng.below(2 * orbits + 1) - orbits)
  }))

  all = combine(reports)
  expect all.flat_map(each => each.reports).sorted_by(report => report.id[..]) == reports
  for each in all {
    half_dip = (each.rhythm.duration?.units else 0).ceil_div(2)
    dates = Dates { start: on_day(Days(rng.below(60_000) - 30_000)), end: on_day(40_000) }
    for window in dates.due_windows(each.rhythm, 20).0 {
      (start, end) = ((window.start - on_day(0)).units, (window.end - on_day(0)).units)
      expect (start + half_dip).round_up(planet.period) + half_dip <= end
    }
  }
}
