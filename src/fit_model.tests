// A slow, plain way to combine reports, written from README.md for model.tests. It draws the
// periods and times that fit as a polygon, and finds every corner, where the server compares pairs.
import ./rhythm { Days, Prediction, Rhythm }

// The search goes this many periods from the first dip, which is past any date that's drawn.
const max_count = 100

// A report whose dip is `count` periods from the first one's.
pub data Placed { rhythm: Rhythm, count: Int }

// With T as the time of the first dip and P as the period, `times × T + periods × P <= most`.
data Side { times: i128, periods: i128, most: i128 }

// T is `time / parts` and P is `period / parts`.
data Corner { time: i128, period: i128, parts: i128 }

fn sides_around(times: Int, periods: Int, value: Days, uncertainty: Days) -> List<Side> {
  [
    Side { times, periods, most: (value + uncertainty).units },
    Side { times: -times, periods: -periods, most: (uncertainty - value).units },
  ]
}

fn corners(reports: [Placed]) -> List<Corner> {
  sides = reports.flat_map((Placed { rhythm, count }) => {
    sides_around(0, 1, rhythm.period, rhythm.period_uncertainty)
      + sides_around(1, count, rhythm.dip_time, rhythm.dip_time_uncertainty)
  })

  var found = List<Corner>()
  for a in sides {
    for b in sides {
      parts = a.times * b.periods - b.times * a.periods
      if parts <= 0 { continue }  // They're parallel, or are met the other way around.
      time = a.most * b.periods - b.most * a.periods
      period = a.times * b.most - b.times * a.most
      if sides.all(side => side.times * time + side.periods * period <= side.most * parts) {
        found.push(Corner { time, period, parts })
      }
    }
  }

  found
}

// Returns every way in which the rhythm can be fit with those that are in.
pub fn places(rhythm: Rhythm, joined: [Placed]) -> List<Placed> {
  List
    .filled_by(2 * max_count + 1, at => Placed { rhythm, count: at - max_count })
    .filter(place => not corners(joined + [place]).is_empty())
}

pub fn rhythm_of_all(joined: [Placed]) -> Prediction {
  latest = joined.max_by(each => each.rhythm.dip_time) else panic("there's a first report")
  all = corners(joined)
  period = cover(all.map(corner => (corner.period, corner.parts)))
  time = cover(all.map(corner => (corner.time + corner.period * latest.count, corner.parts)))
  Prediction {
    period: period.0,
    period_uncertainty: period.1,
    dip_time: time.0,
    dip_time_uncertainty: time.1,
    duration: joined.filter_map(each => each.rhythm.duration).max(),
  }
}

// Returns the middle of some fractions, and the uncertainty that covers them.
fn cover(fractions: [(i128, i128)]) -> (Days, Days) {
  var sorted = copy fractions
  sorted.sort_with((a, b) => a.0 * b.1 < b.0 * a.1)
  (low, high) = (sorted[0], sorted[sorted.size - 1])
  middle = rounded_up(low.0 * high.1 + high.0 * low.1, 2 * low.1 * high.1)
  misses = fractions.map(((top, bottom)) => rounded_up((top - bottom * middle).abs(), bottom))
  (Days.units(middle), Days.units(misses.max() else panic("a polygon has a corner")))
}

fn rounded_up(top: i128, bottom: i128) -> Int { Int((top + bottom - 1) / bottom) }
