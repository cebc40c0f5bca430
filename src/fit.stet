// The periods and times that fit several reports of one period at once.
import ./fraction { Fraction, Interval }
import ./rhythm { Period, Prediction, Rhythm }

// When a reported dip can have been, in billionths of a day. It's `cycle` periods after the first
// report's.
data Dip { cycle: Int, earliest: Int, latest: Int }

fn Dip.new(rhythm: Rhythm, cycle: Int) -> Dip {
  Dip {
    cycle,
    earliest: (rhythm.dip_time - rhythm.dip_time_uncertainty).units,
    latest: (rhythm.dip_time + rhythm.dip_time_uncertainty).units,
  }
}

// A period that suits each pair of the dips suits them all at once, so `periods` are just those
// that fit.
pub type Fit { dips: List<Dip>, periods: Interval, duration: Period? }

pub fn Fit.new(first: Rhythm) -> Fit {
  Fit {
    dips: [Dip(first, cycle: 0)],
    periods: Interval.around(first.period, first.period_uncertainty),
    duration: first.duration,
  }
}

// Adds the rhythm and returns true if it fits with the others at just one cycle.
pub fn Fit.admit(edit self, rhythm: Rhythm) -> Bool {
  (dip, periods) = @only_place(rhythm) else return false
  @dips.push(dip)
  @periods = periods
  if (rhythm.duration else 0) > (@duration else 0) { @duration = rhythm.duration }
  true
}

// Returns the rhythm's dip, and the periods that still fit with it.
fn Fit.only_place(self, rhythm: Rhythm) -> (Dip, Interval)? {
  shared = try @periods.overlap(Interval.around(rhythm.period, rhythm.period_uncertainty))
  (fewest, most) = cycles_to_try(@dips, Dip(rhythm, cycle: 0), shared)

  // Only the two ends can fail to fit, so this stops within three tries.
  var found: (Dip, Interval)? = none
  for cycle in fewest..most + 1 {
    dip = Dip(rhythm, cycle)
    periods = periods_with(@dips, dip, shared) else continue
    if found is not none { return none }
    found = (dip, periods)
  }

  found
}

// Returns the first and last cycles at which each of the dips, taken alone, allows the new one.
fn cycles_to_try(dips: [Dip], new: Dip, periods: Interval) -> (Int, Int) {
  var fewest = Int.min_value(), most = Int.max_value()
  for dip in dips {
    fewest = max(fewest, dip.cycle - most_periods_in(dip.latest - new.earliest, periods))
    most = min(most, dip.cycle + most_periods_in(new.latest - dip.earliest, periods))
  }

  (fewest, most)
}

// Returns the greatest number of periods that needn't be more than `time`, which may be negative.
fn most_periods_in(time: Int, periods: Interval) -> Int {
  period = if time >= 0 { periods.low } else { periods.high }
  Int((i128(time) * period.bottom).floor_div(period.top))
}

// Returns those of the periods that lead from each of the dips to the new one.
fn periods_with(dips: [Dip], new: Dip, periods: Interval) -> Interval? {
  var left = periods
  for dip in dips {
    left = try if dip.cycle <= new.cycle { narrow(left, dip, new) } else { narrow(left, new, dip) }
  }

  left
}

fn narrow(periods: Interval, earlier: Dip, later: Dip) -> Interval? {
  cycles = later.cycle - earlier.cycle
  (least, most) = (later.earliest - earlier.latest, later.latest - earlier.earliest)
  if cycles == 0 {
    return if least <= 0 <= most { periods } else { none }
  }

  periods.overlap(Interval {
    low: Fraction { top: least, bottom: cycles },
    high: Fraction { top: most, bottom: cycles },
  })
}

// Its dip is the latest of those that were reported.
pub fn Fit.prediction(self) -> Prediction {
  (period, time) = (@periods.estimate(), @times_of_last_dip().estimate())
  Prediction {
    period: period.value,
    period_uncertainty: period.uncertainty,
    dip_time: time.value,
    dip_time_uncertainty: time.uncertainty,
    duration: @duration,
  }
}

// Every dip is at or before the last, so the shortest period gives its earliest time, and the
// longest its latest.
fn Fit.times_of_last_dip(self) -> Interval {
  last = @dips.max_by(dip => dip.cycle) else panic("a fit has a dip")
  (shortest, longest) = (@periods.low, @periods.high)
  var earliest = i128(last.earliest) * shortest.bottom, latest = i128(last.latest) * longest.bottom
  for dip in @dips {
    cycles = last.cycle - dip.cycle
    earliest = max(earliest, i128(dip.earliest) * shortest.bottom + shortest.top * cycles)
    latest = min(latest, i128(dip.latest) * longest.bottom + longest.top * cycles)
  }

  Interval {
    low: Fraction { top: earliest, bottom: shortest.bottom },
    high: Fraction { top: latest, bottom: longest.bottom },
  }
}
