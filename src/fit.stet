// The periods and times that fit several reports of one period at once.
part fit_lemmas

import ./fraction { at_most, Fraction, Interval, is_within, Rational }
import ./planet { Orbit, Planet }
import ./rhythm { Period, Prediction, Rhythm }

// When a reported dip can have been, in billionths of a day. It's `cycle` periods after the first
// report's.
data Dip { cycle: Int, earliest: Int, latest: Int }

fn Dip.new(rhythm: Rhythm, cycle: Int) -> Dip {
  Dip {
    cycle,
    earliest: (rhythm.dip_time - rhythm.dip_time_uncertainty).units,
    latest: (rhythm.dip_time + rhythm.dip_time_uncertainty).units,
  }
}

spec fn Dip.is_of(self, planet: Planet) -> Bool {
  @earliest * planet.parts <= planet.epoch + @cycle * planet.period <= @latest * planet.parts
}

// That many of the period can lead from the one dip to the other.
spec fn leads(period: Rational, cycles: Int, from: Dip, to: Dip) -> Bool {
  (to.earliest - from.latest) * period.bottom
    <= cycles * period.top
    <= (to.latest - from.earliest) * period.bottom
}

spec fn suits(period: Rational, dips: [Dip], new: Dip, cycle: Int) -> Bool {
  every dip in dips { leads(period, cycle - dip.cycle, dip, new) }
}

spec fn are_periods(periods: Interval) -> Bool {
  periods.low.top > 0 and periods.has(periods.low.exact())
}

// A period that suits each pair of the dips suits them all at once, so `periods` are just those
// that fit.
pub type Fit { dips: List<Dip>, periods: Interval, pub readonly duration: Period? }
  claim not @dips.is_empty() and are_periods(@periods)
  claim every period: Rational {
    if @periods.has(period) {
      every dip in @dips { suits(period, @dips, dip, dip.cycle) }
    }
  }

// The planet fits, and its epoch is the first report's dip.
pub spec fn Fit.allows(self, planet: Planet) -> Bool {
  @periods.has(planet.exact_period()) and every dip in @dips { dip.is_of(planet) }
}

// The rhythm can be fit with the others, with its dip that many periods after the first's.
spec fn Fit.has_place(self, rhythm: Rhythm, orbit: Orbit) -> Bool {
  any planet: Planet {
    @allows(planet) and planet.fits_at(orbit, rhythm.prediction())
  }
}

spec fn Fit.has_just_place(self, rhythm: Rhythm, orbit: Orbit) -> Bool {
  @has_place(rhythm, orbit) and every other: Orbit {
    if @has_place(rhythm, other) { other == orbit }
  }
}

pub fn Fit.new(first: Rhythm) -> Fit {
  claim every planet: Planet {
    result.allows(planet) == planet.fits_at(Orbit { number: 0 }, first.prediction())
  }

  claim result.duration == first.duration

  Fit {
    dips: [Dip(first, cycle: 0)],
    periods: Interval.around(first.period, first.period_uncertainty),
    duration: first.duration,
  }
}

// Adds the rhythm and returns true if it fits with the others at just one cycle.
pub fn Fit.admit(edit self, rhythm: Rhythm) -> Bool {
  claim result == any orbit: Orbit { (old self).has_just_place(rhythm, orbit) }
  claim result or identical(self, old self)
  claim if result {
    (@duration else 0) == max((old @duration) else 0, rhythm.duration else 0)
  }

  claim if result {
    every planet: Planet {
      @allows(planet) == ((old self).allows(planet) and planet.fits(rhythm.prediction()))
    }
  }

  (dip, periods) = @only_place(rhythm) else return false
  proof a_planet_has_the_one_place(self, rhythm, dip, periods)
  @dips.push(dip)
  @periods = periods
  if (rhythm.duration else 0) > (@duration else 0) { @duration = rhythm.duration }
  true
}

spec fn Fit.takes(self, period: Rational, rhythm: Rhythm, cycle: Int) -> Bool {
  @periods.has(period)
    and is_within(period, rhythm.period, rhythm.period_uncertainty)
    and suits(period, @dips, Dip(rhythm, 0), cycle)
}

spec fn Fit.is_narrowed_to(self, periods: Interval, rhythm: Rhythm, dip: Dip) -> Bool {
  dip == Dip(rhythm, dip.cycle)
    and are_periods(periods)
    and every period: Rational { periods.has(period) == @takes(period, rhythm, dip.cycle) }
}

// Returns the rhythm's dip, and the periods that still fit with it.
fn Fit.only_place(self, rhythm: Rhythm) -> (Dip, Interval)? {
  claim (result is not none) == any orbit: Orbit { @has_just_place(rhythm, orbit) }
  claim if result is some((dip, periods)) {
    @has_just_place(rhythm, Orbit { number: dip.cycle }) and @is_narrowed_to(periods, rhythm, dip)
  }

  proof places_need_just_a_period(self, rhythm)
  shared = try @periods.overlap(Interval.around(rhythm.period, rhythm.period_uncertainty))
  (fewest, most) = cycles_to_try(@dips, Dip(rhythm, cycle: 0), shared)

  prove every orbit: Orbit {
    if @has_place(rhythm, orbit) { fewest <= orbit.number <= most }
  }

  // Only the two ends can fail to fit, so this stops within three tries.
  var found: (Dip, Interval)? = none
  for cycle in fewest..most + 1 {
    invariant every orbit: Orbit {
      if orbit.number < cycle and @has_place(rhythm, orbit) {
        found is some((only, _)) and only.cycle == orbit.number
      }
    }

    invariant if found is some((only, left)) {
      only.cycle < cycle
        and @has_place(rhythm, Orbit { number: only.cycle })
        and @is_narrowed_to(left, rhythm, only)
    }

    dip = Dip(rhythm, cycle)
    periods = periods_with(@dips, dip, shared) else continue
    prove @is_narrowed_to(periods, rhythm, dip)
    proof a_period_gives_a_place(self, periods.low.exact(), rhythm, Orbit { number: cycle })
    if found is not none { return none }
    found = (dip, periods)
  }

  found
}

// Returns the first and last cycles at which each of the dips, taken alone, allows the new one.
fn cycles_to_try(dips: [Dip], new: Dip, periods: Interval) -> (Int, Int) {
  proved require are_periods(periods) and not dips.is_empty()
  claim every period: Rational, orbit: Orbit {
    if periods.has(period) and suits(period, dips, new, orbit.number) {
      result.0 <= orbit.number <= result.1
    }
  }

  var fewest = Int.min_value(), most = Int.max_value()
  for at, dip in dips {
    invariant at > 0 or (fewest == Int.min_value() and most == Int.max_value())
    invariant every period: Rational, orbit: Orbit {
      if at > 0 and periods.has(period) and suits(period, dips, new, orbit.number) {
        fewest <= orbit.number <= most
      }
    }

    back = most_periods_in(dip.latest - new.earliest, periods)
    forward = most_periods_in(new.latest - dip.earliest, periods)
    prove every period: Rational, orbit: Orbit {
      if periods.has(period) and leads(period, orbit.number - dip.cycle, dip, new) {
        -back <= orbit.number - dip.cycle <= forward
      }
    } by {
      prove lasts_at_most(
        Orbit { number: dip.cycle - orbit.number },
        period,
        dip.latest - new.earliest,
      )
      prove lasts_at_most(
        Orbit { number: orbit.number - dip.cycle },
        period,
        new.latest - dip.earliest,
      )
    }

    fewest = max(fewest, dip.cycle - back)
    most = min(most, dip.cycle + forward)
  }

  (fewest, most)
}

spec fn lasts_at_most(orbit: Orbit, period: Rational, time: Int) -> Bool {
  orbit.number * period.top <= time * period.bottom
}

// Returns the greatest number of periods that needn't be more than `time`, which may be negative.
fn most_periods_in(time: Int, periods: Interval) -> Int {
  proved require are_periods(periods)
  claim every x: Rational, orbit: Orbit {
    if periods.has(x) and lasts_at_most(orbit, x, time) { orbit.number <= result }
  }

  period = if time >= 0 { periods.low } else { periods.high }
  count = Int((i128(time) * period.bottom).floor_div(period.top))
  prove every x: Rational, orbit: Orbit {
    if periods.has(x) and lasts_at_most(orbit, x, time) { orbit.number <= count }
  } by {
    an_end_holds_the_most(periods, x, orbit.number, time)
  }

  count
}

// Returns those of the periods that lead from each of the dips to the new one.
fn periods_with(dips: [Dip], new: Dip, periods: Interval) -> Interval? {
  proved require are_periods(periods)
  claim if result is some(left) { are_periods(left) }
  claim every period: Rational {
    (result is some(left) and left.has(period))
      == (periods.has(period) and suits(period, dips, new, new.cycle))
  }

  var left = periods
  for at, dip in dips {
    invariant every period: Rational {
      left.has(period) == (periods.has(period) and suits(period, dips[..at], new, new.cycle))
    }

    left = try if dip.cycle <= new.cycle { narrow(left, dip, new) } else { narrow(left, new, dip) }
  }

  left
}

fn narrow(periods: Interval, earlier: Dip, later: Dip) -> Interval? {
  proved require are_periods(periods) and earlier.cycle <= later.cycle
  claim if result is some(left) { are_periods(left) }
  claim every period: Rational {
    (result is some(left) and left.has(period))
      == (periods.has(period) and leads(period, later.cycle - earlier.cycle, earlier, later))
  }

  cycles = later.cycle - earlier.cycle
  (least, most) = (later.earliest - earlier.latest, later.latest - earlier.earliest)
  if cycles == 0 {
    return if least <= 0 <= most { periods } else { none }
  }

  periods.overlap(Interval {
    low: Fraction { top: least, bottom: cycles },
    high: Fraction { top: most, bottom: cycles },
  })
}

// Its dip is the latest of those that were reported.
pub fn Fit.prediction(self) -> Prediction {
  claim every planet: Planet {
    if @allows(planet) { planet.fits(result) }
  }

  claim result.duration == @duration

  (period, time) = (@periods.estimate(), @times_of_last_dip().estimate())
  Prediction {
    period: period.value,
    period_uncertainty: period.uncertainty,
    dip_time: time.value,
    dip_time_uncertainty: time.uncertainty,
    duration: @duration,
  }
}

// Every dip is at or before the last, so the shortest period gives its earliest time, and the
// longest its latest.
fn Fit.times_of_last_dip(self) -> Interval {
  claim every planet: Planet {
    if @allows(planet) {
      any orbit: Orbit { result.has(planet.dip(orbit)) }
    }
  }

  last = @dips.max_by(dip => dip.cycle) else panic("a fit has a dip")
  spec orbit = Orbit { number: last.cycle }
  (shortest, longest) = (@periods.low, @periods.high)
  var earliest = i128(last.earliest) * shortest.bottom, latest = i128(last.latest) * longest.bottom
  prove every planet: Planet {
    if @allows(planet) { are_bounds(earliest, latest, @periods, planet.dip(orbit)) }
  } by {
    a_dip_bounds_a_later_one(planet, @periods, last, orbit)
  }

  for dip in @dips {
    invariant every planet: Planet {
      if @allows(planet) { are_bounds(earliest, latest, @periods, planet.dip(orbit)) }
    }

    cycles = last.cycle - dip.cycle
    prove every planet: Planet {
      if @allows(planet) {
        are_bounds(
          dip.earliest * shortest.bottom + shortest.top * cycles,
          dip.latest * longest.bottom + longest.top * cycles,
          @periods,
          planet.dip(orbit),
        )
      }
    }

    earliest = max(earliest, i128(dip.earliest) * shortest.bottom + shortest.top * cycles)
    latest = min(latest, i128(dip.latest) * longest.bottom + longest.top * cycles)
  }

  Interval {
    low: Fraction { top: earliest, bottom: shortest.bottom },
    high: Fraction { top: latest, bottom: longest.bottom },
  }
}
