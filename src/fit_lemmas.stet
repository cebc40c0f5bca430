// Steps of the proofs in fit.stet.
part of fit

proof fn an_end_holds_the_most(periods: Interval, x: Rational, count: Int, time: Int) {
  require are_periods(periods) and periods.has(x) and count * x.top <= time * x.bottom
  claim if time >= 0 { count * periods.low.top <= time * periods.low.bottom }
  claim if time < 0 { count * periods.high.top <= time * periods.high.bottom }
}

spec fn are_bounds(earliest: Int, latest: Int, periods: Interval, time: Rational) -> Bool {
  at_most(Rational { top: earliest, bottom: periods.low.bottom }, time)
    and at_most(time, Rational { top: latest, bottom: periods.high.bottom })
}

proof fn a_dip_bounds_a_later_one(planet: Planet, periods: Interval, dip: Dip, orbit: Orbit) {
  require periods.has(planet.exact_period()) and dip.is_of(planet) and dip.cycle <= orbit.number
  claim are_bounds(
    dip.earliest * periods.low.bottom + periods.low.top * (orbit.number - dip.cycle),
    dip.latest * periods.high.bottom + periods.high.top * (orbit.number - dip.cycle),
    periods,
    planet.dip(orbit),
  )

  (low, high, cycles) = (periods.low, periods.high, orbit.number - dip.cycle)
  time = planet.epoch + dip.cycle * planet.period
  prove dip.earliest * planet.parts * low.bottom <= time * low.bottom
  prove time * high.bottom <= dip.latest * planet.parts * high.bottom
}

// Returns the earliest epoch at which, with this period, no dip comes too early.
spec fn earliest_epoch(dips: [Dip], period: Rational) -> Int {
  claim every dip in dips {
    dip.earliest * period.bottom - dip.cycle * period.top <= result
  }

  claim dips.is_empty() or any dip in dips {
    dip.earliest * period.bottom - dip.cycle * period.top == result
  }

  last = dips.last() else return 0
  needed = last.earliest * period.bottom - last.cycle * period.top
  if dips.size == 1 { needed } else { max(needed, earliest_epoch(dips[..dips.size - 1], period)) }
}

proof fn a_period_gives_a_place(fit: Fit, period: Rational, rhythm: Rhythm, orbit: Orbit) {
  require fit.takes(period, rhythm, orbit.number)
  claim fit.has_place(rhythm, orbit)

  needed = Dip(rhythm, 0).earliest * period.bottom - orbit.number * period.top
  epoch = max(needed, earliest_epoch(fit.dips, period))
  planet = Planet { period: period.top, epoch, parts: period.bottom }
  prove every dip in fit.dips { suits(period, fit.dips, dip, dip.cycle) }
  prove every dip in fit.dips { dip.is_of(planet) }
  prove fit.allows(planet) and planet.fits_at(orbit, rhythm.prediction())
}

proof fn places_need_just_a_period(fit: Fit, rhythm: Rhythm) {
  claim every period: Rational, orbit: Orbit {
    if fit.takes(period, rhythm, orbit.number) { fit.has_place(rhythm, orbit) }
  } by {
    a_period_gives_a_place(fit, period, rhythm, orbit)
  }

  claim every planet: Planet, orbit: Orbit {
    if fit.allows(planet) and planet.fits_at(orbit, rhythm.prediction()) {
      fit.takes(planet.exact_period(), rhythm, orbit.number)
    }
  }
}

proof fn a_planet_has_the_one_place(fit: Fit, rhythm: Rhythm, dip: Dip, periods: Interval) {
  require fit.has_just_place(rhythm, Orbit { number: dip.cycle })
  require fit.is_narrowed_to(periods, rhythm, dip)
  claim every planet: Planet {
    if fit.allows(planet) and planet.fits(rhythm.prediction()) {
      periods.has(planet.exact_period()) and dip.is_of(planet)
    }
  } by {
    // There's just one place, so the planet's dip is at that one.
    prove every orbit: Orbit {
      if planet.fits_at(orbit, rhythm.prediction()) { orbit.number == dip.cycle }
    }

    prove fit.takes(planet.exact_period(), rhythm, dip.cycle)
  }

  claim every planet: Planet {
    if periods.has(planet.exact_period()) and dip.is_of(planet) { planet.fits(rhythm.prediction()) }
  } by {
    prove planet.fits_at(Orbit { number: dip.cycle }, rhythm.prediction())
  }
}

pub proof fn some_planet_fits(fit: Fit) {
  claim any planet: Planet { fit.allows(planet) }

  period = fit.periods.low.exact()
  planet = Planet {
    period: period.top,
    epoch: earliest_epoch(fit.dips, period),
    parts: period.bottom,
  }

  prove every dip in fit.dips { suits(period, fit.dips, dip, dip.cycle) }
  prove fit.allows(planet)
}
