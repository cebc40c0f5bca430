// What it means for a planet to fit a rhythm. Only claims use this.
import ./fraction { is_within, Rational }
import ./rhythm { Days, Period, Prediction }
import ./windows { Window }

// It dips at `epoch`, and every `period` before and after. Both are in billionths of a day, times
// `parts`, so they can be any fractions.
pub spec data Planet { period: Int, epoch: Int, parts: Int }

// The dip that's this many periods after the epoch.
pub spec data Orbit { number: Int }

pub spec fn Planet.exact_period(self) -> Rational { Rational { top: @period, bottom: @parts } }

pub spec fn Planet.dip(self, orbit: Orbit) -> Rational {
  Rational { top: @epoch + orbit.number * @period, bottom: @parts }
}

pub spec fn Planet.fits_at(self, orbit: Orbit, rhythm: Prediction) -> Bool {
  @parts > 0
    and is_within(@exact_period(), rhythm.period, rhythm.period_uncertainty)
    and is_within(@dip(orbit), rhythm.dip_time, rhythm.dip_time_uncertainty)
}

pub spec fn Planet.fits(self, rhythm: Prediction) -> Bool {
  any orbit: Orbit { @fits_at(orbit, rhythm) }
}

// The same planet, with another of its dips as the epoch.
pub spec fn Planet.counted_from(self, orbit: Orbit) -> Planet {
  Planet { ..self, epoch: @dip(orbit).top }
}

pub proof fn any_dip_can_be_the_epoch(planet: Planet, epoch: Orbit, rhythm: Prediction) {
  claim planet.counted_from(epoch).fits(rhythm) == planet.fits(rhythm)

  same = planet.counted_from(epoch)
  prove every orbit: Orbit {
    if planet.fits_at(orbit, rhythm) { same.fits(rhythm) }
  } by {
    prove same.fits_at(Orbit { number: orbit.number - epoch.number }, rhythm)
  }

  prove every orbit: Orbit {
    if same.fits_at(orbit, rhythm) { planet.fits(rhythm) }
  } by {
    prove planet.fits_at(Orbit { number: orbit.number + epoch.number }, rhythm)
  }
}

// That dip would lie wholly from `start` through `end`, even if it lasted this long.
pub spec fn Planet.dips_between(
  self,
  orbit: Orbit,
  start: Days,
  end: Days,
  duration: Period?,
) -> Bool {
  length = duration?.units else 0
  (2 * start.units + length) * @parts <= 2 * @dip(orbit).top <= (2 * end.units - length) * @parts
}

pub spec fn Planet.dips_inside(self, window: Window, duration: Period?) -> Bool {
  any orbit: Orbit { @dips_between(orbit, window.start, window.end, duration) }
}

// The dip that a window is for, if this one was reported.
pub spec fn Orbit.due_in(self, window: Window) -> Orbit { Orbit { number: @number + window.cycle } }

pub proof fn each_window_holds_its_dip(
  planet: Planet,
  reported: Orbit,
  rhythm: Prediction,
  window: Window,
) {
  require planet.fits_at(reported, rhythm) and window.is_of(rhythm)
  claim planet.dips_between(reported.due_in(window), window.start, window.end, rhythm.duration)

  drift = window.cycle * (planet.period - rhythm.period.units * planet.parts)
  prove drift.abs() <= window.cycle.abs() * rhythm.period_uncertainty.units * planet.parts
  time = planet.dip(reported.due_in(window)).top
  length = rhythm.duration?.units else 0
  half = (length + 1) / 2
  prove (window.start.units + half) * planet.parts
    <= time
    <= (window.end.units - half) * planet.parts
}
