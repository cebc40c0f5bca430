// Short ways to write a test's values.
import math { pi }
import ./posts { Entry }
import ./rhythm { Days, JulianDate, Period, Rhythm, Uncertainty }
import ./signals { Report }
import ./sky { Position }

// Tests count days from Julian date 2460000, which was in February 2023.
pub fn on_day(day: Days) -> JulianDate { day + 2_460_000 }

// The period and the day of a dip, each with its uncertainty.
pub fn rhythm_of(
  period: (Period, Uncertainty),
  dip: (Days, Uncertainty),
  duration: Period? = none,
) -> Rhythm {
  Rhythm {
    period: period.0,
    period_uncertainty: period.1,
    dip_time: on_day(dip.0),
    dip_time_uncertainty: dip.1,
    duration,
  }
}

// This goes by the straight line between two points on a sphere, and shares nothing with the code.
pub fn arcseconds_by_chord(a: Position, b: Position) -> F64 {
  (from, to) = (direction(a), direction(b))
  chord = ((from.0 - to.0).powi(2) + (from.1 - to.1).powi(2) + (from.2 - to.2).powi(2)).sqrt()
  2.0 * (chord / 2.0).asin() * 648_000.0 / pi
}

fn direction(position: Position) -> (F64, F64, F64) {
  (ra, dec) = (F64(position.ra.units) * pi / 180e9, F64(position.dec.units) * pi / 180e9)
  (dec.cos() * ra.cos(), dec.cos() * ra.sin(), dec.sin())
}

// Two reports of ten days that are a hundred periods apart, and one at double the period.
pub const two_periods: [Rhythm] = [
  rhythm_of((10, 0.002), (0, 0.01)),
  rhythm_of((10, 0.003), (1000.05, 0.01), duration: 0.1),
  rhythm_of((20, 0.005), (0, 0.01)),
]

pub const bad_dates: [Str] = [
  "start=2461410",
  "end=2461410",
  "start=2461410&end=2461410",
  "start=2461411&end=2461410",
  "start=4410&end=4411",
  "start=2461410&end=2500001",
  "start=2461410.0000000001&end=2461411",
  "start=tonight&end=2461411",
  "start=&end=",
]

pub fn posted_in_order(rhythms: [Rhythm]) -> List<Report> {
  List.filled_by(rhythms.size, at => Entry {
    id: at.zero_pad(4),
    author_name: "ann",
    posted_at: Moment.epoch(),
    content: rhythms[at],
  })
}
