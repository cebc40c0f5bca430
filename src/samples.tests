// Short ways to write a test's values.
import ./rhythm { Days, JulianDate, Period, Rhythm, Uncertainty }

// Tests count days from Julian date 2460000, which was in February 2023.
pub fn on_day(day: Days) -> JulianDate { day + 2_460_000 }

// The period and the day of a dip, each with its uncertainty.
pub fn rhythm_of(period: (Period, Uncertainty), dip: (Days, Uncertainty)) -> Rhythm {
  Rhythm {
    period: period.0,
    period_uncertainty: period.1,
    dip_time: on_day(dip.0),
    dip_time_uncertainty: dip.1,
  }
}
