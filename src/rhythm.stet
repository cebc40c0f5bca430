// What an observer says about a signal. Times are exact decimals, so rounding never decides whether
// two reports agree.
import json { Json }

pub type Days = Decimal(9)

// This covers 1858 to 2132, and so refuses the shortened dates that missions use, such as BTJD.
pub type JulianDate = Days where 2_400_000 <= it <= 2_500_000
pub type Period = Days where 0 < it <= 100_000
pub type Uncertainty = Days where 0 <= it <= 100_000

// Each uncertainty is a hard bound, on both sides of its value. `dip_time` is the dip's middle.
pub data Rhythm {
  period: Period,
  period_uncertainty: Uncertainty,
  dip_time: JulianDate,
  dip_time_uncertainty: Uncertainty,
  duration: Period? = none,
}
  where period_uncertainty < period, "period_uncertainty must be less than period",
    (duration else 0) * 2 <= period, "duration must be at most half of period"

pub Rhythm is Json

pub fn Rhythm.shortest_period(self) -> Days { @period - @period_uncertainty }
pub fn Rhythm.longest_period(self) -> Days { @period + @period_uncertainty }

// A rhythm that windows are worked out from. It has a report's form but not its limits, since what
// several reports say together can break them, as with a duration of over half the period.
pub data Prediction {
  period: Days,
  period_uncertainty: Days,
  dip_time: Days,
  dip_time_uncertainty: Days,
  duration: Period? = none,
} where 0 <= period_uncertainty < period and dip_time_uncertainty >= 0

pub Prediction is Json

pub fn Rhythm.prediction(self) -> Prediction {
  claim result.period == @period and result.period_uncertainty == @period_uncertainty
  claim result.dip_time == @dip_time and result.dip_time_uncertainty == @dip_time_uncertainty
  claim result.duration == @duration

  Rhythm { period, period_uncertainty, dip_time, dip_time_uncertainty, duration } = self
  Prediction { period, period_uncertainty, dip_time, dip_time_uncertainty, duration }
}
