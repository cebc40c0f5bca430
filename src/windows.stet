// When a rhythm's dips are due, given its uncertainties.
import ./rhythm { Days, Prediction }

// When a dip is due, `cycle` periods after the reported one. Earlier dips have negative cycles.
pub data Window { cycle: Int, start: Days, end: Days }

pub spec fn predicted(rhythm: Prediction, cycle: Int) -> Int {
  rhythm.dip_time.units + cycle * rhythm.period.units
}

spec fn margin(rhythm: Prediction, cycle: Int) -> Int {
  half_dip = if rhythm.duration is some(length) { (length.units + 1) / 2 } else { 0 }
  rhythm.dip_time_uncertainty.units + cycle.abs() * rhythm.period_uncertainty.units + half_dip
}

pub spec fn Window.is_of(self, rhythm: Prediction) -> Bool {
  @start.units == predicted(rhythm, @cycle) - margin(rhythm, @cycle)
    and @end.units == predicted(rhythm, @cycle) + margin(rhythm, @cycle)
}

// The whole of that cycle's window lies from `start` through `end`.
pub spec fn is_between(rhythm: Prediction, cycle: Int, start: Days, end: Days) -> Bool {
  start.units <= predicted(rhythm, cycle) - margin(rhythm, cycle)
    and predicted(rhythm, cycle) + margin(rhythm, cycle) <= end.units
}

pub fn Window.new(rhythm: Prediction, cycle: Int) -> Window {
  middle = rhythm.dip_time + rhythm.period * cycle
  half_width = least_margin(rhythm) + rhythm.period_uncertainty * cycle.abs()
  Window { cycle, start: middle - half_width, end: middle + half_width }
}

// How far the window of cycle 0 reaches on each side.
pub fn least_margin(rhythm: Prediction) -> Days {
  rhythm.dip_time_uncertainty + (rhythm.duration?.div(2, :up) else 0)
}
