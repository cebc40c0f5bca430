// What a watch that saw no dip says about a rhythm.
import json { Json }
import ./rhythm { Days, JulianDate, Prediction, Rhythm }
import ./windows { least_margin, Window }

// The star was observed without a break, from `start` through `end`.
pub data Watch { start: JulianDate, end: JulianDate } where start < end, "start must be before end"
pub Watch is Json

// Only a new watch is refused for this. Saved ones are read as this type, and may be longer.
pub fn Watch.is_too_long(self) -> Bool { @end - @start > 200 }

const unix_epoch: Days = 2_440_587.5

// A barycentric date can be ten minutes ahead of UTC, and an observer's clock may be fast too.
const clock_slack = 15m

pub fn Watch.is_over(self, now: Moment) -> Bool {
  seconds = ((@end - unix_epoch) * 86_400).to_int(:down)
  seconds <= (now + clock_slack).seconds()
}

spec fn Watch.covers(self, rhythm: Prediction, cycle: Int) -> Bool {
  windows.is_between(rhythm, cycle, @start, @end)
}

pub spec fn Watch.rules_out(self, rhythm: Prediction) -> Bool {
  any cycle: Int { @covers(rhythm, cycle) }
}

pub spec fn Watch.covers_window(self, rhythm: Prediction, window: Window) -> Bool {
  @covers(rhythm, window.cycle) and window.is_of(rhythm)
}

// Returns the first window that the watch covered whole, and that so rules out the rhythm's period.
pub fn Watch.covered_window(self, rhythm: Prediction) -> Window? {
  claim if result is some(window) { @covers_window(rhythm, window) }
  claim if result is none { not @rules_out(rhythm) }

  (first, last) = @covered_cycles(rhythm)
  if first > last { return none }
  Window(rhythm, first)
}

// Returns the first cycle whose window starts inside the watch, and the last whose window ends
// there.
fn Watch.covered_cycles(self, rhythm: Prediction) -> (Int, Int) {
  claim every cycle: Int { @covers(rhythm, cycle) == (result.0 <= cycle <= result.1) }

  // Going forward from the reported dip, the shortest period gives a window's start and the longest
  // its end. Going back, it's the other way around.
  shortest = (rhythm.period - rhythm.period_uncertainty).units
  longest = (rhythm.period + rhythm.period_uncertainty).units
  to_start = (@start - rhythm.dip_time + least_margin(rhythm)).units
  to_end = (@end - rhythm.dip_time - least_margin(rhythm)).units
  first = to_start.ceil_div(if to_start > 0 { shortest } else { longest })
  last = to_end.floor_div(if to_end > 0 { longest } else { shortest })
  (first, last)
}

// A real planet is never ruled out by someone who watched between its dips. Whatever its true
// period and timing are, within the uncertainties, it would have dipped during the watch.
pub proof fn a_real_planet_would_have_dipped(
  watch: Watch,
  rhythm: Rhythm,
  true_period: Int,
  true_dip_time: Int,
) {
  require (true_period - rhythm.period.units).abs() <= rhythm.period_uncertainty.units
  require (true_dip_time - rhythm.dip_time.units).abs() <= rhythm.dip_time_uncertainty.units
  claim if watch.covered_window(rhythm.prediction()) is some(window) {
    watch.start.units <= true_dip_time + window.cycle * true_period <= watch.end.units
  }
}
