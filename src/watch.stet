// What a watch that saw no dip says about a rhythm, and which dips a planned one may see.
import json { Json }
import ./rhythm { Days, JulianDate, Prediction, Rhythm }

// The star was observed without a break, from `start` through `end`.
pub data Watch { start: JulianDate, end: JulianDate } where start < end, "start must be before end"
pub Watch is Json

// Only a new watch is refused for this. Saved ones are read as this type, and may be longer.
pub fn Watch.is_too_long(self) -> Bool { @end - @start > 200 }

const unix_epoch: Days = 2_440_587.5

// A barycentric date can be ten minutes ahead of UTC, and an observer's clock may be fast too.
const clock_slack = 15m

pub fn Watch.is_over(self, now: Moment) -> Bool {
  seconds = ((@end - unix_epoch) * 86_400).to_int(:down)
  seconds <= (now + clock_slack).seconds()
}

// When a dip is due, `cycle` periods after the reported one. Earlier dips have negative cycles.
pub data Window { cycle: Int, start: Days, end: Days }

// A window whose middle is in a planned watch. It's partial if some of it lies outside the watch.
pub data DueWindow { cycle: Int, start: Days, end: Days, is_partial: Bool }

pub spec fn DueWindow.window(self) -> Window { Window { cycle: @cycle, start: @start, end: @end } }

spec fn predicted(rhythm: Prediction, cycle: Int) -> Int {
  rhythm.dip_time.units + cycle * rhythm.period.units
}

spec fn margin(rhythm: Prediction, cycle: Int) -> Int {
  half_dip = if rhythm.duration is some(length) { (length.units + 1) / 2 } else { 0 }
  rhythm.dip_time_uncertainty.units + cycle.abs() * rhythm.period_uncertainty.units + half_dip
}

spec fn Watch.covers(self, rhythm: Prediction, cycle: Int) -> Bool {
  @start.units <= predicted(rhythm, cycle) - margin(rhythm, cycle)
    and predicted(rhythm, cycle) + margin(rhythm, cycle) <= @end.units
}

pub spec fn Watch.rules_out(self, rhythm: Prediction) -> Bool {
  any cycle: Int { @covers(rhythm, cycle) }
}

pub spec fn Window.is_of(self, rhythm: Prediction) -> Bool {
  @start.units == predicted(rhythm, @cycle) - margin(rhythm, @cycle)
    and @end.units == predicted(rhythm, @cycle) + margin(rhythm, @cycle)
}

pub spec fn Watch.covers_window(self, rhythm: Prediction, window: Window) -> Bool {
  @covers(rhythm, window.cycle) and window.is_of(rhythm)
}

// The window's middle is between the dates. Its width has no say in this.
spec fn Watch.is_due(self, rhythm: Prediction, cycle: Int) -> Bool {
  @start.units <= predicted(rhythm, cycle) <= @end.units
}

// Each window that's due is listed or counted in `more`, and no other is. Those listed are the
// first, in order, and none is left to be counted while there's room in the list.
pub spec fn Watch.is_planned_by(
  self,
  rhythm: Prediction,
  windows: [DueWindow],
  more: Size,
  limit: Size,
) -> Bool {
  windows.size == min(windows.size + more, limit)
    and (every due in windows { due.window().is_of(rhythm) })
    and (every due in windows { due.is_partial == not @covers(rhythm, due.cycle) })
    and (every at in 0..windows.size { windows[at].cycle == windows[0].cycle + at })
    and every cycle: Int {
      @is_due(rhythm, cycle)
        == (windows.first() is some(first) and 0 <= cycle - first.cycle < windows.size + more)
    }
}

// Returns the first window that the watch covered whole, and that so rules out the rhythm's period.
pub fn Watch.covered_window(self, rhythm: Prediction) -> Window? {
  claim if result is some(window) { @covers_window(rhythm, window) }
  claim if result is none { not @rules_out(rhythm) }

  (first, last) = @covered_cycles(rhythm)
  if first > last { return none }
  Window(rhythm, first)
}

// Returns the first windows whose middles are in the watch, up to `limit` of them, and the number
// of later ones.
pub fn Watch.due_windows(self, rhythm: Prediction, limit: Size) -> (List<DueWindow>, Size) {
  require limit > 0
  claim @is_planned_by(rhythm, result.0, more: result.1, limit)

  first = (@start - rhythm.dip_time).units.ceil_div(rhythm.period.units)
  last = (@end - rhythm.dip_time).units.floor_div(rhythm.period.units)
  count = last - first + 1
  windows = List.filled_by(min(count, limit), at => {
    Window { cycle, start, end } = Window(rhythm, first + at)
    DueWindow { cycle, start, end, is_partial: start < @start or @end < end }
  })

  (windows, count - windows.size)
}

// Returns the first cycle whose window starts inside the watch, and the last whose window ends
// there.
fn Watch.covered_cycles(self, rhythm: Prediction) -> (Int, Int) {
  claim every cycle: Int { @covers(rhythm, cycle) == (result.0 <= cycle <= result.1) }

  // Going forward from the reported dip, the shortest period gives a window's start and the longest
  // its end. Going back, it's the other way around.
  shortest = (rhythm.period - rhythm.period_uncertainty).units
  longest = (rhythm.period + rhythm.period_uncertainty).units
  to_start = (@start - rhythm.dip_time + least_margin(rhythm)).units
  to_end = (@end - rhythm.dip_time - least_margin(rhythm)).units
  first = to_start.ceil_div(if to_start > 0 { shortest } else { longest })
  last = to_end.floor_div(if to_end > 0 { longest } else { shortest })
  (first, last)
}

// How far the window of cycle 0 reaches on each side.
fn least_margin(rhythm: Prediction) -> Days {
  rhythm.dip_time_uncertainty + (rhythm.duration?.div(2, :up) else 0)
}

fn Window.new(rhythm: Prediction, cycle: Int) -> Window {
  middle = rhythm.dip_time + rhythm.period * cycle
  half_width = least_margin(rhythm) + rhythm.period_uncertainty * cycle.abs()
  Window { cycle, start: middle - half_width, end: middle + half_width }
}

// A real planet is never ruled out by someone who watched between its dips. Whatever its true
// period and timing are, within the uncertainties, it would have dipped during the watch.
pub proof fn a_real_planet_would_have_dipped(
  watch: Watch,
  rhythm: Rhythm,
  true_period: Int,
  true_dip_time: Int,
) {
  require (true_period - rhythm.period.units).abs() <= rhythm.period_uncertainty.units
  require (true_dip_time - rhythm.dip_time.units).abs() <= rhythm.dip_time_uncertainty.units
  claim if watch.covered_window(rhythm.prediction()) is some(window) {
    watch.start.units <= true_dip_time + window.cycle * true_period <= watch.end.units
  }
}
