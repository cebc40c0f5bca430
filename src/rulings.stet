// What no-dips rule out. A watch rules out a rhythm if it covered one of its windows whole, and
// that's the same for a report's rhythm and for an ephemeris'.
import ./no_dips { NoDip }
import ./planet { Orbit, Planet }
import ./rhythm { Prediction }
import ./watch { Watch }
import ./windows { least_margin, Window }

spec fn covers(watch: Watch, rhythm: Prediction, cycle: Int) -> Bool {
  windows.is_between(rhythm, cycle, watch.start, watch.end)
}

spec fn covers_window(watch: Watch, rhythm: Prediction, window: Window) -> Bool {
  covers(watch, rhythm, window.cycle) and window.is_of(rhythm)
}

pub spec fn rules_out(watch: Watch, rhythm: Prediction) -> Bool {
  any cycle: Int { covers(watch, rhythm, cycle) }
}

// None of the no-dips rules the rhythm out.
pub spec fn stands(rhythm: Prediction, no_dips: [NoDip]) -> Bool {
  every no_dip in no_dips { not rules_out(no_dip.content, rhythm) }
}

// The earliest no-dip that rules out a rhythm, and the window that it covered.
pub data RuledOut { by: Text, window: Window }

pub spec fn is_first(shown: RuledOut?, rhythm: Prediction, no_dips: [NoDip]) -> Bool {
  match shown {
    none => stands(rhythm, no_dips)
    some(ruled_out) => any at in 0..no_dips.size {
      ruled_out.by == no_dips[at].id
        and covers_window(no_dips[at].content, rhythm, ruled_out.window)
        and every earlier in 0..at { not rules_out(no_dips[earlier].content, rhythm) }
    }
  }
}

// Returns the first of the no-dips' rulings against the rhythm, or none if it stands.
pub fn first(rhythm: Prediction, no_dips: [NoDip]) -> RuledOut? {
  claim is_first(result, rhythm, no_dips)
  claim (result is none) == stands(rhythm, no_dips)

  for no_dip in no_dips {
    window = covered_window(no_dip.content, rhythm) else continue
    return RuledOut { by: no_dip.id, window }
  }

  none
}

pub fn rules_out_any(watch: Watch, rhythms: [Prediction]) -> Bool {
  claim result == any rhythm in rhythms { rules_out(watch, rhythm) }

  rhythms.any(rhythm => covered_window(watch, rhythm) is not none)
}

// Returns the first window that the watch covered whole, and that so rules out the rhythm.
fn covered_window(watch: Watch, rhythm: Prediction) -> Window? {
  claim if result is some(window) { covers_window(watch, rhythm, window) }
  claim if result is none { not rules_out(watch, rhythm) }

  (earliest, latest) = covered_cycles(watch, rhythm)
  if earliest > latest { return none }
  Window(rhythm, earliest)
}

// Returns the first cycle whose window starts inside the watch, and the last whose window ends
// there.
fn covered_cycles(watch: Watch, rhythm: Prediction) -> (Int, Int) {
  claim every cycle: Int {
    covers(watch, rhythm, cycle) == (result.0 <= cycle <= result.1)
  }

  // Going forward from the reported dip, the shortest period gives a window's start and the longest
  // its end. Going back, it's the other way around.
  shortest = (rhythm.period - rhythm.period_uncertainty).units
  longest = (rhythm.period + rhythm.period_uncertainty).units
  to_start = (watch.start - rhythm.dip_time + least_margin(rhythm)).units
  to_end = (watch.end - rhythm.dip_time - least_margin(rhythm)).units
  earliest = to_start.ceil_div(if to_start > 0 { shortest } else { longest })
  latest = to_end.floor_div(if to_end > 0 { longest } else { shortest })
  (earliest, latest)
}

// A real planet is never ruled out by someone who watched between its dips. If it fits the rhythm,
// the whole of the dip that the ruling names would have come during the watch.
pub proof fn a_real_planet_would_have_dipped(
  real: Planet,
  reported: Orbit,
  rhythm: Prediction,
  watch: Watch,
) {
  require real.fits_at(reported, rhythm)
  claim if covered_window(watch, rhythm) is some(window) {
    real.dips_between(reported.due_in(window), watch.start, watch.end, rhythm.duration)
  }

  if covered_window(watch, rhythm) is some(window) {
    planet.each_window_holds_its_dip(real, reported, rhythm, window)
  }
}
