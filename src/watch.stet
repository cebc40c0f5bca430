// The time for which a star was watched, and what a new watch has to keep to. rulings.stet says
// what one that saw no dip rules out.
import json { Json }
import ./rhythm { Days, JulianDate }

// The star was observed without a break, from `start` through `end`.
pub data Watch { start: JulianDate, end: JulianDate } where start < end, "start must be before end"
pub Watch is Json

// Only a new watch is refused for this. Saved ones are read as this type, and may be longer.
pub fn Watch.is_too_long(self) -> Bool { @end - @start > 200 }

const unix_epoch: Days = 2_440_587.5

// A barycentric date can be ten minutes ahead of UTC, and an observer's clock may be fast too.
const clock_slack = 15m

pub fn Watch.is_over(self, now: Moment) -> Bool {
  seconds = ((@end - unix_epoch) * 86_400).to_int(:down)
  seconds <= (now + clock_slack).seconds()
}
