// The dates that a member plans to observe, and the windows that are due between them.
import error
import server/http
import ./rhythm { Days, JulianDate, Prediction }
import ./windows { predicted, Window }

// They may be in the past or the future, and any distance apart.
pub data Dates { start: JulianDate, end: JulianDate }
  where start < end, "needs a start before the end"

pub Dates is http.Query

// The query of a route that takes both dates or neither.
pub data OptionalDates { start: JulianDate?, end: JulianDate? }
pub OptionalDates is http.Query { null_is_none = false }

pub fn OptionalDates.checked(self) -> Dates? {
  match (@start, @end) {
    (none, none) => none
    (some(start), some(end)) if start < end => Dates { start, end }
    else => fail error.bad_request("start and end go together, and start must be before end")
  }
}

// A window whose middle is between the dates. It's partial if some of it lies outside them.
pub data DueWindow { cycle: Int, start: Days, end: Days, is_partial: Bool }

pub spec fn DueWindow.window(self) -> Window { Window { cycle: @cycle, start: @start, end: @end } }

// The window's middle is between the dates. Its width has no say in this.
spec fn Dates.is_due(self, rhythm: Prediction, cycle: Int) -> Bool {
  @start.units <= predicted(rhythm, cycle) <= @end.units
}

// Each window that's due is listed or counted in `more`, and no other is. Those listed are the
// first, in order, and none is left to be counted while there's room in the list.
pub spec fn Dates.is_planned_by(
  self,
  rhythm: Prediction,
  listed: [DueWindow],
  more: Size,
  limit: Size,
) -> Bool {
  listed.size == min(listed.size + more, limit)
    and (every due in listed { due.window().is_of(rhythm) })
    and (every due in listed {
      due.is_partial == not windows.is_between(rhythm, due.cycle, @start, @end)
    })
    and (every at in 0..listed.size { listed[at].cycle == listed[0].cycle + at })
    and every cycle: Int {
      @is_due(rhythm, cycle)
        == (listed.first() is some(first) and 0 <= cycle - first.cycle < listed.size + more)
    }
}

// Returns the first windows whose middles are between the dates, up to `limit` of them, and the
// number of later ones.
pub fn Dates.due_windows(self, rhythm: Prediction, limit: Size) -> (List<DueWindow>, Size) {
  require limit > 0
  claim @is_planned_by(rhythm, result.0, more: result.1, limit)

  first = (@start - rhythm.dip_time).units.ceil_div(rhythm.period.units)
  last = (@end - rhythm.dip_time).units.floor_div(rhythm.period.units)
  count = last - first + 1
  listed = List.filled_by(min(count, limit), at => {
    Window { cycle, start, end } = Window(rhythm, first + at)
    DueWindow { cycle, start, end, is_partial: start < @start or @end < end }
  })

  (listed, count - listed.size)
}
