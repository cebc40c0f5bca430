// Combines reports into ephemerides. Each has reports of one period, with no doubt about how many
// periods lie between their dips.
import ./anchors
import ./fit { Fit }
import ./rhythm { Prediction }
import ./signals { Report }

// The reports are in order of joining.
pub data Ephemeris { reports: List<Report>, rhythm: Prediction }

pub fn Ephemeris.id(self) -> Str { @reports[0].id }

// Returns the ephemerides in the order of their ids.
pub fn combine(reports: [Report]) -> List<Ephemeris> {
  var found = List<Ephemeris>(), rest = anchors.sharpest_first(reports)
  while not rest.is_empty() { found.push(take_first(edit rest)) }
  found.sorted_by(ephemeris => ephemeris.id())
}

// Removes the first report and those that join it.
fn take_first(edit rest: List<Report>) -> Ephemeris {
  first = rest.remove(0)
  var fit = Fit(first.content), reports: List<Report> = [first]
  for other in rest.sorted_by(
    report => ((report.content.dip_time - first.content.dip_time).abs(), report.id[..])
  ) {
    if fit.admit(other.content) { reports.push(other) }
  }

  rest.retain(report => not reports.has(report))
  Ephemeris { reports, rhythm: fit.prediction() }
}
