// Combines reports into ephemerides. Each has reports of one period, with no doubt about how many
// periods lie between their dips.
import ./anchors
import ./fit { Fit }
import ./rhythm { Prediction }
import ./signals { copies, Report }

// The reports are in order of joining.
pub data Ephemeris { reports: List<Report>, rhythm: Prediction }

pub fn Ephemeris.id(self) -> Str { @reports[0].id }

// No report is lost, shown twice or brought in from elsewhere.
pub spec fn share_out(ephemerides: [Ephemeris], reports: [Report]) -> Bool {
  (every each in ephemerides { not each.reports.is_empty() }) and every report: Report {
    ephemerides.sum(each => copies(each.reports, report)) == copies(reports, report)
  }
}

// Returns the ephemerides in the order of their ids.
pub fn combine(reports: [Report]) -> List<Ephemeris> {
  proved require reports.all_distinct(report => report.id)
  claim share_out(result, reports)

  var found = List<Ephemeris>(), rest = anchors.sharpest_first(reports)
  while not rest.is_empty() {
    invariant every each in found { not each.reports.is_empty() }
    invariant every report: Report {
      found.sum(each => copies(each.reports, report)) + copies(rest, report)
        == copies(reports, report)
    }

    invariant every report: Report { copies(rest, report) <= 1 }

    found.push(take_first(edit rest))
  }

  found.sorted_by(ephemeris => ephemeris.id())
}

// Removes the first report and those that join it.
fn take_first(edit rest: List<Report>) -> Ephemeris {
  require not rest.is_empty()
  proved require every report: Report { copies(rest, report) <= 1 }
  claim result.reports.first() == (old rest)[0]
  claim every report: Report {
    copies(result.reports, report) + copies(rest, report) == copies(old rest, report)
  }

  first = rest.remove(0)
  var fit = Fit(first.content), reports: List<Report> = [first]
  nearest_first = rest.sorted_by(
    report => ((report.content.dip_time - first.content.dip_time).abs(), report.id[..])
  )

  for at, other in nearest_first {
    invariant reports.first() == first
    invariant every report: Report {
      copies(reports, report)
        <= copies(nearest_first[..at], report) + if report == first { 1 } else { 0 }
    }

    if fit.admit(other.content) { reports.push(other) }
  }

  spec tried = rest
  prove every report: Report { copies(reports, report) <= copies(old rest, report) }
  rest.retain(report => not reports.has(report))
  prove every report: Report {
    copies(rest, report) == if reports.has(report) { 0 } else { copies(tried, report) }
  }

  Ephemeris { reports, rhythm: fit.prediction() }
}
