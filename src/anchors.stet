// Which reports are firm, and which sharper report a rough one goes with. That's its *anchor*.
import ./link { Link }
import ./signals { Report }

pub spec fn firm(report: Report) -> Bool {
  1_000 * report.content.period_uncertainty.units <= report.content.period.units
}

pub fn is_firm(report: Report) -> Bool {
  claim result == firm(report)

  report.content.period_uncertainty * 1_000 <= report.content.period
}

// Its uncertainty is the smaller share of its period, or the shares are equal and it's the older.
pub spec fn sharper(a: Report, b: Report) -> Bool {
  ours = a.content.period_uncertainty.units * b.content.period.units
  theirs = b.content.period_uncertainty.units * a.content.period.units
  ours < theirs or (ours == theirs and a.id < b.id)
}

fn is_sharper(a: Report, b: Report) -> Bool {
  claim result == sharper(a, b)

  ours = i128(a.content.period_uncertainty.units) * i128(b.content.period.units)
  theirs = i128(b.content.period_uncertainty.units) * i128(a.content.period.units)
  (ours, a.id[..]) < (theirs, b.id[..])
}

pub fn sharpest_first(reports: [Report]) -> List<Report> {
  var sorted = copy reports
  sorted.sort_with(is_sharper)
  sorted
}

// Returns the anchor of a rough report, given those that are sharper than it, sharpest first.
pub fn choose(report: Report, candidates: [Report]) -> read Report? {
  var best: (Size, Link)? = none
  for at, other in candidates {
    found = link.between(report.content, other.content) else continue

    // No ratio is simpler, and it counts even if the timing is ambiguous.
    if found.ratio.first == found.ratio.second { return other }
    if found.is_timing_ambiguous { continue }
    if best is some((_, so_far)) and not found.is_simpler_than(so_far) { continue }
    best = (at, found)
  }

  candidates[(try best).0]
}
