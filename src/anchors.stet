// Which reports are firm, and which sharper report a rough one goes with. That's its *anchor*.
import ./link { Link, complexity }
import ./signals { Report }

pub spec fn firm(report: Report) -> Bool {
  1_000 * report.content.period_uncertainty.units <= report.content.period.units
}

pub fn is_firm(report: Report) -> Bool {
  claim result == firm(report)

  report.content.period_uncertainty * 1_000 <= report.content.period
}

// Its uncertainty is the smaller share of its period, or the shares are equal and it's the older.
pub spec fn sharper(a: Report, b: Report) -> Bool {
  ours = a.content.period_uncertainty.units * b.content.period.units
  theirs = b.content.period_uncertainty.units * a.content.period.units
  ours < theirs or (ours == theirs and a.id < b.id)
}

fn is_sharper(a: Report, b: Report) -> Bool {
  claim result == sharper(a, b)

  ours = i128(a.content.period_uncertainty.units) * i128(b.content.period.units)
  theirs = i128(b.content.period_uncertainty.units) * i128(a.content.period.units)
  (ours, a.id[..]) < (theirs, b.id[..])
}

pub spec fn are_sharpest_first(reports: [Report]) -> Bool {
  every later in 0..reports.size {
    every earlier in 0..later { sharper(reports[earlier], reports[later]) }
  }
}

pub fn sharpest_first(reports: [Report]) -> List<Report> {
  proved require reports.all_distinct(report => report.id)
  claim is_permutation(result, reports) and are_sharpest_first(result)

  var sorted = copy reports
  sorted.sort_with(is_sharper)
  sorted
}

// The other report is sharper, and their link counts for placing this one.
spec fn may_go_with(report: Report, other: Report) -> Bool {
  sharper(other, report)
    and link.between(report.content, other.content) is some(found)
    and (not found.is_timing_ambiguous or (found.ratio.first == 1 and found.ratio.second == 1))
}

spec fn prefers(report: Report, a: Report, b: Report) -> Bool {
  link.between(report.content, a.content) is some(to_a)
    and link.between(report.content, b.content) is some(to_b)
    and (complexity(to_a.ratio) < complexity(to_b.ratio)
      or (complexity(to_a.ratio) == complexity(to_b.ratio) and sharper(a, b)))
}

pub spec fn is_anchor(anchor: Report, report: Report, reports: [Report]) -> Bool {
  reports.has(anchor) and may_go_with(report, anchor) and every other in reports {
    not (may_go_with(report, other) and prefers(report, other, anchor))
  }
}

pub proof fn anchor_depends_on_sharper(report: Report, these: [Report], those: [Report]) {
  require every other: Report {
    if sharper(other, report) { these.has(other) == those.has(other) }
  }

  claim every anchor: Report {
    is_anchor(anchor, report, these) == is_anchor(anchor, report, those)
  }
}

// Returns the anchor of a rough report, given those that are sharper than it, sharpest first.
pub fn choose(report: Report, candidates: [Report]) -> read Report? {
  proved require are_sharpest_first(candidates)
  proved require every other in candidates { sharper(other, report) }
  claim if result is some(anchor) {
    is_anchor(anchor, report, candidates) and signals.agree(report, anchor)
  }

  claim every other in candidates {
    if may_go_with(report, other) {
      result is some(anchor) and (anchor == other or prefers(report, anchor, other))
    }
  }

  var best: (Size, Link)? = none
  for at, other in candidates {
    invariant if best is some((place, so_far)) {
      place < at
        and link.between(report.content, candidates[place].content) == so_far
        and not so_far.is_timing_ambiguous
        and complexity(so_far.ratio) > (1, 1)
    }

    invariant every earlier in 0..at {
      if may_go_with(report, candidates[earlier]) {
        best is some((place, _))
          and (place == earlier or prefers(report, candidates[place], candidates[earlier]))
      }
    }

    found = link.between(report.content, other.content) else continue

    // No ratio is simpler, and it counts even if the timing is ambiguous.
    if found.ratio.first == found.ratio.second { return other }
    if found.is_timing_ambiguous { continue }
    if best is some((_, so_far)) and not found.is_simpler_than(so_far) { continue }
    best = (at, found)
  }

  candidates[(try best).0]
}
