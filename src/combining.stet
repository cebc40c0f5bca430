// Combines reports into ephemerides. Each has reports of one period, with no doubt about how many
// periods lie between their dips.
import ./anchors
import ./fit { Fit }
import ./no_dips { NoDip }
import ./planet { Orbit, Planet }
import ./rhythm { Period, Prediction }
import ./rulings
import ./signals { copies, Report }

// The reports are in order of joining.
pub data Ephemeris { reports: List<Report>, rhythm: Prediction }

pub fn Ephemeris.id(self) -> Str { @reports[0].id }

pub spec fn fits_all(planet: Planet, reports: [Report]) -> Bool {
  every report in reports { planet.fits(report.content.prediction()) }
}

spec fn is_longest(duration: Period?, reports: [Report]) -> Bool {
  (every report in reports { (report.content.duration else 0) <= (duration else 0) })
    and any report in reports { (report.content.duration else 0) == (duration else 0) }
}

// Some planet fits all of its reports, and each one that does fits its rhythm.
pub spec fn Ephemeris.is_sound(self) -> Bool {
  (any planet: Planet { fits_all(planet, @reports) })
    and (every planet: Planet {
      if fits_all(planet, @reports) { planet.fits(@rhythm) }
    })
    and is_longest(@rhythm.duration, @reports)
}

// No report is lost, shown twice or brought in from elsewhere.
pub spec fn use_each_once(ephemerides: [Ephemeris], reports: [Report]) -> Bool {
  (every each in ephemerides { not each.reports.is_empty() }) and every report: Report {
    ephemerides.sum(each => copies(each.reports, report)) == copies(reports, report)
  }
}

pub spec fn standing(signal: [Report], no_dips: [NoDip]) -> [Report] {
  signal.filter(report => rulings.stands(report.content.prediction(), no_dips))
}

// Returns a thread's ephemerides, which combine those of its reports that aren't ruled out.
pub fn ephemerides_of(signal: [Report], no_dips: [NoDip]) -> List<Ephemeris> {
  proved require signal.all_distinct(report => report.id)
  claim use_each_once(result, standing(signal, no_dips))
  claim every each in result { each.is_sound() }

  combine(signal.filter(report => rulings.first(report.content.prediction(), no_dips) is none))
}

// Returns the ephemerides in the order of their ids.
fn combine(reports: [Report]) -> List<Ephemeris> {
  proved require reports.all_distinct(report => report.id)
  claim use_each_once(result, reports)
  claim every each in result { each.is_sound() }

  var found = List<Ephemeris>(), rest = anchors.sharpest_first(reports)
  while not rest.is_empty() {
    invariant every report: Report {
      found.sum(each => copies(each.reports, report)) + copies(rest, report)
        == copies(reports, report)
    }

    invariant every report: Report { copies(rest, report) <= 1 }

    found.push(take_first(edit rest))
  }

  found.sorted_by(ephemeris => ephemeris.id())
}

// Removes the first report and those that join it.
fn take_first(edit rest: List<Report>) -> Ephemeris {
  require not rest.is_empty()
  proved require every report: Report { copies(rest, report) <= 1 }
  claim result.reports.first() == (old rest)[0] and result.is_sound()
  claim every report: Report {
    copies(result.reports, report) + copies(rest, report) == copies(old rest, report)
  }

  first = rest.remove(0)
  var fit = Fit(first.content), reports: List<Report> = [first]
  nearest_first = rest.sorted_by(
    report => ((report.content.dip_time - first.content.dip_time).abs(), report.id[..])
  )

  for at, other in nearest_first {
    // The fit allows just the planets that fit every report so far.
    invariant is_fit_of(fit, reports)
    invariant every report: Report {
      copies(reports, report)
        <= copies(nearest_first[..at], report) + if report == first { 1 } else { 0 }
    }

    if fit.admit(other.content) { reports.push(other) }
  }

  spec tried = rest
  prove every report: Report { copies(reports, report) <= copies(old rest, report) }
  rest.retain(report => not reports.has(report))
  prove every report: Report {
    copies(rest, report) == if reports.has(report) { 0 } else { copies(tried, report) }
  }

  rhythm = fit.prediction()
  proof fit_speaks_for_reports(fit, reports, rhythm)
  Ephemeris { reports, rhythm }
}

spec fn is_fit_of(fit: Fit, reports: [Report]) -> Bool {
  reports.first() is some(first) and every planet: Planet {
    fit.allows(planet)
      == (planet.fits_at(Orbit { number: 0 }, first.content.prediction())
        and fits_all(planet, reports))
  }
}

proof fn fit_speaks_for_reports(fitted: Fit, reports: [Report], rhythm: Prediction) {
  require is_fit_of(fitted, reports)
  require every each: Planet {
    if fitted.allows(each) { each.fits(rhythm) }
  }

  claim any each: Planet { fits_all(each, reports) }
  claim every each: Planet {
    if fits_all(each, reports) { each.fits(rhythm) }
  }

  fit.some_planet_fits(fitted)
  prove every each: Planet, orbit: Orbit {
    if fits_all(each, reports) and each.fits_at(orbit, reports[0].content.prediction()) {
      each.fits(rhythm)
    }
  } by {
    prove every report in reports {
      each.counted_from(orbit).fits(report.content.prediction())
    } by {
      planet.any_dip_can_be_the_epoch(each, orbit, report.content.prediction())
    }

    prove fitted.allows(each.counted_from(orbit))
    planet.any_dip_can_be_the_epoch(each, orbit, rhythm)
  }
}
