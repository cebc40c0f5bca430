// The route for a thread's ephemerides, which say which periods stand and when to watch.
import error
import json { Json }
import server/http { Request, SignedIn }
import server/verbs { Verbs }
import ./combining { Ephemeris }
import ./no_dips { NoDip }
import ./pages { Page }
import ./planet { Orbit, Planet }
import ./planning { Dates, DueWindow, OptionalDates }
import ./posts
import ./rhythm { Prediction }
import ./rulings { RuledOut }
import ./signals { Report }
import ./stars { StarView }
import ./state { database, State }

pub fn add_routes(edit router: http.Router<Text>) {
  router.read("GET /threads/:id/ephemerides", list)
}

// Its id is that of its sharpest report, which is the first.
pub data EphemerisView {
  id: Text,
  star: StarView,
  thread: Text,
  reports: List<Text>,
  rhythm: Prediction,
  ruled_out: RuledOut?,
  windows: List<DueWindow>,
  more_windows: Size,
}

pub EphemerisView is Json

// The claim writes README.md's number out and doesn't use this, so that one slip can't change both.
const max_windows = 20

spec fn EphemerisView.shows(self, combined: Ephemeris, no_dips: [NoDip], dates: Dates?) -> Bool {
  combined.reports.first()?.id == @id
    and @reports == combined.reports.map(report => report.id)
    and @rhythm == combined.rhythm
    and rulings.is_first(@ruled_out, @rhythm, no_dips)
    and if @ruled_out is none and dates is some(given) {
      given.is_planned_by(@rhythm, @windows, @more_windows, limit: 20)
    } else {
      @windows.is_empty() and @more_windows == 0
    }
}

// Nobody who watches for the whole of a window misses a planet that the reports are true of.
pub proof fn no_window_misses_the_planet(
  shown: EphemerisView,
  combined: Ephemeris,
  no_dips: [NoDip],
  dates: Dates?,
  real: Planet,
) {
  require combined.is_sound() and shown.shows(combined, no_dips, dates)
  require combining.fits_all(real, combined.reports)
  claim every due in shown.windows { real.dips_inside(due.window(), shown.rhythm.duration) } by {
    prove every reported: Orbit {
      if real.fits_at(reported, shown.rhythm) {
        real.dips_inside(due.window(), shown.rhythm.duration)
      }
    } by {
      planet.each_window_holds_its_dip(real, reported, shown.rhythm, due.window())
    }
  }
}

fn list(
  _: SignedIn<Text>,
  request: Request,
  id: Str,
  query: OptionalDates,
  wanted: pages.Wanted,
) -> Page<EphemerisView> {
  dates = query.checked()
  database.read(request, state => {
    all = error.found(with_report(state, id, dates))
    pages.first(all.filter(each => each.id > wanted.from), wanted.limit, each => each.id)
  })
}

// Returns the ephemerides of the thread that the report is in.
fn with_report(state: State, id: Str, dates: Dates?) -> List<EphemerisView>? {
  star = (try state.reports.get(id)).star
  all = signals.on_star(state.reports, star)
  signal = signals.holding(all, id)
  views_of(StarView(star, state.star(star)), signal, posts.on_star(state.no_dips, star), dates)
}

// Returns the star's ephemerides by thread, and then by id.
pub fn on_star(state: State, star: Str, dates: Dates) -> List<EphemerisView> {
  (view, no_dips) = (StarView(star, state.star(star)), posts.on_star(state.no_dips, star))
  signals.on_star(state.reports, star).flat_map(signal => views_of(view, signal, no_dips, dates))
}

fn views_of(
  star: StarView,
  signal: [Report],
  no_dips: [NoDip],
  dates: Dates?,
) -> List<EphemerisView> {
  proved require signal.all_distinct(report => report.id)
  spec all = combining.ephemerides_of(signal, no_dips)
  claim every shown in result { shown.star == star and signal.first()?.id == shown.thread }
  claim combining.use_each_once(all, combining.standing(signal, no_dips))
  claim result.size == all.size and every at in 0..all.size {
    all[at].is_sound() and result[at].shows(all[at], no_dips, dates)
  }

  combining.ephemerides_of(signal, no_dips)
    .map(each => EphemerisView(each, star, signal[0].id, no_dips, dates))
}

fn EphemerisView.new(
  combined: Ephemeris,
  star: StarView,
  thread: Str,
  no_dips: [NoDip],
  dates: Dates?,
) -> EphemerisView {
  require not combined.reports.is_empty()
  claim result.shows(combined, no_dips, dates) and result.star == star and result.thread == thread

  ruled_out = rulings.first(combined.rhythm, no_dips)
  (windows, more_windows) = if ruled_out is none and dates is some(given) {
    given.due_windows(combined.rhythm, max_windows)
  } else {
    ([], 0)
  }

  EphemerisView {
    id: combined.id(),
    star,
    thread,
    reports: combined.reports.map(report => report.id),
    rhythm: combined.rhythm,
    ruled_out,
    windows,
    more_windows,
  }
}
