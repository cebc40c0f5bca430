// The route for a thread's ephemerides, which say which periods stand and when to watch.
import error
import json { Json }
import server/http { Request, SignedIn }
import server/verbs { Verbs }
import ./ephemeris
import ./no_dips { NoDip }
import ./pages { Page }
import ./posts
import ./rhythm { JulianDate, Prediction }
import ./signals { Report }
import ./stars { StarView }
import ./state { database, State }
import ./threads { RuledOut }
import ./watch { Watch, Window }

pub fn add_routes(edit router: http.Router<Text>) {
  router.read("GET /threads/:id/ephemerides", list)
}

// Its id is that of its sharpest report, which is the first.
pub data EphemerisView {
  id: Text,
  star: StarView,
  thread: Text,
  reports: List<Text>,
  rhythm: Prediction,
  ruled_out: RuledOut?,
  windows: List<Window>,
}

pub EphemerisView is Json

const max_windows = 20

data Dates { start: JulianDate?, end: JulianDate? }
Dates is http.Query { null_is_none = false }

fn Dates.span(self) -> Watch? {
  match (@start, @end) {
    (none, none) => none
    (some(start), some(end)) if start < end => Watch { start, end }
    else => fail error.bad_request("start and end go together, and start must be before end")
  }
}

fn list(
  _: SignedIn<Text>,
  request: Request,
  id: Str,
  dates: Dates,
  wanted: pages.Wanted,
) -> Page<EphemerisView> {
  span = dates.span()
  database.read(request, state => {
    all = error.found(with_report(state, id, span))
    pages.first(all.filter(each => each.id > wanted.from), wanted.limit, each => each.id)
  })
}

// Returns the ephemerides of the thread that the report is in.
fn with_report(state: State, id: Str, span: Watch?) -> List<EphemerisView>? {
  star = (try state.reports.get(id)).star
  all = threads.signals_on(state, star)
  signal = all.first_where(each => each.any(report => report.id == id))
    else panic("every report is in a signal")
  of_signal(StarView(star, state.star(star)), signal, posts.on_star(state.no_dips, star), span)
}

// Returns the star's ephemerides by thread, and then by id.
pub fn on_star(state: State, star: Str, span: Watch) -> List<EphemerisView> {
  (view, no_dips) = (StarView(star, state.star(star)), posts.on_star(state.no_dips, star))
  threads.signals_on(state, star).flat_map(signal => of_signal(view, signal, no_dips, span))
}

fn of_signal(
  star: StarView,
  signal: [Report],
  no_dips: [NoDip],
  span: Watch?,
) -> List<EphemerisView> {
  standing =
    signal.filter(report => threads.first_ruling(no_dips, report.content.prediction()) is none)
  ephemeris.combine(standing).map(combined => {
    ruled_out = threads.first_ruling(no_dips, combined.rhythm)
    EphemerisView {
      id: combined.id(),
      star,
      thread: signal[0].id,
      reports: combined.reports.map(report => report.id),
      rhythm: combined.rhythm,
      ruled_out,
      windows: if ruled_out is none and span is some(watch) {
        watch.covered_windows(combined.rhythm, max_windows)
      } else {
        []
      },
    }
  })
}
