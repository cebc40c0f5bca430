// A slow, plain board, written from the rules in README.md and NOTES.md. It calls none of the
// server's code, and searches where the server divides. board.tests compares the two.
import json { Json }
import ./fit_model { Placed }
import ./planning { Dates }
import ./rhythm { Days, Prediction, Rhythm }
import ./samples { arcseconds_by_chord }
import ./sky { Position }
import ./watch { Watch }

// These are the replies as a client reads them.
pub data Star is Json { id: Text, name: Text, position: Position }
pub data NoDip is Json { id: Text, author: Text, posted_at: Moment, watch: Watch }
pub data Link { report: Text, ratio: Text, is_timing_ambiguous: Bool }
pub data Window { cycle: Int, start: Days, end: Days }
pub data DueWindow { cycle: Int, start: Days, end: Days, is_partial: Bool }
pub data RuledOut { by: Text, window: Window }
pub data Pointer { thread: Text, report: Text, link: Link }
pub data Flag { star: Star, arcseconds: F64, report: Text, link: Link }

pub data Report is Json {
  id: Text,
  star: Text,
  author: Text,
  posted_at: Moment,
  rhythm: Rhythm,
  links: List<Link>,
}

pub data ThreadReport {
  id: Text,
  author: Text,
  posted_at: Moment,
  rhythm: Rhythm,
  link: Link?,
  ruled_out: RuledOut?,
}

pub data Thread is Json {
  id: Text,
  star: Star,
  reports: List<ThreadReport>,
  no_dips: List<NoDip>,
  ruled_out_ephemerides: List<Text>,
  possibly_same_signal: List<Pointer>,
  possible_stray_light: List<Flag>,
}

pub data Ephemeris is Json {
  id: Text,
  star: Star,
  thread: Text,
  reports: List<Text>,
  rhythm: Prediction,
  ruled_out: RuledOut?,
  windows: List<DueWindow>,
  more_windows: Int,
}

pub type Content = report(Rhythm) | no_dip(Watch)
pub data Post { id: Text, star: Text, author: Text, posted_at: Moment, content: Content }

pub data Follow { member: Text, star: Text }

// The stars and posts are oldest first.
pub data Board { stars: List<Star> = [], posts: List<Post> = [], follows: List<Follow> = [] }

// The searches go this many beats or periods from a dip, which is past any date that's drawn.
const max_count = 100

// Returns the status that the star's keeper gets.
pub fn Board.remove_star(edit self, star: Str, keeper: Str) -> Int {
  if @posts.any(post => post.star == star and post.author != keeper) { return 409 }
  @stars.retain(each => each.id != star)
  @posts.retain(post => post.star != star)
  @follows.retain(follow => follow.star != star)
  204
}

pub fn Board.reports_on(self, star: Star) -> List<Report> {
  @posts.filter_map(post => {
    :report(rhythm) = post.content else return none
    if post.star != star.id { return none }
    Report {
      id: post.id,
      star: star.id,
      author: post.author,
      posted_at: post.posted_at,
      rhythm,
      links: [],
    }
  })
}

pub fn Board.no_dips_on(self, star: Star) -> List<NoDip> {
  @posts.filter_map(post => {
    :no_dip(watch) = post.content else return none
    if post.star != star.id { return none }
    NoDip { id: post.id, author: post.author, posted_at: post.posted_at, watch }
  })
}

pub fn Board.linked_reports_on(self, star: Star) -> List<Report> {
  reports = @reports_on(star)
  reports.map(report => Report { ..report, links: links(report, reports) })
}

pub fn Board.threads_on(self, star: Star) -> List<Thread> {
  reports = @reports_on(star)
  var signals = List<List<Report>>()
  for report in reports {
    if signals.any(signal => signal.has(report)) { continue }
    reached = spread(report, reports, (a, b) => is_tied(a, b, reports) or is_tied(b, a, reports))
    members = reports.filter(each => reached.has(each))
    signals.push(spread(report, members, (a, b) => link(a, b) is not none))
  }

  signals.map(signal => @thread(star, signal, others: signals.filter(other => other != signal)))
}

pub fn Board.followed_by(self, member: Str) -> List<Star> {
  @stars.filter(star => @follows.has(Follow { member, star: star.id }))
}

pub fn Board.feed_of(self, member: Str) -> List<Thread> {
  var by_latest_post = List<Star>()
  for post in reverse @posts {
    for star in @followed_by(member) {
      if star.id == post.star { by_latest_post.push_unique(star) }
    }
  }

  by_latest_post.flat_map(star => @threads_on(star))
}

pub fn Board.forecast_of(self, member: Str, dates: Dates) -> List<Ephemeris> {
  @followed_by(member)
    .flat_map(star => @threads_on(star))
    .flat_map(thread => ephemerides(thread, @no_dips_on(thread.star), dates))
    .filter(ephemeris => not ephemeris.windows.is_empty())
}

fn spread(first: Report, reports: [Report], leads_to: fn(Report, Report) -> Bool) -> List<Report> {
  var reached: List<Report> = [first]
  for at in 0..reports.size {
    for other in reports {
      if at < reached.size and leads_to(reached[at], other) { reached.push_unique(other) }
    }
  }

  reached
}

// Whether the first report has to be in the second's thread.
fn is_tied(report: Report, other: Report, reports: [Report]) -> Bool {
  if link(report, other) is none { return false }
  if is_firm(report) { is_firm(other) } else { goes_with(report, reports) == other.id }
}

fn is_firm(report: Report) -> Bool {
  report.rhythm.period_uncertainty.units <= report.rhythm.period.units / 1_000
}

// It's negative if a's uncertainty is the smaller share of its period.
fn excess_share(a: Rhythm, b: Rhythm) -> i128 {
  i128(a.period_uncertainty.units) * i128(b.period.units)
    - i128(b.period_uncertainty.units) * i128(a.period.units)
}

fn is_sharper(a: Report, b: Report, reports: [Report]) -> Bool {
  excess = excess_share(a.rhythm, b.rhythm)
  if excess != 0 { return excess < 0 }
  a != b and reports.first_where(each => each == a or each == b) == a
}

const ratios_by_simplicity: [(Str, Str)] = [
  ("1:1", "1:1"),
  ("1:2", "2:1"),
  ("1:3", "3:1"),
  ("2:3", "3:2"),
  ("1:4", "4:1"),
  ("3:4", "4:3"),
]

fn goes_with(rough: Report, reports: [Report]) -> Text? {
  sharper = reports.filter(other => is_sharper(other, rough, reports))
  counted =
    links(rough, sharper).filter(each => each.ratio == "1:1" or not each.is_timing_ambiguous)
  for (ratio, inverse) in ratios_by_simplicity {
    at_ratio = counted.filter(each => each.ratio == ratio or each.ratio == inverse)
    rivals = sharper.filter(other => at_ratio.any(each => each.report == other.id))
    for rival in rivals {
      if not rivals.any(other => is_sharper(other, rival, reports)) { return rival.id }
    }
  }

  none
}

fn Board.thread(self, star: Star, signal: [Report], others: [List<Report>]) -> Thread {
  no_dips = @no_dips_on(star)
  thread = Thread {
    id: signal[0].id,
    star,
    reports: List.filled_by(signal.size, at => ThreadReport {
      id: signal[at].id,
      author: signal[at].author,
      posted_at: signal[at].posted_at,
      rhythm: signal[at].rhythm,
      link: links(signal[at], signal[..at]).first(),
      ruled_out: no_dips
        .filter_map(no_dip => ruling(no_dip, as_predicted(signal[at].rhythm)))
        .first(),
    }),
    no_dips: [],
    ruled_out_ephemerides: [],
    possibly_same_signal: others.filter_map(other => @pointer(star, signal, other)),
    possible_stray_light: @flags(star, signal),
  }

  combined = ephemerides(thread, no_dips, dates: none)
  rhythms = signal.map(report => as_predicted(report.rhythm)) + combined.map(each => each.rhythm)
  Thread {
    ..thread,
    no_dips: no_dips.filter(no_dip => rhythms.any(rhythm => ruling(no_dip, rhythm) is not none)),
    ruled_out_ephemerides: combined.filter(each => each.ruled_out is not none).map(each => each.id),
  }
}

fn Board.pointer(self, star: Star, signal: [Report], other: [Report]) -> Pointer? {
  oldest_first = @reports_on(star).filter(report => other.has(report))
  for report in signal {
    found = links(report, oldest_first).first() else continue
    return Pointer { thread: other[0].id, report: report.id, link: found }
  }

  none
}

fn Board.flags(self, star: Star, signal: [Report]) -> List<Flag> {
  var flags = List<Flag>()
  for other in @stars.sorted_by(each => arcseconds_by_chord(star.position, each.position)) {
    distance = arcseconds_by_chord(star.position, other.position)
    if other.id == star.id or distance > 150.0 { continue }
    arcseconds = (distance * 100.0).round() / 100.0
    candidates = signal.flat_map(report => links(report, @reports_on(other)).map(found => {
      Flag { star: other, arcseconds, report: report.id, link: found }
    }))

    flags.push(strongest(candidates) else continue)
  }

  flags
}

fn strongest(flags: [Flag]) -> Flag? {
  for is_ambiguous in [false, true] {
    for (ratio, inverse) in ratios_by_simplicity {
      for flag in flags {
        is_at_ratio = flag.link.ratio == ratio or flag.link.ratio == inverse
        if is_at_ratio and flag.link.is_timing_ambiguous == is_ambiguous { return flag }
      }
    }
  }

  none
}

pub fn ephemerides(thread: Thread, no_dips: [NoDip], dates: Dates?) -> List<Ephemeris> {
  standing =
    thread.reports.filter(report => report.ruled_out is none).sorted_by(report => report.id[..])
  combine(standing.map(report => (report.id, report.rhythm))).map(((reports, rhythm)) => {
    ruled_out = no_dips.filter_map(no_dip => ruling(no_dip, rhythm)).first()
    due = if ruled_out is none and dates is some(given) { due_windows(given, rhythm) } else { [] }
    Ephemeris {
      id: reports[0],
      star: thread.star,
      thread: thread.id,
      reports,
      rhythm,
      ruled_out,
      windows: due.first_items(20),
      more_windows: max(due.size - 20, 0),
    }
  })
}

// Takes reports' ids and rhythms, oldest first, and returns each ephemeris' ids and rhythm.
pub fn combine(reports: [(Text, Rhythm)]) -> List<(List<Text>, Prediction)> {
  var left = copy reports, found = List<(List<Text>, Prediction)>()
  while not left.is_empty() {
    var first = left[0]
    for other in left {
      if excess_share(other.1, first.1) < 0 { first = other }
    }

    var ids: List<Text> = [first.0], joined: List<Placed> = [Placed { rhythm: first.1, count: 0 }]
    for (id, rhythm) in left.sorted_by(other => (other.1.dip_time - first.1.dip_time).abs()) {
      if id != first.0 and fit_model.places(rhythm, joined) is [only] {
        ids.push(id)
        joined.push(only)
      }
    }

    left.retain(report => not ids.has(report.0))
    found.push((ids, fit_model.rhythm_of_all(joined)))
  }

  reports.flat_map(report => found.filter(each => each.0[0] == report.0))
}

fn as_predicted(rhythm: Rhythm) -> Prediction {
  Rhythm { period, period_uncertainty, dip_time, dip_time_uncertainty, duration } = rhythm
  Prediction { period, period_uncertainty, dip_time, dip_time_uncertainty, duration }
}

fn ruling(no_dip: NoDip, rhythm: Prediction) -> RuledOut? {
  Watch { start, end } = no_dip.watch
  all = windows(rhythm)
  RuledOut { by: no_dip.id, window: try all.first_where(window => is_inside(window, start, end)) }
}

fn due_windows(dates: Dates, rhythm: Prediction) -> List<DueWindow> {
  windows(rhythm).filter_map(window => {
    Window { cycle, start, end } = window
    if not (dates.start * 2 <= start + end <= dates.end * 2) { return none }
    DueWindow { cycle, start, end, is_partial: not is_inside(window, dates.start, dates.end) }
  })
}

fn is_inside(window: Window, start: Days, end: Days) -> Bool {
  start <= window.start and window.end <= end
}

fn windows(rhythm: Prediction) -> List<Window> {
  length = rhythm.duration?.units else 0
  half_dip = Days.units(length - length / 2)
  var all = List<Window>()
  for cycle in -max_count..=max_count {
    due = rhythm.dip_time + rhythm.period * cycle
    margin = rhythm.dip_time_uncertainty + rhythm.period_uncertainty * cycle.abs() + half_dip
    all.push(Window { cycle, start: due - margin, end: due + margin })
  }

  all
}

fn links(report: Report, others: [Report]) -> List<Link> {
  others.filter(other => other.id != report.id).filter_map(other => link(report, other))
}

fn link(ours: Report, theirs: Report) -> Link? {
  for larger in 1..=4 {
    for smaller in 1..=larger {
      if larger.gcd(smaller) > 1 { continue }
      both_ways = [(smaller, larger), (larger, smaller)]
      for (m, n) in if is_lesser(ours.rhythm, theirs.rhythm) {
        both_ways[..]
      } else {
        both_ways.reversed()
      } {
        counts = counts_that_fit(ours.rhythm, m, theirs.rhythm, n)
        if counts > 0 {
          return Link { report: theirs.id, ratio: "{m}:{n}", is_timing_ambiguous: counts > 1 }
        }
      }
    }
  }

  none
}

fn is_lesser(a: Rhythm, b: Rhythm) -> Bool {
  (a.period, a.period_uncertainty, a.dip_time, a.dip_time_uncertainty)
    <= (b.period, b.period_uncertainty, b.dip_time, b.dip_time_uncertainty)
}

// A whole number of beats that has to last from `least` to `most`.
data Span { beats: Int, least: Days, most: Days }

fn span(beats: Int, length: Days, uncertainty: Days) -> Span {
  Span { beats, least: length - uncertainty, most: length + uncertainty }
}

// One beat suits all the spans unless one of them needs it longer than another allows.
fn share_a_beat(spans: [Span]) -> Bool {
  spans.all(a => spans.all(b => a.least * b.beats <= b.most * a.beats))
}

fn counts_that_fit(a: Rhythm, m: Int, b: Rhythm, n: Int) -> Int {
  (first, second) =
    (span(m, a.period, a.period_uncertainty), span(n, b.period, b.period_uncertainty))
  if not share_a_beat([first, second]) { return 0 }

  (gap, slack) = ((a.dip_time - b.dip_time).abs(), a.dip_time_uncertainty + b.dip_time_uncertainty)
  var total = 0
  for beats in 0..=max_count {
    if share_a_beat([first, second, span(beats, gap, slack)]) { total += 1 }
  }

  total
}
