// A thread as its readers see it, which is all that the board knows about one signal, and how it's
// put together.
import json { Json }
import ./combining { Ephemeris }
import ./link
import ./neighbors { are_different_stars, Batch, Neighbor }
import ./no_dips { NoDip, NoDipView }
import ./posts
import ./reports { LinkView }
import ./rhythm { Rhythm }
import ./rulings { RuledOut, rules_out, rules_out_any }
import ./same_signal { Pointer }
import ./signals { Report }
import ./stars { StarView }
import ./state { State }
import ./stray_light { Flag }

// Its id is that of its earliest report. It has the no-dips that rule out any of its reports or
// ephemerides. Its flags cover one batch of the star's neighbors, and `next_neighbor` is there if
// more remain.
pub data Thread {
  id: Text,
  star: StarView,
  reports: List<ThreadReport>,
  no_dips: List<NoDipView>,
  ruled_out_ephemerides: List<Text>,
  possibly_same_signal: List<Pointer>,
  possible_stray_light: List<Flag>,
  next_neighbor: Size?,
}

pub Thread is Json

// `link` says why the report is here. It's to one further up, so the first has none.
pub data ThreadReport {
  id: Text,
  author: Text,
  posted_at: Moment,
  rhythm: Rhythm,
  link: LinkView?,
  ruled_out: RuledOut?,
}

// All that the thread says of the signal is true of the board, and nothing is left out.
pub spec fn Thread.is_true_of(
  self,
  signal: [Report],
  state: State,
  star_id: Str,
  from_neighbor: Size,
) -> Bool {
  any evidence: Evidence {
    evidence.is_all_on(state, star_id, from_neighbor) and @follows_from(signal, evidence)
  }
}

spec fn Thread.follows_from(self, signal: [Report], evidence: Evidence) -> Bool {
  ephemerides = combining.ephemerides_of(signal, evidence.no_dips)
  signal.first()?.id == @id
    and @star == evidence.star
    and @has_reports(signal, evidence.no_dips)
    and signal.all_distinct(report => report.id)
    and are_decisive(@no_dips, signal, ephemerides, evidence.no_dips)
    and are_ruled_out_ids(@ruled_out_ephemerides, ephemerides, evidence.no_dips)
    and same_signal.are_pointers_of(@possibly_same_signal, signal, evidence.signals)
    and @has_flags(signal, evidence.nearby.neighbors)
    and @next_neighbor == evidence.nearby.next
}

pub spec fn Thread.is_linked_up(self) -> Bool {
  every at in 1..@reports.size { @reports[at].link is not none }
}

pub spec fn Thread.flags_each_star_once(self) -> Bool {
  @possible_stray_light.all_distinct(flag => flag.star.id)
}

// However many stars others put nearby, a thread is small enough to send. The number is
// README.md's, and not the constant that ends a batch, so that one slip can't change both.
pub spec fn Thread.has_few_flags(self) -> Bool { @possible_stray_light.size <= 200 }

// The thread has the signal's reports as they were posted, in order.
spec fn Thread.has_reports(self, signal: [Report], no_dips: [NoDip]) -> Bool {
  @reports.size == signal.size
    and every at in 0..signal.size { @reports[at].shows(signal[at], signal[..at], no_dips) }
}

spec fn ThreadReport.shows(self, report: Report, above: [Report], no_dips: [NoDip]) -> Bool {
  @id == report.id
    and @author == report.author_name
    and @posted_at == report.posted_at
    and @rhythm == report.content
    and is_first_link(@link, report, above)
    and rulings.is_first(@ruled_out, report.content.prediction(), no_dips)
}

spec fn is_first_link(shown: LinkView?, report: Report, above: [Report]) -> Bool {
  match shown {
    none => every other in above { not signals.agree(report, other) }
    some(view) => any at in 0..above.size {
      view.report == above[at].id
        and view.is_true_of(report.content, above[at].content)
        and every earlier in 0..at { not signals.agree(report, above[earlier]) }
    }
  }
}

spec fn is_decisive(no_dip: NoDip, signal: [Report], ephemerides: [Ephemeris]) -> Bool {
  (any report in signal { rules_out(no_dip.content, report.content.prediction()) })
    or any each in ephemerides { rules_out(no_dip.content, each.rhythm) }
}

// These are just the no-dips that rule out one of the reports or ephemerides, as they were
// posted, in order.
spec fn are_decisive(
  shown: [NoDipView],
  signal: [Report],
  ephemerides: [Ephemeris],
  no_dips: [NoDip],
) -> Bool {
  decisive = no_dips.filter(no_dip => is_decisive(no_dip, signal, ephemerides))
  shown.size == decisive.size and every at in 0..decisive.size { shown[at].shows(decisive[at]) }
}

spec fn are_ruled_out_ids(ids: [Text], ephemerides: [Ephemeris], no_dips: [NoDip]) -> Bool {
  due = ephemerides.filter(each => not rulings.stands(each.rhythm, no_dips))
  ids.size == due.size and every at in 0..due.size { due[at].reports.first()?.id == ids[at] }
}

// The thread has a flag for just those neighbors on which a report agrees with one of its own.
spec fn Thread.has_flags(self, signal: [Report], neighbors: [Neighbor]) -> Bool {
  sharing = neighbors.filter(neighbor => stray_light.shares_rhythm(signal, neighbor))
  @possible_stray_light.size == sharing.size
    and every at in 0..sharing.size { @possible_stray_light[at].is_true_of(signal, sharing[at]) }
}

// What all the threads of one star draw on.
pub type Evidence {
  star: StarView,
  pub readonly signals: List<List<Report>>,
  no_dips: List<NoDip>,
  nearby: Batch,
}

spec fn Evidence.is_all_on(self, state: State, star_id: Str, from_neighbor: Size) -> Bool {
  state.stars.row(star_id) is some(star)
    and @star == StarView { id: star_id, name: star.name, position: star.position }
    and @signals == signals.on_star(state.reports, star_id)
    and posts.are_all_on_star(@no_dips, state.no_dips, star_id)
    and @nearby.is_true_of(state, star_id, star.position, from_neighbor)
    and @nearby.is_within_limits()
}

pub fn Evidence.new(
  state: State,
  star_id: Str,
  take all: List<List<Report>>,
  from_neighbor: Size,
) -> Evidence {
  proved require all == signals.on_star(state.reports, star_id)
  claim result.is_all_on(state, star_id, from_neighbor)
  claim are_different_stars(result.nearby.neighbors)

  star = state.star(star_id)
  Evidence {
    star: StarView(star_id, star),
    signals: all,
    no_dips: posts.on_star(state.no_dips, star_id),
    nearby: Batch(state, star_id, star.position, from_neighbor),
  }
}

pub fn Evidence.thread(self, signal: [Report]) -> Thread {
  require not signal.is_empty()
  proved require signal.all_distinct(report => report.id)
  claim result.follows_from(signal, self)
  claim if signals.is_connected(signal) { result.is_linked_up() }
  claim if are_different_stars(@nearby.neighbors) { result.flags_each_star_once() }

  prove every a: Report, b: Report { signals.agree(a, b) == signals.agree(b, a) } by {
    link.agreement_is_mutual(a.content, b.content)
  }

  ephemerides = combining.ephemerides_of(signal, @no_dips)
  Thread {
    id: signal[0].id,
    star: @star,
    reports: List.filled_by(signal.size, at => @report(signal[at], above: signal[..at])),
    no_dips: decisive_no_dips(signal, ephemerides, @no_dips),
    ruled_out_ephemerides: ruled_out_ids(ephemerides, @no_dips),
    possibly_same_signal: same_signal.pointers(signal, @signals),
    possible_stray_light: @nearby.neighbors.filter_map(
      neighbor => stray_light.flag(signal, neighbor)
    ),
    next_neighbor: @nearby.next,
  }
}

fn Evidence.report(self, report: Report, above: [Report]) -> ThreadReport {
  claim result.shows(report, above, @no_dips)

  ThreadReport {
    id: report.id,
    author: report.author_name,
    posted_at: report.posted_at,
    rhythm: report.content,
    link: first_link(report, above),
    ruled_out: rulings.first(report.content.prediction(), @no_dips),
  }
}

fn decisive_no_dips(
  signal: [Report],
  ephemerides: [Ephemeris],
  no_dips: [NoDip],
) -> List<NoDipView> {
  claim are_decisive(result, signal, ephemerides, no_dips)

  reported = signal.map(report => report.content.prediction())
  combined = ephemerides.map(each => each.rhythm)
  no_dips
    .filter(
      no_dip => rules_out_any(no_dip.content, reported) or rules_out_any(no_dip.content, combined)
    )
    .map(no_dip => NoDipView(no_dip))
}

fn ruled_out_ids(ephemerides: [Ephemeris], no_dips: [NoDip]) -> List<Text> {
  claim are_ruled_out_ids(result, ephemerides, no_dips)

  ephemerides.filter(each => rulings.first(each.rhythm, no_dips) is not none).map(each => each.id())
}

fn first_link(report: Report, others: [Report]) -> LinkView? {
  claim is_first_link(result, report, others)

  for other in others {
    if link.between(report.content, other.content) is some(found) {
      return LinkView(other.id, found)
    }
  }

  none
}
