// Sorts a star's reports into signals. A signal has the firm reports that a chain of links between
// them connects. A rough report goes with one sharper report, so it can't join two signals.
part signal_lemmas

import ./anchors { firm, is_anchor, is_firm, sharper }
import ./link
import ./posts { Entry, Posts }
import ./rhythm { Rhythm }

pub type Report = Entry<Rhythm>

// The claims speak of the rhythms themselves, so a slip in `are_linked` can't change them too.
pub spec fn agree(a: Report, b: Report) -> Bool { not link.never_agree(a.content, b.content) }

fn are_linked(a: Report, b: Report) -> Bool {
  claim result == agree(a, b)

  link.between(a.content, b.content) is not none
}

// Each report but the first agrees with one before it.
pub spec fn is_connected(signal: [Report]) -> Bool {
  every later in 1..signal.size {
    any earlier in 0..later { agree(signal[earlier], signal[later]) }
  }
}

spec fn are_apart(these: [Report], those: [Report]) -> Bool {
  every a in these {
    every b in those { not agree(a, b) }
  }
}

// Each signal begins with its earliest report, and the signals are in the order of those.
spec fn are_in_order(signals: [List<Report>]) -> Bool {
  (every signal in signals {
    every report in signal { signal[0].id <= report.id }
  })
    and every later in 0..signals.size {
      every earlier in 0..later { signals[earlier][0].id < signals[later][0].id }
    }
}

// No report is lost or shown twice, and each is linked to the rest of its signal.
spec fn share_out(signals: [List<Report>], reports: [Report]) -> Bool {
  (every signal in signals { not signal.is_empty() and is_connected(signal) })
    and every report: Report {
      signals.sum(signal => copies(signal, report)) == copies(reports, report)
    }
}

spec fn are_together(signals: [List<Report>], a: Report, b: Report) -> Bool {
  any signal in signals { signal.has(a) and signal.has(b) }
}

// The rule puts the report in the other's signal.
spec fn rests_on(report: Report, other: Report, reports: [Report]) -> Bool {
  if firm(report) {
    firm(other) and agree(other, report)
  } else {
    is_anchor(other, report, reports)
  }
}

// Each report but the first rests on one before it.
spec fn is_built_up(signal: [Report], reports: [Report]) -> Bool {
  every later in 1..signal.size {
    any earlier in 0..later { rests_on(signal[later], signal[earlier], reports) }
  }
}

spec fn have_same_reports(these: [Report], those: [Report]) -> Bool {
  (every report in these { those.has(report) }) and every report in those { these.has(report) }
}

// Reports share a signal where the rule says so, and for no other reason.
spec fn follow_the_rule(signals: [List<Report>], reports: [Report]) -> Bool {
  (every report in reports, other in reports {
    if rests_on(report, other, reports) { are_together(signals, report, other) }
  })
    and every signal in signals {
      any order: List<Report> {
        have_same_reports(order, signal) and is_built_up(order, reports)
      }
    }
}

pub spec fn are_signals_of(signals: [List<Report>], reports: [Report]) -> Bool {
  share_out(signals, reports) and follow_the_rule(signals, reports) and are_in_order(signals)
}

pub fn on_star(stored: Posts<Rhythm>, star: Str) -> List<List<Report>> {
  claim any reports: List<Report> {
    posts.are_all_on_star(reports, stored, star) and are_signals_of(result, reports)
  }

  claim every signal in result { not signal.is_empty() and is_connected(signal) }
  claim every signal in result { signal.all_distinct(report => report.id) }
  claim every signal in result {
    every report in signal { stored.row(report.id)?.star == star }
  }

  group(posts.on_star(stored, star))
}

// Returns the signal that has the report. The signals are all of those on the report's star.
pub fn holding(signals: [List<Report>], report_id: Str) -> read List<Report> {
  signals.first_where(signal => signal.any(report => report.id == report_id))
    else panic("every report is in a signal")
}

pub fn group(reports: [Report]) -> List<List<Report>> {
  proved require posts.are_oldest_first(reports)
  claim are_signals_of(result, reports)
  claim every signal in result {
    every report in signal { reports.has(report) }
  }

  claim every signal in result { signal.all_distinct(report => report.id) }

  gathered = gather(reports)
  ordered = gathered.map(signal => in_order_of_links(signal))
  proof reordering_keeps_the_rule(gathered, ordered, reports)
  spec unsorted = ordered
  sorted = ordered.sorted_by(signal => signal[0].id[..])
  proof sorting_keeps_the_rule(unsorted, sorted, reports)
  proof no_signal_repeats_an_id(sorted, reports)
  sorted
}

// Posting or withdrawing a rough report never changes which sharper reports share a signal.
pub proof fn a_guess_leaves_sharper_reports_alone(
  guess: Report,
  without_it: [Report],
  with_it: [Report],
  a: Report,
  b: Report,
) {
  require posts.are_oldest_first(without_it) and posts.are_oldest_first(with_it)
  require every report: Report {
    with_it.has(report) == (report == guess or without_it.has(report))
  }

  require not firm(guess) and sharper(a, guess) and sharper(b, guess)
  claim are_together(group(with_it), a, b) == are_together(group(without_it), a, b)

  sharper_reports_stay_together(guess, group(with_it), with_it, group(without_it), without_it, a, b)
  sharper_reports_stay_together(guess, group(without_it), without_it, group(with_it), with_it, a, b)
}

// Decides which reports share a signal. An anchor is sharper than its report, so it's placed first.
fn gather(reports: [Report]) -> List<List<Report>> {
  proved require posts.are_oldest_first(reports)
  claim share_out(result, reports) and follow_the_rule(result, reports)

  ranked = anchors.sharpest_first(reports)
  var signals = firm_signals(reports)
  for at, report in ranked {
    // Placing a rough report leaves each signal connected, and built by the rule.
    invariant every signal in signals {
      not signal.is_empty() and is_connected(signal) and is_built_up(signal, reports)
    }

    invariant every each: Report {
      signals.sum(signal => copies(signal, each))
        == if firm(each) { copies(reports, each) } else { copies(ranked[..at], each) }
    }

    invariant every each in reports, other in reports {
      if (firm(each) or ranked[..at].has(each)) and rests_on(each, other, reports) {
        are_together(signals, each, other)
      }
    }

    if is_firm(report) { continue }
    proof anchors.anchor_depends_on_sharper(report, ranked[..at], reports)
    if anchors.choose(report, ranked[..at]) is some(anchor) {
      prove copies(ranked[..at], anchor) > 0 and copies(reports, anchor) > 0
      proof counted_report_is_in_a_signal(signals, anchor)
      add_beside(edit signals, report, anchor, proof_only(reports))
    } else {
      signals.push([report])
    }
  }

  signals
}

// The signals as they are before any rough report is placed.
fn firm_signals(reports: [Report]) -> List<List<Report>> {
  claim every signal in result {
    not signal.is_empty() and is_connected(signal) and is_built_up(signal, reports)
  }

  claim every each: Report {
    result.sum(signal => copies(signal, each)) == if firm(each) { copies(reports, each) } else { 0 }
  }

  claim every a in reports, b in reports {
    if firm(a) and firm(b) and agree(b, a) { are_together(result, a, b) }
  }

  firm_ones = reports.filter(is_firm)
  signals = chains(firm_ones)
  proof firm_chains_follow_the_rule(signals, firm_ones, reports)
  signals
}

fn add_beside(
  edit signals: List<List<Report>>,
  report: Report,
  anchor: Report,
  reports: ProofOnly<List<Report>>,
) {
  proved require rests_on(report, anchor, reports) and agree(report, anchor)
  proved require any signal in signals { signal.has(anchor) }
  proved require every signal in signals {
    not signal.is_empty() and is_connected(signal) and is_built_up(signal, reports)
  }

  claim every signal in signals {
    not signal.is_empty() and is_connected(signal) and is_built_up(signal, reports)
  }

  claim every each: Report {
    signals.sum(signal => copies(signal, each))
      == (old signals).sum(signal => copies(signal, each)) + if each == report { 1 } else { 0 }
  }

  claim are_together(signals, report, anchor)
  claim every a: Report, b: Report {
    if are_together(old signals, a, b) { are_together(signals, a, b) }
  }

  proof link.agreement_is_mutual(report.content, anchor.content)
  home = signals.find_where(signal => signal.has(anchor)) else panic("an anchor is placed")
  signals[home].push(report)
}

// The earliest report comes first, then those linked to it, then those linked to the second.
fn in_order_of_links(signal: [Report]) -> List<Report> {
  proved require not signal.is_empty() and is_connected(signal)
  claim is_reordered(result, signal)

  var rest = signal.sorted_by(report => report.id[..])
  chain = take_first_chain(edit rest)
  proof one_chain_takes_all(signal, chain, rest)
  chain
}

spec fn is_reordered(ordered: [Report], signal: [Report]) -> Bool {
  not ordered.is_empty()
    and is_connected(ordered)
    and have_same_reports(ordered, signal)
    and (every report: Report { copies(ordered, report) == copies(signal, report) })
    and every report in ordered { ordered[0].id <= report.id }
}

// Each of these has all the reports that a chain of links connects.
fn chains(reports: [Report]) -> List<List<Report>> {
  claim share_out(result, reports)
  claim every later in 0..result.size {
    every earlier in 0..later { are_apart(result[earlier], result[later]) }
  }

  var signals = List<List<Report>>(), rest = copy reports
  while not rest.is_empty() {
    invariant every signal in signals {
      not signal.is_empty() and is_connected(signal) and are_apart(signal, rest)
    }

    invariant every report: Report {
      signals.sum(signal => copies(signal, report)) + copies(rest, report)
        == copies(reports, report)
    }

    signals.push(take_first_chain(edit rest))
  }

  signals
}

pub spec fn copies(reports: [Report], report: Report) -> Int {
  reports.count(each => each == report)
}

// Removes the first report and all that it's connected to, breadth first.
fn take_first_chain(edit rest: List<Report>) -> List<Report> {
  require not rest.is_empty()
  claim not result.is_empty() and is_connected(result) and are_apart(result, rest)
  claim every report: Report {
    copies(result, report) + copies(rest, report) == copies(old rest, report)
  }

  claim every report in result { (old rest).has(report) }
  claim every report in rest { (old rest).has(report) }
  claim result[0] == (old rest)[0]
  claim if posts.are_oldest_first(old rest) {
    posts.are_oldest_first(rest) and every report in rest { result[0].id < report.id }
  }

  var signal: List<Report> = [rest.remove(0)], searched = 0
  while searched < signal.size {
    // A report that has been searched from has no links left outside the signal.
    invariant every at in 0..searched {
      every other in rest { not agree(signal[at], other) }
    }

    found = rest.filter(other => are_linked(signal[searched], other))
    if not found.is_empty() {  // Most searches find nothing, and then need no second pass.
      rest.retain(other => not are_linked(signal[searched], other))
    }

    signal.append(found)
    searched += 1
  }

  signal
}
