// Steps of the proofs in signals.stet.
part of signals

proof fn firm_chains_follow_the_rule(
  signals: [List<Report>],
  firm_ones: [Report],
  reports: [Report],
) {
  require share_out(signals, firm_ones) and every report in firm_ones { firm(report) }
  require every later in 0..signals.size {
    every earlier in 0..later { are_apart(signals[earlier], signals[later]) }
  }

  claim every signal in signals { is_built_up(signal, reports) }
  claim every a in firm_ones, b in firm_ones {
    if agree(b, a) { are_together(signals, a, b) }
  }

  same_reports_are_shared_out(signals, firm_ones)
  prove every a: Report, b: Report { agree(a, b) == agree(b, a) } by {
    link.agreement_is_mutual(a.content, b.content)
  }
}

proof fn counted_report_is_in_a_signal(signals: [List<Report>], report: Report) {
  require signals.sum(signal => copies(signal, report)) > 0
  claim any signal in signals { signal.has(report) }
}

proof fn same_reports_are_shared_out(signals: [List<Report>], reports: [Report]) {
  require share_out(signals, reports)
  claim every signal in signals {
    every report in signal { reports.has(report) }
  }

  claim every report in reports { are_together(signals, report, report) }
}

proof fn one_chain_takes_all(signal: [Report], chain: [Report], rest: [Report]) {
  require is_connected(signal) and not chain.is_empty() and are_apart(chain, rest)
  require every report: Report {
    copies(chain, report) + copies(rest, report) == copies(signal, report)
  }

  claim rest.is_empty()

  prove every a: Report, b: Report { agree(a, b) == agree(b, a) } by {
    link.agreement_is_mutual(a.content, b.content)
  }

  prove every report in signal { chain.has(report) or rest.has(report) }
  prove every report in chain { signal.has(report) and not rest.has(report) }
  prove every report in rest { signal.has(report) }
  prove every at in 0..signal.size { chain.has(signal[at]) == chain.has(signal[0]) }
}

proof fn nothing_is_shared_twice(signals: [List<Report>], reports: [Report]) {
  require posts.are_oldest_first(reports) and share_out(signals, reports)
  claim every later in 0..signals.size {
    every earlier in 0..later {
      every report in signals[later] { not signals[earlier].has(report) }
    }
  }

  prove every report: Report { copies(reports, report) <= 1 }
}

proof fn no_signal_repeats_an_id(signals: [List<Report>], reports: [Report]) {
  require posts.are_oldest_first(reports) and share_out(signals, reports)
  claim every signal in signals { signal.all_distinct(report => report.id) }

  same_reports_are_shared_out(signals, reports)
  prove every signal in signals {
    every report: Report { copies(signal, report) <= 1 }
  }
}

proof fn reordering_keeps_the_rule(
  signals: [List<Report>],
  ordered: [List<Report>],
  reports: [Report],
) {
  require share_out(signals, reports) and follow_the_rule(signals, reports)
  require ordered.size == signals.size
    and every at in 0..signals.size { is_reordered(ordered[at], signals[at]) }
  claim share_out(ordered, reports) and follow_the_rule(ordered, reports)
}

proof fn sorting_keeps_the_rule(
  signals: [List<Report>],
  sorted: [List<Report>],
  reports: [Report],
) {
  require posts.are_oldest_first(reports)
  require share_out(signals, reports) and follow_the_rule(signals, reports)
  require every signal in signals {
    every report in signal { signal[0].id <= report.id }
  }

  require is_permutation(sorted, signals)
  require every later in 0..sorted.size {
    every earlier in 0..later {
      sorted[earlier].is_empty()
        or sorted[later].is_empty()
        or sorted[earlier][0].id <= sorted[later][0].id
    }
  }

  claim are_signals_of(sorted, reports)
  claim every signal in sorted {
    every report in signal { reports.has(report) }
  }

  same_reports_are_shared_out(sorted, reports)
  nothing_is_shared_twice(sorted, reports)
}

spec fn have_same_sharper(guess: Report, these: [Report], those: [Report]) -> Bool {
  every report: Report {
    if sharper(report, guess) { these.has(report) == those.has(report) }
  }
}

// What a sharper report rests on is sharper too, and is the same on both boards.
proof fn sharper_rests_on_sharper(
  guess: Report,
  report: Report,
  other: Report,
  these: [Report],
  those: [Report],
) {
  require not firm(guess) and have_same_sharper(guess, these, those)
  claim if sharper(report, guess) and rests_on(report, other, these) {
    sharper(other, guess) and rests_on(report, other, those)
  }

  if sharper(report, guess) {
    prove every each: Report {
      if sharper(each, report) { these.has(each) == those.has(each) }
    }
  }
}

// Going back through `order`, a sharper report leads to the first one, without leaving its signal.
proof fn sharper_report_is_with_the_first(
  guess: Report,
  order: [Report],
  at: Int,
  these: [Report],
  signals: [List<Report>],
  those: [Report],
) {
  require not firm(guess) and have_same_sharper(guess, these, those)
  require is_built_up(order, these) and every report in order { these.has(report) }
  require posts.are_oldest_first(those)
    and share_out(signals, those)
    and follow_the_rule(signals, those)
  require 0 <= at < order.size and sharper(order[at], guess)
  claim are_together(signals, order[at], order[0])
  decreases at

  same_reports_are_shared_out(signals, those)
  nothing_is_shared_twice(signals, those)
  prove every earlier in 0..at {
    if rests_on(order[at], order[earlier], these) { are_together(signals, order[at], order[0]) }
  } by {
    sharper_rests_on_sharper(guess, order[at], order[earlier], these, those)
    sharper_report_is_with_the_first(guess, order, earlier, these, signals, those)
    prove are_together(signals, order[at], order[earlier])
  }
}

proof fn sharper_reports_stay_together(
  guess: Report,
  ours: [List<Report>],
  these: [Report],
  theirs: [List<Report>],
  those: [Report],
  a: Report,
  b: Report,
) {
  require not firm(guess) and have_same_sharper(guess, these, those)
  require sharper(a, guess) and sharper(b, guess) and posts.are_oldest_first(those)
  require are_signals_of(ours, these) and are_signals_of(theirs, those)
  claim if are_together(ours, a, b) { are_together(theirs, a, b) }

  same_reports_are_shared_out(ours, these)
  nothing_is_shared_twice(theirs, those)
  prove every order: List<Report> {
    if is_built_up(order, these)
        and order.has(a)
        and order.has(b)
        and (every report in order { these.has(report) }) {
      are_together(theirs, a, b)
    }
  } by {
    prove every at in 0..order.size {
      if sharper(order[at], guess) { are_together(theirs, order[at], order[0]) }
    } by {
      sharper_report_is_with_the_first(guess, order, at, these, theirs, those)
    }
  }
}
