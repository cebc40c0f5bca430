// Sorts a star's reports into signals. A signal is all the reports that a chain of links connects.
import ./link
import ./posts { Entry }
import ./rhythm { Rhythm }

pub type Report = Entry<Rhythm>

fn are_linked(a: Report, b: Report) -> Bool { link.between(a.content, b.content) is not none }

// Each report but the first is linked to one before it.
spec fn is_connected(signal: [Report]) -> Bool {
  every later in 1..signal.size {
    any earlier in 0..later { are_linked(signal[earlier], signal[later]) }
  }
}

spec fn are_apart(these: [Report], those: [Report]) -> Bool {
  every a in these {
    every b in those { not are_linked(a, b) }
  }
}

// Each signal begins with its earliest report, and the signals are in the order of those.
pub fn group(reports: [Report]) -> List<List<Report>> {
  claim every signal in result { not signal.is_empty() and is_connected(signal) }
  claim every later in 0..result.size {
    every earlier in 0..later { are_apart(result[earlier], result[later]) }
  }

  // No report is lost, or shown twice.
  claim every report: Report {
    result.sum(signal => copies(signal, report)) == copies(reports, report)
  }

  var signals = List<List<Report>>(), rest = copy reports
  while not rest.is_empty() {
    invariant every signal in signals {
      not signal.is_empty() and is_connected(signal) and are_apart(signal, rest)
    }

    invariant every report: Report {
      signals.sum(signal => copies(signal, report)) + copies(rest, report)
        == copies(reports, report)
    }

    signals.push(take_first_signal(edit rest))
  }

  signals
}

spec fn copies(reports: [Report], report: Report) -> Int { reports.count(each => each == report) }

// Removes the first report and all that it's connected to, breadth first.
fn take_first_signal(edit rest: List<Report>) -> List<Report> {
  require not rest.is_empty()
  claim not result.is_empty() and is_connected(result) and are_apart(result, rest)
  claim every report: Report {
    copies(result, report) + copies(rest, report) == copies(old rest, report)
  }

  claim every report in result { (old rest).has(report) }
  claim every report in rest { (old rest).has(report) }

  var signal: List<Report> = [rest.remove(0)], searched = 0
  while searched < signal.size {
    invariant 0 <= searched <= signal.size and signal.size >= 1

    // A report that has been searched from has no links left outside the signal.
    invariant every at in 0..searched {
      every other in rest { not are_linked(signal[at], other) }
    }

    found = rest.filter(other => are_linked(signal[searched], other))
    rest.retain(other => not are_linked(signal[searched], other))
    signal.append(found)
    searched += 1
  }

  signal
}
