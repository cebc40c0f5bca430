// Finds a star's other threads that may be the same signal, since a rough report can agree with
// reports in several threads and is in only one.
import ./link
import ./reports { LinkView }
import ./signals { Report }

// `report` is the first in our thread that agrees with one in `thread`, and `link` leads from it to
// the oldest there that it agrees with.
pub data Pointer { thread: Text, report: Text, link: LinkView }

spec fn agrees_with_any(report: Report, theirs: [Report]) -> Bool {
  any other in theirs { signals.agree(report, other) }
}

spec fn is_oldest_link(shown: LinkView, report: Report, theirs: [Report]) -> Bool {
  any oldest in theirs {
    shown.report == oldest.id
      and shown.is_true_of(report.content, oldest.content)
      and every other in theirs {
        if signals.agree(report, other) { oldest.id <= other.id }
      }
  }
}

spec fn Pointer.is_true_of(self, ours: [Report], theirs: [Report]) -> Bool {
  theirs.first()?.id == @thread and any at in 0..ours.size {
    @report == ours[at].id
      and is_oldest_link(@link, ours[at], theirs)
      and every earlier in 0..at { not agrees_with_any(ours[earlier], theirs) }
  }
}

spec fn should_point(ours: [Report], theirs: [Report]) -> Bool {
  ours.first()?.id != theirs.first()?.id and any report in ours { agrees_with_any(report, theirs) }
}

// There's one for each other signal in which a report agrees with one of ours, in their order.
pub spec fn are_pointers_of(pointers: [Pointer], ours: [Report], on_star: [List<Report>]) -> Bool {
  due = on_star.filter(theirs => should_point(ours, theirs))
  pointers.size == due.size and every at in 0..due.size { pointers[at].is_true_of(ours, due[at]) }
}

pub proof fn pointing_is_mutual(ours: [Report], theirs: [Report]) {
  claim should_point(ours, theirs) == should_point(theirs, ours)

  prove every a: Report, b: Report { signals.agree(a, b) == signals.agree(b, a) } by {
    link.agreement_is_mutual(a.content, b.content)
  }
}

pub fn pointers(ours: [Report], on_star: [List<Report>]) -> List<Pointer> {
  claim are_pointers_of(result, ours, on_star)

  on_star.filter_map(theirs => pointer(ours, theirs))
}

fn pointer(ours: [Report], theirs: [Report]) -> Pointer? {
  claim (result is not none) == should_point(ours, theirs)
  claim if result is some(found) { found.is_true_of(ours, theirs) }

  if ours.first()?.id == theirs.first()?.id { return none }
  for report in ours {
    shown = oldest_link(report, theirs) else continue
    return Pointer { thread: theirs[0].id, report: report.id, link: shown }
  }

  none
}

// A signal is in the order of its links, so the first report that agrees may not be the oldest.
fn oldest_link(report: Report, theirs: [Report]) -> LinkView? {
  claim (result is not none) == agrees_with_any(report, theirs)
  claim if result is some(shown) { is_oldest_link(shown, report, theirs) }

  var oldest: LinkView? = none
  for other in theirs {
    found = link.between(report.content, other.content) else continue
    if oldest is some(shown) and shown.report <= other.id { continue }
    oldest = LinkView(other.id, found)
  }

  oldest
}
