// The routes for reports of a repeating dip.
import error
import json { Json }
import server/http { Created, Reply, Request, Response, SignedIn }
import server/verbs { Verbs }
import ./link { Link }
import ./posts { Post }
import ./rhythm { Rhythm }
import ./state { database, State }

pub fn add_routes(edit router: http.Router<Text>) {
  router.write("POST /stars/:id/reports", create)
  router.read("GET /reports/:id", show)
  router.write("DELETE /reports/:id", withdraw)
}

// A link to `report`. A ratio of "2:1" means that this side's period is double that report's.
pub data LinkView { report: Text, ratio: Text, is_timing_ambiguous: Bool }
pub LinkView is Json

pub spec fn LinkView.states(self, found: Link) -> Bool {
  @ratio.bytes == signed_decimal(found.ratio.first) + [':'] + signed_decimal(found.ratio.second)
    and @is_timing_ambiguous == found.is_timing_ambiguous
}

// What the reader is told is true, with our period first in the ratio.
pub spec fn LinkView.is_true_of(self, ours: Rhythm, theirs: Rhythm) -> Bool {
  any found: Link { found.is_true_of(ours, theirs) and @states(found) }
}

pub fn LinkView.new(report: Str, found: Link) -> LinkView {
  claim result.report == report and result.states(found)

  LinkView {
    report,
    ratio: "{found.ratio.first}:{found.ratio.second}",
    is_timing_ambiguous: found.is_timing_ambiguous,
  }
}

data ReportView is Json {
  id: Text,
  star: Text,
  author: Text,
  posted_at: Moment,
  rhythm: Rhythm,
  links: List<LinkView>,
}

spec fn should_link(state: State, id: Str, report: Post<Rhythm>, other_id: Str) -> Bool {
  other_id != id
    and state.reports.row(other_id) is some(other)
    and other.star == report.star
    and not link.never_agree(report.content, other.content)
}

fn ReportView.new(state: State, id: Str, report: Post<Rhythm>) -> ReportView {
  claim result.id == id and result.star == report.star and result.rhythm == report.content
  claim result.author == report.author_name and result.posted_at == report.posted_at

  // Each link is to another report on the same star, and is true.
  claim every shown in result.links {
    state.reports.row(shown.report) is some(other)
      and shown.report != id
      and other.star == report.star
      and shown.is_true_of(report.content, other.content)
  }

  // None is left out.
  claim every other_id: Text {
    if should_link(state, id, report, other_id) {
      any shown in result.links { shown.report == other_id }
    }
  }

  var links = List<LinkView>()
  for other in state.reports.all_with_key(it => it.star, report.star) {
    invariant every other_id: Text {
      if should_link(state, id, report, other_id) and _rest.rows_left().get(other_id) is none {
        any shown in links { shown.report == other_id }
      }
    }

    if other.key() != id and link.between(report.content, other.value().content) is some(found) {
      links.push(LinkView(other.key(), found))
    }
  }

  ReportView {
    id,
    star: report.star,
    author: report.author_name,
    posted_at: report.posted_at,
    rhythm: report.content,
    links,
  }
}

fn create(caller: SignedIn<Text>, request: Request, id: Str, reported: Rhythm) -> Response {
  database.write(request, caller, (state, tx) => {
    if not state.stars.has(id) { fail error.not_found() }
    report_id = tx.new_id()
    report = posts.new(tx, id, reported)
    state.reports.insert(report_id, report)
    Created(ReportView(state, report_id, report)).respond()
  })
}

fn show(_: SignedIn<Text>, request: Request, id: Str) -> ReportView {
  database.read(request, state => ReportView(state, id, error.found(state.reports.get(id))))
}

fn withdraw(caller: SignedIn<Text>, request: Request, id: Str) -> Response {
  database.write(request, caller, (state, tx) => {
    posts.withdraw(edit state.reports, tx, id)
    http.empty(204)
  })
}
