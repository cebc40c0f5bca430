// The routes for reports of a repeating dip.
import error
import json { Json }
import server/http { Created, Reply, Request, Response, SignedIn }
import server/verbs { Verbs }
import ./link { Link }
import ./posts { Post }
import ./rhythm { Rhythm }
import ./state { database, State }

pub fn add_routes(edit router: http.Router<Text>) {
  router.write("POST /stars/:id/reports", create)
  router.read("GET /reports/:id", show)
  router.write("DELETE /reports/:id", withdraw)
}

// A link to `report`. A ratio of "2:1" means that this side's period is double that report's.
pub data LinkView { report: Text, ratio: Text, is_timing_ambiguous: Bool }
pub LinkView is Json

pub fn LinkView.new(report: Str, found: Link) -> LinkView {
  LinkView {
    report,
    ratio: "{found.ratio.first}:{found.ratio.second}",
    is_timing_ambiguous: found.is_timing_ambiguous,
  }
}

data ReportView is Json {
  id: Text,
  star: Text,
  author: Text,
  posted_at: Moment,
  rhythm: Rhythm,
  links: List<LinkView>,
}

fn ReportView.new(state: State, id: Str, report: Post<Rhythm>) -> ReportView {
  var links = List<LinkView>()
  for other in state.reports.all_with_key(it => it.star, report.star) {
    if other.key() != id and link.between(report.content, other.value().content) is some(found) {
      links.push(LinkView(other.key(), found))
    }
  }

  ReportView {
    id,
    star: report.star,
    author: report.author_name,
    posted_at: report.posted_at,
    rhythm: report.content,
    links,
  }
}

fn create(caller: SignedIn<Text>, request: Request, id: Str, reported: Rhythm) -> Response {
  database.write(request, caller, (state, tx) => {
    if not state.stars.has(id) { fail error.not_found() }
    report_id = tx.new_id()
    report = posts.new(tx, id, reported)
    state.reports.insert(report_id, report)
    Created(ReportView(state, report_id, report)).respond()
  })
}

fn show(_: SignedIn<Text>, request: Request, id: Str) -> ReportView {
  database.read(request, state => ReportView(state, id, error.found(state.reports.get(id))))
}

fn withdraw(caller: SignedIn<Text>, request: Request, id: Str) -> Response {
  database.write(request, caller, (state, tx) => {
    posts.withdraw(edit state.reports, tx, id)
    http.empty(204)
  })
}
