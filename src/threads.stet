// The routes for threads, which pick the signals to show. thread_view.stet makes each one's thread.
import error
import server/http { Request, SignedIn }
import server/verbs { Verbs }
import ./pages { Page }
import ./signals
import ./state { database, State }
import ./thread_view { Evidence, Thread }

pub fn add_routes(edit router: http.Router<Text>) {
  router.read("GET /stars/:id/threads", list)
  router.read("GET /threads/:id", show)
}

fn list(_: SignedIn<Text>, request: Request, id: Str, wanted: pages.Wanted) -> Page<Thread> {
  database.read(request, state => {
    if not state.stars.has(id) { fail error.not_found() }
    found = on_star(state, id, after: wanted.from, limit: wanted.limit + 1)
    pages.first(found, wanted.limit, thread => thread.id)
  })
}

data Wanted is http.Query { from_neighbor: Size = 0 }

// Any report's id leads to its thread, so an address still works after two threads have merged.
fn show(_: SignedIn<Text>, request: Request, id: Str, wanted: Wanted) -> Thread {
  database.read(request, state => error.found(with_report(state, id, wanted.from_neighbor)))
}

fn with_report(state: State, id: Str, from_neighbor: Size) -> Thread? {
  claim (result is none) == (state.reports.row(id) is none)
  claim if result is some(thread) and state.reports.row(id) is some(post) {
    thread.reports.any(report => report.id == id)
      and thread.is_linked_up()
      and signals.on_star(state.reports, post.star)
        .any(signal => thread.is_true_of(signal, state, post.star, from_neighbor))
      and thread.has_few_flags()
      and thread.flags_each_star_once()
  }

  star = (try state.reports.get(id)).star
  evidence = Evidence(state, star, signals.on_star(state.reports, star), from_neighbor)
  evidence.thread(signals.holding(evidence.signals, id))
}

// Returns the star's threads whose ids come after `after`, oldest first.
pub fn on_star(state: State, star: Str, after: Str, limit: Size) -> List<Thread> {
  spec due = signals.on_star(state.reports, star).filter(signal => signal[0].id > after)
  claim result.size == min(due.size, limit)
  claim every at in 0..result.size {
    result[at].is_true_of(due[at], state, star, from_neighbor: 0)
  }

  // Nobody finds another star's report in their thread, or one that's there for no stated reason.
  claim every thread in result {
    every shown in thread.reports { state.reports.row(shown.id)?.star == star }
  }

  claim every thread in result { thread.is_linked_up() }
  claim every thread in result { thread.flags_each_star_once() }
  claim every thread in result { thread.has_few_flags() }

  all = signals.on_star(state.reports, star)
  wanted = all.filter(signal => signal[0].id > after)
  if wanted.is_empty() { return [] }  // The feed may pass over many such stars.

  evidence = Evidence(state, star, all, from_neighbor: 0)
  wanted.first_items(limit).map(signal => evidence.thread(signal))
}
