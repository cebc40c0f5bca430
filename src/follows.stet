// The routes for following stars, and for the feed of their threads.
import error
import server/http { Request, Response, SignedIn }
import server/verbs { Verbs }
import ./pages { Page }
import ./posts
import ./stars { StarView }
import ./state { database, State }
import ./threads { Thread }

pub fn add_routes(edit router: http.Router<Text>) {
  router.write("PUT /follows/:id", follow)
  router.write("DELETE /follows/:id", unfollow)
  router.read("GET /follows", list)
  router.read("GET /feed", feed)
}

fn follow(caller: SignedIn<Text>, request: Request, id: Str) -> Response {
  database.write(request, caller, (state, tx) => {
    if not state.stars.has(id) { fail error.not_found() }
    state.follows.put((tx.user_id, id), ())
    http.empty(204)
  })
}

fn unfollow(caller: SignedIn<Text>, request: Request, id: Str) -> Response {
  database.write(request, caller, (state, tx) => {
    state.follows.remove((tx.user_id, id))
    http.empty(204)
  })
}

fn list(caller: SignedIn<Text>, request: Request, wanted: pages.Wanted) -> Page<StarView> {
  database.read(request, state => {
    rows = state.follows.all().under(caller.id)
    pages.of(rows.page(wanted.from, wanted.limit, ((_, id), _) => StarView(id, state.star(id))))
  })
}

// The star with the latest post comes first, with its threads together. That order needs no threads
// to be worked out, so a page costs only what's on it. A cursor is the ids of a star's latest post
// and of a thread, joined by a dot.
fn feed(caller: SignedIn<Text>, request: Request, wanted: pages.Wanted) -> Page<Thread> {
  database.read(request, state => {
    (last_post, last_thread) = wanted.from.cut('.')
    var found = List<Thread>()
    for (latest, star) in reverse followed_by_latest_post(state, caller.id) {
      if found.size > wanted.limit { break }
      if last_thread is not none and latest > last_post { continue }
      after = if latest == last_post and last_thread is some(id) { id } else { "" }
      found.append(threads.on_star(state, star, after, limit: wanted.limit + 1 - found.size))
    }

    pages.first(found, wanted.limit, thread => {
      latest = latest_post(state, thread.star.id) else panic("a thread has a report")
      "{latest}.{thread.id}"
    })
  })
}

// Returns the ids of each followed star's latest post and of that star, in rising order.
fn followed_by_latest_post(state: State, member: Str) -> List<(Text, Text)> {
  followed = state.follows.all().under(member).keys()
  followed
    .filter_map(((_, star)) => latest_post(state, star).map(latest => (latest, star)))
    .sorted()
}

fn latest_post(state: State, star: Str) -> Text? {
  [posts.latest_id(state.reports, star), posts.latest_id(state.no_dips, star)]
    .filter_map(id => id)
    .max()
}
