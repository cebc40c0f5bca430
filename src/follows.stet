// The routes for following stars, and for the feed of their threads.
import error
import server/http { Request, Response, SignedIn }
import server/verbs { Verbs }
import ./pages { Page }
import ./posts
import ./stars { StarView }
import ./state { database, State }
import ./thread_view { Thread }
import ./threads

pub fn add_routes(edit router: http.Router<Text>) {
  router.write("PUT /follows/:id", follow)
  router.write("DELETE /follows/:id", unfollow)
  router.read("GET /follows", list)
  router.read("GET /feed", feed)
}

fn follow(caller: SignedIn<Text>, request: Request, id: Str) -> Response {
  database.write(request, caller, (state, tx) => {
    if not state.stars.has(id) { fail error.not_found() }
    state.follows.put((tx.user_id, id), ())
    http.empty(204)
  })
}

fn unfollow(caller: SignedIn<Text>, request: Request, id: Str) -> Response {
  database.write(request, caller, (state, tx) => {
    state.follows.remove((tx.user_id, id))
    http.empty(204)
  })
}

fn list(caller: SignedIn<Text>, request: Request, wanted: pages.Wanted) -> Page<StarView> {
  database.read(request, state => {
    rows = state.follows.all().under(caller.id)
    pages.of(rows.page(wanted.from, wanted.limit, ((_, id), _) => StarView(id, state.star(id))))
  })
}

fn feed(caller: SignedIn<Text>, request: Request, wanted: pages.Wanted) -> Page<Thread> {
  database.read(request, state => feed_of(state, follows_of(state, caller.id), wanted))
}

// A member and a star.
pub type Follow = (Text, Text)

pub fn follows_of(state: State, member: Str) -> List<Follow> {
  claim every key: Follow {
    result.has(key) == (key.0 == member and state.follows.row(key) is not none)
  }

  claim every later in 0..result.size {
    every earlier in 0..later { result[earlier] < result[later] }
  }

  state.follows.all().under(member).keys()
}

// The star with the latest post comes first, with its threads together. That order needs no threads
// to be worked out, so a page costs only what's on it. A cursor is the ids of a star's latest post
// and of a thread, joined by a dot.
fn feed_of(state: State, followed: [Follow], wanted: pages.Wanted) -> Page<Thread> {
  (last_post, last_thread) = wanted.from.cut('.')
  var found = List<Thread>()
  for (latest, star) in reverse by_latest_post(state, followed) {
    if found.size > wanted.limit { break }
    if last_thread is not none and latest > last_post { continue }
    after = if latest == last_post and last_thread is some(id) { id } else { "" }
    found.append(threads.on_star(state, star, after, limit: wanted.limit + 1 - found.size))
  }

  pages.first(found, wanted.limit, thread => {
    latest = latest_post(state, thread.star.id) else panic("a thread has a report")
    "{latest}.{thread.id}"
  })
}

// Returns the ids of each followed star's latest post and of that star, in rising order.
fn by_latest_post(state: State, followed: [Follow]) -> List<(Text, Text)> {
  followed
    .filter_map(((_, star)) => latest_post(state, star).map(latest => (latest, star)))
    .sorted()
}

fn latest_post(state: State, star: Str) -> Text? {
  [posts.latest_id(state.reports, star), posts.latest_id(state.no_dips, star)]
    .filter_map(id => id)
    .max()
}

// Nothing calls this. It proves that a member's feed is the same whether or not someone else
// follows a star.
pub fn feed_hides_other_follows(
  edit state: State,
  member: Str,
  other: Follow,
  wanted: pages.Wanted,
) -> ProofOnly<Bool> fails nothing {
  claim result

  if other.0 == member { return proof_only(true) }
  own_before = follows_of(state, member)
  before = feed_of(state, own_before, wanted)

  state.follows.put(other, ())
  own_after = follows_of(state, member)
  proof same_members_sorted(own_before, own_after, (a, b) => a < b)
  after = feed_of(state, own_after, wanted)
  proof_only(identical(before, after))
}
