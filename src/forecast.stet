// The route for the ephemerides of a member's stars that have a dip due between two dates.
import server/http { Request, SignedIn }
import server/verbs { Verbs }
import ./ephemerides { EphemerisView }
import ./follows
import ./pages { Page }
import ./planning { Dates }
import ./state { database, State }

pub fn add_routes(edit router: http.Router<Text>) { router.read("GET /forecast", list) }

// A star may take a long time and have no window, so a page takes no more stars after this.
const posts_per_page = 2_000

fn list(
  caller: SignedIn<Text>,
  request: Request,
  dates: Dates,
  wanted: pages.Wanted,
) -> Page<EphemerisView> {
  database.read(request, state => page_of(state, caller.id, dates, wanted, posts_per_page))
}

// A cursor is the ids of a star, a thread and an ephemeris, joined by dots. Ids have one length, so
// cursors sort as the list does. A star's id alone means that the star is finished.
fn page_of(
  state: State,
  member: Str,
  dates: Dates,
  wanted: pages.Wanted,
  max_posts: Size,
) -> Page<EphemerisView> {
  (last_star, last_shown) = wanted.from.cut('.')
  var found = List<EphemerisView>(), posts_read = 0, finished = ""
  for (_, star) in follows.follows_of(state, member) {
    if star < last_star or (star == last_star and last_shown is none) { continue }
    if found.size > wanted.limit { break }
    if posts_read >= max_posts { return Page { items: found, next: finished } }

    due = ephemerides.on_star(state, star, dates).filter(each => not each.windows.is_empty())
    found.append(due.filter(each => star != last_star or cursor_of(each) > wanted.from))
    posts_read += state.reports.count_by(it => it.star, star)
      + state.no_dips.count_by(it => it.star, star)
    finished = star
  }

  pages.first(found, wanted.limit, cursor_of)
}

fn cursor_of(shown: EphemerisView) -> Text { "{shown.star.id}.{shown.thread}.{shown.id}" }
