// Stored stars and posts, for the tests that build a State and run no server.
import ./posts { Post }
import ./rhythm { Period, Rhythm }
import ./samples { rhythm_of }
import ./sky { Position }
import ./state { Star, State }
import ./watch { Watch }

// Every star that's put here is at this position.
pub const origin = Position { ra: 0, dec: 0 }

// The star's id is its name.
pub fn put_star(edit state: State, name: Str, keeper: Str) {
  state.stars.put(name, Star { name, position: origin, keeper })
}

// It's exact, and its dip is on day 0.
pub fn report(author: Str, star: Str, period: Period = 10) -> Post<Rhythm> {
  post(author, star, rhythm_of((period, 0), (0, 0)))
}

pub fn no_dip(author: Str, star: Str) -> Post<Watch> {
  post(author, star, Watch { start: 2_460_000, end: 2_460_001 })
}

// The author's id is their name.
fn post<T: Owned>(author: Str, star: Str, take content: T) -> Post<T> {
  Post { star, author, author_name: author, posted_at: Moment.epoch(), content }
}
