// Finds the stars near one star that have reports, a batch at a time. stray_light.stet compares
// their reports with a thread's.
import ./posts
import ./signals { Report }
import ./sky { nearby_band, Position }
import ./stars { StarView }
import ./state { State }

pub type Neighbor {
  pub readonly star: StarView,
  pub readonly arcseconds: F64,
  pub readonly reports: List<Report>,
}

// A star with no reports can't share a rhythm, so it doesn't count.
spec fn is_neighbor(state: State, star_id: Str, position: Position, other: Str) -> Bool {
  other != star_id
    and state.stars.row(other) is some(star)
    and position.is_near(star.position)
    and any report: Text { state.reports.row(report)?.star == other }
}

// This is true of every neighbor, since two stars are at least as far apart as their declinations.
// No proof can see that through the trigonometry, so sky.tests tests it.
spec fn must_be_found(state: State, star_id: Str, position: Position, other: Str) -> Bool {
  is_neighbor(state, star_id, position, other)
    and state.stars.row(other) is some(star)
    and (position.dec.units - star.position.dec.units).abs() * 3600 <= 150 * 1_000_000_000
}

spec fn is_nearer(state: State, position: Position, id: Str, other_id: Str) -> Bool {
  state.stars.row(id) is some(star)
    and state.stars.row(other_id) is some(other)
    and position.arcseconds_to(star.position) < position.arcseconds_to(other.position)
}

// The nearest is first, and of two that are as near, the older.
fn neighbor_ids(state: State, star_id: Str, position: Position) -> List<Text> {
  // These are the stars that a look at every one on the board would find.
  claim every id in result { is_neighbor(state, star_id, position, id) }
  claim every other: Text {
    if must_be_found(state, star_id, position, other) { result.has(other) }
  }

  claim result.all_distinct(id => id)
  claim every later in 0..result.size {
    every earlier in 0..later {
      not is_nearer(state, position, result[later], result[earlier])
    }
  }

  band = state.stars
    .all_by(it => it.declination)
    .from((position.dec - nearby_band).units)
    .through((position.dec + nearby_band).units)

  prove every other: Text {
    if must_be_found(state, star_id, position, other) { band.rows_left().get(other) is not none }
  }

  var distances = Map<Text, F64>()
  for row in band {
    invariant every id, _ in distances { is_neighbor(state, star_id, position, id) }
    invariant every id, arcseconds in distances {
      state.stars.row(id) is some(star)
        and identical(arcseconds, position.arcseconds_to(star.position))
    }

    invariant every other: Text {
      if must_be_found(state, star_id, position, other) and _rest.rows_left().get(other) is none {
        distances.has(other)
      }
    }

    (id, star) = (row.key(), row.value())
    if id == star_id or not position.is_near(star.position) { continue }
    if not posts.has_any_on(state.reports, id) { continue }
    distances[id] = position.arcseconds_to(star.position)
  }

  distances.entry_list().sorted_by(entry => (entry.value, entry.key[..])).map(entry => entry.key)
}

// It has that star's name and place, and all of its reports.
spec fn Neighbor.is_true_of(self, state: State, id: Str) -> Bool {
  state.stars.row(id) is some(star)
    and @star == StarView { id, name: star.name, position: star.position }
    and posts.are_all_on_star(@reports, state.reports, id)
}

fn Neighbor.new(state: State, id: Str, seen_from: Position) -> Neighbor {
  claim result.is_true_of(state, id)

  star = state.star(id)
  Neighbor {
    star: StarView(id, star),
    arcseconds: seen_from.arcseconds_to(star.position),
    reports: posts.on_star(state.reports, id),
  }
}

// Any member can add stars to a spot, so a thread looks at only so many. If there are more, `next`
// is where the following batch starts among the star's neighbors.
pub data Batch { neighbors: List<Neighbor>, next: Size? }

// The claims write README.md's numbers out and don't use these, so that one slip can't change both.
const max_batch_stars = 200
const max_batch_reports = 2_000

spec fn report_count(neighbors: [Neighbor]) -> Int {
  neighbors.sum(neighbor => neighbor.reports.size)
}

pub spec fn are_different_stars(neighbors: [Neighbor]) -> Bool {
  neighbors.all_distinct(neighbor => neighbor.star.id)
}

// However much others post nearby, there's a limit to what a thread is compared with. The last
// neighbor may take it past that, by the quota of one star.
pub spec fn Batch.is_within_limits(self) -> Bool {
  @neighbors.size <= 200
    and every at in 0..@neighbors.size { report_count(@neighbors[..at]) < 2_000 }
}

// It skips no neighbor, and stops short of the last only if it's full, and says so.
pub spec fn Batch.is_true_of(
  self,
  state: State,
  star_id: Str,
  position: Position,
  from: Size,
) -> Bool {
  ids = neighbor_ids(state, star_id, position)
  end = from + @neighbors.size
  (every at in 0..@neighbors.size {
    from + at < ids.size and @neighbors[at].is_true_of(state, ids[from + at])
  })
    and match @next {
      none => end >= ids.size
      some(next) =>
        next == end < ids.size and (@neighbors.size == 200 or report_count(@neighbors) >= 2_000)
    }
}

pub fn Batch.new(state: State, star_id: Str, position: Position, from: Size) -> Batch {
  claim result.is_true_of(state, star_id, position, from)
  claim result.is_within_limits()
  claim are_different_stars(result.neighbors)

  // A reader who isn't told of more neighbors has missed none.
  claim every other: Text {
    if from == 0 and result.next is none and must_be_found(state, star_id, position, other) {
      any neighbor in result.neighbors { neighbor.star.id == other }
    }
  }

  ids = neighbor_ids(state, star_id, position)
  var neighbors = List<Neighbor>(), reports = 0
  for at in min(from, ids.size)..ids.size {
    if neighbors.size == max_batch_stars or reports >= max_batch_reports {
      return Batch { neighbors, next: at }
    }

    neighbor = Neighbor(state, ids[at], seen_from: position)
    reports += neighbor.reports.size
    neighbors.push(neighbor)
  }

  Batch { neighbors, next: none }
}
