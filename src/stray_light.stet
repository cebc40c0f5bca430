// Finds a signal's rhythm on nearby stars, since one star's light can leak into another's.
import ./link
import ./posts
import ./reports { LinkView }
import ./signals { Report }
import ./sky { nearby_band, Position }
import ./stars { StarView }
import ./state { State }

pub type Neighbor { star: StarView, arcseconds: F64, reports: List<Report> }

// The second test follows from the first, since two stars are at least as far apart as their
// declinations. No proof can see that through the trigonometry, so sky.tests tests it.
spec fn is_surely_near(here: Position, there: Position) -> Bool {
  here.is_near(there) and (here.dec.units - there.dec.units).abs() * 3600 <= 150 * 1_000_000_000
}

// It's another star of the board, is near, and has all of that star's reports.
spec fn Neighbor.is_true_of(self, state: State, star_id: Str, position: Position) -> Bool {
  @star.id != star_id
    and state.stars.row(@star.id) is some(star)
    and @star.name == star.name
    and @star.position == star.position
    and position.is_near(star.position)
    and posts.are_all_on_star(@reports, state.reports, @star.id)
}

spec fn is_neighbor(state: State, star_id: Str, position: Position, other: Str) -> Bool {
  other != star_id
    and state.stars.row(other) is some(star)
    and is_surely_near(position, star.position)
}

// These are the stars that a look at every one on the board would find.
pub spec fn are_neighbors(
  found: [Neighbor],
  state: State,
  star_id: Str,
  position: Position,
) -> Bool {
  (every neighbor in found { neighbor.is_true_of(state, star_id, position) })
    and every other: Text {
      if is_neighbor(state, star_id, position, other) {
        any neighbor in found { neighbor.star.id == other }
      }
    }
}

// The nearest is first.
pub fn neighbors(state: State, star_id: Str, position: Position) -> List<Neighbor> {
  claim are_neighbors(result, state, star_id, position)

  // However much others post nearby, there's a limit to what a thread is compared with. The last
  // neighbor may take it past that, by the quota of one star.
  claim every at in 0..result.size { result[..at].sum(neighbor => neighbor.reports.size) < 2_000 }

  band = state.stars
    .all_by(it => it.declination)
    .from((position.dec - nearby_band).units)
    .through((position.dec + nearby_band).units)

  prove every other: Text {
    if is_neighbor(state, star_id, position, other) { band.rows_left().get(other) is not none }
  }

  var found = List<Neighbor>()
  for row in band {
    invariant every neighbor in found { neighbor.is_true_of(state, star_id, position) }
    invariant every other: Text {
      if is_neighbor(state, star_id, position, other) and _rest.rows_left().get(other) is none {
        any neighbor in found { neighbor.star.id == other }
      }
    }

    (id, star) = (row.key(), row.value())
    if id == star_id or not position.is_near(star.position) { continue }
    found.push(Neighbor {
      star: StarView(id, star),
      arcseconds: position.arcseconds_to(star.position),
      reports: posts.on_star(state.reports, id),
    })
  }

  found.sort_by(neighbor => neighbor.arcseconds)
  found
}

// `report` is one of the signal's, and `link` leads from it to one on the other star. A flag
// doesn't say which of the two stars is the source.
pub data Flag { star: StarView, arcseconds: F64, report: Text, link: LinkView }

pub spec fn Neighbor.shares_rhythm(self, signal: [Report]) -> Bool {
  any ours in signal {
    any theirs in @reports { signals.agree(ours, theirs) }
  }
}

pub spec fn Flag.is_true_of(self, signal: [Report], neighbor: Neighbor) -> Bool {
  @star == neighbor.star and any ours in signal {
    any theirs in neighbor.reports {
      @report == ours.id
        and @link.report == theirs.id
        and @link.is_true_of(ours.content, theirs.content)
    }
  }
}

// One linked pair of reports is enough, so this stops at the first.
pub fn Neighbor.flag(self, signal: [Report]) -> Flag? {
  claim (result is not none) == @shares_rhythm(signal)
  claim if result is some(flag) { flag.is_true_of(signal, self) }

  for ours in signal {
    for theirs in @reports {
      found = link.between(ours.content, theirs.content) else continue
      return Flag {
        star: @star,
        arcseconds: (@arcseconds * 100.0).round() / 100.0,
        report: ours.id,
        link: LinkView(theirs.id, found),
      }
    }
  }

  none
}
