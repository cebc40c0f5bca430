// Finds a signal's rhythm on nearby stars, since one star's light can leak into another's.
import ./link
import ./posts
import ./reports { LinkView }
import ./signals { Report }
import ./sky { nearby_band, Position }
import ./stars { StarView }
import ./state { State }

pub type Neighbor { star: StarView, arcseconds: F64, reports: List<Report> }

// The nearest is first.
pub fn neighbors(state: State, star_id: Str, position: Position) -> List<Neighbor> {
  band = state.stars
    .all_by(it => it.declination)
    .from((position.dec - nearby_band).units)
    .through((position.dec + nearby_band).units)

  var found = List<Neighbor>()
  for row in band {
    (id, star) = (row.key(), row.value())
    if id == star_id or not position.is_near(star.position) { continue }
    found.push(Neighbor {
      star: StarView(id, star),
      arcseconds: position.arcseconds_to(star.position),
      reports: posts.on_star(state.reports, id),
    })
  }

  found.sort_by(neighbor => neighbor.arcseconds)
  found
}

// `report` is one of the signal's, and `link` leads from it to one on the other star. A flag
// doesn't say which of the two stars is the source.
pub data Flag { star: StarView, arcseconds: F64, report: Text, link: LinkView }

// One linked pair of reports is enough, so this stops at the first.
pub fn Neighbor.flag(self, signal: [Report]) -> Flag? {
  for ours in signal {
    for theirs in @reports {
      found = link.between(ours.content, theirs.content) else continue
      return Flag {
        star: @star,
        arcseconds: (@arcseconds * 100.0).round() / 100.0,
        report: ours.id,
        link: LinkView(theirs.id, found),
      }
    }
  }

  none
}
