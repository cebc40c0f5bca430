// Flags a signal's rhythm on a nearby star, since one star's light can leak into another's.
import ./link { Link, weakness }
import ./neighbors { Neighbor }
import ./reports { LinkView }
import ./signals { Report }
import ./stars { StarView }

// `report` is one of the signal's, and `link` leads from it to one on the other star. A flag
// doesn't say which of the two stars is the source.
pub data Flag { star: StarView, arcseconds: F64, report: Text, link: LinkView }

pub spec fn shares_rhythm(signal: [Report], neighbor: Neighbor) -> Bool {
  any ours in signal {
    any theirs in neighbor.reports { signals.agree(ours, theirs) }
  }
}

// Two reports that agree, by their places in the signal and among the neighbor's.
data Pair { ours: Size, theirs: Size, link: Link }

spec fn Pair.is_of(self, signal: [Report], others: [Report]) -> Bool {
  @ours < signal.size
    and @theirs < others.size
    and link.between(signal[@ours].content, others[@theirs].content) == @link
}

// If the reports at those places agree, their link is weaker, or is as strong and comes no earlier.
spec fn Pair.is_ahead_of(self, signal: [Report], others: [Report], ours: Int, theirs: Int) -> Bool {
  if link.between(signal[ours].content, others[theirs].content) is some(rival) {
    (weakness(@link), @ours, @theirs) <= (weakness(rival), ours, theirs)
  } else {
    true
  }
}

spec fn Pair.is_strongest(self, signal: [Report], others: [Report]) -> Bool {
  @is_of(signal, others) and every ours in 0..signal.size {
    every theirs in 0..others.size { @is_ahead_of(signal, others, ours, theirs) }
  }
}

// The link is checked twice. `states` says that it's the one that was ranked, which `link.between`
// gave. `is_true_of` says that it's true of the two rhythms, and doesn't go through that function.
pub spec fn Flag.is_true_of(self, signal: [Report], neighbor: Neighbor) -> Bool {
  @star == neighbor.star and any pair: Pair {
    pair.is_strongest(signal, neighbor.reports)
      and @report == signal[pair.ours].id
      and @link.report == neighbor.reports[pair.theirs].id
      and @link.states(pair.link)
      and @link.is_true_of(signal[pair.ours].content, neighbor.reports[pair.theirs].content)
  }
}

pub fn flag(signal: [Report], neighbor: Neighbor) -> Flag? {
  claim (result is not none) == shares_rhythm(signal, neighbor)
  claim if result is some(shown) { shown.is_true_of(signal, neighbor) }

  pair = try strongest_pair(signal, neighbor.reports)
  Flag {
    star: neighbor.star,
    arcseconds: (neighbor.arcseconds * 100.0).round() / 100.0,
    report: signal[pair.ours].id,
    link: LinkView(neighbor.reports[pair.theirs].id, pair.link),
  }
}

// It's the strongest of the pairs that come before those places, if any of them agree.
spec fn is_best_so_far(
  best: Pair?,
  signal: [Report],
  others: [Report],
  ours: Int,
  theirs: Int,
) -> Bool {
  (best is none
      or (best is some(pair)
        and pair.is_of(signal, others)
        and (pair.ours, pair.theirs) < (ours, theirs)))
    and every a in 0..signal.size {
      every b in 0..others.size {
        if (a, b) < (ours, theirs) {
          match best {
            none => link.between(signal[a].content, others[b].content) is none
            some(pair) => pair.is_ahead_of(signal, others, a, b)
          }
        }
      }
    }
}

fn strongest_pair(signal: [Report], others: [Report]) -> Pair? {
  claim if result is some(pair) { pair.is_strongest(signal, others) }
  claim if result is none {
    every ours in signal {
      every theirs in others { not signals.agree(ours, theirs) }
    }
  }

  var best: Pair? = none
  for ours, report in signal {
    for theirs, other in others {
      invariant is_best_so_far(best, signal, others, ours, theirs)

      found = link.between(report.content, other.content) else continue
      if best is some(so_far) and not found.is_stronger_than(so_far.link) { continue }
      best = Pair { ours, theirs, link: found }

      // No link is stronger than this.
      if found.ratio.first == found.ratio.second and not found.is_timing_ambiguous { return best }
    }
  }

  best
}
