// Links between rhythms, at the simplest ratio at which they agree.
import ./agreement { Beat, Ratio, Term, beats_apart, can_be_apart, explains, fits_period }
import ./fraction { is_within, Rational }
import ./planet { Orbit, Planet }
import ./rhythm { Days, Rhythm }

// The timing is ambiguous if the dips are too far apart, or too vague, to count the beats between
// them. It then agrees, but is weak evidence.
pub data Link { ratio: Ratio, is_timing_ambiguous: Bool }

// The same link, as the other report sees it.
pub fn Link.reversed(self) -> Link {
  Link { ..self, ratio: Ratio { first: @ratio.second, second: @ratio.first } }
}

pub spec fn agree_at(a: Rhythm, b: Rhythm, ratio: Ratio) -> Bool {
  any beats: Int { can_be_apart(beats, a, b, ratio) }
}

// At 2:2, dips that alternate would share a beat and yet never coincide. In lowest terms they do.
pub spec fn is_in_lowest_terms(ratio: Ratio) -> Bool {
  every factor in 2..=4 { ratio.first % factor != 0 or ratio.second % factor != 0 }
}

pub spec fn never_agree(a: Rhythm, b: Rhythm) -> Bool {
  every ratio: Ratio { not (is_in_lowest_terms(ratio) and agree_at(a, b, ratio)) }
}

// The simpler ratio is the one whose larger number is less, or failing that, its smaller.
pub spec fn complexity(ratio: Ratio) -> (Int, Int) {
  (max(ratio.first, ratio.second), min(ratio.first, ratio.second))
}

pub fn Link.is_simpler_than(self, other: Link) -> Bool {
  claim result == (complexity(@ratio) < complexity(other.ratio))

  (ours, theirs) = (@ratio, other.ratio)
  (max(ours.first, ours.second), ours.first + ours.second)
    < (max(theirs.first, theirs.second), theirs.first + theirs.second)
}

// The stronger link is the one whose timing isn't ambiguous, or failing that, the simpler.
pub spec fn weakness(link: Link) -> (Bool, (Int, Int)) {
  (link.is_timing_ambiguous, complexity(link.ratio))
}

pub fn Link.is_stronger_than(self, other: Link) -> Bool {
  claim result == (weakness(self) < weakness(other))

  if @is_timing_ambiguous != other.is_timing_ambiguous { return other.is_timing_ambiguous }
  @is_simpler_than(other)
}

spec fn none_simpler_agrees(a: Rhythm, b: Rhythm, ratio: Ratio) -> Bool {
  every other: Ratio {
    if is_in_lowest_terms(other) and agree_at(a, b, other) {
      complexity(ratio) <= complexity(other)
    }
  }
}

spec fn several_counts_fit(a: Rhythm, b: Rhythm, ratio: Ratio) -> Bool {
  any fewer: Int, more: Int {
    fewer < more and can_be_apart(fewer, a, b, ratio) and can_be_apart(more, a, b, ratio)
  }
}

// All that a link from a to b tells its reader is true.
pub spec fn Link.is_true_of(self, a: Rhythm, b: Rhythm) -> Bool {
  is_in_lowest_terms(@ratio)
    and agree_at(a, b, @ratio)
    and none_simpler_agrees(a, b, @ratio)
    and @is_timing_ambiguous == several_counts_fit(a, b, @ratio)
}

spec fn periods_allow(a: Rhythm, b: Rhythm, ratio: Ratio) -> Bool {
  (a.period.units * ratio.second - b.period.units * ratio.first).abs()
    <= a.period_uncertainty.units * ratio.second + b.period_uncertainty.units * ratio.first
}

// The ratio is that of a's period to b's.
pub fn between(a: Rhythm, b: Rhythm) -> Link? {
  claim if result is some(link) { link.is_true_of(a, b) }
  claim if result is none { never_agree(a, b) }

  // Nobody is told a ratio that the two periods contradict.
  claim if result is some(link) { periods_allow(a, b, link.ratio) }

  proof agreement_is_mutual(a, b)
  prove if simplest(b, a) is some(link) { link.reversed().is_true_of(a, b) } by {
    if simplest(b, a) is some(link) { reversed_link_is_true(link, b, a) }
  }

  // Vague rhythms may agree at both 2:3 and 3:2. Always searching from the lesser one means that
  // both sides get the same answer.
  if rank(a) <= rank(b) { simplest(a, b) } else { simplest(b, a)?.reversed() }
}

// This leaves out the duration, which has no say in a link.
fn rank(rhythm: Rhythm) -> (Days, Days, Days, Days) {
  (rhythm.period, rhythm.period_uncertainty, rhythm.dip_time, rhythm.dip_time_uncertainty)
}

// Every ratio in lowest terms, simplest first.
const ratios: [(Term, Term); 11] = [
  (1, 1),
  (1, 2),
  (2, 1),
  (1, 3),
  (3, 1),
  (2, 3),
  (3, 2),
  (1, 4),
  (4, 1),
  (3, 4),
  (4, 3),
]

fn simplest(a: Rhythm, b: Rhythm) -> Link? {
  claim if result is some(link) { link.is_true_of(a, b) }
  claim if result is none { never_agree(a, b) }
  claim if result is some(link) { periods_allow(a, b, link.ratio) }
  claim if rank(a) == rank(b) { result?.ratio == Ratio { first: 1, second: 1 } }

  for (first, second) in ratios {
    ratio = Ratio { first, second }
    if beats_apart(a, b, ratio) is some(beats) {
      return Link { ratio, is_timing_ambiguous: beats.low < beats.high }
    }
  }

  none
}

spec fn inverse(ratio: Ratio) -> Ratio { Ratio { first: ratio.second, second: ratio.first } }

proof fn ratio_is_mutual(a: Rhythm, b: Rhythm, ratio: Ratio) {
  claim agree_at(a, b, ratio) == agree_at(b, a, inverse(ratio))
  claim several_counts_fit(a, b, ratio) == several_counts_fit(b, a, inverse(ratio))
  claim is_in_lowest_terms(ratio) == is_in_lowest_terms(inverse(ratio))

  prove every beats: Int {
    can_be_apart(beats, a, b, ratio) == can_be_apart(beats, b, a, inverse(ratio))
  }
}

pub proof fn agreement_is_mutual(a: Rhythm, b: Rhythm) {
  claim never_agree(a, b) == never_agree(b, a)

  prove if never_agree(b, a) { never_agree(a, b) } by {
    prove every ratio: Ratio { not (is_in_lowest_terms(ratio) and agree_at(a, b, ratio)) } by {
      ratio_is_mutual(a, b, ratio)
    }
  }

  prove if never_agree(a, b) { never_agree(b, a) } by {
    prove every ratio: Ratio { not (is_in_lowest_terms(ratio) and agree_at(b, a, ratio)) } by {
      ratio_is_mutual(b, a, ratio)  // The same step as above, the other way round.
    }
  }
}

proof fn reversed_link_is_true(link: Link, a: Rhythm, b: Rhythm) {
  require link.is_true_of(a, b)
  claim link.reversed().is_true_of(b, a)

  ratio_is_mutual(a, b, link.ratio)
  prove every other: Ratio {
    if is_in_lowest_terms(other) and agree_at(b, a, other) {
      complexity(inverse(link.ratio)) <= complexity(other)
    }
  } by {
    ratio_is_mutual(b, a, other)
  }
}

pub proof fn both_sides_see_the_same_link(a: Rhythm, b: Rhythm) {
  claim between(b, a) == between(a, b)?.reversed()
  claim if between(a, b) is some(ours) and between(b, a) is some(theirs) {
    (ours.ratio.first, ours.ratio.second) == (theirs.ratio.second, theirs.ratio.first)
  }
}

// The observer took `multiple` orbits for one, and timed the dip of that orbit.
pub spec fn is_honest(rhythm: Rhythm, real: Planet, multiple: Int, orbit: Orbit) -> Bool {
  mistaken = Rational { top: multiple * real.period, bottom: real.parts }
  real.parts > 0
    and is_within(mistaken, rhythm.period, rhythm.period_uncertainty)
    and is_within(real.dip(orbit), rhythm.dip_time, rhythm.dip_time_uncertainty)
}

// Two observers of one planet always find each other, whichever of its dips they saw.
pub proof fn honest_reports_are_linked(
  real: Planet,
  a: Rhythm,
  b: Rhythm,
  ratio: Ratio,
  a_orbit: Orbit,
  b_orbit: Orbit,
) {
  require is_in_lowest_terms(ratio)
  require is_honest(a, real, ratio.first, a_orbit) and is_honest(b, real, ratio.second, b_orbit)
  claim between(a, b) is not none

  beat = Beat { length: real.period, parts: real.parts }
  prove explains(beat, (a_orbit.number - b_orbit.number).abs(), a, b, ratio)
}

pub proof fn links_ignore_durations(a: Rhythm, b: Rhythm) {
  claim between(a, b) == between(Rhythm { ..a, duration: none }, Rhythm { ..b, duration: none })
}
