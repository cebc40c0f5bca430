// Whether two rhythms can be one signal, at a given ratio of their periods.
import ./rhythm { Rhythm }

pub type Term = Int where 1 <= it <= 4

// One period to another, so 2:1 means that the first is double the second. The *beat* is the period
// that goes `first` times into the one, and `second` times into the other.
pub data Ratio { first: Term, second: Term }

// A beat of exactly `length / parts` billionths of a day.
pub spec data Beat { length: Int, parts: Int }

pub spec fn fits_period(beat: Beat, beats: Int, rhythm: Rhythm) -> Bool {
  miss = beats * beat.length - rhythm.period.units * beat.parts
  miss.abs() <= rhythm.period_uncertainty.units * beat.parts
}

pub spec fn fits_timing(beat: Beat, beats: Int, a: Rhythm, b: Rhythm) -> Bool {
  miss = beats * beat.length - (a.dip_time.units - b.dip_time.units).abs() * beat.parts
  miss.abs() <= (a.dip_time_uncertainty.units + b.dip_time_uncertainty.units) * beat.parts
}

// The same beat has to explain both periods and the time between the dips. It's not enough that one
// beat suits the periods and another suits the timing.
pub spec fn explains(beat: Beat, beats_apart: Int, a: Rhythm, b: Rhythm, ratio: Ratio) -> Bool {
  beat.parts >= 1
    and beats_apart >= 0
    and fits_period(beat, ratio.first, a)
    and fits_period(beat, ratio.second, b)
    and fits_timing(beat, beats_apart, a, b)
}

pub spec fn can_be_apart(beats: Int, a: Rhythm, b: Rhythm, ratio: Ratio) -> Bool {
  any beat: Beat { explains(beat, beats, a, b, ratio) }
}

// From `low` to `high`, including both.
pub data Bounds { low: Int, high: Int }

// Returns how many whole beats can lie between the two dips, or none if the rhythms disagree.
pub fn beats_apart(a: Rhythm, b: Rhythm, ratio: Ratio) -> Bounds? {
  claim if result is some(beats) {
    can_be_apart(beats.low, a, b, ratio) and can_be_apart(beats.high, a, b, ratio)
  }

  claim every count: Int {
    if can_be_apart(count, a, b, ratio) {
      result is some(beats) and beats.low <= count <= beats.high
    }
  }

  prove every count: Int, beat: Beat {
    if explains(beat, count, a, b, ratio) {
      reaches(count, scaled_beat(a, b, ratio), scaled_gap(a, b, ratio))
    }
  } by {
    explained_gap_is_reached(beat, count, a, b, ratio)
  }

  beat = scaled_beat(a, b, ratio)
  if beat.low > beat.high { return none }

  beats = try counts_that_reach(beat, scaled_gap(a, b, ratio))

  // Each end of the range has a beat that explains it.
  proof reached_gap_is_explained(beats.low, a, b, ratio)
  proof reached_gap_is_explained(beats.high, a, b, ratio)
  beats
}

// The beats that both periods allow. This and the gap are multiplied by both terms of the ratio, to
// keep them whole.
fn scaled_beat(a: Rhythm, b: Rhythm, ratio: Ratio) -> Bounds {
  Bounds {
    low: max(a.shortest_period().units * ratio.second, b.shortest_period().units * ratio.first),
    high: min(a.longest_period().units * ratio.second, b.longest_period().units * ratio.first),
  }
}

// How far apart the two dips can really have been.
fn scaled_gap(a: Rhythm, b: Rhythm, ratio: Ratio) -> Bounds {
  gap = (a.dip_time.units - b.dip_time.units).abs()
  slack = a.dip_time_uncertainty.units + b.dip_time_uncertainty.units
  scale = ratio.first * ratio.second
  Bounds { low: (gap - slack) * scale, high: (gap + slack) * scale }
}

spec fn reaches(count: Int, beat: Bounds, gap: Bounds) -> Bool {
  count >= 0
    and beat.low <= beat.high
    and count * beat.low <= gap.high
    and count * beat.high >= gap.low
}

fn counts_that_reach(beat: Bounds, gap: Bounds) -> Bounds? {
  require 0 < beat.low <= beat.high
  claim every count: Int {
    reaches(count, beat, gap) == (result is some(counts) and counts.low <= count <= counts.high)
  }

  claim if result is some(counts) { counts.low <= counts.high }

  fewest = max(gap.low.ceil_div(beat.high), 0)
  most = gap.high.floor_div(beat.low)
  if fewest <= most { Bounds { low: fewest, high: most } } else { none }
}

proof fn explained_gap_is_reached(beat: Beat, count: Int, a: Rhythm, b: Rhythm, ratio: Ratio) {
  require explains(beat, count, a, b, ratio)
  claim reaches(count, scaled_beat(a, b, ratio), scaled_gap(a, b, ratio))

  (allowed, gap) = (scaled_beat(a, b, ratio), scaled_gap(a, b, ratio))
  length = beat.length * ratio.first * ratio.second
  prove allowed.low * beat.parts <= length <= allowed.high * beat.parts by {
    cases ratio.first
    cases ratio.second
  }

  // Once the ratio is known, scaling by it is linear.
  prove gap.low * beat.parts <= count * length <= gap.high * beat.parts by {
    cases ratio.first
    cases ratio.second
  }

  // A beat that fits exactly lies between the whole bounds, so those reach the gap too.
  fraction_reaches(length, beat.parts, count, allowed, gap)
}

proof fn fraction_reaches(length: Int, parts: Int, count: Int, beat: Bounds, gap: Bounds) {
  require parts >= 1 and count >= 0
  require beat.low * parts <= length <= beat.high * parts
  require gap.low * parts <= count * length <= gap.high * parts
  claim reaches(count, beat, gap)
}

// Either the shortest beat that's allowed reaches the second dip, or one that's stretched just
// does.
proof fn reached_gap_is_explained(count: Int, a: Rhythm, b: Rhythm, ratio: Ratio) {
  require reaches(count, scaled_beat(a, b, ratio), scaled_gap(a, b, ratio))
  claim can_be_apart(count, a, b, ratio)

  (beat, gap) = (scaled_beat(a, b, ratio), scaled_gap(a, b, ratio))
  scale = ratio.first * ratio.second
  if count * beat.low >= gap.low {
    prove explains(Beat { length: beat.low, parts: scale }, count, a, b, ratio)
  } else {
    prove explains(Beat { length: gap.low, parts: scale * count }, count, a, b, ratio)
  }
}
