import ./rhythm { Days }
import ./samples { rhythm_of }

fn ratio_of(a: Rhythm, b: Rhythm) -> (Int, Int)? {
  link = try between(a, b)
  (link.ratio.first, link.ratio.second)
}

const ten_days = rhythm_of((10, 0.001), (0, 0.01))

expect ratio_of(ten_days, rhythm_of((10, 0.001), (30, 0.01))) == (1, 1)
expect ratio_of(ten_days, rhythm_of((5, 0.001), (35, 0.01))) == (2, 1)
expect ratio_of(ten_days, rhythm_of((20, 0.001), (30, 0.01))) == (1, 2)
expect ratio_of(ten_days, rhythm_of((15, 0.001), (5, 0.01))) == (2, 3)
expect ratio_of(ten_days, rhythm_of((7.5, 0.001), (2.5, 0.01))) == (4, 3)

test "the right period at the wrong time isn't linked" {
  expect between(ten_days, rhythm_of((10, 0.001), (5, 0.01))) is none
  expect between(ten_days, rhythm_of((5, 0.001), (2.5, 0.01))) is none
}

test "the right time at the wrong period isn't linked" {
  expect between(ten_days, rhythm_of((each(2, 11, 50), 0.001), (0, 0.01))) is none
}

test "vague rhythms get the simplest ratio that fits, and a warning" {
  expect between(ten_days, ten_days)?.is_timing_ambiguous == false
  expect between(rhythm_of((10, 6), (0, 0)), rhythm_of((12, 6), (100, 0)))
    == Link { ratio: Ratio { first: 1, second: 1 }, is_timing_ambiguous: true }
}

test "the timing is ambiguous as soon as a second count of beats fits" {
  exact = rhythm_of((10, 0), (0, 0))
  expect between(exact, rhythm_of((10, 0), (15, 5)))?.is_timing_ambiguous == true
  expect between(exact, rhythm_of((10, 0), (14.999999999, 5)))?.is_timing_ambiguous == false
}

test "a tie between 2:3 and 3:2 is settled the same way from both sides" {
  (a, b) = (rhythm_of((10, 4), (0, 0)), rhythm_of((10, 4), (4, 0)))
  expect ratio_of(a, b) == (2, 3) and ratio_of(b, a) == (3, 2)
}

test "exact rhythms are linked just if their dips meet, at a small ratio" {
  for a_period in 1..=12 {
    for b_period in 1..=12 {
      for offset in 0..=12 {
        do_meet = any day in 0..150 { day % a_period == 0 and (day - offset) % b_period == 0 }
        common = a_period.gcd(b_period)
        ratio = (a_period / common, b_period / common)
        a = rhythm_of((Days(a_period), 0), (0, 0))
        b = rhythm_of((Days(b_period), 0), (Days(offset), 0))
        expect ratio_of(a, b)
          == if do_meet and max(ratio.0, ratio.1) <= 4 { some(ratio) } else { none }
      }
    }
  }
}

test "any two rhythms can be compared" (a: Rhythm, b: Rhythm) {
  expect between(b, a) == between(a, b)?.reversed()
}

test "a dip's length doesn't make up for the wrong time" {
  long = rhythm_of((10, 0.001), (0.5, 0.01), duration: 5)
  expect between(Rhythm { ..ten_days, duration: 5 }, long) is none
}
