// Exact periods and times, which may need more than nine places, and how they're rounded to nine.
import ./rhythm { Days }

// This is `top / bottom` billionths of a day.
pub data Fraction { top: i128, bottom: Int = 1 } where bottom > 0

pub fn Fraction.is_below(self, other: Fraction) -> Bool {
  @top * other.bottom < other.top * @bottom
}

// From `low` to `high`, including both.
pub data Interval { low: Fraction, high: Fraction }

pub fn Interval.around(value: Days, uncertainty: Days) -> Interval {
  Interval {
    low: Fraction { top: (value - uncertainty).units },
    high: Fraction { top: (value + uncertainty).units },
  }
}

pub fn Interval.overlap(self, other: Interval) -> Interval? {
  low = if @low.is_below(other.low) { other.low } else { @low }
  high = if other.high.is_below(@high) { other.high } else { @high }
  if high.is_below(low) { none } else { Interval { low, high } }
}

pub data Estimate { value: Days, uncertainty: Days }

// Returns the middle, rounded up, with the least uncertainty that then covers the interval. The low
// end is the farther one.
pub fn Interval.estimate(self) -> Estimate {
  middle = sum_rounded_up(@low, @high).ceil_div(2)
  Estimate { value: Days.units(middle), uncertainty: Days.units(middle - @low.whole()) }
}

fn Fraction.whole(self) -> Int { Int(@top.floor_div(@bottom)) }

// The whole parts are added apart, since one time's top times another's bottom can overflow.
fn sum_rounded_up(a: Fraction, b: Fraction) -> Int {
  rest = a.top.floor_mod(a.bottom) * b.bottom + b.top.floor_mod(b.bottom) * a.bottom
  carry = if rest == 0 { 0 } else if rest <= i128(a.bottom) * b.bottom { 1 } else { 2 }
  a.whole() + b.whole() + carry
}
