// Exact periods and times, which may need more than nine places, and how they're rounded to nine.
import ./rhythm { Days }

// This is `top / bottom` billionths of a day.
pub data Fraction { top: i128, bottom: Int = 1 } where bottom > 0

pub fn Fraction.is_below(self, other: Fraction) -> Bool {
  @top * other.bottom < other.top * @bottom
}

// From `low` to `high`, including both.
pub data Interval { low: Fraction, high: Fraction }

// A fraction with no limit on its size.
pub spec data Rational { top: Int, bottom: Int }

pub spec fn Fraction.exact(self) -> Rational { Rational { top: @top, bottom: @bottom } }

pub spec fn at_most(a: Rational, b: Rational) -> Bool { a.top * b.bottom <= b.top * a.bottom }

pub spec fn Interval.has(self, x: Rational) -> Bool {
  x.bottom > 0 and at_most(@low.exact(), x) and at_most(x, @high.exact())
}

pub proof fn order_is_transitive(a: Rational, b: Rational, c: Rational) {
  require a.bottom > 0 and b.bottom > 0 and c.bottom > 0
  claim if at_most(a, b) and at_most(b, c) { at_most(a, c) }
}

pub fn Interval.around(value: Days, uncertainty: Days) -> Interval {
  Interval {
    low: Fraction { top: (value - uncertainty).units },
    high: Fraction { top: (value + uncertainty).units },
  }
}

pub fn Interval.overlap(self, other: Interval) -> Interval? {
  claim every x: Rational {
    (result is some(both) and both.has(x)) == (@has(x) and other.has(x))
  }

  claim if result is some(both) { both.has(both.low.exact()) }

  low = if @low.is_below(other.low) { other.low } else { @low }
  high = if other.high.is_below(@high) { other.high } else { @high }
  prove every x: Rational { Interval { low, high }.has(x) == (@has(x) and other.has(x)) } by {
    if x.bottom > 0 {
      order_is_transitive(@low.exact(), low.exact(), x)
      order_is_transitive(other.low.exact(), low.exact(), x)
      order_is_transitive(x, high.exact(), @high.exact())
      order_is_transitive(x, high.exact(), other.high.exact())
    }
  }

  prove every x: Rational {
    if Interval { low, high }.has(x) { at_most(low.exact(), high.exact()) }
  }

  if high.is_below(low) { none } else { Interval { low, high } }
}

pub data Estimate { value: Days, uncertainty: Days }

pub spec fn is_within(x: Rational, value: Days, uncertainty: Days) -> Bool {
  (value.units - uncertainty.units) * x.bottom
    <= x.top
    <= (value.units + uncertainty.units) * x.bottom
}

// Returns the middle, rounded up, with the least uncertainty that then covers the interval. The low
// end is the farther one.
pub fn Interval.estimate(self) -> Estimate {
  claim every x: Rational {
    if @has(x) { is_within(x, result.value, result.uncertainty) }
  }

  middle = sum_rounded_up(@low, @high).ceil_div(2)
  spec least = Rational { top: @low.whole(), bottom: 1 }
  spec most = Rational { top: 2 * middle - least.top, bottom: 1 }
  prove at_most(least, @low.exact()) and at_most(@high.exact(), most)
  prove every x: Rational {
    if @has(x) { at_most(least, x) and at_most(x, most) }
  } by {
    order_is_transitive(least, @low.exact(), x)
  }

  Estimate { value: Days.units(middle), uncertainty: Days.units(middle - @low.whole()) }
}

fn Fraction.whole(self) -> Int { Int(@top.floor_div(@bottom)) }

// The whole parts are added apart, since one time's top times another's bottom can overflow.
fn sum_rounded_up(a: Fraction, b: Fraction) -> Int {
  claim b.top <= (result - a.whole()) * b.bottom

  rest = a.top.floor_mod(a.bottom) * b.bottom + b.top.floor_mod(b.bottom) * a.bottom
  carry = if rest == 0 { 0 } else if rest <= i128(a.bottom) * b.bottom { 1 } else { 2 }
  a.whole() + b.whole() + carry
}
