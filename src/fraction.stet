// Exact fractions of any size, so that a caller can add up times, work and costs without rounding
// or overflow.

import big { Integer }
import ./ratio { Ratio }

// A Fraction is kept in lowest terms, so `==` compares values.
pub type Fraction { pub readonly numerator: Integer, pub readonly denominator: Integer }
  claim @denominator.value() > 0

Fraction is Equal

Fraction is Shown {
  fn text(self) -> Text {
    if @denominator.to_int() == 1 { "{@numerator}" } else { "{@numerator}/{@denominator}" }
  }
}

internal spec fn Fraction.value(self) -> Ratio {
  Ratio { top: @numerator.value(), bottom: @denominator.value() }
}

pub spec fn Fraction.is_ratio(self, numerator: Int, denominator: Int) -> Bool {
  @numerator.value() * denominator == numerator * @denominator.value()
}

pub spec fn Fraction.is_between(self, low: Int, high: Int) -> Bool {
  low * @denominator.value() <= @numerator.value() <= high * @denominator.value()
}

pub spec fn Fraction.is_at_most(self, numerator: Int, denominator: Int) -> Bool {
  @numerator.value() * denominator <= numerator * @denominator.value()
}

pub spec fn Fraction.is_before(self, other: Fraction) -> Bool {
  @numerator.value() * other.denominator.value() < other.numerator.value() * @denominator.value()
}

pub fn Fraction.new(numerator: i128, denominator: Int = 1) -> Fraction {
  require denominator > 0
  claim result.is_ratio(numerator, denominator)

  common = denominator.gcd(Int(numerator % denominator))
  spec times = numerator / denominator * (denominator / common) + numerator % denominator / common
  prove numerator / common == times
  Fraction {
    numerator: Integer.from_i128(numerator / common),
    denominator: Integer.from_int(denominator / common),
  }
}

pub fn Fraction.add(self, other: Fraction) -> Fraction {
  claim result.value().equals(@value().plus(other.value()))

  numerator = @numerator.mul(other.denominator).add(other.numerator.mul(@denominator))
  reduced(numerator, @denominator.mul(other.denominator))
}

pub fn Fraction.sub(self, other: Fraction) -> Fraction {
  claim result.value().equals(@value().minus(other.value()))

  @add(Fraction { ..other, numerator: other.numerator.neg() })
}

pub fn Fraction.mul(self, other: Fraction) -> Fraction {
  claim result.value().equals(@value().times(other.value()))

  reduced(@numerator.mul(other.numerator), @denominator.mul(other.denominator))
}

// Returns -1, 0 or 1, as this fraction is less than, equal to or greater than `other`.
pub fn Fraction.compare(self, other: Fraction) -> Int {
  claim result == if @is_before(other) { -1 } else if other.is_before(self) { 1 } else { 0 }

  @numerator.mul(other.denominator).compare(other.numerator.mul(@denominator))
}

// Returns the nearest F64, or none if that would be infinite.
pub fn Fraction.to_float(self) -> F64? { @numerator.divide_to_float(@denominator) }

fn reduced(numerator: Integer, denominator: Integer) -> Fraction {
  proved require denominator.value() > 0
  claim result.is_ratio(numerator.value(), denominator.value())

  common = numerator.magnitude.gcd(denominator.magnitude).to_integer()
  Fraction {
    numerator: divide_exactly(numerator, common),
    denominator: divide_exactly(denominator, common),
  }
}

fn divide_exactly(number: Integer, factor: Integer) -> Integer {
  claim result.value() * factor.value() == number.value()

  division = number.div_rem_floor(factor) else panic("a denominator's factor is never 0")
  if not division.remainder.is_zero() { panic("a common factor leaves no remainder") }
  division.quotient
}
