// Exact fractions, so that a projection is rounded just once.

import big { Integer }

// The denominator is positive. Fractions aren't reduced, since only a few are ever added up.
internal type Fraction { numerator: Integer, denominator: Integer }

internal fn Fraction.new(numerator: Int, denominator: Int = 1) -> Fraction {
  require denominator >= 1

  Fraction { numerator: Integer.from_int(numerator), denominator: Integer.from_int(denominator) }
}

internal fn Fraction.plus(self, other: Fraction) -> Fraction {
  Fraction {
    numerator: @numerator.mul(other.denominator).add(other.numerator.mul(@denominator)),
    denominator: @denominator.mul(other.denominator),
  }
}

internal fn Fraction.times(self, factor: Int) -> Fraction {
  Fraction { numerator: @numerator.mul_int(factor), denominator: @denominator }
}

// Returns none if the divisor is 0.
internal fn Fraction.over(self, divisor: Fraction) -> Fraction? {
  if divisor.sign() == 0 { return none }
  Fraction {
    numerator: @numerator.mul(divisor.denominator).mul_int(divisor.sign()),
    denominator: @denominator.mul(divisor.numerator.abs()),
  }
}

internal fn Fraction.sign(self) -> Int { @numerator.sign() }

internal fn Fraction.is_at_most(self, limit: Int) -> Bool {
  @numerator.compare(@denominator.mul_int(limit)) <= 0
}

// Rounds to the nearest whole number, and a half away from 0. Returns none if that's not an Int.
internal fn Fraction.rounded(self) -> Int? {
  whole = @numerator.div_rounded(@denominator, :half_up) else panic("a denominator is positive")
  whole.to_int()
}
