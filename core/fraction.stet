// Exact fractions, so that a projection is rounded just once.

part lemmas/fraction

import big { Integer }

// Fractions aren't reduced to their lowest terms.
internal type Fraction { numerator: Integer, denominator: Integer }
  claim @denominator.value() > 0

internal fn Fraction.new(numerator: Int, denominator: Int = 1) -> Fraction {
  require denominator >= 1
  claim every a: Ratio {
    if a.bottom > 0 and a.top * denominator == numerator * a.bottom { result.equals(a) }
  }

  Fraction { numerator: Integer.from_int(numerator), denominator: Integer.from_int(denominator) }
}

internal fn Fraction.plus(self, other: Fraction) -> Fraction {
  claim every a: Ratio {
    every b: Ratio {
      if @equals(a) and other.equals(b) and a.bottom == b.bottom {
        result.equals(Ratio { top: a.top + b.top, bottom: a.bottom })
      }
    }
  }

  // A long history adds up many fractions that have few denominators. Keeping one that already
  // serves stops it from growing with each of them.
  if @denominator.div_rem_floor(other.denominator) is some(division)
      and division.remainder.is_zero() {
    return Fraction {
      numerator: @numerator.add(other.numerator.mul(division.quotient)),
      denominator: copy @denominator,
    }
  }

  Fraction {
    numerator: @numerator.mul(other.denominator).add(other.numerator.mul(@denominator)),
    denominator: @denominator.mul(other.denominator),
  }
}

internal fn Fraction.times(self, factor: Int) -> Fraction {
  claim every a: Ratio {
    if @equals(a) {
      result.equals(Ratio { top: a.top * factor, bottom: a.bottom })
    }
  }

  Fraction { numerator: @numerator.mul_int(factor), denominator: @denominator }
}

internal fn Fraction.per(self, count: Int) -> Fraction {
  require count >= 1
  claim every a: Ratio {
    if @equals(a) {
      result.equals(Ratio { top: a.top, bottom: a.bottom * count })
    }
  }

  Fraction { numerator: @numerator, denominator: @denominator.mul_int(count) }
}

// Returns none if the divisor is 0.
internal fn Fraction.over(self, divisor: Fraction) -> Fraction? {
  claim every b: Ratio {
    if divisor.equals(b) { (result is none) == (b.top == 0) }
  }

  claim every a: Ratio {
    every b: Ratio {
      if result is some(quotient) and @equals(a) and divisor.equals(b) and a.bottom == b.bottom {
        quotient.equals(ratio_of(a.top, b.top))
      }
    }
  }

  if divisor.sign() == 0 { return none }
  Fraction {
    numerator: @numerator.mul(divisor.denominator).mul_int(divisor.sign()),
    denominator: @denominator.mul(divisor.numerator.abs()),
  }
}

internal fn Fraction.sign(self) -> Int {
  claim every a: Ratio {
    if @equals(a) { result == max(-1, min(a.top, 1)) }
  }

  @numerator.sign()
}

internal fn Fraction.is_at_most(self, limit: Int) -> Bool {
  claim every a: Ratio {
    if @equals(a) { result == (a.top <= limit * a.bottom) }
  }

  @numerator.compare(@denominator.mul_int(limit)) <= 0
}

// Rounds to the nearest whole number, and a half away from 0. Returns none if that's not an Int.
internal fn Fraction.rounded(self) -> Int? {
  claim every a: Ratio {
    if @equals(a) {
      if result is some(whole) {
        whole == a.nearest()
      } else {
        not (Int.min_value() <= a.nearest() <= Int.max_value())
      }
    }
  }

  whole = @numerator.div_rounded(@denominator, :half_up) else panic("a denominator is positive")
  prove every a: Ratio {
    if @equals(a) { whole.value() == a.nearest() }
  } by {
    rounds_alike(whole.value(), @numerator.value(), @denominator.value(), a)
  }

  whole.to_int()
}

// The claims above are written in these terms.

internal spec data Ratio { top: Int, bottom: Int }

internal spec fn ratio_of(top: Int, bottom: Int) -> Ratio {
  if bottom < 0 { Ratio { top: -top, bottom: -bottom } } else { Ratio { top, bottom } }
}

// The nearest whole number, with a half going away from 0.
internal spec fn Ratio.nearest(self) -> Int {
  if @bottom <= 0 { return 0 }
  size = (2 * max(@top, -@top) + @bottom) / (2 * @bottom)
  if @top < 0 { -size } else { size }
}

internal spec fn Fraction.equals(self, ratio: Ratio) -> Bool {
  opaque
  ratio.bottom > 0 and @numerator.value() * ratio.bottom == ratio.top * @denominator.value()
}

internal spec fn Fraction.is_whole(self, whole: Int) -> Bool {
  @equals(Ratio { top: whole, bottom: 1 })
}
