// Steps in the proof of `Fraction.rounded`.

part of fraction

proof fn rounds_alike(whole: Int, top: Int, bottom: Int, same: Ratio) {
  require bottom > 0, same.bottom > 0, top * same.bottom == same.top * bottom
  require big.is_rounded_quotient(whole, top, bottom, :half_up)
  claim whole == same.nearest()

  compares_alike(top, bottom, same, 2 * whole - 1)
  compares_alike(top, bottom, same, 2 * whole + 1)
}

// Equal fractions are on the same side of any number of halves.
proof fn compares_alike(top: Int, bottom: Int, same: Ratio, halves: Int) {
  require bottom > 0, same.bottom > 0, top * same.bottom == same.top * bottom
  claim (2 * top < halves * bottom) == (2 * same.top < halves * same.bottom)
  claim (2 * top > halves * bottom) == (2 * same.top > halves * same.bottom)
}
