// Facts about integers that the lemmas on weights and scores need.

part of fading

proof fn one_period_later(older: Int, newer: Int, period: Int) {
  require period > 0, newer == older + period

  claim newer.floor_div(period) == older.floor_div(period) + 1
  claim newer.floor_mod(period) == older.floor_mod(period)

  spec eras = newer.floor_div(period) - older.floor_div(period)
  prove older == older.floor_div(period) * period + older.floor_mod(period)
  prove newer == newer.floor_div(period) * period + newer.floor_mod(period)
  prove 0 < eras * period < 2 * period
  prove eras == 1
}

proof fn rounding_is_exact(rival: Score, exponent: Int, mantissa: Int) {
  require rival.mantissa > 0, rival.exponent >= exponent
  decreases mantissa

  claim ((rival.exponent, rival.mantissa) > rounded(exponent, mantissa))
    == (rival.mantissa * pow2(rival.exponent - exponent) > mantissa)

  if rival.exponent > exponent {
    prove rival.mantissa * pow2(rival.exponent - exponent)
      == 2 * (rival.mantissa * pow2(rival.exponent - exponent - 1))
    prove rival.mantissa * pow2(rival.exponent - exponent - 1) >= rival.mantissa
    if mantissa > Int.max_value() { rounding_is_exact(rival, exponent + 1, mantissa / 2) }
  }
}
