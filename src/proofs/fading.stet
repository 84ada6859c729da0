// Why rounding a bar down never changes which scores are above it.

part of fading

proof fn rounding_is_exact(rival: Score, exponent: Int, mantissa: Int) {
  require rival.mantissa > 0, rival.exponent >= exponent
  decreases mantissa

  claim ((rival.exponent, rival.mantissa) > rounded(exponent, mantissa))
    == (rival.mantissa * pow2(rival.exponent - exponent) > mantissa)

  if mantissa > Int.max_value() and rival.exponent > exponent {
    rounding_is_exact(rival, exponent + 1, mantissa / 2)
  }
}
