// The exact values that weights and scores stand for. Only claims use these.

// Returns `number` times 2^exponent. It's counted in the least power of two that an Int can name,
// so that it's always whole.
pub spec fn scaled(number: Int, exponent: Int) -> Int {
  opaque

  claim (result > 0) == (number > 0) and (result == 0) == (number == 0)

  number * pow2(exponent - Int.min_value())
}

pub proof fn scaled_adds(a: Int, b: Int, exponent: Int) {
  claim scaled(a + b, exponent) == scaled(a, exponent) + scaled(b, exponent)
}

pub proof fn scaled_multiplies(number: Int, factor: Int, exponent: Int) {
  claim scaled(number * factor, exponent) == scaled(number, exponent) * factor
}

pub proof fn scaled_compares(a: Int, b: Int, exponent: Int) {
  claim (scaled(a, exponent) < scaled(b, exponent)) == (a < b)
  claim (scaled(a, exponent) <= scaled(b, exponent)) == (a <= b)
}

pub proof fn scaled_shifts(number: Int, high: Int, low: Int) {
  require Int.min_value() <= low <= high

  claim scaled(number, high) == scaled(number * pow2(high - low), low)

  pow2_of_sum(high - low, low - Int.min_value())
}
