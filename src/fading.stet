// What a vote is worth, and how scores compare.
//
// A vote halves in worth every half-life. Shrinking old votes would mean rescoring everything, so
// new votes grow instead: one that's cast at time t weighs 2^(t / half_life) for good. That gives
// the same order, and the same ratio between any two scores. These numbers soon outgrow any
// machine type, so each is kept as an integer and a power of two.

import ./exact { scaled, scaled_multiplies, scaled_shifts }

pub type HalfLife = Duration where it > 0s

// A vote that's cast at the very start of an era weighs 2^weight_bits.
const weight_bits = 30

// The number of whole half-lives since 1970.
pub type Era = Int where -(1 << 59) <= it <= 1 << 59

// A vote weighs `units` times 2^era.
pub data Weight { era: Era, units: Int } where 1 << weight_bits <= units <= 2 << weight_bits

pub spec fn Weight.value(self) -> Int { scaled(@units, @era) }

// Returns the weight of a vote that's cast at this time.
pub fn weight_at(time: Moment, half_life: HalfLife) -> Weight {
  period = half_life.micros()
  fraction = F64(time.micros().floor_mod(period)) / F64(period)
  units = fraction.exp2().ldexp(weight_bits).to_int() else panic("a fraction is from 0 to 1")
  Weight { era: time.micros().floor_div(period), units }
}

// A vote is worth exactly half as much as one that's cast a half-life after it.
pub proof fn a_half_life_halves(older: Moment, newer: Moment, half_life: HalfLife) {
  require newer.micros() - older.micros() == half_life.micros()

  claim if weight_at(older, half_life) returns first
      and weight_at(newer, half_life) returns second {
    second.value() == 2 * first.value()
  }

  one_period_later(older.micros(), newer.micros(), half_life.micros())
  if weight_at(older, half_life) returns first {
    scaled_shifts(first.units, first.era + 1, first.era)
    scaled_multiplies(first.units, 2, first.era)
  }
}

proof fn one_period_later(older: Int, newer: Int, period: Int) {
  require period > 0, newer == older + period

  claim newer.floor_div(period) == older.floor_div(period) + 1
  claim newer.floor_mod(period) == older.floor_mod(period)

  spec eras = newer.floor_div(period) - older.floor_div(period)
  prove older == older.floor_div(period) * period + older.floor_mod(period)
  prove newer == newer.floor_div(period) * period + newer.floor_mod(period)
  prove 0 < eras * period < 2 * period
  prove eras == 1
}

const mantissa_bits = 63

// A sum of weights, which is `mantissa` times 2^exponent. The mantissa's top bit is always set,
// except in zero, whose exponent is the least. So comparing the fields in order compares the
// values.
pub data Score { exponent: Int, mantissa: Int }
  where mantissa == 0 or mantissa >= 1 << (mantissa_bits - 1)

Score is Ordered

pub spec fn Score.value(self) -> Int { scaled(@mantissa, @exponent) }

pub const no_votes = Score { exponent: Int.min_value(), mantissa: 0 }

// Returns the score for `units` times 2^era.
pub fn Score.of(units: Int, era: Era) -> Score {
  require units > 0

  claim result.value() == scaled(units, era)

  shift = mantissa_bits - units.bit_width()
  proof pow2_is_shift(shift)
  proof scaled_shifts(units, era, era - shift)
  Score { exponent: era - shift, mantissa: units << shift }
}

// Returns how many fresh votes this score is worth, given what a fresh vote weighs.
pub fn Score.in_votes(self, fresh: Weight) -> F64 {
  if @mantissa == 0 { return 0.0 }
  (F64(@mantissa) / F64(fresh.units)).ldexp(@exponent - fresh.era)
}

// A share of a score, in hundredths of a percent.
pub type Margin = Int where it >= 0

const whole_margin = 10_000

// Returns this score plus the margin. It's rounded down, so another score exceeds the result
// exactly when it exceeds the true sum.
pub fn Score.plus_margin(self, margin: Margin) -> Score {
  claim (result.exponent, result.mantissa) == bar_for(self, margin)

  var exponent = @exponent
  var mantissa = i128(@mantissa) * (i128(margin) + whole_margin) / whole_margin
  while mantissa > Int.max_value() {
    mantissa /= 2
    exponent += 1
  }

  Score { exponent, mantissa: Int(mantissa) }
}

// The exponent and the mantissa of a score plus the margin.
pub spec fn bar_for(score: Score, margin: Margin) -> (Int, Int) {
  rounded(score.exponent, score.mantissa * (margin + whole_margin) / whole_margin)
}

spec fn rounded(exponent: Int, mantissa: Int) -> (Int, Int) {
  decreases mantissa
  claim result.0 >= exponent

  if mantissa <= Int.max_value() {
    (exponent, mantissa)
  } else {
    rounded(exponent + 1, mantissa / 2)
  }
}

// A score is above another's bar exactly when its value is more than the other's plus the margin.
pub proof fn bar_is_exact(rival: Score, holder: Score, margin: Margin) {
  require rival.mantissa > 0

  spec lead = rival.exponent - holder.exponent

  claim ((rival.exponent, rival.mantissa) > bar_for(holder, margin))
    == (lead >= 0 and doubled(rival.mantissa, lead) * 10_000 > holder.mantissa * (10_000 + margin))

  if lead >= 0 {
    rounding_is_exact(
      rival,
      holder.exponent,
      holder.mantissa * (margin + whole_margin) / whole_margin,
    )
  }
}

spec fn doubled(number: Int, times: Int) -> Int {
  claim if number >= 0 { result >= number }

  if times <= 0 { number } else { 2 * doubled(number, times - 1) }
}

proof fn rounding_is_exact(rival: Score, exponent: Int, mantissa: Int) {
  require rival.mantissa > 0, rival.exponent >= exponent
  decreases mantissa

  claim ((rival.exponent, rival.mantissa) > rounded(exponent, mantissa))
    == (doubled(rival.mantissa, rival.exponent - exponent) > mantissa)

  if mantissa > Int.max_value() and rival.exponent > exponent {
    rounding_is_exact(rival, exponent + 1, mantissa / 2)
  }
}
