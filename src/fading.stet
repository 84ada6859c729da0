// What a vote is worth, and how scores compare.
//
// A vote halves in worth every half-life. Shrinking old votes would mean rescoring everything, so
// new votes grow instead: one that's cast at time t weighs 2^(t / half_life) for good. That gives
// the same order, and the same ratio between any two scores. These numbers soon outgrow any
// machine type, so each is kept as an integer and a power of two.

part proofs/fading

import ./exact { scaled, scaled_multiplies, scaled_shifts }

pub type HalfLife = Duration where it > 0s

// A vote that's cast at the very start of an era weighs 2^weight_bits.
const weight_bits = 30

// The number of whole half-lives since 1970.
pub type Era = Int where -(1 << 59) <= it <= 1 << 59

// A vote weighs `units` times 2^era.
pub data Weight { era: Era, units: Int } where 1 << weight_bits <= units <= 2 << weight_bits

Weight is Ordered  // Of two votes, the later has the greater weight.

pub spec fn Weight.value(self) -> Int { scaled(@units, @era) }

// Returns the weight of a vote that's cast at this time.
pub fn weight_at(time: Moment, half_life: HalfLife) -> Weight {
  period = half_life.micros()
  fraction = F64(time.micros().floor_mod(period)) / F64(period)
  units = fraction.exp2().ldexp(weight_bits).to_int(1 << weight_bits, 2 << weight_bits)
    else panic("2 to the power of a fraction is from 1 to 2")
  Weight { era: time.micros().floor_div(period), units }
}

// A vote is worth exactly half as much as one that's cast a half-life after it.
pub proof fn a_half_life_halves(older: Moment, newer: Moment, half_life: HalfLife) {
  require newer.micros() - older.micros() == half_life.micros()

  claim if weight_at(older, half_life) returns first
      and weight_at(newer, half_life) returns second {
    second.value() == 2 * first.value()
  }
}

const mantissa_bits = 63

// A sum of weights, which is `mantissa` times 2^exponent. The mantissa's top bit is always set,
// except in zero, whose exponent is the least. So comparing the fields in order compares the
// values.
pub data Score { exponent: Int, mantissa: Int }
  where mantissa >= 1 << (mantissa_bits - 1) or mantissa == 0 and exponent == Int.min_value()

Score is Ordered

pub spec fn Score.value(self) -> Int { scaled(@mantissa, @exponent) }

// It's a sum of weights, so there's room to add to its exponent.
pub spec fn Score.is_in_range(self) -> Bool { @mantissa == 0 or @exponent.abs() <= 1 << 60 }

pub const no_votes = Score { exponent: Int.min_value(), mantissa: 0 }

// Returns the score for `units` times 2^era.
pub fn Score.of(units: Int, era: Era) -> Score {
  require units > 0

  claim result.value() == scaled(units, era) and result.is_in_range()

  shift = mantissa_bits - units.bit_width()
  proof pow2_is_shift(shift)
  proof scaled_shifts(units, era, era - shift)
  Score { exponent: era - shift, mantissa: units << shift }
}

// Returns how many fresh votes this score is worth, given what a fresh vote weighs. If a clock
// that's set back makes that too many for an F64, it returns the largest finite one.
pub fn Score.in_votes(self, fresh: Weight) -> F64 {
  proved require @is_in_range()

  claim result.is_finite()

  if @mantissa == 0 { return 0.0 }
  votes = (F64(@mantissa) / F64(fresh.units)).ldexp(@exponent - fresh.era)
  if votes.is_finite() { votes } else { F64.max_value() }
}

// A share of a score, in hundredths of a percent.
pub type Margin = Int where it >= 0

const whole_margin = 10_000

// Returns this score plus the margin. It's rounded down, so another score exceeds the result
// exactly when it exceeds the true sum.
pub fn Score.plus_margin(self, margin: Margin) -> Score {
  proved require @is_in_range()

  claim (result.exponent, result.mantissa) == bar_for(self, margin)

  var exponent = @exponent
  var mantissa = i128(@mantissa) * (i128(margin) + whole_margin) / whole_margin
  while mantissa > Int.max_value() {
    mantissa /= 2
    exponent += 1
  }

  Score { exponent, mantissa: Int(mantissa) }
}

// The exponent and the mantissa of a score plus the margin.
pub spec fn bar_for(score: Score, margin: Margin) -> (Int, Int) {
  rounded(score.exponent, score.mantissa * (margin + whole_margin) / whole_margin)
}

spec fn rounded(exponent: Int, mantissa: Int) -> (Int, Int) {
  decreases mantissa
  claim result.0 >= exponent
  claim if mantissa >= 0 { result.1 >= 0 }

  if mantissa <= Int.max_value() {
    (exponent, mantissa)
  } else {
    rounded(exponent + 1, mantissa / 2)
  }
}

// The rival is ahead of the holder by more than the margin, with no rounding.
pub spec fn is_beyond_margin(rival: Score, holder: Score, margin: Margin) -> Bool {
  opaque

  rival.value() * 10_000 > holder.value() * (10_000 + margin)
}

// Comparing a score with another's bar gives the exact answer.
pub proof fn bar_is_exact(rival: Score, holder: Score, margin: Margin) {
  claim ((rival.exponent, rival.mantissa) > bar_for(holder, margin))
    == is_beyond_margin(rival, holder, margin)
  claim if is_beyond_margin(rival, holder, margin) { rival.value() > holder.value() }

  spec lead = rival.exponent - holder.exponent
  spec raised = holder.mantissa * (10_000 + margin)
  scaled_multiplies(holder.mantissa, 10_000 + margin, holder.exponent)
  if rival.mantissa > 0 and lead >= 0 {
    rounding_is_exact(rival, holder.exponent, raised / 10_000)
    scaled_shifts(rival.mantissa, rival.exponent, holder.exponent)
  } else if lead < 0 {
    pow2_grows(1, -lead)
    scaled_shifts(holder.mantissa, holder.exponent, rival.exponent)
  }
}

// So does comparing two scores.
pub proof fn order_is_exact(a: Score, b: Score) {
  claim (a > b) == (a.value() > b.value())

  bar_is_exact(a, b, 0)
}
