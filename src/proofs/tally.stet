// Why a tally's score is the sum of its votes.

part of tally

spec fn value_of(totals: [EraTotal]) -> Int { totals.sum(total => scaled(total.units, total.era)) }

spec fn is_rising(totals: [EraTotal]) -> Bool {
  every j in 0..totals.size {
    every i in 0..j { totals[i].era < totals[j].era }
  }
}

// The sum has every whole unit of the totals' value, in its own era, and lacks less than `error`.
spec fn is_within(error: Int, sum: EraTotal, totals: [EraTotal]) -> Bool {
  scaled(sum.units, sum.era) <= value_of(totals) < scaled(sum.units + error, sum.era)
}

// Carrying a sum into a later era only loses a fraction of a unit, however often it's done.
proof fn carry_is_exact(done: [EraTotal], sum: EraTotal, next: EraTotal, carried: Int) {
  require sum.units >= 0, sum.era < next.era, is_within(1, sum, done)
  require carried == sum.units >> min(next.era - sum.era, halvings_to_zero)

  claim scaled(next.units + carried, next.era) <= value_of(done + [next])
  claim value_of(done + [next]) < scaled(next.units + carried + 1, next.era)

  spec step = pow2(next.era - sum.era)
  pow2_is_shift(min(next.era - sum.era, halvings_to_zero))
  pow2_grows(min(next.era - sum.era, halvings_to_zero), next.era - sum.era)
  prove carried * step <= sum.units < (carried + 1) * step
  scaled_shifts(carried, next.era, sum.era)
  scaled_shifts(carried + 1, next.era, sum.era)
}

// However large they are, the totals before an era come to at most 2^63 of its units.
proof fn earlier_totals_are_bounded(totals: [EraTotal], era: Int) {
  require is_rising(totals), era >= Int.min_value()
  require every total in totals { total.units >= 0 and total.era < era }
  decreases totals.size

  claim 0 <= value_of(totals) <= scaled(1 << 63, era)

  if totals.last() is some(last) {
    earlier_totals_are_bounded(totals[..totals.size - 1], last.era)
    scaled_adds(1 << 63, last.units, last.era)
    scaled_shifts(1 << 63, era, last.era)
  }
}

proof fn eras_spread(totals: [EraTotal], i: Int, j: Int) {
  require is_rising(totals), 0 <= i <= j < totals.size
  decreases j - i

  claim totals[j].era - totals[i].era >= j - i

  if i < j { eras_spread(totals, i, j - 1) }
}

// The totals that `add_up` skips come to at most one more unit.
proof fn skipping_is_harmless(totals: [EraTotal], skipped: Int, sum: EraTotal) {
  require is_rising(totals), every total in totals { total.units >= 0 }
  require totals.size > 0, skipped == max(totals.size - 64, 0)
  require sum.era == totals[totals.size - 1].era, is_within(1, sum, totals[skipped..])

  claim is_within(2, sum, totals)

  if skipped > 0 { eras_spread(totals, skipped, totals.size - 1) }
  earlier_totals_are_bounded(totals[..skipped], sum.era - 63)
  scaled_shifts(1, sum.era, sum.era - 63)
}

// Two units are less than two parts in a billion of any vote.
proof fn two_units_are_small(sum: EraTotal, totals: [EraTotal]) {
  require sum.units >= 1_000_000_000, is_within(2, sum, totals)

  claim is_nearly(scaled(sum.units, sum.era), value_of(totals))
}

spec fn units_of(votes: [Weight], era: Int) -> Int {
  claim result == 0 or result >= 1_000_000_000

  votes.sum(vote => if vote.era == era { vote.units } else { 0 })
}

proof fn era_adds_up(votes: [Weight], era: Int) {
  decreases votes.size

  claim scaled(units_of(votes, era), era)
    == votes.sum(vote => if vote.era == era { vote.value() } else { 0 })

  if votes.last() is some(last) { era_adds_up(votes[..votes.size - 1], era) }
}

// The totals are worth just what the votes before this era are.
proof fn totals_add_up(totals: [EraTotal], votes: [Weight], end: Int) {
  require is_rising(totals)
  require every total in totals {
    total.era < end and total.units == units_of(votes, total.era)
  }

  require every vote in votes {
    vote.era >= end or totals.any(total => total.era == vote.era)
  }

  decreases totals.size

  claim value_of(totals) == votes.sum(vote => if vote.era < end { vote.value() } else { 0 })

  if totals.last() is some(last) {
    totals_add_up(totals[..totals.size - 1], votes, last.era)
    era_adds_up(votes, last.era)
  }
}
