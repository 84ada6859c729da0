// The votes that count for one story or one event, with at most one from each reader.
//
// Weights are added up as integers, with a separate total for each era. One running total would
// have to round old votes away as it grew, and retracting a new vote couldn't bring them back.

part proofs/tally

import ./exact { scaled, scaled_adds, scaled_shifts }
import ./fading { Era, Score, Weight, no_votes }

pub type ReaderId = Int

data EraTotal { era: Era, units: Int }

pub type Tally { pub readonly votes: Map<ReaderId, Weight> = Map(), totals: List<EraTotal> = [] }
  // The totals hold each standing vote once, and nothing else.
  claim every total in @totals {
    total.units > 0 and total.units == units_in(@votes, total.era)
  }
  claim every _, vote in @votes {
    any total in @totals { total.era == vote.era }
  }
  claim @totals.sum(total => total.units) == @votes.values().sum(vote => vote.units)
  claim every j in 0..@totals.size {
    every i in 0..j { @totals[i].era < @totals[j].era }
  }

spec fn units_in(votes: Map<ReaderId, Weight>, era: Int) -> Int {
  votes.values().sum(vote => if vote.era == era { vote.units } else { 0 })
}

pub fn Tally.new() -> Tally {
  claim result.votes.is_empty()

  Tally {}
}

// Counts a reader's vote. Returns false, and keeps the first vote, if they already have one.
pub fn Tally.add(edit self, reader: ReaderId, vote: Weight) -> Bool {
  claim result == not (old @votes).has(reader)
  claim if result { @votes.get(reader) == vote } else { identical(self, old self) }
  claim every other: ReaderId {
    other == reader or @votes.get(other) == (old @votes).get(other)
  }

  if @votes.has(reader) { return false }

  @votes[reader] = vote
  proof sum_bounds(@votes.values(), each => each.units, 0, 1 << 31)
  at = @totals.partition_point(total => total.era < vote.era)
  if at < @totals.size and @totals[at].era == vote.era {
    @totals[at].units += vote.units
  } else {
    @totals.insert(at, EraTotal { era: vote.era, units: vote.units })
  }

  true
}

// Takes back a reader's vote. Returns false if they have none.
pub fn Tally.retract(edit self, reader: ReaderId) -> Bool {
  claim result == (old @votes).has(reader)
  claim if result { not @votes.has(reader) } else { identical(self, old self) }
  claim every other: ReaderId {
    other == reader or @votes.get(other) == (old @votes).get(other)
  }

  if not @votes.has(reader) { return false }

  vote = @votes[reader]
  at = @totals.partition_point(total => total.era < vote.era)
  @totals[at].units -= vote.units
  if @totals[at].units == 0 { _ = @totals.remove(at) }

  @votes.swap_remove(reader)
  true
}

// Returns the sum of the votes' weights.
pub fn Tally.score(self) -> Score {
  claim is_nearly(result.value(), @votes.values().sum(vote => vote.value()))
  claim result.is_in_range()

  prove every total in @totals { total.units == units_of(@votes.values(), total.era) }
  proof totals_add_up(@totals, @votes.values(), Int.max_value())
  add_up(@totals)
}

// It's never more than the exact value, and it's short by at most two parts in a billion.
pub spec fn is_nearly(rounded: Int, exact: Int) -> Bool {
  rounded <= exact and (exact - rounded) * 1_000_000_000 <= 2 * rounded
}

// An Int that has been halved this often is 0.
const halvings_to_zero = 63

fn add_up(totals: [EraTotal]) -> Score {
  proved require is_rising(totals) and every total in totals { total.units >= 1_000_000_000 }
  proved require totals.sum(total => total.units) <= Int.max_value()

  claim is_nearly(result.value(), value_of(totals)) and result.is_in_range()

  // Any totals before these would be halved to nothing.
  recent = totals.last_items(halvings_to_zero + 1)
  var sum = recent.first() else return no_votes
  for done, total in recent[1..] {
    invariant sum.era == recent[done].era and sum.units >= recent[done].units
    invariant sum.units <= recent[..done + 1].sum(each => each.units)

    // The sum is the exact value of the totals so far, rounded down to a whole unit.
    invariant is_within(1, sum, recent[..done + 1])

    carried = sum.units >> min(total.era - sum.era, halvings_to_zero)
    proof carry_is_exact(recent[..done + 1], sum, total, carried)
    sum = EraTotal { era: total.era, units: total.units + carried }
  }

  proof skipping_is_harmless(totals, totals.size - recent.size, sum)
  proof two_units_are_small(sum, totals)
  Score.of(sum.units, sum.era)
}

// A score depends only on the votes that stand. So a vote that was retracted leaves no trace, and
// nor does the order in which votes arrived.
pub proof fn same_votes_same_score(a: Tally, b: Tally) {
  require a.votes == b.votes

  claim a.score() == b.score()

  totals_are_shared(a, b)
  totals_are_shared(b, a)
  same_members_sorted(a.totals, b.totals, (x, y) => x.era < y.era)
}

proof fn totals_are_shared(a: Tally, b: Tally) {
  require a.votes == b.votes

  claim every total in a.totals { b.totals.has(total) } by {
    permutation_of_equal_maps(a.votes, b.votes)
    prove units_in(a.votes, total.era) == units_in(b.votes, total.era)
    prove any vote in b.votes.values() { vote.era == total.era }
  }
}
