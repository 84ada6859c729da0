// The stories that report one thing, and the votes that count for them together.

import ./exact { scaled_shifts }
import ./fading { Weight }
import ./story { Stories, StoryId, vote_in }
import ./tally { ReaderId, Tally }

// The tally has each reader's latest vote for any of the stories. Their earlier ones are only in
// the stories' own tallies, and are looked up there if the latest goes.
pub type Event { pub readonly stories: Set<StoryId> = Set(), pub readonly tally: Tally }

// What counts for this reader is one of their votes for the event's stories, and none is later.
pub spec fn Event.counts_latest(self, reader: ReaderId, all: Stories) -> Bool {
  opaque

  counted = @tally.votes.get(reader)
  every id in @stories { is_as_late(counted, vote_in(all, id, reader)) }
    and (counted is none or any id in @stories { vote_in(all, id, reader) == counted })
}

pub spec fn Event.is_counted(self, all: Stories) -> Bool {
  every reader: ReaderId { @counts_latest(reader, all) }
}

// Any vote is later than none.
pub spec fn is_as_late(vote: Weight?, other: Weight?) -> Bool {
  earlier = other else return true
  vote is some(later) and later >= earlier
}

spec fn later_of(vote: Weight?, other: Weight?) -> Weight? {
  if is_as_late(vote, other) { vote } else { other }
}

spec fn Event.keeps_other_readers(self, before: Event, reader: ReaderId) -> Bool {
  identical(@stories, before.stories) and every other: ReaderId {
    other == reader or @tally.votes.get(other) == before.tally.votes.get(other)
  }
}

pub fn Event.new() -> Event { Event { tally: Tally.new() } }

// Adds one of these stories, with its votes.
pub fn Event.add(edit self, id: StoryId, all: Stories) {
  spec before = old @tally.votes

  proved require all.has(id) and @is_counted(all)

  claim every other: StoryId {
    @stories.has(other) == (other == id or (old @stories).has(other))
  }

  claim @is_counted(all)

  @stories.add(id)
  votes = all[id].tally.votes
  for reader, vote in votes {
    invariant every voter: ReaderId {
      @tally.votes.get(voter) == later_of(
        before.get(voter),
        if _rest.has(voter) { none } else { vote_in(all, id, voter) },
      )
    }

    @count(reader, vote)
  }
}

// Takes a story out, with its votes.
pub fn Event.remove(edit self, id: StoryId, all: Stories) {
  proved require all.has(id) and every other in @stories { all.has(other) }
  proved require @is_counted(all)

  claim every other: StoryId {
    @stories.has(other) == (other != id and (old @stories).has(other))
  }

  claim @is_counted(all)

  @stories.swap_remove(id)
  spec members = @stories
  votes = all[id].tally.votes
  for reader, _ in votes {
    invariant identical(@stories, members)
    invariant every voter: ReaderId { _rest.has(voter) or @counts_latest(voter, all) }

    @recount(reader, all)
  }
}

// Counts a reader's vote in place of any earlier one, unless they have a later one.
fn Event.count(edit self, reader: ReaderId, vote: Weight) {
  claim @tally.votes.get(reader) == later_of((old @tally.votes).get(reader), vote)
  claim @keeps_other_readers(old self, reader)

  if @tally.votes.get(reader) is some(counted) and counted >= vote { return }
  _ = @tally.retract(reader)
  _ = @tally.add(reader, vote)
}

// Finds a reader's latest vote again, after one of theirs has come or gone.
pub fn Event.recount(edit self, reader: ReaderId, all: Stories) {
  proved require every id in @stories { all.has(id) }

  claim @counts_latest(reader, all)
  claim @keeps_other_readers(old self, reader)

  var latest: Weight? = none
  for id in @stories {
    invariant every other in @stories {
      _rest.has(other) or is_as_late(latest, vote_in(all, other, reader))
    }

    invariant latest is none or any other in @stories { vote_in(all, other, reader) == latest }

    if all[id].tally.votes.get(reader) is some(vote) { latest = max(vote, latest else vote) }
  }

  _ = @tally.retract(reader)
  if latest is some(vote) { _ = @tally.add(reader, vote) }
}

// A reader's latest vote, which is the one that counts, is also the one that's worth the most.
pub proof fn no_vote_outweighs_the_latest(latest: Weight, other: Weight) {
  require is_as_late(latest, other)

  claim latest.value() >= other.value()

  scaled_shifts(latest.units, latest.era, other.era)
}
