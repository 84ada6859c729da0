// The stories that report one thing, and the votes that count for them together.

import ./fading { Weight }
import ./ranking { Stories, StoryId }
import ./tally { ReaderId, Tally }

// The tally has each reader's latest vote for any of the stories. Their earlier ones are only in
// the stories' own tallies, and are looked up there if the latest goes.
pub type Event { pub readonly stories: Set<StoryId> = Set(), pub readonly tally: Tally }

pub fn Event.new() -> Event { Event { tally: Tally.new() } }

// Adds a story, which has these votes.
pub fn Event.add(edit self, id: StoryId, votes: Map<ReaderId, Weight>) {
  @stories.add(id)
  for reader, vote in votes { @count(reader, vote) }
}

// Takes a story out, with its votes.
pub fn Event.remove(edit self, id: StoryId, all: Stories) {
  @stories.swap_remove(id)
  for reader, _ in all[id].tally.votes { @recount(reader, all) }
}

// Counts a reader's vote in place of any earlier one, unless they have a later one.
pub fn Event.count(edit self, reader: ReaderId, vote: Weight) {
  if @tally.votes.get(reader) is some(counted) and counted >= vote { return }
  _ = @tally.retract(reader)
  _ = @tally.add(reader, vote)
}

// Finds a reader's latest vote again, after one of theirs has gone.
pub fn Event.recount(edit self, reader: ReaderId, all: Stories) {
  var latest: Weight? = none
  for id in @stories {
    if all[id].tally.votes.get(reader) is some(vote) { latest = max(vote, latest else vote) }
  }

  _ = @tally.retract(reader)
  if latest is some(vote) { _ = @tally.add(reader, vote) }
}
