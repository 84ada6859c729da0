// Every story, kept in order of score. A vote moves only its own story, and time moves none.

import sorted

import ./fading { Score, Weight, no_votes }
import ./tally { ReaderId, Tally }

pub type StoryId = Int

pub type Story {
  pub readonly publisher: Text,
  pub readonly topic: Text,
  pub readonly tally: Tally,
  pub readonly score: Score,
}

// The greater id wins a tie, since that's usually the newer story.
pub type Rank = (Score, StoryId)

pub type Ranking {
  pub readonly stories: Map<StoryId, Story>,
  pub readonly order: sorted.SortedMap<Rank, ()>,
}
  // No score is out of date, and the order has each story once, under that score.
  claim every _, story in @stories { story.score == story.tally.score() }
  claim @order.is_valid()
  claim every id, story in @stories { @order.has((story.score, id)) }
  claim every entry in @order.entries() { @stories.get(entry.key.1)?.score == entry.key.0 }

pub fn Ranking.new() -> Ranking { Ranking { stories: Map(), order: sorted.SortedMap.new() } }

// Adds a story with no votes, or refiles one that's already there and keeps its votes.
pub fn Ranking.put(edit self, id: StoryId, publisher: Str, topic: Str) {
  if edit @stories.get(id) is some(story) {
    story.publisher = publisher
    story.topic = topic
    return
  }

  tally = Tally.new()
  score = tally.score()
  @stories[id] = Story { publisher, topic, tally, score }
  _ = @order.put((score, id), ())
}

// Forgets a story and its votes. Returns false if it isn't there.
pub fn Ranking.remove(edit self, id: StoryId) -> Bool {
  story = @stories.swap_remove(id) else return false
  _ = @order.remove((story.score, id))
  true
}

// Counts a reader's vote. Returns false if they already have one for this story.
pub fn Ranking.vote(edit self, id: StoryId, reader: ReaderId, weight: Weight) -> Bool {
  require @stories.has(id)

  edit story = @stories[id]
  if not story.tally.add(reader, weight) { return false }
  rescore(edit story, id, edit @order)
  true
}

// Takes back a reader's vote. Returns false if they have none for this story.
pub fn Ranking.retract(edit self, id: StoryId, reader: ReaderId) -> Bool {
  require @stories.has(id)

  edit story = @stories[id]
  if not story.tally.retract(reader) { return false }
  rescore(edit story, id, edit @order)
  true
}

fn rescore(edit story: Story, id: StoryId, edit order: sorted.SortedMap<Rank, ()>) {
  _ = order.remove((story.score, id))
  story.score = story.tally.score()
  _ = order.put((story.score, id), ())
}

// Returns the stories' ranks, from the highest score to the lowest.
pub fn Ranking.best_first(self) -> sorted.Iter<Rank, ()> { @order.iter().descending() }
