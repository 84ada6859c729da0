// Every story, kept in order of score. A vote moves only its own story, and time moves none.

import sorted

import ./fading { Score, Weight, no_votes }
import ./tally { ReaderId, Tally }

pub type StoryId = Int

pub type Story {
  pub readonly publisher: Text,
  pub readonly topic: Text,
  pub readonly tally: Tally,
  pub readonly score: Score,
}

// The greater id wins a tie, since that's usually the newer story.
pub type Rank = (Score, StoryId)

pub type Ranking {
  pub readonly stories: Map<StoryId, Story>,
  pub readonly order: sorted.SortedMap<Rank, ()>,
}
  // No score is out of date, and the order has each story once, under that score.
  claim every _, story in @stories {
    story.score == story.tally.score() and story.score.is_in_range()
  }
  claim @order.is_valid()
  claim every id, story in @stories { @order.has((story.score, id)) }
  claim every entry in @order.entries() { @stories.get(entry.key.1)?.score == entry.key.0 }

pub fn Ranking.new() -> Ranking { Ranking { stories: Map(), order: sorted.SortedMap.new() } }

pub spec fn Ranking.vote_of(self, id: StoryId, reader: ReaderId) -> Weight? {
  story = @stories.get(id) else return none
  story.tally.votes.get(reader)
}

// No vote differs between the two rankings.
pub spec fn Ranking.keeps_votes(self, before: Ranking) -> Bool {
  every story: StoryId {
    every voter: ReaderId { @vote_of(story, voter) == before.vote_of(story, voter) }
  }
}

// No vote differs between the two rankings, unless it's this reader's for this story.
pub spec fn Ranking.keeps_other_votes(
  self,
  before: Ranking,
  id: StoryId,
  reader: ReaderId,
) -> Bool {
  every story: StoryId {
    every voter: ReaderId {
      (story == id and voter == reader) or @vote_of(story, voter) == before.vote_of(story, voter)
    }
  }
}

// The two rankings have the same stories, each with the same publisher and topic.
pub spec fn Ranking.keeps_filing(self, before: Ranking) -> Bool {
  every id: StoryId {
    @stories.get(id)?.publisher == before.stories.get(id)?.publisher
      and @stories.get(id)?.topic == before.stories.get(id)?.topic
  }
}

// Nothing about any story but this one differs between the two rankings, including its votes.
pub spec fn Ranking.keeps_other_stories(self, before: Ranking, id: StoryId) -> Bool {
  every other: StoryId {
    other == id or identical(@stories.get(other), before.stories.get(other))
  }
}

// Adds a story with no votes, or refiles one that's already there and keeps its votes.
pub fn Ranking.put(edit self, id: StoryId, publisher: Str, topic: Str) {
  claim @keeps_votes(old self)

  if edit @stories.get(id) is some(story) {
    story.publisher = publisher
    story.topic = topic
    return
  }

  tally = Tally.new()
  score = tally.score()
  @stories[id] = Story { publisher, topic, tally, score }
  _ = @order.put((score, id), ())
}

// Forgets a story and its votes. Returns false if it isn't there.
pub fn Ranking.remove(edit self, id: StoryId) -> Bool {
  story = @stories.swap_remove(id) else return false
  _ = @order.remove((story.score, id))
  true
}

// Counts a reader's vote. Returns false if they already have one for this story.
pub fn Ranking.vote(edit self, id: StoryId, reader: ReaderId, weight: Weight) -> Bool {
  require @stories.has(id)

  edit story = @stories[id]
  if not story.tally.add(reader, weight) { return false }
  rescore(edit story, id, edit @order)
  true
}

// Takes back a reader's vote. Returns false if they have none for this story.
pub fn Ranking.retract(edit self, id: StoryId, reader: ReaderId) -> Bool {
  require @stories.has(id)

  edit story = @stories[id]
  if not story.tally.retract(reader) { return false }
  rescore(edit story, id, edit @order)
  true
}

fn rescore(edit story: Story, id: StoryId, edit order: sorted.SortedMap<Rank, ()>) {
  _ = order.remove((story.score, id))
  story.score = story.tally.score()
  _ = order.put((story.score, id), ())
}

// Returns the stories' ranks, from the highest score to the lowest.
pub fn Ranking.best_first(self) -> sorted.Iter<Rank, ()> {
  claim result.is_valid() and @is_listed_by(result.remaining())

  walk = @order.iter().descending()
  spec all = @order.entries()
  prove every j in 0..all.size {
    every i in 0..j { all[i].key < all[j].key }
  }

  walk
}

// The list has each story once, under its score, and each rank is below the earlier ones.
pub spec fn Ranking.is_listed_by(self, ranks: [sorted.Entry<Rank, ()>]) -> Bool {
  every rank in ranks { @stories.get(rank.key.1)?.score == rank.key.0 }
    and every id, _ in @stories {
      any rank in ranks { rank.key.1 == id }
    }
    and every j in 0..ranks.size {
      every i in 0..j {
        ranks[i].key.1 != ranks[j].key.1 and ranks[i].key > ranks[j].key
      }
    }
}
