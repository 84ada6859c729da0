// A story as it's stored, with its votes and its scores.

import ./fading { Score, Weight }
import ./tally { ReaderId, Tally }

pub type StoryId = Int

pub data Story {
  publisher: Text,
  topic: Text,
  event: Text? = none,
  tally: Tally,
  own_score: Score,
  score: Score,  // Its event's score, or its own if it's in none.
}

pub type Stories = Map<StoryId, Story>

pub fn Story.scores(self) -> (Score, Score) { (@score, @own_score) }

pub spec fn vote_in(stories: Stories, id: StoryId, reader: ReaderId) -> Weight? {
  story = stories.get(id) else return none
  story.tally.votes.get(reader)
}
