// The stories that have been chosen for a page so far.

import ./contender { Contender }
import ./limits { Limits }

pub type Lineup {
  pub readonly chosen: List<Contender> = [],
  per_publisher: Map<Str, Int> = Map(),
  per_topic: Map<Str, Int> = Map(),
}

// Starts with the pinned stories. No limit keeps them out, but they use up room like any other.
pub fn Lineup.new(pinned: [Contender]) -> Lineup {
  var lineup = Lineup {}
  for story in pinned { lineup.add(story) }
  lineup
}

pub fn Lineup.is_full(self, limits: Limits) -> Bool { @chosen.size >= limits.slots }

// Adds a story if there's room for it in all three of its groups.
pub fn Lineup.offer(edit self, story: Contender, limits: Limits) {
  from story

  has_room = not @is_full(limits)
    and (@per_publisher.get(story.publisher) else 0) < limits.publishers.of(story.publisher)
    and (@per_topic.get(story.topic) else 0) < limits.topics.of(story.topic)
  if has_room { @add(story) }
}

fn Lineup.add(edit self, story: Contender) {
  from story

  @chosen.push(story)
  @per_publisher.increment(story.publisher)
  @per_topic.increment(story.topic)
}
