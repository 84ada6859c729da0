// The stories that have been chosen for a page so far.

import ./contender { Contender, Group }
import ./limits { Limits }

// Each story that isn't pinned is within the limits of its groups, counting the pinned ones too.
pub spec fn keeps_limits(stories: [Contender], limits: Limits) -> Bool {
  every story in stories {
    every group: Group {
      story.pin is not none
        or stories.count(other => story.shares(group, other)) <= story.limit(group, limits)
    }
  }
}

// The story was chosen, or one of its groups is full of stories whose turns came first.
pub spec fn is_settled(story: Contender, chosen: [Contender], limits: Limits) -> Bool {
  opaque

  chosen.any(other => other.id == story.id) or any group: Group {
    chosen.count(other => story.shares(group, other) and other.turn() >= story.turn())
      >= story.limit(group, limits)
  }
}

pub type Lineup {
  pub readonly limits: read Limits,
  pub readonly chosen: List<Contender> = [],
  per_publisher: Map<Str, Int> = Map(),
  per_topic: Map<Str, Int> = Map(),
  events: Set<Str> = Set(),
}
  claim keeps_limits(@chosen, @limits)
  claim every name: Str {
    (@per_publisher.get(name) else 0) == @chosen.count(story => story.publisher == name)
  }
  claim every name: Str {
    (@per_topic.get(name) else 0) == @chosen.count(story => story.topic == name)
  }
  claim every name: Str {
    @events.has(name) == @chosen.any(story => story.event == name)
  }

// Starts with the pinned stories. No limit keeps them out, but they use up room like any other.
pub fn Lineup.new(pinned: [Contender], limits: Limits) -> Lineup {
  proved require every story in pinned { story.pin is not none }

  claim result.chosen == pinned and identical(result.limits, limits)

  var per_publisher = Map<Str, Int>(), per_topic = Map<Str, Int>(), events = Set<Str>()
  for at, story in pinned {
    invariant every name: Str {
      (per_publisher.get(name) else 0) == pinned[..at].count(other => other.publisher == name)
    }

    invariant every name: Str {
      (per_topic.get(name) else 0) == pinned[..at].count(other => other.topic == name)
    }

    invariant every name: Str {
      events.has(name) == pinned[..at].any(other => other.event == name)
    }

    per_publisher.increment(story.publisher)
    per_topic.increment(story.topic)
    if story.event is some(name) { events.add(name) }
  }

  Lineup { limits, chosen: copy pinned, per_publisher, per_topic, events }
}

pub fn Lineup.is_full(self) -> Bool {
  claim every story: Contender {
    if result and @chosen.all(other => other.turn() >= story.turn()) {
      is_settled(story, @chosen, @limits)
    }
  }

  @chosen.size >= @limits.slots
}

// Returns true if there's room for the story in all four of its groups.
pub fn Lineup.has_room_for(self, story: Contender) -> Bool {
  claim result == every group: Group {
    @chosen.count(other => story.shares(group, other)) < story.limit(group, @limits)
  }

  claim if not result and @chosen.all(other => other.turn() >= story.turn()) {
    is_settled(story, @chosen, @limits)
  }

  not @is_full()
    and (@per_publisher.get(story.publisher) else 0) < @limits.publishers.of(story.publisher)
    and (@per_topic.get(story.topic) else 0) < @limits.topics.of(story.topic)
    and not (story.event is some(name) and @events.has(name))
}

// Adds a story if there's room for it.
pub fn Lineup.offer(edit self, story: Contender) {
  from story

  spec before = old @chosen
  spec fits = every group: Group {
    before.count(other => story.shares(group, other)) < story.limit(group, old @limits)
  }

  claim @chosen == if fits { before + [story] } else { before }
  claim identical(@limits, old @limits)
  claim if before.all(other => other.turn() >= story.turn()) { is_settled(story, @chosen, @limits) }

  claim every other: Contender {
    if is_settled(other, before, @limits) { is_settled(other, @chosen, @limits) }
  }

  if not @has_room_for(story) { return }

  @chosen.push(story)
  @per_publisher.increment(story.publisher)
  @per_topic.increment(story.topic)
  if story.event is some(name) { @events.add(name) }
}
