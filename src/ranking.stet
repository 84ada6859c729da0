// Every story, kept in order of score. A vote moves only the stories of its own event, and time
// moves none.

import sorted

import ./event { Event }
import ./fading { Score, Weight, no_votes }
import ./limits { Natural }
import ./tally { ReaderId, Tally }

pub type StoryId = Int

pub type Story {
  pub readonly publisher: Text,
  pub readonly topic: Text,
  pub readonly event: Text? = none,
  pub readonly tally: Tally,
  pub readonly own_score: Score,
  pub readonly score: Score,  // Its event's score, or its own if it's in none.
}

pub type Stories = Map<StoryId, Story>

pub fn Story.scores(self) -> (Score, Score) { (@score, @own_score) }

// If both scores tie, the greater id wins, since that's usually the newer story.
pub type Rank = ((Score, Score), StoryId)

type Order = sorted.SortedMap<Rank, ()>

pub type Ranking {
  pub readonly stories: Stories,
  pub readonly events: Map<Text, Event>,
  pub readonly order: Order,
}
  // No score is out of date, and the order has each story once, under its scores.
  claim every _, story in @stories {
    story.own_score == story.tally.score() and story.own_score.is_in_range()
  }
  claim every _, story in @stories {
    story.score.is_in_range()
      and if story.event is some(name) {
        @events.get(name) is some(event) and story.score == event.tally.score()
      } else {
        story.score == story.own_score
      }
  }
  claim @order.is_valid()
  claim every id, story in @stories { @order.has((story.scores(), id)) }
  claim every entry in @order.entries() { @stories.get(entry.key.1)?.scores() == entry.key.0 }

pub fn Ranking.new() -> Ranking {
  Ranking { stories: Map(), events: Map(), order: sorted.SortedMap.new() }
}

pub spec fn Ranking.vote_of(self, id: StoryId, reader: ReaderId) -> Weight? {
  story = @stories.get(id) else return none
  story.tally.votes.get(reader)
}

// No vote differs between the two rankings.
pub spec fn Ranking.keeps_votes(self, before: Ranking) -> Bool {
  every story: StoryId {
    every voter: ReaderId { @vote_of(story, voter) == before.vote_of(story, voter) }
  }
}

// No vote differs between the two rankings, unless it's this reader's for this story.
pub spec fn Ranking.keeps_other_votes(
  self,
  before: Ranking,
  id: StoryId,
  reader: ReaderId,
) -> Bool {
  every story: StoryId {
    every voter: ReaderId {
      (story == id and voter == reader) or @vote_of(story, voter) == before.vote_of(story, voter)
    }
  }
}

// The two rankings have the same stories, each with the same publisher and topic.
pub spec fn Ranking.keeps_filing(self, before: Ranking) -> Bool {
  every id: StoryId {
    @stories.get(id)?.publisher == before.stories.get(id)?.publisher
      and @stories.get(id)?.topic == before.stories.get(id)?.topic
  }
}

pub spec fn Ranking.event_of(self, id: StoryId) -> Text? { @stories.get(id)?.event }

// The two are in one event. A story that's in none counts as an event by itself.
pub spec fn Ranking.are_together(self, id: StoryId, other: StoryId) -> Bool {
  id == other or @event_of(id) is some(name) and @event_of(other) == name
}

// Each story is in the same event in the two rankings, or in none in both.
pub spec fn Ranking.keeps_events(self, before: Ranking) -> Bool {
  every id: StoryId { @event_of(id) == before.event_of(id) }
}

pub spec fn Ranking.keeps_other_events(self, before: Ranking, id: StoryId) -> Bool {
  every other: StoryId { other == id or @event_of(other) == before.event_of(other) }
}

// Nothing about any story but this one differs between the two rankings, including its votes.
pub spec fn Ranking.keeps_other_stories(self, before: Ranking, id: StoryId) -> Bool {
  every other: StoryId {
    other == id or identical(@stories.get(other), before.stories.get(other))
  }
}

// Adds a story with no votes, or refiles one that's already there and keeps its votes and event.
pub fn Ranking.put(edit self, id: StoryId, publisher: Str, topic: Str) {
  claim @keeps_votes(old self)

  if edit @stories.get(id) is some(story) {
    story.publisher = publisher
    story.topic = topic
    return
  }

  tally = Tally.new()
  score = tally.score()
  @stories[id] = Story { publisher, topic, tally, own_score: score, score }
  _ = @order.put(((score, score), id), ())
}

// Forgets a story and its votes. Returns false if it isn't there.
pub fn Ranking.remove(edit self, id: StoryId) -> Bool {
  if not @stories.has(id) { return false }

  _ = @take_out_of_event(id)
  _ = @order.remove((@stories[id].scores(), id))
  @stories.swap_remove(id)
  true
}

// Puts a story in an event, and takes it out of any other.
pub fn Ranking.put_in_event(edit self, id: StoryId, name: Str) {
  require @stories.has(id)

  if @stories[id].event == name { return }

  _ = @take_out_of_event(id)
  @stories[id].event = name
  edit event = @events.get_or_insert(name, Event.new())
  event.add(id, @stories[id].tally.votes)
  rescore_event(event, edit @stories, edit @order)
}

// Leaves a story by itself. Returns false if it wasn't in an event.
pub fn Ranking.take_out_of_event(edit self, id: StoryId) -> Bool {
  require @stories.has(id)

  name = @stories[id].event.take() else return false
  rescore(id, none, edit @stories, edit @order)

  edit event = @events[name]
  event.remove(id, @stories)
  rescore_event(event, edit @stories, edit @order)
  if event.stories.is_empty() { @events.swap_remove(name) }
  true
}

// Counts a reader's vote. Returns false if they already have one for this story.
pub fn Ranking.vote(edit self, id: StoryId, reader: ReaderId, weight: Weight) -> Bool {
  require @stories.has(id)

  edit story = @stories[id]
  if not story.tally.add(reader, weight) { return false }

  if story.event is some(name) {
    edit event = @events[name]
    event.count(reader, weight)
    rescore_event(event, edit @stories, edit @order)
  } else {
    rescore(id, none, edit @stories, edit @order)
  }

  true
}

// Takes back a reader's vote. Returns false if they have none for this story.
pub fn Ranking.retract(edit self, id: StoryId, reader: ReaderId) -> Bool {
  require @stories.has(id)

  if not @stories[id].tally.retract(reader) { return false }

  if @stories[id].event is some(name) {
    edit event = @events[name]
    event.recount(reader, @stories)
    rescore_event(event, edit @stories, edit @order)
  } else {
    rescore(id, none, edit @stories, edit @order)
  }

  true
}

fn rescore_event(event: Event, edit stories: Stories, edit order: Order) {
  score = event.tally.score()
  for id in event.stories { rescore(id, score, edit stories, edit order) }
}

fn rescore(id: StoryId, event_score: Score?, edit stories: Stories, edit order: Order) {
  edit story = stories[id]
  _ = order.remove((story.scores(), id))
  story.own_score = story.tally.score()
  story.score = event_score else story.own_score
  _ = order.put((story.scores(), id), ())
}

// Returns the stories' ranks, from the highest score to the lowest.
pub fn Ranking.best_first(self) -> sorted.Iter<Rank, ()> {
  claim result.is_valid() and @is_listed_by(result.remaining())

  walk = @order.iter().descending()
  spec all = @order.entries()
  prove every j in 0..all.size {
    every i in 0..j { all[i].key < all[j].key }
  }

  walk
}

// The list has each story once, under its scores, and each rank is below the earlier ones.
pub spec fn Ranking.is_listed_by(self, ranks: [sorted.Entry<Rank, ()>]) -> Bool {
  every rank in ranks { @stories.get(rank.key.1)?.scores() == rank.key.0 }
    and every id, _ in @stories {
      any rank in ranks { rank.key.1 == id }
    }
    and every j in 0..ranks.size {
      every i in 0..j {
        ranks[i].key.1 != ranks[j].key.1 and ranks[i].key > ranks[j].key
      }
    }
}

// Returns all of the stories of this many events, from the best down.
pub fn Ranking.stories_of_top_events(self, top: Natural) -> Set<StoryId> {
  claim every id: StoryId { result.has(id) == @is_in_top_events(id, top) }

  var ids = Set<StoryId>(), counted = 0
  for entry in @best_first() {
    if counted >= top { break }

    id = entry.key.1
    if ids.add(id) {
      if @stories[id].event is some(name) { ids.add_all(@events[name].stories) }
      counted += 1
    }
  }

  ids
}

// Each event is counted once, at its best story.
pub spec fn Ranking.is_in_top_events(self, id: StoryId, top: Natural) -> Bool {
  leaders = @best_first().remaining().filter(rank => @is_best_of_its_event(rank.key))
  leaders[..min(top, leaders.size)].any(leader => @are_together(leader.key.1, id))
}

spec fn Ranking.is_best_of_its_event(self, rank: Rank) -> Bool {
  every id, story in @stories {
    if @are_together(rank.1, id) { (story.scores(), id) <= rank }
  }
}
