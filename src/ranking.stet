// Every story, kept in order of score. A vote moves only the stories of its own event, and time
// moves none.

part score_rules, proofs/ranking

import sorted

import ./event { Event, is_as_late }
import ./fading { Score, Weight }
import ./limits { Natural }
import ./story { Stories, Story, StoryId, vote_in }
import ./tally { ReaderId, Tally, same_votes_same_score }

// If both scores tie, the greater id wins, since that's usually the newer story.
pub type Rank = ((Score, Score), StoryId)

type Events = Map<Text, Event>
type Order = sorted.SortedMap<Rank, ()>

pub type Ranking {
  pub readonly stories: Stories,
  pub readonly events: Events,
  pub readonly order: Order,
}
  // No score is out of date, and the order has each story once, under its scores.
  claim every _, story in @stories { is_scored(story, @events) }
  claim is_in_order(@stories, @order)
  // An event has just the stories that were put in it, and counts each reader's latest vote.
  claim are_grouped(@stories, @events)

spec fn is_scored(story: Story, events: Events) -> Bool {
  story.score.is_in_range()
    and story.own_score.is_in_range()
    and story.own_score == story.tally.score()
    and if story.event is some(name) {
      events.get(name) is some(event) and story.score == event.tally.score()
    } else {
      story.score == story.own_score
    }
}

spec fn are_grouped(stories: Stories, events: Events) -> Bool {
  every name, event in events {
    has_members(event, name, stories) and event.is_counted(stories)
  }
}

spec fn has_members(event: Event, name: Str, stories: Stories) -> Bool {
  every id: StoryId { event.stories.has(id) == (stories.get(id)?.event == name) }
}

spec fn is_in_order(stories: Stories, order: Order) -> Bool {
  order.is_valid()
    and every id, story in stories { order.has((story.scores(), id)) }
    and every entry in order.entries() { stories.get(entry.key.1)?.scores() == entry.key.0 }
}

pub fn Ranking.new() -> Ranking {
  Ranking { stories: Map(), events: Map(), order: sorted.SortedMap.new() }
}

pub spec fn Ranking.vote_of(self, id: StoryId, reader: ReaderId) -> Weight? {
  vote_in(@stories, id, reader)
}

// No vote differs between the two rankings.
pub spec fn Ranking.keeps_votes(self, before: Ranking) -> Bool {
  every story: StoryId {
    every voter: ReaderId { @vote_of(story, voter) == before.vote_of(story, voter) }
  }
}

// No vote differs between the two rankings, unless it's this reader's for this story.
pub spec fn Ranking.keeps_other_votes(
  self,
  before: Ranking,
  id: StoryId,
  reader: ReaderId,
) -> Bool {
  every story: StoryId {
    every voter: ReaderId {
      (story == id and voter == reader) or @vote_of(story, voter) == before.vote_of(story, voter)
    }
  }
}

// The two rankings have the same stories, each with the same publisher and topic.
pub spec fn Ranking.keeps_filing(self, before: Ranking) -> Bool {
  every id: StoryId {
    @stories.get(id)?.publisher == before.stories.get(id)?.publisher
      and @stories.get(id)?.topic == before.stories.get(id)?.topic
  }
}

pub spec fn Ranking.event_of(self, id: StoryId) -> Text? { @stories.get(id)?.event }

// The two are in one event. A story that's in none counts as an event by itself.
pub spec fn Ranking.are_together(self, id: StoryId, other: StoryId) -> Bool {
  id == other or @event_of(id) is some(name) and @event_of(other) == name
}

// Each story is in the same event in the two rankings, or in none in both.
pub spec fn Ranking.keeps_events(self, before: Ranking) -> Bool {
  every id: StoryId { @event_of(id) == before.event_of(id) }
}

pub spec fn Ranking.keeps_other_events(self, before: Ranking, id: StoryId) -> Bool {
  every other: StoryId { other == id or @event_of(other) == before.event_of(other) }
}

// Nothing about any story but this one differs between the two rankings, including its votes.
pub spec fn Ranking.keeps_other_stories(self, before: Ranking, id: StoryId) -> Bool {
  keeps_others(@stories, before.stories, id)
}

spec fn keeps_others(stories: Stories, before: Stories, id: StoryId) -> Bool {
  every other: StoryId {
    other == id or identical(stories.get(other), before.get(other))
  }
}

// The same, except that the stories which were in its event may have a new score.
pub spec fn Ranking.only_rescores_event_of(self, before: Ranking, id: StoryId) -> Bool {
  every other: StoryId {
    other == id
      or is_same_but_for_scores(@stories.get(other), before.stories.get(other))
        and (before.are_together(id, other)
          or identical(@stories.get(other), before.stories.get(other)))
  }
}

spec fn is_same_but_for_scores(after: Story?, before: Story?) -> Bool {
  story = after else return before is none
  before is some(earlier)
    and story.publisher == earlier.publisher
    and story.topic == earlier.topic
    and story.event == earlier.event
    and identical(story.tally, earlier.tally)
}

// Adds a story with no votes, or refiles one that's already there and keeps its votes and event.
pub fn Ranking.put(edit self, id: StoryId, publisher: Str, topic: Str) {
  claim @keeps_votes(old self) and @keeps_events(old self)

  if edit @stories.get(id) is some(story) {
    story.publisher = publisher
    story.topic = topic
    proof groups_are_kept(@stories, old @stories, @events)
    return
  }

  tally = Tally.new()
  score = tally.score()
  @stories[id] = Story { publisher, topic, tally, own_score: score, score }
  _ = @order.put(((score, score), id), ())
}

// Forgets a story and its votes. Returns false if it isn't there.
pub fn Ranking.remove(edit self, id: StoryId) -> Bool {
  claim never panics
  claim result == (old @stories).has(id) and not @stories.has(id)
  claim @only_rescores_event_of(old self, id)

  if not @stories.has(id) { return false }

  _ = @take_out_of_event(id)
  spec alone = @stories
  unlist(id, edit @stories, edit @order)
  proof groups_are_kept(@stories, alone, @events)
  true
}

// Takes a story that's in no event out of both the map and the order.
fn unlist(id: StoryId, edit stories: Stories, edit order: Order) {
  require stories.has(id)
  proved require is_in_order(stories, order)

  claim is_in_order(stories, order)
  claim not stories.has(id) and keeps_others(stories, old stories, id)

  _ = order.remove((stories[id].scores(), id))
  stories.swap_remove(id)
}

// Puts a story in an event, and takes it out of any other.
pub fn Ranking.put_in_event(edit self, id: StoryId, name: Str) {
  require @stories.has(id)

  claim never panics
  claim @event_of(id) == name and @keeps_other_events(old self, id)
  claim @keeps_votes(old self) and @keeps_filing(old self)

  if @stories[id].event == name { return }

  _ = @take_out_of_event(id)
  join(id, name, edit @stories, edit @events)
  rescore_event(name, @events, edit @stories, edit @order)
}

// Leaves a story by itself. Returns false if it wasn't in an event.
pub fn Ranking.take_out_of_event(edit self, id: StoryId) -> Bool {
  require @stories.has(id)

  claim never panics
  claim result == ((old self).event_of(id) is not none)
  claim @stories.has(id) and @event_of(id) is none and @keeps_other_events(old self, id)
  claim @keeps_votes(old self) and @keeps_filing(old self)
  claim @only_rescores_event_of(old self, id)

  name = copy @stories[id].event else return false
  leave(id, name, edit @stories, edit @events)
  spec left = @stories
  rescore(id, none, edit @stories, edit @order)
  proof groups_are_kept(@stories, left, @events)
  if @events.has(name) { rescore_event(name, @events, edit @stories, edit @order) }
  true
}

// This and `leave` keep the events' members and votes right, and leave the rescoring to the caller.
fn join(id: StoryId, name: Str, edit stories: Stories, edit events: Events) {
  proved require are_grouped(stories, events)
    and stories.get(id) is some(story)
    and story.event is none
  proved require events.has(name) or every _, story in stories { story.event != name }

  claim never panics
  claim are_grouped(stories, events) and events.has(name)
  claim sets_event(stories, old stories, id, name)
  claim every other: Str {
    other == name or identical(events.get(other), (old events).get(other))
  }

  edit event = events.get_or_insert(name, Event.new())
  event.add(id, stories)
  stories[id].event = name
  proof regrouping_is_local(stories, old stories, events, old events, id, name)
}

fn leave(id: StoryId, name: Str, edit stories: Stories, edit events: Events) {
  proved require are_grouped(stories, events)
    and stories.get(id)?.event == name
    and events.has(name)

  claim never panics
  claim are_grouped(stories, events)
  claim events.has(name) or every _, story in stories { story.event != name }
  claim sets_event(stories, old stories, id, none)
  claim every other: Str {
    other == name or identical(events.get(other), (old events).get(other))
  }

  edit event = events[name]
  event.remove(id, stories)
  if event.stories.is_empty() { events.swap_remove(name) }
  stories[id].event = none
  proof regrouping_is_local(stories, old stories, events, old events, id, name)
}

// Counts a reader's vote. Returns false if they already have one for this story.
pub fn Ranking.vote(edit self, id: StoryId, reader: ReaderId, weight: Weight) -> Bool {
  require @stories.has(id)

  claim never panics
  claim result == ((old self).vote_of(id, reader) is none)
  claim @vote_of(id, reader) == ((old self).vote_of(id, reader) else weight)
  claim @keeps_other_votes(old self, id, reader)
  claim @keeps_filing(old self) and @keeps_events(old self)

  if not @stories[id].tally.add(reader, weight) { return false }

  proof one_vote_is_uncounted(@stories, old @stories, @events, id, reader)
  recount(id, reader, edit @stories, edit @events, edit @order)
  true
}

// Takes back a reader's vote. Returns false if they have none for this story.
pub fn Ranking.retract(edit self, id: StoryId, reader: ReaderId) -> Bool {
  require @stories.has(id)

  claim never panics
  claim result == ((old self).vote_of(id, reader) is not none) and @vote_of(id, reader) is none
  claim @keeps_other_votes(old self, id, reader)
  claim @keeps_filing(old self) and @keeps_events(old self)

  if not @stories[id].tally.retract(reader) { return false }

  proof one_vote_is_uncounted(@stories, old @stories, @events, id, reader)
  recount(id, reader, edit @stories, edit @events, edit @order)
  true
}

// Brings the scores up to date, after a reader's vote for this story has come or gone.
fn recount(
  id: StoryId,
  reader: ReaderId,
  edit stories: Stories,
  edit events: Events,
  edit order: Order,
) {
  proved require is_in_order(stories, order) and are_grouped_but_for(id, reader, stories, events)
  proved require every other, story in stories { other == id or is_scored(story, events) }
  proved require stories.get(id) is some(story)
    and if story.event is some(name) { events.has(name) }

  claim never panics
  claim is_in_order(stories, order) and are_grouped(stories, events)
  claim every _, story in stories { is_scored(story, events) }
  claim only_scores_differ(stories, old stories)

  if stories[id].event is some(name) {
    events[name].recount(reader, stories)
    prove are_grouped(stories, events)
    rescore_event(name, events, edit stories, edit order)
  } else {
    prove are_grouped(stories, events)
    rescore(id, none, edit stories, edit order)
    proof groups_are_kept(stories, old stories, events)
  }
}

fn rescore_event(name: Str, events: Events, edit stories: Stories, edit order: Order) {
  spec before = old stories

  proved require is_in_order(stories, order) and are_grouped(stories, events) and events.has(name)
  proved require every _, story in stories { story.event == name or is_scored(story, events) }

  claim never panics
  claim is_in_order(stories, order) and are_grouped(stories, events)
  claim every _, story in stories { is_scored(story, events) }
  claim only_scores_differ(stories, before)
  claim every id: StoryId {
    before.get(id)?.event == name or identical(stories.get(id), before.get(id))
  }

  score = events[name].tally.score()
  members = events[name].stories
  for id in members {
    invariant is_in_order(stories, order) and only_scores_differ(stories, before)
    invariant every other: StoryId {
      members.has(other) or identical(stories.get(other), before.get(other))
    }

    invariant every other, story in stories { _rest.has(other) or is_scored(story, events) }

    rescore(id, score, edit stories, edit order)
  }

  proof groups_are_kept(stories, before, events)
}

// Moves a story to its place in the order. With no event's score, it goes by its own.
fn rescore(id: StoryId, event_score: Score?, edit stories: Stories, edit order: Order) {
  require stories.has(id)
  proved require is_in_order(stories, order)

  claim never panics
  claim is_in_order(stories, order)
  claim only_scores_differ(stories, old stories) and keeps_others(stories, old stories, id)
  claim stories.get(id) is some(story)
    and story.own_score == story.tally.score()
    and story.own_score.is_in_range()
    and story.score == (event_score else story.own_score)

  edit story = stories[id]
  _ = order.remove((story.scores(), id))
  story.own_score = story.tally.score()
  story.score = event_score else story.own_score
  _ = order.put((story.scores(), id), ())
}

// Returns the stories' ranks, from the highest score to the lowest.
pub fn Ranking.best_first(self) -> sorted.Iter<Rank, ()> {
  claim result.is_valid() and @is_listed_by(result.remaining())

  walk = @order.iter().descending()
  spec all = @order.entries()
  prove every j in 0..all.size {
    every i in 0..j { all[i].key < all[j].key }
  }

  walk
}

// The list has each story once, under its scores, and each rank is below the earlier ones.
pub spec fn Ranking.is_listed_by(self, ranks: [sorted.Entry<Rank, ()>]) -> Bool {
  every rank in ranks { @stories.get(rank.key.1)?.scores() == rank.key.0 }
    and every id, _ in @stories {
      any rank in ranks { rank.key.1 == id }
    }
    and every j in 0..ranks.size {
      every i in 0..j {
        ranks[i].key.1 != ranks[j].key.1 and ranks[i].key > ranks[j].key
      }
    }
}

// Returns all of the stories of this many events, from the best down.
pub fn Ranking.stories_of_top_events(self, top: Natural) -> Set<StoryId> {
  claim every id in result { @stories.has(id) }
  claim every id: StoryId { result.has(id) == @is_in_top_events(id, top) }

  spec ranks = @best_first().remaining()
  spec var seen = 0
  var ids = Set<StoryId>(), counted = 0
  for entry in @best_first() {
    invariant 0 <= seen <= ranks.size and identical(_rest.remaining(), ranks[seen..])
    invariant counted <= top and counted == @leaders_among(ranks[..seen]).size
    invariant every id: StoryId {
      ids.has(id) == @leaders_among(ranks[..seen]).any(leader => @are_together(leader.key.1, id))
    }

    invariant every at in 0..seen { ids.has(ranks[at].key.1) }

    if counted >= top { break }

    prove entry.key == ranks[seen].key
    id = entry.key.1
    prove ids.has(id) != @is_best_of_its_event(entry.key)
    if ids.add(id) {
      if @stories[id].event is some(name) { ids.add_all(@events[name].stories) }
      counted += 1
    }

    spec seen += 1
  }

  prove @leaders_among(ranks) == @leaders_among(ranks[..seen]) + @leaders_among(ranks[seen..])

  ids
}

// Each event is counted once, at its best story.
pub spec fn Ranking.is_in_top_events(self, id: StoryId, top: Natural) -> Bool {
  leaders = @leaders_among(@best_first().remaining())
  leaders[..min(top, leaders.size)].any(leader => @are_together(leader.key.1, id))
}

spec fn Ranking.leaders_among(self, ranks: [sorted.Entry<Rank, ()>]) -> [sorted.Entry<Rank, ()>] {
  ranks.filter(rank => @is_best_of_its_event(rank.key))
}

spec fn Ranking.is_best_of_its_event(self, rank: Rank) -> Bool {
  every id, story in @stories {
    if @are_together(rank.1, id) { (story.scores(), id) <= rank }
  }
}
