// The rules on scores that hold for a whole ranking, however its stories are grouped.

part of ranking

// The tally whose sum is this story's score.
pub spec fn tally_for(ranking: Ranking, id: StoryId) -> Tally {
  require ranking.stories.has(id)

  if ranking.stories[id].event is some(name) and ranking.events.get(name) is some(event) {
    event.tally
  } else {
    ranking.stories[id].tally
  }
}

// A tally has one vote for each reader, so I count once toward a story's score. The vote that
// counts is one that I cast for a story of its event, and none of my others for those is later.
pub proof fn my_latest_vote_counts_once(ranking: Ranking, id: StoryId, reader: ReaderId) {
  require ranking.stories.has(id)

  spec counted = tally_for(ranking, id).votes.get(reader)

  claim ranking.stories[id].score == tally_for(ranking, id).score()
  claim counted is none or any other: StoryId {
    ranking.are_together(id, other) and ranking.vote_of(other, reader) == counted
  }

  claim every other: StoryId {
    if ranking.are_together(id, other) { is_as_late(counted, ranking.vote_of(other, reader)) }
  }

  if ranking.stories[id].event is some(name) {
    prove ranking.events[name].counts_latest(reader, ranking.stories)
    prove every other: StoryId {
      ranking.events[name].stories.has(other) == ranking.are_together(id, other)
    }
  }
}

// Scores depend only on the standing votes and on which stories are together now, and not on what
// the events are called or how they came about. So undoing a wrong grouping leaves no trace.
pub proof fn grouping_leaves_no_trace(a: Ranking, b: Ranking, id: StoryId) {
  require a.stories.has(id), b.stories.has(id), a.keeps_votes(b)
  require every other: StoryId { a.are_together(id, other) == b.are_together(id, other) }

  claim a.stories[id].scores() == b.stories[id].scores()

  prove every reader: ReaderId {
    tally_for(a, id).votes.get(reader) == tally_for(b, id).votes.get(reader)
  } by {
    my_latest_vote_counts_once(a, id, reader)
    my_latest_vote_counts_once(b, id, reader)
    prove is_as_late(tally_for(a, id).votes.get(reader), tally_for(b, id).votes.get(reader))
    prove is_as_late(tally_for(b, id).votes.get(reader), tally_for(a, id).votes.get(reader))
  }

  prove every reader: ReaderId {
    a.stories[id].tally.votes.get(reader) == b.stories[id].tally.votes.get(reader)
  } by {
    prove a.vote_of(id, reader) == b.vote_of(id, reader)
  }

  same_votes_same_score(tally_for(a, id), tally_for(b, id))
  same_votes_same_score(a.stories[id].tally, b.stories[id].tally)
}
