// Why a change to one story leaves the other events right.

part of ranking

spec fn only_scores_differ(stories: Stories, before: Stories) -> Bool {
  every id: StoryId { is_same_but_for_scores(stories.get(id), before.get(id)) }
}

// This story has a new event, and nothing else differs.
spec fn sets_event(stories: Stories, before: Stories, id: StoryId, name: Str?) -> Bool {
  keeps_others(stories, before, id)
    and stories.get(id) is some(story)
    and before.get(id) is some(earlier)
    and story.event == name
    and story.publisher == earlier.publisher
    and story.topic == earlier.topic
    and identical(story.tally, earlier.tally)
    and story.scores() == earlier.scores()
}

// This story's event may not have counted this reader's vote for it yet.
spec fn are_grouped_but_for(
  id: StoryId,
  reader: ReaderId,
  stories: Stories,
  events: Events,
) -> Bool {
  every name, event in events {
    has_members(event, name, stories) and every voter: ReaderId {
      voter == reader and event.stories.has(id) or event.counts_latest(voter, stories)
    }
  }
}

proof fn a_count_is_kept(event: Event, reader: ReaderId, stories: Stories, before: Stories) {
  require event.counts_latest(reader, before)
  require every id in event.stories { vote_in(stories, id, reader) == vote_in(before, id, reader) }

  claim event.counts_latest(reader, stories)
}

proof fn counts_are_kept(event: Event, stories: Stories, before: Stories) {
  require event.is_counted(before)
  require every id in event.stories { identical(stories.get(id)?.tally, before.get(id)?.tally) }

  claim event.is_counted(stories)
}

proof fn groups_are_kept(stories: Stories, before: Stories, events: Events) {
  require are_grouped(before, events)
  require every id: StoryId {
    stories.get(id)?.event == before.get(id)?.event
      and (before.get(id)?.event is none
        or identical(stories.get(id)?.tally, before.get(id)?.tally))
  }

  claim are_grouped(stories, events)

  prove every _, event in events { event.is_counted(stories) } by {
    counts_are_kept(event, stories, before)
  }
}

// The story joined or left this event, which has already counted the votes of its new members.
proof fn regrouping_is_local(
  stories: Stories,
  before: Stories,
  events: Events,
  events_before: Events,
  id: StoryId,
  name: Str,
) {
  require are_grouped(before, events_before)
  require every other: StoryId {
    identical(stories.get(other)?.tally, before.get(other)?.tally)
  }

  require every other: Str {
    other == name or identical(events.get(other), events_before.get(other))
  }

  require keeps_others(stories, before, id)
  require stories.get(id)?.event is none or stories.get(id)?.event == name
  require before.get(id)?.event is none or before.get(id)?.event == name
  require if events.get(name) is some(event) {
    has_members(event, name, stories) and event.is_counted(before)
  }

  claim are_grouped(stories, events)

  prove every _, event in events { event.is_counted(stories) } by {
    counts_are_kept(event, stories, before)
  }
}

proof fn one_vote_is_uncounted(
  stories: Stories,
  before: Stories,
  events: Events,
  id: StoryId,
  reader: ReaderId,
) {
  require are_grouped(before, events), keeps_others(stories, before, id)
  require stories.get(id)?.event == before.get(id)?.event
  require every voter: ReaderId {
    voter == reader or vote_in(stories, id, voter) == vote_in(before, id, voter)
  }

  claim are_grouped_but_for(id, reader, stories, events)

  prove every _, event in events {
    every voter: ReaderId {
      if voter != reader or not event.stories.has(id) { event.counts_latest(voter, stories) }
    }
  } by {
    a_count_is_kept(event, voter, stories, before)
  }
}
