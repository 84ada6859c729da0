// An editor's swap gives one story the place that another of its event had on the last page.

import ./contender { Contender, Group }
import ./contest { Contest }
import ./moves { Slots }
import ./problem { Problem }
import ./ranking { Ranking, StoryId }

// Each story that's swapped in, and the one that it replaces.
pub type Swaps = Map<StoryId, StoryId>

// A story that's in no event counts as an event by itself.
pub fn share_event(story: StoryId, other: StoryId, ranking: Ranking) -> Bool {
  if story == other { return true }
  one = ranking.stories.get(story) else return false
  another = ranking.stories.get(other) else return false
  one.event is not none and one.event == another.event
}

// Returns the highest story of this one's event on the last page, or says why it can't be replaced.
pub fn story_to_replace(story: StoryId, contest: Contest) -> StoryId fails Problem {
  ranking = contest.ranking
  if not ranking.stories.has(story) { fail Problem.unknown_story }

  shown = contest.previous.keys().filter(other => share_event(story, other, ranking))
  highest = shown.min_by(other => contest.previous[other]) else fail Problem.event_not_shown
  if contest.pins.slots.any((other, _) => share_event(story, other, ranking)) {
    fail Problem.event_pinned
  }

  highest
}

// Returns the swaps that act on the next page. They're tried together, since one may make room for
// another. If one lapses, the story that it would have replaced is back, so the rest are tried
// again.
pub fn acting_swaps(waiting: Set<StoryId>, contest: Contest) -> Swaps {
  proved require every id, _ in contest.pins.slots { contest.ranking.stories.has(id) }

  var swaps = due_swaps(waiting, contest)
  while first_to_lapse(swaps, contest) is some(story) { swaps.swap_remove(story) }
  swaps
}

// Returns the swaps of these stories that wouldn't be refused now.
fn due_swaps(waiting: Set<StoryId>, contest: Contest) -> Swaps {
  var swaps: Swaps = Map()
  for story in waiting {
    replaced = story_to_replace(story, contest) catch _ { continue }
    if replaced != story { swaps[story] = replaced }
  }

  swaps
}

// Returns the last page, with each story that's swapped in at the slot of the one that it replaces.
pub fn places_after(swaps: Swaps, last_page: Slots) -> Slots {
  proved require every _, replaced in swaps { last_page.has(replaced) }

  var places = copy last_page
  for _, replaced in swaps { places.swap_remove(replaced) }
  for story, replaced in swaps { places[story] = last_page[replaced] }
  places
}

// A swap lapses if its story wouldn't be shown, or would squeeze out a story from the last page.
// Returns the story of the highest such swap, since it may be what's in the way of the others.
fn first_to_lapse(swaps: Swaps, contest: Contest) -> StoryId? {
  proved require every id, _ in contest.pins.slots { contest.ranking.stories.has(id) }
  proved require every story, replaced in swaps {
    contest.ranking.stories.has(story) and contest.previous.has(replaced)
  }

  stories = contest.ranking.stories
  lowest = try swaps.map((story, _) => stories[story].score).min()
  places = places_after(swaps, contest.previous)
  trial = Contest { ..contest, previous: places }
  page = trial.shown_down_to(lowest)
  shown = Set.of(page.map(story => story.id))

  var lapsing = swaps.keys().filter(story => not shown.has(story))
  for story in trial.unpinned_incumbents() {
    if contest.previous.has(story.id) and not shown.has(story.id) {
      lapsing.extend(squeezing_out(story, page, swaps, contest))
    }
  }

  lapsing.max_by(story => (stories[story].score, -places[story]))
}

// Returns the intruders that keep this story off the page, or none if it would have no room anyway.
fn squeezing_out(
  story: Contender,
  page: [Contender],
  swaps: Swaps,
  contest: Contest,
) -> List<StoryId> {
  var intruders = List<StoryId>()
  for group in Group.all {
    ahead = page.filter(other => story.shares(group, other) and other.turn() >= story.turn())
    if ahead.size < story.limit(group, contest.limits) { continue }

    in_group = ahead.filter(other => intrudes(other, story, group, swaps, contest))
    if in_group.is_empty() { return [] }
    intruders.extend(in_group.map(other => other.id))
  }

  intruders
}

// Returns true if a swap has brought the rival onto the page, ahead of a story that it doesn't
// beat, in a group where the story that it replaces had no room to hand over.
fn intrudes(
  rival: Contender,
  story: Contender,
  group: Group,
  swaps: Swaps,
  contest: Contest,
) -> Bool {
  replaced = swaps.get(rival.id) else return false
  not contest.previous.has(rival.id)
    and not rival.beats(story)
    and not story.shares(group, contest.contender(replaced))
}
