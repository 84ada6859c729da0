// An editor's swap gives one story the place that another of its event had on the last page.

import ./contest { Contest }
import ./moves { Slots }
import ./problem { Problem }
import ./ranking { Ranking, StoryId }

// Each story that's swapped in, and the one that it replaces.
pub type Swaps = Map<StoryId, StoryId>

// A story that's in no event counts as an event by itself.
pub fn share_event(story: StoryId, other: StoryId, ranking: Ranking) -> Bool {
  if story == other { return true }
  one = ranking.stories.get(story) else return false
  another = ranking.stories.get(other) else return false
  one.event is not none and one.event == another.event
}

// Returns the highest story of this one's event on the last page, or says why it can't be replaced.
pub fn story_to_replace(story: StoryId, contest: Contest) -> StoryId fails Problem {
  ranking = contest.ranking
  if not ranking.stories.has(story) { fail Problem.unknown_story }

  shown = contest.previous.keys().filter(other => share_event(story, other, ranking))
  highest = shown.min_by(other => contest.previous[other]) else fail Problem.event_not_shown
  if contest.pins.slots.any((other, _) => share_event(story, other, ranking)) {
    fail Problem.event_pinned
  }

  highest
}

// Returns the swaps of these stories that wouldn't be refused now.
pub fn due_swaps(waiting: Set<StoryId>, contest: Contest) -> Swaps {
  var swaps: Swaps = Map()
  for story in waiting {
    replaced = story_to_replace(story, contest) catch _ { continue }
    if replaced != story { swaps[story] = replaced }
  }

  swaps
}

// Returns the last page, with each story that's swapped in at the slot of the one that it replaces.
pub fn places_after(swaps: Swaps, last_page: Slots) -> Slots {
  proved require every _, replaced in swaps { last_page.has(replaced) }

  var places = copy last_page
  for _, replaced in swaps { places.swap_remove(replaced) }
  for story, replaced in swaps { places[story] = last_page[replaced] }
  places
}
