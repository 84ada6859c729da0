// An editor's swap gives one story the place that another of its event had on the last page.

part proofs/swaps

import ./contender { Contender, Group }
import ./contest { Contest, standing_is_fair }
import ./fading { Score, bar_is_exact, is_beyond_margin }
import ./lineup { is_settled }
import ./moves { Slots }
import ./problem { Problem }
import ./ranking { Ranking, Story, StoryId }
import ./rules { covers, may_come_first, publisher_room, topic_room }

// Each story that's swapped in, and the one that it replaces.
pub type Swaps = Map<StoryId, StoryId>

pub spec fn may_swap_in(story: StoryId, contest: Contest) -> Bool {
  contest.ranking.stories.has(story)
    and any other, _ in contest.previous { contest.ranking.are_together(story, other) }
    and every other, _ in contest.pins.slots { not contest.ranking.are_together(story, other) }
}

// It's the highest story of this one's event on the last page.
spec fn is_highest_of_event(highest: StoryId, story: StoryId, contest: Contest) -> Bool {
  contest.ranking.are_together(story, highest)
    and contest.previous.get(highest) is some(top)
    and every other, slot in contest.previous {
      if contest.ranking.are_together(story, other) { top <= slot }
    }
}

// Each swap was waiting, wouldn't be refused now, and replaces the right story.
pub spec fn are_due(swaps: Swaps, waiting: Set<StoryId>, contest: Contest) -> Bool {
  every story, replaced in swaps {
    waiting.has(story)
      and may_swap_in(story, contest)
      and is_highest_of_event(replaced, story, contest)
  }
}

// The page shows each story that has a place and still exists.
spec fn shows_all(page: [Contender], places: Slots, contest: Contest) -> Bool {
  every id, _ in places {
    if contest.ranking.stories.has(id) { page.any(story => story.id == id) }
  }
}

// The page shows each story that's swapped in, and they squeeze out none from the last page.
spec fn are_harmless(swaps: Swaps, page: [Contender], places: Slots, contest: Contest) -> Bool {
  opaque

  if swaps.is_empty() { return true }
  every id, _ in swaps { page.any(story => story.id == id) } and every story: Contender {
    if Contest { ..contest, previous: places }.is_current(story)
        and contest.previous.has(story.id)
        and places.has(story.id) {
      is_not_squeezed_out(story, page, swaps, contest)
    }
  }
}

// The story is shown. Or else there's no room for it, even if a close rival that's swapped in only
// counts toward the limits that the replaced story did. Like rules.stet, this calls none of the
// code that it judges.
spec fn is_not_squeezed_out(
  story: Contender,
  page: [Contender],
  swaps: Swaps,
  contest: Contest,
) -> Bool {
  opaque

  ahead = page.filter(other => may_come_first(other, story, contest.margin))
  under_publisher = ahead.filter(other => may_take_publisher_room(other, story, swaps, contest))
  under_topic = ahead.filter(other => may_take_topic_room(other, story, swaps, contest))
  page.any(other => other.id == story.id)
    or ahead.size >= contest.limits.slots
    or publisher_room(story, under_publisher, contest.limits) <= 0
    or topic_room(story, under_topic, contest.limits) <= 0
    or ahead.any(other => covers(other, story))
}

spec fn may_take_publisher_room(
  rival: Contender,
  story: Contender,
  swaps: Swaps,
  contest: Contest,
) -> Bool {
  replaced = replaced_by_close(rival, story, swaps, contest) else return true
  replaced.publisher == story.publisher
}

spec fn may_take_topic_room(
  rival: Contender,
  story: Contender,
  swaps: Swaps,
  contest: Contest,
) -> Bool {
  replaced = replaced_by_close(rival, story, swaps, contest) else return true
  replaced.topic == story.topic
}

// Returns what the rival replaces, if it's new to the page and doesn't beat the story.
spec fn replaced_by_close(
  rival: Contender,
  story: Contender,
  swaps: Swaps,
  contest: Contest,
) -> Story? {
  if contest.previous.has(rival.id) or is_beyond_margin(rival.score, story.score, contest.margin) {
    return none
  }

  contest.ranking.stories.get(try swaps.get(rival.id))
}

// A story that's in no event counts as an event by itself.
pub fn share_event(story: StoryId, other: StoryId, ranking: Ranking) -> Bool {
  claim result == ranking.are_together(story, other)

  if story == other { return true }
  one = ranking.stories.get(story) else return false
  another = ranking.stories.get(other) else return false
  one.event is not none and one.event == another.event
}

// Returns the highest story of this one's event on the last page, or says why it can't be replaced.
pub fn story_to_replace(story: StoryId, contest: Contest) -> StoryId fails Problem {
  claim succeeds == may_swap_in(story, contest)
  claim if succeeds { is_highest_of_event(result, story, contest) }

  ranking = contest.ranking
  if not ranking.stories.has(story) { fail Problem.unknown_story }

  shown = contest.previous.keys().filter(other => share_event(story, other, ranking))
  highest = shown.min_by(other => contest.previous[other]) else fail Problem.event_not_shown
  if contest.pins.slots.any((other, _) => share_event(story, other, ranking)) {
    fail Problem.event_pinned
  }

  highest
}

// Returns the swaps that act on the next page. They're tried together, since one may make room for
// another. If one lapses, the story that it would have replaced is back, so the rest are tried
// again.
pub fn acting_swaps(waiting: Set<StoryId>, contest: Contest) -> Swaps {
  spec due = due_swaps(waiting, contest)
  spec trial = Contest { ..contest, previous: places_after(due, contest.previous) }
  spec all_fit =
    trial.next_page() returns _ and shows_all(trial.next_page(), trial.previous, contest)

  proved require every id, _ in contest.pins.slots { contest.ranking.stories.has(id) }

  claim are_due(result, waiting, contest)
  claim if waiting.is_empty() { result.is_empty() }
  claim {
    places = places_after(result, contest.previous)
    are_harmless(result, Contest { ..contest, previous: places }.next_page(), places, contest)
  }

  // None lapses if they can all be made with no story losing its place.
  claim if all_fit { identical(result, due) }

  var swaps = due_swaps(waiting, contest)
  loop {
    invariant are_due(swaps, waiting, contest)
    invariant if all_fit { identical(swaps, due) }

    story = first_to_lapse(swaps, contest) else return swaps
    swaps.swap_remove(story)
  }
}

// Returns the swaps of these stories that wouldn't be refused now.
fn due_swaps(waiting: Set<StoryId>, contest: Contest) -> Swaps {
  claim are_due(result, waiting, contest)
  claim every story in waiting {
    result.has(story)
      or not may_swap_in(story, contest)
      or is_highest_of_event(story, story, contest)
  }

  var swaps: Swaps = Map()
  for story in waiting {
    replaced = story_to_replace(story, contest) catch _ { continue }
    if replaced != story { swaps[story] = replaced }
  }

  swaps
}

// Returns the last page, with each story that's swapped in at the slot of the one that it replaces.
pub fn places_after(swaps: Swaps, last_page: Slots) -> Slots {
  proved require every _, replaced in swaps { last_page.has(replaced) }

  claim if swaps.is_empty() { identical(result, last_page) }
  claim every story: StoryId {
    result.get(story)
      == if swaps.get(story) is some(replaced) {
        last_page.get(replaced)
      } else if swaps.any((_, replaced) => replaced == story) {
        none
      } else {
        last_page.get(story)
      }
  }

  var places = copy last_page
  for _, replaced in swaps {
    invariant if swaps.is_empty() { identical(places, last_page) }
    invariant every id: StoryId {
      is_gone = any done, other in swaps { other == id and not _rest.has(done) }
      places.get(id) == if is_gone { none } else { last_page.get(id) }
    }

    places.swap_remove(replaced)
  }

  spec kept = places
  for story, replaced in swaps {
    invariant if swaps.is_empty() { identical(places, last_page) }
    invariant every id: StoryId {
      places.get(id)
        == if swaps.has(id) and not _rest.has(id) { last_page.get(swaps[id]) } else { kept.get(id) }
    }

    places[story] = last_page[replaced]
  }

  places
}

// A swap lapses if its story wouldn't be shown, or would squeeze out a story from the last page.
// Returns the story of the highest such swap, since it may be what's in the way of the others.
fn first_to_lapse(swaps: Swaps, contest: Contest) -> StoryId? {
  spec after = Contest { ..contest, previous: places_after(swaps, contest.previous) }

  proved require every id, _ in contest.pins.slots { contest.ranking.stories.has(id) }
  proved require every story, replaced in swaps {
    contest.ranking.stories.has(story)
      and contest.ranking.stories.has(replaced)
      and contest.previous.has(replaced)
  }

  claim if result is some(story) { swaps.has(story) }
  claim if shows_all(after.next_page(), after.previous, contest) { result is none }
  claim if result is none {
    are_harmless(swaps, after.next_page(), after.previous, contest)
  }

  stories = contest.ranking.stories
  lowest = try swaps.keys().map(story => stories[story].score).min()
  places = places_after(swaps, contest.previous)
  trial = Contest { ..contest, previous: places }
  top = trial.shown_down_to(lowest)
  lapsing = swaps_at_fault(top, swaps, contest, places)
  prove if lapsing.is_empty() and trial.next_page() returns page {
    are_harmless(swaps, page, places, contest)
  } by {
    checking_the_top_is_enough(lowest, top, trial.next_page(), swaps, contest, places)
  }

  prove if trial.next_page() returns page and shows_all(page, places, contest) {
    lapsing.is_empty()
  } by {
    close_rivals_are_at_the_top(lowest, top, trial.next_page(), swaps, contest, places)
  }

  lapsing.max_by(story => (stories[story].score, -places[story]))
}

// Returns the swapped-in stories that this page doesn't show, and those that squeeze another out.
fn swaps_at_fault(
  page: [Contender],
  swaps: Swaps,
  contest: Contest,
  places: Slots,
) -> List<StoryId> {
  proved require every _, replaced in swaps { contest.ranking.stories.has(replaced) }

  claim every id in result { swaps.has(id) }
  claim if result.is_empty() { has_no_fault(page, swaps, contest, places) }
  claim if shows_close_rivals(page, swaps, contest, places) { result.is_empty() }

  shown = Set.of(page.map(story => story.id))
  prove every id: StoryId { shown.has(id) == page.any(story => story.id == id) }
  var at_fault = swaps.keys().filter(story => not shown.has(story))
  trial = Contest { ..contest, previous: places }
  incumbents = trial.unpinned_incumbents()
  for at, story in incumbents {
    invariant if shows_close_rivals(page, swaps, contest, places) { at_fault.is_empty() }
    invariant if at_fault.is_empty() {
      every id, _ in swaps { shown.has(id) }
        and every other in incumbents[..at] { is_spared(other, page, swaps, contest) }
    }

    if contest.previous.has(story.id) and not shown.has(story.id) {
      at_fault.extend(squeezing_out(story, page, swaps, contest))
    }
  }

  at_fault
}

// Returns the intruders that keep this story off the page, or none if it would have no room anyway.
fn squeezing_out(
  story: Contender,
  page: [Contender],
  swaps: Swaps,
  contest: Contest,
) -> List<StoryId> {
  proved require every _, replaced in swaps { contest.ranking.stories.has(replaced) }

  claim every id in result { swaps.has(id) }
  claim result.is_empty() or page.any(rival => swaps.has(rival.id) and not rival.beats(story))
  claim if result.is_empty() and is_settled(story, page, contest.limits) {
    page.any(other => other.id == story.id) or has_no_room_anyway(story, page, swaps, contest)
  }

  var intruders = List<StoryId>()
  for at, group in Group.all {
    invariant every id in intruders { swaps.has(id) }
    invariant if intruders.is_empty() {
      every done in Group.all[..at] {
        page.count(other => story.shares(done, other) and other.turn() >= story.turn())
          < story.limit(done, contest.limits)
      }
    }

    ahead = page.filter(other => story.shares(group, other) and other.turn() >= story.turn())
    if ahead.size < story.limit(group, contest.limits) { continue }

    in_group = intruders_among(ahead, story, group, swaps, contest)
    if in_group.is_empty() {
      proof a_group_is_rightly_full(story, group, page, swaps, contest)
      return []
    }

    intruders.extend(in_group)
  }

  prove every group: Group { Group.all.has(group) }
  intruders
}

// An intruder is a rival that a swap has brought onto the page, and that doesn't beat the story, in
// a group where the one that it replaces had no room to hand over.
fn intruders_among(
  rivals: [Contender],
  story: Contender,
  group: Group,
  swaps: Swaps,
  contest: Contest,
) -> List<StoryId> {
  proved require every _, replaced in swaps { contest.ranking.stories.has(replaced) }

  claim every id in result { swaps.has(id) }
  claim result.is_empty()
    == rivals.all(rival => not is_intruder(rival, story, group, swaps, contest))

  var intruders = List<StoryId>()
  for rival in rivals {
    replaced = swaps.get(rival.id) else continue
    if contest.previous.has(rival.id) or rival.beats(story) { continue }
    if not story.shares(group, contest.contender(replaced)) { intruders.push(rival.id) }
  }

  intruders
}
