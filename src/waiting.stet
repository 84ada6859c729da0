// The swaps that are waiting for the next refresh, and the seats that they'd take.

import ./contest { Terms }
import ./problem { Problem }
import ./ranking { Ranking }
import ./seats { Seat, Swaps, are_sound }
import ./slots { Slots }
import ./story { StoryId }

// Each story that's waiting to be swapped in, and the seats of the stories that have been removed
// from its event since. No other swap can take those.
pub type Waiting = Map<StoryId, List<Seat>>

pub spec fn has_one_per_event(waiting: Waiting, ranking: Ranking) -> Bool {
  every story, _ in waiting {
    every other, _ in waiting { other == story or not ranking.are_together(story, other) }
  }
}

// Each seat that's kept for a swap is that of a story which was on the last page, and is gone.
pub spec fn are_vacant(waiting: Waiting, ranking: Ranking, last_page: Slots) -> Bool {
  every _, vacated in waiting {
    every seat in vacated {
      last_page.get(seat.story) == seat.slot and not ranking.stories.has(seat.story)
    }
  }
}

pub spec fn may_swap_in(story: StoryId, vacated: [Seat], terms: Terms) -> Bool {
  terms.ranking.stories.has(story)
    and (vacated.size > 0
      or any other, _ in terms.last_page { terms.ranking.are_together(story, other) })
    and every other, _ in terms.pins.slots { not terms.ranking.are_together(story, other) }
}

// The seat's story is still there, and the seat has the facts about it right.
spec fn is_occupied(seat: Seat, terms: Terms) -> Bool {
  terms.last_page.get(seat.story) == seat.slot
    and terms.ranking.stories.get(seat.story) is some(story)
    and story.publisher == seat.publisher
    and story.topic == seat.topic
}

// It's the highest seat that this story's event had on the last page, counting the vacated ones.
spec fn is_highest_of_event(seat: Seat, story: StoryId, vacated: [Seat], terms: Terms) -> Bool {
  (vacated.has(seat) or is_occupied(seat, terms) and terms.ranking.are_together(story, seat.story))
    and every other in vacated { seat.slot <= other.slot }
    and every other, slot in terms.last_page {
      if terms.ranking.are_together(story, other) { seat.slot <= slot }
    }
}

// Each swap was waiting, can still be made, and takes the right seat.
pub spec fn are_due(swaps: Swaps, waiting: Waiting, terms: Terms) -> Bool {
  every story, seat in swaps {
    waiting.get(story) is some(vacated)
      and may_swap_in(story, vacated, terms)
      and is_highest_of_event(seat, story, vacated, terms)
      and seat.story != story
  }
}

// The story already has its event's highest seat, so there's nothing for it to replace.
spec fn has_highest_seat(story: StoryId, vacated: [Seat], terms: Terms) -> Bool {
  terms.last_page.get(story) is some(own)
    and every other in vacated { own <= other.slot }
    and every other, slot in terms.last_page {
      if terms.ranking.are_together(story, other) { own <= slot }
    }
}

pub spec fn drops_swap(waiting: Waiting, before: Waiting, story: StoryId) -> Bool {
  not waiting.has(story)
    and every other: StoryId { other == story or waiting.get(other) == before.get(other) }
}

// The swap gains the story's seat, if it has one and they share an event. Otherwise it's unchanged.
pub spec fn leaves_seat(
  story: StoryId,
  swap: StoryId,
  waiting: Waiting,
  before: Waiting,
  terms: Terms,
) -> Bool {
  if before.get(swap) is some(earlier)
      and terms.last_page.has(story)
      and terms.ranking.are_together(story, swap) {
    waiting.get(swap) is some(vacated)
      and vacated.last() is some(seat)
      and vacated == earlier + [seat]
      and seat.story == story
      and is_occupied(seat, terms)
  } else {
    waiting.get(swap) == before.get(swap)
  }
}

// A story that's in no event counts as an event by itself.
pub fn share_event(story: StoryId, other: StoryId, ranking: Ranking) -> Bool {
  claim result == ranking.are_together(story, other)

  if story == other { return true }
  one = ranking.stories.get(story) else return false
  another = ranking.stories.get(other) else return false
  one.event is not none and one.event == another.event
}

// Returns none if the story is unknown, or wasn't on the last page.
pub fn seat_of(story: StoryId, terms: Terms) -> Seat? {
  claim (result is not none) == (terms.last_page.has(story) and terms.ranking.stories.has(story))
  claim if result is some(seat) { seat.story == story and is_occupied(seat, terms) }

  slot = try terms.last_page.get(story)
  filed = try terms.ranking.stories.get(story)
  Seat { story, slot, publisher: filed.publisher, topic: filed.topic }
}

// A story that's about to be removed leaves its seat with the swap that's waiting for its event.
pub fn leave_seat(seat: Seat, edit waiting: Waiting, ranking: Ranking) {
  claim every swap: StoryId {
    if (old waiting).get(swap) is some(earlier) and ranking.are_together(seat.story, swap) {
      waiting.get(swap) is some(vacated) and vacated == earlier + [seat]
    } else {
      waiting.get(swap) == (old waiting).get(swap)
    }
  }

  for swap, edit vacated in waiting {
    if share_event(seat.story, swap, ranking) { vacated.push(seat) }
  }
}

// A story that's put back has no seat to hand over to the swap that was keeping it.
pub fn take_back_seat(story: StoryId, edit waiting: Waiting) {
  claim waiting.keys() == (old waiting).keys()
  claim every swap, vacated in old waiting {
    waiting.get(swap) is some(kept) and kept == vacated.filter(seat => seat.story != story)
  }

  for _, edit vacated in waiting { vacated.retain(seat => seat.story != story) }
}

// Returns the highest seat that this story's event had on the last page, or says why the story
// can't be swapped in.
pub fn seat_to_take(story: StoryId, vacated: [Seat], terms: Terms) -> Seat fails Problem {
  claim succeeds == may_swap_in(story, vacated, terms)
  claim if succeeds { is_highest_of_event(result, story, vacated, terms) }

  ranking = terms.ranking
  if not ranking.stories.has(story) { fail Problem.unknown_story }

  event = ranking.stories[story].event
  var seats = copy vacated
  for other, _ in terms.last_page {
    invariant every seat in seats {
      vacated.has(seat) or is_occupied(seat, terms) and ranking.are_together(story, seat.story)
    }

    invariant every id, slot in terms.last_page {
      _rest.has(id) or not ranking.are_together(story, id) or seats.any(seat => seat.slot == slot)
    }

    // This is `share_event`, but it looks up the story's event once for the whole page.
    is_in_event = other == story or event is not none and ranking.stories.get(other)?.event == event
    if is_in_event and seat_of(other, terms) is some(seat) { seats.push(seat) }
  }

  highest = seats.min_by(seat => seat.slot) else fail Problem.event_not_shown
  if terms.pins.slots.any((other, _) => share_event(story, other, ranking)) {
    fail Problem.event_pinned
  }

  highest
}

// Returns the waiting swaps that can still be made. The rest are dropped.
pub fn due_swaps(waiting: Waiting, terms: Terms) -> Swaps {
  proved require has_one_per_event(waiting, terms.ranking)
  proved require are_vacant(waiting, terms.ranking, terms.last_page)

  claim are_due(result, waiting, terms) and are_sound(result, terms)
  claim if waiting.is_empty() { result.is_empty() }
  claim every story, vacated in waiting {
    result.has(story)
      or not may_swap_in(story, vacated, terms)
      or has_highest_seat(story, vacated, terms)
  }

  var swaps: Swaps = Map()
  for story, vacated in waiting {
    seat = seat_to_take(story, vacated, terms) catch _ { continue }
    if seat.story != story { swaps[story] = seat }
  }

  proof due_swaps_are_sound(swaps, waiting, terms)
  swaps
}

proof fn due_swaps_are_sound(swaps: Swaps, waiting: Waiting, terms: Terms) {
  require are_due(swaps, waiting, terms), has_one_per_event(waiting, terms.ranking)
  require are_vacant(waiting, terms.ranking, terms.last_page)

  claim are_sound(swaps, terms)
}
