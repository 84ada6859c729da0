// An editor's swap gives one story the seat that another of its event had on the last page.
//
// This has what a swap hands over. waiting.stet keeps the swaps until a refresh, swaps.stet chooses
// which act, swap_rules.stet judges that choice, and lapses.stet reports the rest.

import ./contender { Contender, Group }
import ./contest { Contest, Terms }
import ./slots { Slot, Slots }
import ./story { StoryId }

// What a story from the last page hands over: its place, and its room under its publisher and
// topic.
pub data Seat { story: StoryId, slot: Slot, publisher: Text, topic: Text }

// Returns true if the seat comes with room in this group, which its new story shares with another.
// Every seat is a slot on the page, and it's only handed over within its event, so it always brings
// room in those two. Its publisher and its topic may not be the new story's.
pub fn Seat.brings_room_in(self, group: Group, other: Contender) -> Bool {
  match group {
    :page | :event => true
    :publisher => @publisher == other.publisher
    :topic => @topic == other.topic
  }
}

// Each story that's swapped in, and the seat that it takes.
pub type Swaps = Map<StoryId, Seat>

pub spec fn are_among(swaps: Swaps, due: Swaps) -> Bool {
  every story, seat in swaps { due.get(story) == seat }
}

// Each swap gives its story the priority of the one that it replaces, which is at least its own.
pub spec fn are_sound(swaps: Swaps, terms: Terms) -> Bool {
  every id, seat in swaps {
    terms.ranking.stories.get(id) is some(story)
      and not terms.pins.slots.has(id)
      and seat.slot <= (terms.last_page.get(id) else seat.slot)
      and if terms.ranking.stories.get(seat.story) is some(replaced) {
        replaced.score == story.score
          and terms.last_page.get(seat.story) == seat.slot
          and not terms.pins.slots.has(seat.story)
          and not swaps.has(seat.story)
      }
  }
}

pub fn with_swap(take swaps: Swaps, story: StoryId, seat: Seat) -> Swaps {
  swaps[story] = seat
  swaps
}

// Returns the contest for the next page, if just these swaps are made.
pub fn contest_after(swaps: Swaps, terms: Terms) -> Contest {
  from terms

  // The claims on swaps and on a refresh call this too, so these are what tie them to the terms.
  claim result.has_terms(terms) and are_places_after(result.places, swaps, terms.last_page)
  claim if swaps.is_empty() { identical(result.places, terms.last_page) }

  Contest {
    ranking: terms.ranking,
    limits: terms.limits,
    margin: terms.margin,
    pins: terms.pins,
    last_page: terms.last_page,
    places: places_after(swaps, terms.last_page),
  }
}

pub spec fn are_places_after(places: Slots, swaps: Swaps, last_page: Slots) -> Bool {
  every story: StoryId {
    places.get(story)
      == if swaps.get(story) is some(taken) {
        some(taken.slot)
      } else if swaps.any((_, seat) => seat.story == story) {
        none
      } else {
        last_page.get(story)
      }
  }
}

// Returns the last page, with each story that's swapped in at the slot of the one that it replaces.
fn places_after(swaps: Swaps, last_page: Slots) -> Slots {
  claim if swaps.is_empty() { identical(result, last_page) }
  claim are_places_after(result, swaps, last_page)

  var places = copy last_page
  for _, seat in swaps {
    invariant if swaps.is_empty() { identical(places, last_page) }
    invariant every id: StoryId {
      is_gone = any done, other in swaps { other.story == id and not _rest.has(done) }
      places.get(id) == if is_gone { none } else { last_page.get(id) }
    }

    places.swap_remove(seat.story)
  }

  spec kept = places
  for story, seat in swaps {
    invariant if swaps.is_empty() { identical(places, last_page) }
    invariant every id: StoryId {
      places.get(id)
        == if swaps.has(id) and not _rest.has(id) { some(swaps[id].slot) } else { kept.get(id) }
    }

    places[story] = seat.slot
  }

  places
}
