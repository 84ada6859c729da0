// The slots that editors have given to stories.

import ./slots { Slot, Slots }
import ./story { StoryId }

pub type Pins { pub readonly slots: Slots = Map() }
  // No two stories are pinned to one slot.
  claim every story, slot in @slots {
    every other, other_slot in @slots { other == story or other_slot != slot }
  }

pub const no_pins = Pins {}

// Pins a story, or moves its pin. Returns false if another story is pinned to that slot.
pub fn Pins.pin(edit self, story: StoryId, slot: Slot) -> Bool {
  claim result == every other, taken in old @slots { other == story or taken != slot }
  claim if result { @slots.get(story) == slot } else { identical(self, old self) }
  claim every other: StoryId {
    other == story or @slots.get(other) == (old @slots).get(other)
  }

  if @slots.any((other, taken) => taken == slot and other != story) { return false }
  @slots[story] = slot
  true
}

// Returns false if the story wasn't pinned.
pub fn Pins.unpin(edit self, story: StoryId) -> Bool {
  claim result == (old @slots).has(story) and not @slots.has(story)
  claim every other: StoryId {
    other == story or @slots.get(other) == (old @slots).get(other)
  }

  @slots.swap_remove(story) is not none
}
