// Decides where on the page each chosen story goes.

import ./contender { Contender }
import ./pins { Slot }

// Returns the stories from the top of the page down. Those that aren't pinned fill the free slots.
pub fn arrange(chosen: [Contender]) -> List<Contender> {
  var page = chosen.filter(story => story.pin is none)
  for story in chosen.filter(story => story.pin is not none).sorted_by(pinned_slot) {
    page.insert(min(pinned_slot(story), page.size), story)
  }

  page
}

fn pinned_slot(story: Contender) -> Slot { story.pin else panic("only pinned stories get here") }

// Returns the slot of the story at this position in an arranged page. The two only differ when
// there are too few stories to fill the slots above a pin.
pub fn slot_at(page: [Contender], at: Slot) -> Slot { page[at].pin else at }
