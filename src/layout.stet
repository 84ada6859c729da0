// Decides where on the page each chosen story goes.

import ./contender { Contender }
import ./slots { Slot }

// Returns the stories from the top of the page down. Those that aren't pinned fill the free slots.
pub fn arrange(chosen: [Contender]) -> List<Contender> {
  claim is_permutation(result, chosen)
  claim if has_distinct_pins(chosen) { has_rising_slots(result) }
  claim has_no_unfair_pass(result)
  claim if has_sound_bars(chosen) { has_climbed(result.filter(story => story.pin is none)) }

  var page = settle(chosen.filter(story => story.pin is none))
  pinned = chosen.filter(story => story.pin is not none).sorted_by(pinned_slot)
  spec unpinned = page
  proof permutation_partition(chosen, story => story.pin is none, story => story.pin is not none)
  prove every story in pinned { story.pin is not none }
  prove if has_distinct_pins(chosen) { has_distinct_pins(pinned) }
  prove if has_distinct_pins(chosen) {
    every j in 0..pinned.size {
      every i in 0..j { (pinned[i].pin else 0) < (pinned[j].pin else 0) }
    }
  }

  prove every story in page { story.pin is none }
  for done, story in pinned {
    invariant is_permutation(page, unpinned + pinned[..done])
    invariant if has_distinct_pins(chosen) {
      every at, placed in page {
        if placed.pin is some(slot) {
          slot >= at and every later in pinned[done..] { later.pin is some(other) and other > slot }
        }
      }
    }

    invariant if has_distinct_pins(chosen) { has_rising_slots(page) }
    invariant has_no_unfair_pass(page)
    invariant page.filter(placed => placed.pin is none) == unpinned

    page.insert(min(pinned_slot(story), page.size), story)
  }

  page
}

// Starts from the last page's order, with the newcomers below. Each story then climbs for as long
// as it beats the one above it.
fn settle(stories: [Contender]) -> List<Contender> {
  claim is_permutation(result, stories)
  claim has_no_unfair_pass(result)
  claim if has_sound_bars(stories) { has_climbed(result) }

  var order = List<Contender>()
  queue = stories.sorted_by(starting_place)
  for done, story in queue {
    invariant is_permutation(order, queue[..done])
    invariant if has_sound_bars(stories) { has_climbed(order) }

    var at = order.size
    while at > 0 and story.beats(order[at - 1]) { at -= 1 }

    order.insert(at, story)
  }

  order
}

fn starting_place(story: Contender) -> (Bool, Slot) {
  if story.place is some(slot) { (false, slot) } else { (true, 0) }
}

fn pinned_slot(story: Contender) -> Slot { story.pin else panic("only pinned stories get here") }

// Returns the slot of the story at this position in an arranged page. The two only differ when
// there are too few stories to fill the slots above a pin.
pub fn slot_at(page: [Contender], at: Slot) -> Slot {
  require at < page.size

  page[at].pin else at
}

pub spec fn has_distinct_pins(stories: [Contender]) -> Bool {
  every j in 0..stories.size {
    every i in 0..j { stories[i].pin is none or stories[i].pin != stories[j].pin }
  }
}

// Each story's slot is below the one before it, so no two have the same slot.
pub spec fn has_rising_slots(page: [Contender]) -> Bool {
  every j in 0..page.size {
    every i in 0..j { (page[i].pin else i) < (page[j].pin else j) }
  }
}

// Pins apart, a story that's above an incumbent was either above it on the last page, or beats it.
pub spec fn has_no_unfair_pass(page: [Contender]) -> Bool {
  every j in 0..page.size {
    every i in 0..j { may_be_above(page[i], page[j]) }
  }
}

spec fn may_be_above(upper: Contender, lower: Contender) -> Bool {
  lower_was_at = lower.place else return true
  upper.pin is not none
    or lower.pin is not none
    or upper.place is some(slot) and slot <= lower_was_at
    or upper.beats(lower)
}

// No bar is below its own score, so two stories can't each beat the other.
pub spec fn has_sound_bars(stories: [Contender]) -> Bool {
  stories.all(story => story.bar >= story.score)
}

// No story beats the one just above it.
pub spec fn has_climbed(order: [Contender]) -> Bool {
  every at in 1..order.size { not order[at].beats(order[at - 1]) }
}
