// The rules that judge which swaps act, for claims to use. There are two, one from each side:
// - `harm_no_story` says when swaps may act. Like rules.stet, it calls none of the code that it
//   judges, and compares the exact values of scores.
// - `none_lapses_needlessly` says when they have to. It shares the code's limits, its test of the
//   margin and its order of giving out room.
//
// Each is followed by the words that it uses. Keep them apart from the code in swaps.stet, however
// alike they look, since one slip would then change both.

import ./contender { Contender, Group }
import ./contest { Contest, Terms }
import ./fading { is_beyond_margin }
import ./lineup { is_settled }
import ./rules { covers, may_come_first, publisher_room, topic_room }
import ./seats { Seat, Swaps, contest_after, with_swap }
import ./story { StoryId }

// The first rule. The page shows each story that's swapped in, and they squeeze out none from the
// last page.
pub spec fn harm_no_story(swaps: Swaps, page: [Contender], trial: Contest) -> Bool {
  opaque

  if swaps.is_empty() { return true }
  every id, _ in swaps { page.any(story => story.id == id) } and every story: Contender {
    if trial.is_current(story) and trial.last_page.has(story.id) and trial.places.has(story.id) {
      is_unharmed(story, page, swaps, trial)
    }
  }
}

// The story is shown. Or else there's no room for it, even if a close rival that's swapped in only
// counts toward the limits that the replaced story did.
pub spec fn is_unharmed(story: Contender, page: [Contender], swaps: Swaps, trial: Contest) -> Bool {
  opaque

  ahead = page.filter(other => may_come_first(other, story, trial.margin))
  under_publisher = ahead.filter(other => may_take_publisher_room(other, story, swaps, trial))
  under_topic = ahead.filter(other => may_take_topic_room(other, story, swaps, trial))
  page.any(other => other.id == story.id)
    or ahead.size >= trial.limits.slots
    or publisher_room(story, under_publisher, trial.limits) <= 0
    or topic_room(story, under_topic, trial.limits) <= 0
    or ahead.any(other => covers(other, story))
}

pub spec fn may_take_publisher_room(
  rival: Contender,
  story: Contender,
  swaps: Swaps,
  trial: Contest,
) -> Bool {
  replaced = replaced_by_close(rival, story, swaps, trial) else return true
  replaced.publisher == story.publisher
}

pub spec fn may_take_topic_room(
  rival: Contender,
  story: Contender,
  swaps: Swaps,
  trial: Contest,
) -> Bool {
  replaced = replaced_by_close(rival, story, swaps, trial) else return true
  replaced.topic == story.topic
}

// Returns the seat that the rival takes, if it's new to the page and doesn't beat the story.
spec fn replaced_by_close(
  rival: Contender,
  story: Contender,
  swaps: Swaps,
  trial: Contest,
) -> Seat? {
  if trial.last_page.has(rival.id) or is_beyond_margin(rival.score, story.score, trial.margin) {
    return none
  }

  swaps.get(rival.id)
}

// The second rule. None of the other swaps that are due could act together with these.
pub spec fn none_lapses_needlessly(swaps: Swaps, due: Swaps, terms: Terms) -> Bool {
  every story, seat in due { swaps.has(story) or cannot_join(story, seat, swaps, terms) }
}

// With this swap made too, one would lapse on the page that they'd give.
pub spec fn cannot_join(story: StoryId, seat: Seat, swaps: Swaps, terms: Terms) -> Bool {
  opaque

  if with_swap(swaps, story, seat) returns more {
    if contest_after(more, terms) returns trial {
      if trial.next_page() returns page { not could_act_together(more, page, trial) }
    }
  }
}

// None of these swaps should lapse on the page that they'd give. It shows their stories, and no
// story with a place stands in their way.
pub spec fn could_act_together(swaps: Swaps, page: [Contender], trial: Contest) -> Bool {
  every id, _ in swaps { page.any(story => story.id == id) } and every story: Contender {
    if trial.is_current(story) and story.pin is none and story.place is not none {
      lets_swaps_act(story, page, swaps, trial)
    }
  }
}

// The story is shown, or would have no room anyway. One that wasn't on the last page has no say,
// and nor does one whose turn comes after the part of the page that has been filled.
pub spec fn lets_swaps_act(
  story: Contender,
  page: [Contender],
  swaps: Swaps,
  trial: Contest,
) -> Bool {
  not trial.last_page.has(story.id)
    or not is_settled(story, page, trial.limits)
    or page.any(other => other.id == story.id)
    or has_no_room_anyway(story, page, swaps, trial)
}

// One of the story's groups is full, even without the intruders.
pub spec fn has_no_room_anyway(
  story: Contender,
  page: [Contender],
  swaps: Swaps,
  trial: Contest,
) -> Bool {
  opaque

  any group: Group {
    rightful_rivals(story, group, page, swaps, trial).size >= story.limit(group, trial.limits)
  }
}

// The stories that were given room in this group before this one, apart from the intruders.
pub spec fn rightful_rivals(
  story: Contender,
  group: Group,
  page: [Contender],
  swaps: Swaps,
  trial: Contest,
) -> [Contender] {
  page.filter(
    other => story.shares(group, other)
      and other.turn() >= story.turn()
      and not is_intruder(other, story, group, swaps, trial)
  )
}

// A swap has brought the rival onto the page, it doesn't beat the story, and the one that it
// replaces had no room in this group to hand over.
pub spec fn is_intruder(
  rival: Contender,
  story: Contender,
  group: Group,
  swaps: Swaps,
  trial: Contest,
) -> Bool {
  replaced = swaps.get(rival.id) else return false
  not trial.last_page.has(rival.id) and not rival.beats(story) and match group {
    :page | :event => false
    :publisher => replaced.publisher != story.publisher
    :topic => replaced.topic != story.topic
  }
}

// The page shows each story that has a place and still exists. That's the simplest case in which no
// swap may lapse.
pub spec fn shows_all(page: [Contender], trial: Contest) -> Bool {
  every id, _ in trial.places {
    if trial.ranking.stories.has(id) { page.any(story => story.id == id) }
  }
}
