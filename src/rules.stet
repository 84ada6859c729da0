// The rules on the limits and the margin, for claims to use.
//
// They read only stored facts, and compare the exact values of scores. Don't have them call the
// code that they judge, however alike it looks, since one slip would then change both.

import ./contender { Contender }
import ./fading { Margin, is_beyond_margin }
import ./limits { Limits, Quota }

spec fn limit_for(name: Str, quota: Quota) -> Int {
  if quota.exceptions.has(name) { quota.exceptions[name] } else { quota.usual }
}

// How many more stories from this one's publisher could join the others. It may be negative.
pub spec fn publisher_room(story: Contender, others: [Contender], limits: Limits) -> Int {
  limit_for(story.publisher, limits.publishers)
    - others.count(other => other.publisher == story.publisher)
}

pub spec fn topic_room(story: Contender, others: [Contender], limits: Limits) -> Int {
  limit_for(story.topic, limits.topics) - others.count(other => other.topic == story.topic)
}

// The two are different stories of one event.
pub spec fn covers(other: Contender, story: Contender) -> Bool {
  other.id != story.id and story.event is some(name) and other.event == name
}

// If a story isn't pinned, then the page, its publisher and its topic are within their limits, and
// no other story of its event is shown.
pub spec fn is_within_limits(page: [Contender], limits: Limits) -> Bool {
  every story in page {
    if story.pin is none {
      page.size <= limits.slots
        and publisher_room(story, page, limits) >= 0
        and topic_room(story, page, limits) >= 0
        and not page.any(other => covers(other, story))
    }
  }
}

// The story is shown. Or else there's no room for it, even counting only the stories that have a
// right to come first.
pub spec fn is_shown_or_fairly_left_off(
  story: Contender,
  page: [Contender],
  limits: Limits,
  margin: Margin,
) -> Bool {
  ahead = page.filter(other => may_come_first(other, story, margin))
  page.any(other => other.id == story.id)
    or ahead.size >= limits.slots
    or publisher_room(story, ahead, limits) <= 0
    or topic_room(story, ahead, limits) <= 0
    or ahead.any(other => covers(other, story))
}

pub spec fn may_come_first(other: Contender, story: Contender, margin: Margin) -> Bool {
  if other.pin is not none {
    true
  } else if other.place is not none {
    not is_beyond_margin(story.score, other.score, margin)
  } else if story.place is not none {
    is_beyond_margin(other.score, story.score, margin)
  } else {
    other.score.value() >= story.score.value()
  }
}

// Pins apart, a story that's above one from the last page was already above it, or is ahead of it
// by more than the margin.
pub spec fn is_fairly_ordered(page: [Contender], margin: Margin) -> Bool {
  every j, lower in page {
    every upper in page[..j] {
      if lower.place is some(was_at) and upper.pin is none and lower.pin is none {
        upper.place is some(slot) and slot <= was_at
          or is_beyond_margin(upper.score, lower.score, margin)
      }
    }
  }
}

// Pins apart, no story is ahead of the one just above it by more than the margin.
pub spec fn has_no_story_held_back(page: [Contender], margin: Margin) -> Bool {
  unpinned = page.filter(story => story.pin is none)
  every at in 1..unpinned.size {
    not is_beyond_margin(unpinned[at].score, unpinned[at - 1].score, margin)
  }
}
