// Why `first_to_lapse` meets the rules in swap_rules.stet: its check finds just the swaps that
// squeeze a story out, and trying them on the top of the page says what they'd do to all of it.
//
// The spec functions here are only steps in that proof, and none of them is a rule.

part of swaps

spec fn holds_swaps_to_limits(page: [Contender], swaps: Swaps, limits: Limits) -> Bool {
  opaque

  keeps_limits(page, limits)
    and every story in page { story.pin is none or not swaps.has(story.id) }
}

// This is enough for `swaps_at_fault` to find nothing on the top of a page. It shows the stories
// that are swapped in, and they squeeze out no incumbent that one of them doesn't beat.
spec fn top_passes_check(page: [Contender], swaps: Swaps, trial: Contest) -> Bool {
  every id, _ in swaps { page.any(story => story.id == id) } and every story: Contender {
    if trial.is_current(story)
        and story.place is not none
        and story.pin is none
        and trial.last_page.has(story.id)
        and page.any(rival => swaps.has(rival.id) and not rival.beats(story)) {
      page.any(other => other.id == story.id) or has_no_room_anyway(story, page, swaps, trial)
    }
  }
}

spec fn score_at_least(lowest: Score, swaps: Swaps, trial: Contest) -> Bool {
  every id, _ in swaps {
    trial.ranking.stories.get(id) is some(story) and story.score >= lowest
  }
}

proof fn a_group_is_rightly_full(
  story: Contender,
  group: Group,
  page: [Contender],
  swaps: Swaps,
  trial: Contest,
) {
  spec ahead = page.filter(other => story.shares(group, other) and other.turn() >= story.turn())

  require ahead.size >= story.limit(group, trial.limits)
  require ahead.all(rival => not is_intruder(rival, story, group, swaps, trial))

  claim has_no_room_anyway(story, page, swaps, trial)

  prove every other in page {
    if story.shares(group, other) and other.turn() >= story.turn() {
      not is_intruder(other, story, group, swaps, trial)
    }
  }
}

proof fn more_rivals_leave_no_more_room(
  story: Contender,
  top: [Contender],
  page: [Contender],
  swaps: Swaps,
  trial: Contest,
) {
  require top.all_distinct(other => other.id)
  require every other in top {
    if other.turn() >= story.turn() { page.has(other) }
  }

  require has_no_room_anyway(story, top, swaps, trial)

  claim has_no_room_anyway(story, page, swaps, trial)

  prove every group: Group {
    rightful_rivals(story, group, top, swaps, trial).size
      <= rightful_rivals(story, group, page, swaps, trial).size
  } by {
    pigeonhole(
      rightful_rivals(story, group, top, swaps, trial),
      other => other,
      rightful_rivals(story, group, page, swaps, trial),
    )
  }
}

proof fn clear_winners_do_not_intrude(
  story: Contender,
  page: [Contender],
  swaps: Swaps,
  trial: Contest,
) {
  require is_settled(story, page, trial.limits), not page.any(other => other.id == story.id)
  require every other in page {
    if swaps.has(other.id) { other.beats(story) }
  }

  claim has_no_room_anyway(story, page, swaps, trial)

  prove every group: Group {
    rightful_rivals(story, group, page, swaps, trial).size
      == page.count(other => story.shares(group, other) and other.turn() >= story.turn())
  }
}

proof fn rightful_rivals_are_fair(
  story: Contender,
  page: [Contender],
  swaps: Swaps,
  trial: Contest,
) {
  require trial.is_current(story), every other in page { trial.is_current(other) }
  require page.any(other => other.id == story.id) or has_no_room_anyway(story, page, swaps, trial)

  claim is_unharmed(story, page, swaps, trial)

  prove every other in page {
    other.beats(story) == is_beyond_margin(other.score, story.score, trial.margin)
      and if other.turn() >= story.turn() { may_come_first(other, story, trial.margin) }
  } by {
    bar_is_exact(other.score, story.score, trial.margin)
    standing_is_fair(trial, other, story)
  }

  spec ahead = page.filter(other => may_come_first(other, story, trial.margin))
  prove rightful_rivals(story, :page, page, swaps, trial).size <= ahead.size
  prove rightful_rivals(story, :publisher, page, swaps, trial).size
    <= ahead
      .filter(other => may_take_publisher_room(other, story, swaps, trial))
      .count(other => other.publisher == story.publisher)
  prove rightful_rivals(story, :topic, page, swaps, trial).size
    <= ahead
      .filter(other => may_take_topic_room(other, story, swaps, trial))
      .count(other => other.topic == story.topic)
  prove every other in rightful_rivals(story, :event, page, swaps, trial) {
    ahead.has(other) and (other.id == story.id or covers(other, story))
  }
}

proof fn a_story_keeps_its_room(
  story: Contender,
  lowest: Score,
  top: [Contender],
  page: [Contender],
  swaps: Swaps,
  trial: Contest,
) {
  require trial.is_current(story), every other in page { trial.is_current(other) }
  require is_settled(story, page, trial.limits)
  require top.all_distinct(other => other.id), every other in top { page.has(other) }
  require every other in page {
    if swaps.has(other.id) { other.score >= lowest }
  }

  require story.bar < lowest
    or page.any(other => other.id == story.id)
    or has_no_room_anyway(story, top, swaps, trial)

  claim is_unharmed(story, page, swaps, trial) and lets_swaps_act(story, page, swaps, trial)

  if not page.any(other => other.id == story.id) {
    if story.bar < lowest {
      clear_winners_do_not_intrude(story, page, swaps, trial)
    } else {
      more_rivals_leave_no_more_room(story, top, page, swaps, trial)
    }
  }

  rightful_rivals_are_fair(story, page, swaps, trial)
}

proof fn checking_the_top_is_enough(
  lowest: Score,
  top: [Contender],
  page: [Contender],
  swaps: Swaps,
  trial: Contest,
) {
  require every story in page { trial.is_current(story) }
  require every story: Contender {
    if trial.is_current(story) { is_settled(story, page, trial.limits) }
  }

  require top.all_distinct(story => story.id), every story in top { page.has(story) }
  require could_act_together(swaps, top, trial), score_at_least(lowest, swaps, trial)
  require every id, _ in trial.pins.slots { page.any(story => story.id == id) }
  require every story: Contender {
    if trial.is_current(story) and story.standing() >= (false, lowest, false) {
      is_settled(story, top, trial.limits)
    }
  }

  claim harm_no_story(swaps, page, trial) and could_act_together(swaps, page, trial)

  prove every story: Contender {
    if trial.is_current(story) and trial.last_page.has(story.id) and trial.places.has(story.id) {
      is_unharmed(story, page, swaps, trial) and lets_swaps_act(story, page, swaps, trial)
    }
  } by {
    a_story_keeps_its_room(story, lowest, top, page, swaps, trial)
  }
}

proof fn close_rivals_are_at_the_top(
  lowest: Score,
  top: [Contender],
  page: [Contender],
  swaps: Swaps,
  trial: Contest,
) {
  require page.all_distinct(story => story.id)
  require every story: Contender {
    if trial.is_current(story) { is_settled(story, page, trial.limits) }
  }

  require could_act_together(swaps, page, trial), score_at_least(lowest, swaps, trial)
  require every id, _ in swaps { trial.places.has(id) }
  require every story in top { page.has(story) }
  require every story in page {
    trial.is_current(story) and if story.standing() >= (false, lowest, false) { top.has(story) }
  }

  claim top_passes_check(top, swaps, trial)

  prove every story in page { story.bar >= story.score }
  prove every story: Contender {
    if story.standing() >= (false, lowest, false)
        and has_no_room_anyway(story, page, swaps, trial) {
      has_no_room_anyway(story, top, swaps, trial)
    }
  } by {
    more_rivals_leave_no_more_room(story, page, top, swaps, trial)
  }
}

// The intruder kept the group's limit, so without it there's room.
proof fn an_intruder_took_the_room(
  story: Contender,
  group: Group,
  page: [Contender],
  swaps: Swaps,
  trial: Contest,
) {
  spec ahead = page.filter(other => story.shares(group, other) and other.turn() >= story.turn())

  require holds_swaps_to_limits(page, swaps, trial.limits)
  require not ahead.all(rival => not is_intruder(rival, story, group, swaps, trial))

  claim rightful_rivals(story, group, page, swaps, trial).size < story.limit(group, trial.limits)

  if ahead.first_where(rival => is_intruder(rival, story, group, swaps, trial)) is some(intruder) {
    prove page.has(intruder) and intruder.pin is none and story.shares(group, intruder)
    prove intruder.limit(group, trial.limits) == story.limit(group, trial.limits)
    prove rightful_rivals(story, group, page, swaps, trial).size
      < page.count(other => intruder.shares(group, other))
  }
}
