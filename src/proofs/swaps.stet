// Why trying the swaps on the top of the page says what they'd do to all of it.

part of swaps

spec fn rightful_rivals(
  story: Contender,
  group: Group,
  page: [Contender],
  swaps: Swaps,
  contest: Contest,
) -> [Contender] {
  page.filter(
    other => story.shares(group, other)
      and other.turn() >= story.turn()
      and not is_intruder(other, story, group, swaps, contest)
  )
}

spec fn is_intruder(
  rival: Contender,
  story: Contender,
  group: Group,
  swaps: Swaps,
  contest: Contest,
) -> Bool {
  replaced = swaps.get(rival.id) else return false
  not contest.previous.has(rival.id) and not rival.beats(story) and match group {
    :page | :event => false
    :publisher => replaced.publisher != story.publisher
    :topic => replaced.topic != story.topic
  }
}

spec fn has_no_room_anyway(
  story: Contender,
  page: [Contender],
  swaps: Swaps,
  contest: Contest,
) -> Bool {
  opaque

  any group: Group {
    rightful_rivals(story, group, page, swaps, contest).size >= story.limit(group, contest.limits)
  }
}

spec fn is_spared(story: Contender, page: [Contender], swaps: Swaps, contest: Contest) -> Bool {
  not contest.previous.has(story.id)
    or not is_settled(story, page, contest.limits)
    or page.any(other => other.id == story.id)
    or has_no_room_anyway(story, page, swaps, contest)
}

spec fn has_no_fault(page: [Contender], swaps: Swaps, contest: Contest, places: Slots) -> Bool {
  trial = Contest { ..contest, previous: places }
  every id, _ in swaps { page.any(story => story.id == id) } and every story: Contender {
    if trial.is_current(story) and story.pin is none and story.previous_slot is not none {
      is_spared(story, page, swaps, contest)
    }
  }
}

// The page shows the stories that are swapped in, and each incumbent that one of them doesn't beat.
spec fn shows_close_rivals(
  page: [Contender],
  swaps: Swaps,
  contest: Contest,
  places: Slots,
) -> Bool {
  trial = Contest { ..contest, previous: places }
  every id, _ in swaps { page.any(story => story.id == id) } and every story: Contender {
    if trial.is_current(story)
        and story.previous_slot is not none
        and page.any(rival => swaps.has(rival.id) and not rival.beats(story)) {
      page.any(other => other.id == story.id)
    }
  }
}

spec fn score_at_least(lowest: Score, swaps: Swaps, contest: Contest) -> Bool {
  every id, _ in swaps {
    contest.ranking.stories.get(id) is some(story) and story.score >= lowest
  }
}

proof fn a_group_is_rightly_full(
  story: Contender,
  group: Group,
  page: [Contender],
  swaps: Swaps,
  contest: Contest,
) {
  spec ahead = page.filter(other => story.shares(group, other) and other.turn() >= story.turn())

  require ahead.size >= story.limit(group, contest.limits)
  require ahead.all(rival => not is_intruder(rival, story, group, swaps, contest))

  claim has_no_room_anyway(story, page, swaps, contest)

  prove every other in page {
    if story.shares(group, other) and other.turn() >= story.turn() {
      not is_intruder(other, story, group, swaps, contest)
    }
  }
}

proof fn more_rivals_leave_no_more_room(
  story: Contender,
  top: [Contender],
  page: [Contender],
  swaps: Swaps,
  contest: Contest,
) {
  require top.all_distinct(other => other.id), every other in top { page.has(other) }
  require has_no_room_anyway(story, top, swaps, contest)

  claim has_no_room_anyway(story, page, swaps, contest)

  prove every group: Group {
    rightful_rivals(story, group, top, swaps, contest).size
      <= rightful_rivals(story, group, page, swaps, contest).size
  } by {
    pigeonhole(
      rightful_rivals(story, group, top, swaps, contest),
      other => other,
      rightful_rivals(story, group, page, swaps, contest),
    )
  }
}

proof fn clear_winners_do_not_intrude(
  story: Contender,
  page: [Contender],
  swaps: Swaps,
  contest: Contest,
) {
  require is_settled(story, page, contest.limits), not page.any(other => other.id == story.id)
  require every other in page {
    if swaps.has(other.id) { other.beats(story) }
  }

  claim has_no_room_anyway(story, page, swaps, contest)

  prove every group: Group {
    rightful_rivals(story, group, page, swaps, contest).size
      == page.count(other => story.shares(group, other) and other.turn() >= story.turn())
  }
}

proof fn rightful_rivals_are_fair(
  story: Contender,
  page: [Contender],
  swaps: Swaps,
  contest: Contest,
  places: Slots,
) {
  spec trial = Contest { ..contest, previous: places }

  require trial.is_current(story), every other in page { trial.is_current(other) }
  require page.any(other => other.id == story.id) or has_no_room_anyway(story, page, swaps, contest)

  claim is_not_squeezed_out(story, page, swaps, contest)

  prove every other in page {
    other.beats(story) == is_beyond_margin(other.score, story.score, contest.margin)
      and if other.turn() >= story.turn() { may_come_first(other, story, contest.margin) }
  } by {
    bar_is_exact(other.score, story.score, contest.margin)
    standing_is_fair(trial, other, story)
  }

  spec ahead = page.filter(other => may_come_first(other, story, contest.margin))
  prove rightful_rivals(story, :page, page, swaps, contest).size <= ahead.size
  prove rightful_rivals(story, :publisher, page, swaps, contest).size
    <= ahead
      .filter(other => may_take_publisher_room(other, story, swaps, contest))
      .count(other => other.publisher == story.publisher)
  prove rightful_rivals(story, :topic, page, swaps, contest).size
    <= ahead
      .filter(other => may_take_topic_room(other, story, swaps, contest))
      .count(other => other.topic == story.topic)
  prove every other in rightful_rivals(story, :event, page, swaps, contest) {
    ahead.has(other) and (other.id == story.id or covers(other, story))
  }
}

proof fn a_story_keeps_its_room(
  story: Contender,
  lowest: Score,
  top: [Contender],
  page: [Contender],
  swaps: Swaps,
  contest: Contest,
  places: Slots,
) {
  spec trial = Contest { ..contest, previous: places }

  require trial.is_current(story), every other in page { trial.is_current(other) }
  require is_settled(story, page, contest.limits)
  require top.all_distinct(other => other.id), every other in top { page.has(other) }
  require every other in page {
    if swaps.has(other.id) { other.score >= lowest }
  }

  require story.bar < lowest
    or page.any(other => other.id == story.id)
    or has_no_room_anyway(story, top, swaps, contest)

  claim is_not_squeezed_out(story, page, swaps, contest)

  if not page.any(other => other.id == story.id) {
    if story.bar < lowest {
      clear_winners_do_not_intrude(story, page, swaps, contest)
    } else {
      more_rivals_leave_no_more_room(story, top, page, swaps, contest)
    }
  }

  rightful_rivals_are_fair(story, page, swaps, contest, places)
}

proof fn checking_the_top_is_enough(
  lowest: Score,
  top: [Contender],
  page: [Contender],
  swaps: Swaps,
  contest: Contest,
  places: Slots,
) {
  spec trial = Contest { ..contest, previous: places }

  require every story in page { trial.is_current(story) }
  require every story: Contender {
    if trial.is_current(story) { is_settled(story, page, contest.limits) }
  }

  require top.all_distinct(story => story.id), every story in top { page.has(story) }
  require has_no_fault(top, swaps, contest, places), score_at_least(lowest, swaps, contest)
  require every id, _ in contest.pins.slots { page.any(story => story.id == id) }
  require every story: Contender {
    if trial.is_current(story) and story.standing() >= (false, lowest, false) {
      is_settled(story, top, contest.limits)
    }
  }

  claim are_harmless(swaps, page, places, contest)

  prove every story: Contender {
    if trial.is_current(story) and contest.previous.has(story.id) and places.has(story.id) {
      is_not_squeezed_out(story, page, swaps, contest)
    }
  } by {
    a_story_keeps_its_room(story, lowest, top, page, swaps, contest, places)
  }
}

proof fn close_rivals_are_at_the_top(
  lowest: Score,
  top: [Contender],
  page: [Contender],
  swaps: Swaps,
  contest: Contest,
  places: Slots,
) {
  spec trial = Contest { ..contest, previous: places }

  require shows_all(page, places, contest), score_at_least(lowest, swaps, contest)
  require every id, _ in swaps { places.has(id) }
  require every story in top { page.has(story) }
  require every story in page {
    trial.is_current(story) and if story.standing() >= (false, lowest, false) { top.has(story) }
  }

  claim shows_close_rivals(top, swaps, contest, places)

  prove every story in page { story.bar >= story.score }
}
