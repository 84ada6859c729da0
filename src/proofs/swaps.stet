// Why trying the swaps on the top of the page says what they'd do to all of it.

part of swaps

spec fn rightful_rivals(
  story: Contender,
  group: Group,
  page: [Contender],
  swaps: Swaps,
  contest: Contest,
) -> [Contender] {
  page.filter(
    other => story.shares(group, other)
      and other.turn() >= story.turn()
      and not is_intruder(other, story, group, swaps, contest)
  )
}

spec fn is_intruder(
  rival: Contender,
  story: Contender,
  group: Group,
  swaps: Swaps,
  contest: Contest,
) -> Bool {
  replaced = swaps.get(rival.id) else return false
  not contest.previous.has(rival.id) and not rival.beats(story) and match group {
    :page | :event => false
    :publisher => replaced.publisher != story.publisher
    :topic => replaced.topic != story.topic
  }
}

spec fn has_no_room_anyway(
  story: Contender,
  page: [Contender],
  swaps: Swaps,
  contest: Contest,
) -> Bool {
  opaque

  any group: Group {
    rightful_rivals(story, group, page, swaps, contest).size >= story.limit(group, contest.limits)
  }
}

spec fn is_spared(story: Contender, page: [Contender], swaps: Swaps, contest: Contest) -> Bool {
  not contest.previous.has(story.id)
    or not is_settled(story, page, contest.limits)
    or page.any(other => other.id == story.id)
    or has_no_room_anyway(story, page, swaps, contest)
}

spec fn has_no_fault(page: [Contender], swaps: Swaps, contest: Contest, places: Slots) -> Bool {
  trial = Contest { ..contest, previous: places }
  every id, _ in swaps { page.any(story => story.id == id) } and every story: Contender {
    if trial.is_current(story) and story.pin is none and story.place is not none {
      is_spared(story, page, swaps, contest)
    }
  }
}

spec fn holds_swaps_to_limits(page: [Contender], swaps: Swaps, limits: Limits) -> Bool {
  opaque

  keeps_limits(page, limits)
    and every story in page { story.pin is none or not swaps.has(story.id) }
}

// The page shows the stories that are swapped in, and they squeeze out no incumbent that one of
// them doesn't beat.
spec fn spares_close_rivals(
  page: [Contender],
  swaps: Swaps,
  contest: Contest,
  places: Slots,
) -> Bool {
  trial = Contest { ..contest, previous: places }
  every id, _ in swaps { page.any(story => story.id == id) } and every story: Contender {
    if trial.is_current(story)
        and story.place is not none
        and story.pin is none
        and contest.previous.has(story.id)
        and page.any(rival => swaps.has(rival.id) and not rival.beats(story)) {
      page.any(other => other.id == story.id) or has_no_room_anyway(story, page, swaps, contest)
    }
  }
}

spec fn score_at_least(lowest: Score, swaps: Swaps, contest: Contest) -> Bool {
  every id, _ in swaps {
    contest.ranking.stories.get(id) is some(story) and story.score >= lowest
  }
}

proof fn a_group_is_rightly_full(
  story: Contender,
  group: Group,
  page: [Contender],
  swaps: Swaps,
  contest: Contest,
) {
  spec ahead = page.filter(other => story.shares(group, other) and other.turn() >= story.turn())

  require ahead.size >= story.limit(group, contest.limits)
  require ahead.all(rival => not is_intruder(rival, story, group, swaps, contest))

  claim has_no_room_anyway(story, page, swaps, contest)

  prove every other in page {
    if story.shares(group, other) and other.turn() >= story.turn() {
      not is_intruder(other, story, group, swaps, contest)
    }
  }
}

proof fn more_rivals_leave_no_more_room(
  story: Contender,
  top: [Contender],
  page: [Contender],
  swaps: Swaps,
  contest: Contest,
) {
  require top.all_distinct(other => other.id)
  require every other in top {
    if other.turn() >= story.turn() { page.has(other) }
  }

  require has_no_room_anyway(story, top, swaps, contest)

  claim has_no_room_anyway(story, page, swaps, contest)

  prove every group: Group {
    rightful_rivals(story, group, top, swaps, contest).size
      <= rightful_rivals(story, group, page, swaps, contest).size
  } by {
    pigeonhole(
      rightful_rivals(story, group, top, swaps, contest),
      other => other,
      rightful_rivals(story, group, page, swaps, contest),
    )
  }
}

proof fn clear_winners_do_not_intrude(
  story: Contender,
  page: [Contender],
  swaps: Swaps,
  contest: Contest,
) {
  require is_settled(story, page, contest.limits), not page.any(other => other.id == story.id)
  require every other in page {
    if swaps.has(other.id) { other.beats(story) }
  }

  claim has_no_room_anyway(story, page, swaps, contest)

  prove every group: Group {
    rightful_rivals(story, group, page, swaps, contest).size
      == page.count(other => story.shares(group, other) and other.turn() >= story.turn())
  }
}

proof fn rightful_rivals_are_fair(
  story: Contender,
  page: [Contender],
  swaps: Swaps,
  contest: Contest,
  places: Slots,
) {
  spec trial = Contest { ..contest, previous: places }

  require trial.is_current(story), every other in page { trial.is_current(other) }
  require page.any(other => other.id == story.id) or has_no_room_anyway(story, page, swaps, contest)

  claim is_not_squeezed_out(story, page, swaps, contest)

  prove every other in page {
    other.beats(story) == is_beyond_margin(other.score, story.score, contest.margin)
      and if other.turn() >= story.turn() { may_come_first(other, story, contest.margin) }
  } by {
    bar_is_exact(other.score, story.score, contest.margin)
    standing_is_fair(trial, other, story)
  }

  spec ahead = page.filter(other => may_come_first(other, story, contest.margin))
  prove rightful_rivals(story, :page, page, swaps, contest).size <= ahead.size
  prove rightful_rivals(story, :publisher, page, swaps, contest).size
    <= ahead
      .filter(other => may_take_publisher_room(other, story, swaps, contest))
      .count(other => other.publisher == story.publisher)
  prove rightful_rivals(story, :topic, page, swaps, contest).size
    <= ahead
      .filter(other => may_take_topic_room(other, story, swaps, contest))
      .count(other => other.topic == story.topic)
  prove every other in rightful_rivals(story, :event, page, swaps, contest) {
    ahead.has(other) and (other.id == story.id or covers(other, story))
  }
}

proof fn a_story_keeps_its_room(
  story: Contender,
  lowest: Score,
  top: [Contender],
  page: [Contender],
  swaps: Swaps,
  contest: Contest,
  places: Slots,
) {
  spec trial = Contest { ..contest, previous: places }

  require trial.is_current(story), every other in page { trial.is_current(other) }
  require is_settled(story, page, contest.limits)
  require top.all_distinct(other => other.id), every other in top { page.has(other) }
  require every other in page {
    if swaps.has(other.id) { other.score >= lowest }
  }

  require story.bar < lowest
    or page.any(other => other.id == story.id)
    or has_no_room_anyway(story, top, swaps, contest)

  claim is_not_squeezed_out(story, page, swaps, contest) and is_spared(story, page, swaps, contest)

  if not page.any(other => other.id == story.id) {
    if story.bar < lowest {
      clear_winners_do_not_intrude(story, page, swaps, contest)
    } else {
      more_rivals_leave_no_more_room(story, top, page, swaps, contest)
    }
  }

  rightful_rivals_are_fair(story, page, swaps, contest, places)
}

proof fn checking_the_top_is_enough(
  lowest: Score,
  top: [Contender],
  page: [Contender],
  swaps: Swaps,
  contest: Contest,
  places: Slots,
) {
  spec trial = Contest { ..contest, previous: places }

  require every story in page { trial.is_current(story) }
  require every story: Contender {
    if trial.is_current(story) { is_settled(story, page, contest.limits) }
  }

  require top.all_distinct(story => story.id), every story in top { page.has(story) }
  require has_no_fault(top, swaps, contest, places), score_at_least(lowest, swaps, contest)
  require every id, _ in contest.pins.slots { page.any(story => story.id == id) }
  require every story: Contender {
    if trial.is_current(story) and story.standing() >= (false, lowest, false) {
      is_settled(story, top, contest.limits)
    }
  }

  claim are_harmless(swaps, page, places, contest) and has_no_fault(page, swaps, contest, places)

  prove every story: Contender {
    if trial.is_current(story) and contest.previous.has(story.id) and places.has(story.id) {
      is_not_squeezed_out(story, page, swaps, contest) and is_spared(story, page, swaps, contest)
    }
  } by {
    a_story_keeps_its_room(story, lowest, top, page, swaps, contest, places)
  }
}

proof fn close_rivals_are_at_the_top(
  lowest: Score,
  top: [Contender],
  page: [Contender],
  swaps: Swaps,
  contest: Contest,
  places: Slots,
) {
  spec trial = Contest { ..contest, previous: places }

  require page.all_distinct(story => story.id)
  require every story: Contender {
    if trial.is_current(story) { is_settled(story, page, contest.limits) }
  }

  require has_no_fault(page, swaps, contest, places), score_at_least(lowest, swaps, contest)
  require every id, _ in swaps { places.has(id) }
  require every story in top { page.has(story) }
  require every story in page {
    trial.is_current(story) and if story.standing() >= (false, lowest, false) { top.has(story) }
  }

  claim spares_close_rivals(top, swaps, contest, places)

  prove every story in page { story.bar >= story.score }
  prove every story: Contender {
    if story.standing() >= (false, lowest, false)
        and has_no_room_anyway(story, page, swaps, contest) {
      has_no_room_anyway(story, top, swaps, contest)
    }
  } by {
    more_rivals_leave_no_more_room(story, page, top, swaps, contest)
  }
}

// The intruder kept the group's limit, so without it there's room.
proof fn an_intruder_took_the_room(
  story: Contender,
  group: Group,
  page: [Contender],
  swaps: Swaps,
  contest: Contest,
) {
  spec ahead = page.filter(other => story.shares(group, other) and other.turn() >= story.turn())

  require holds_swaps_to_limits(page, swaps, contest.limits)
  require not ahead.all(rival => not is_intruder(rival, story, group, swaps, contest))

  claim rightful_rivals(story, group, page, swaps, contest).size
    < story.limit(group, contest.limits)

  if ahead.first_where(rival => is_intruder(rival, story, group, swaps, contest))
      is some(intruder) {
    prove page.has(intruder) and intruder.pin is none and story.shares(group, intruder)
    prove intruder.limit(group, contest.limits) == story.limit(group, contest.limits)
    prove rightful_rivals(story, group, page, swaps, contest).size
      < page.count(other => intruder.shares(group, other))
  }
}

// Each swap gives its story the turn of the one that it replaces, which is no later than its own.
pub spec fn are_sound(swaps: Swaps, contest: Contest) -> Bool {
  every id, seat in swaps {
    contest.ranking.stories.get(id) is some(story)
      and not contest.pins.slots.has(id)
      and seat.slot <= (contest.previous.get(id) else seat.slot)
      and if contest.ranking.stories.get(seat.story) is some(replaced) {
        replaced.score == story.score
          and contest.previous.get(seat.story) == seat.slot
          and not contest.pins.slots.has(seat.story)
          and not swaps.has(seat.story)
      }
  }
}

proof fn due_swaps_are_sound(swaps: Swaps, waiting: Waiting, contest: Contest) {
  require are_due(swaps, waiting, contest), has_one_per_event(waiting, contest.ranking)
  require are_vacant(waiting, contest.ranking, contest.previous)

  claim are_sound(swaps, contest)
}

proof fn a_swap_changes_no_earlier_turn(
  story: Contender,
  other: Contender,
  due: Swaps,
  contest: Contest,
  places: Slots,
  later: Slots,
) {
  spec trial = Contest { ..contest, previous: later }

  require are_sound(due, contest), trial.is_current(story), other.outranks(story)
  require due.get(story.id) is some(seat)
    and story.place == seat.slot
    and if other.id == story.id {
      places.get(other.id) is none or places.get(other.id) == contest.previous.get(other.id)
    } else if other.id == seat.story and not due.has(other.id) {
      later.get(other.id) is none
        and (places.get(other.id) is none or places.get(other.id) == contest.previous.get(other.id))
    } else {
      later.get(other.id) == places.get(other.id)
    }

  claim Contest { ..contest, previous: places }.is_current(other) == trial.is_current(other)
}

proof fn a_late_swap_cannot_join(
  story: Contender,
  top: [Contender],
  swaps: Swaps,
  due: Swaps,
  contest: Contest,
  places: Slots,
) {
  spec before = Contest { ..contest, previous: places }

  require every id, _ in contest.pins.slots { contest.ranking.stories.has(id) }
  require are_sound(due, contest), are_among(swaps, due), due.has(story.id), not swaps.has(story.id)
  require contest.is_current(Contender { ..story, place: contest.previous.get(story.id) })
  require story.place == due[story.id].slot
  require are_places_after(places, swaps, contest.previous), before.could_start_with(top)
  require comes_too_late(story, top, contest.limits)

  claim cannot_join(story.id, due[story.id], swaps, contest)

  if with_swap(swaps, story.id, due[story.id]) returns more
      and places_after(more, contest.previous) returns later
      and Contest { ..contest, previous: later }.next_page() returns page {
    spec trial = Contest { ..contest, previous: later }
    prove more.get(story.id) == due[story.id]
    prove every id, seat in swaps { more.get(id) == seat }
    prove trial.is_current(story)
    prove every other: Contender {
      if other.outranks(story) { before.is_current(other) == trial.is_current(other) }
    } by {
      prove more.any((_, seat) => seat.story == other.id)
        == (other.id == due[story.id].story or swaps.any((_, seat) => seat.story == other.id))
      a_swap_changes_no_earlier_turn(story, other, due, contest, places, later)
    }

    latecomers_are_left_off(story, top, before, page, trial)
  }
}
