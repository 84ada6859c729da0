// Why trying the swaps on the top of the page says what they'd do to all of it.

part of swaps

spec fn rightful_rivals(
  story: Contender,
  group: Group,
  page: [Contender],
  swaps: Swaps,
  trial: Contest,
) -> [Contender] {
  page.filter(
    other => story.shares(group, other)
      and other.turn() >= story.turn()
      and not is_intruder(other, story, group, swaps, trial)
  )
}

spec fn is_intruder(
  rival: Contender,
  story: Contender,
  group: Group,
  swaps: Swaps,
  trial: Contest,
) -> Bool {
  replaced = swaps.get(rival.id) else return false
  not trial.last_page.has(rival.id) and not rival.beats(story) and match group {
    :page | :event => false
    :publisher => replaced.publisher != story.publisher
    :topic => replaced.topic != story.topic
  }
}

spec fn has_no_room_anyway(
  story: Contender,
  page: [Contender],
  swaps: Swaps,
  trial: Contest,
) -> Bool {
  opaque

  any group: Group {
    rightful_rivals(story, group, page, swaps, trial).size >= story.limit(group, trial.limits)
  }
}

spec fn is_spared(story: Contender, page: [Contender], swaps: Swaps, trial: Contest) -> Bool {
  not trial.last_page.has(story.id)
    or not is_settled(story, page, trial.limits)
    or page.any(other => other.id == story.id)
    or has_no_room_anyway(story, page, swaps, trial)
}

spec fn has_no_fault(page: [Contender], swaps: Swaps, trial: Contest) -> Bool {
  every id, _ in swaps { page.any(story => story.id == id) } and every story: Contender {
    if trial.is_current(story) and story.pin is none and story.place is not none {
      is_spared(story, page, swaps, trial)
    }
  }
}

spec fn holds_swaps_to_limits(page: [Contender], swaps: Swaps, limits: Limits) -> Bool {
  opaque

  keeps_limits(page, limits)
    and every story in page { story.pin is none or not swaps.has(story.id) }
}

// The page shows the stories that are swapped in, and they squeeze out no incumbent that one of
// them doesn't beat.
spec fn spares_close_rivals(page: [Contender], swaps: Swaps, trial: Contest) -> Bool {
  every id, _ in swaps { page.any(story => story.id == id) } and every story: Contender {
    if trial.is_current(story)
        and story.place is not none
        and story.pin is none
        and trial.last_page.has(story.id)
        and page.any(rival => swaps.has(rival.id) and not rival.beats(story)) {
      page.any(other => other.id == story.id) or has_no_room_anyway(story, page, swaps, trial)
    }
  }
}

spec fn score_at_least(lowest: Score, swaps: Swaps, trial: Contest) -> Bool {
  every id, _ in swaps {
    trial.ranking.stories.get(id) is some(story) and story.score >= lowest
  }
}

proof fn a_group_is_rightly_full(
  story: Contender,
  group: Group,
  page: [Contender],
  swaps: Swaps,
  trial: Contest,
) {
  spec ahead = page.filter(other => story.shares(group, other) and other.turn() >= story.turn())

  require ahead.size >= story.limit(group, trial.limits)
  require ahead.all(rival => not is_intruder(rival, story, group, swaps, trial))

  claim has_no_room_anyway(story, page, swaps, trial)

  prove every other in page {
    if story.shares(group, other) and other.turn() >= story.turn() {
      not is_intruder(other, story, group, swaps, trial)
    }
  }
}

proof fn more_rivals_leave_no_more_room(
  story: Contender,
  top: [Contender],
  page: [Contender],
  swaps: Swaps,
  trial: Contest,
) {
  require top.all_distinct(other => other.id)
  require every other in top {
    if other.turn() >= story.turn() { page.has(other) }
  }

  require has_no_room_anyway(story, top, swaps, trial)

  claim has_no_room_anyway(story, page, swaps, trial)

  prove every group: Group {
    rightful_rivals(story, group, top, swaps, trial).size
      <= rightful_rivals(story, group, page, swaps, trial).size
  } by {
    pigeonhole(
      rightful_rivals(story, group, top, swaps, trial),
      other => other,
      rightful_rivals(story, group, page, swaps, trial),
    )
  }
}

proof fn clear_winners_do_not_intrude(
  story: Contender,
  page: [Contender],
  swaps: Swaps,
  trial: Contest,
) {
  require is_settled(story, page, trial.limits), not page.any(other => other.id == story.id)
  require every other in page {
    if swaps.has(other.id) { other.beats(story) }
  }

  claim has_no_room_anyway(story, page, swaps, trial)

  prove every group: Group {
    rightful_rivals(story, group, page, swaps, trial).size
      == page.count(other => story.shares(group, other) and other.turn() >= story.turn())
  }
}

proof fn rightful_rivals_are_fair(
  story: Contender,
  page: [Contender],
  swaps: Swaps,
  trial: Contest,
) {
  require trial.is_current(story), every other in page { trial.is_current(other) }
  require page.any(other => other.id == story.id) or has_no_room_anyway(story, page, swaps, trial)

  claim is_not_squeezed_out(story, page, swaps, trial)

  prove every other in page {
    other.beats(story) == is_beyond_margin(other.score, story.score, trial.margin)
      and if other.turn() >= story.turn() { may_come_first(other, story, trial.margin) }
  } by {
    bar_is_exact(other.score, story.score, trial.margin)
    standing_is_fair(trial, other, story)
  }

  spec ahead = page.filter(other => may_come_first(other, story, trial.margin))
  prove rightful_rivals(story, :page, page, swaps, trial).size <= ahead.size
  prove rightful_rivals(story, :publisher, page, swaps, trial).size
    <= ahead
      .filter(other => may_take_publisher_room(other, story, swaps, trial))
      .count(other => other.publisher == story.publisher)
  prove rightful_rivals(story, :topic, page, swaps, trial).size
    <= ahead
      .filter(other => may_take_topic_room(other, story, swaps, trial))
      .count(other => other.topic == story.topic)
  prove every other in rightful_rivals(story, :event, page, swaps, trial) {
    ahead.has(other) and (other.id == story.id or covers(other, story))
  }
}

proof fn a_story_keeps_its_room(
  story: Contender,
  lowest: Score,
  top: [Contender],
  page: [Contender],
  swaps: Swaps,
  trial: Contest,
) {
  require trial.is_current(story), every other in page { trial.is_current(other) }
  require is_settled(story, page, trial.limits)
  require top.all_distinct(other => other.id), every other in top { page.has(other) }
  require every other in page {
    if swaps.has(other.id) { other.score >= lowest }
  }

  require story.bar < lowest
    or page.any(other => other.id == story.id)
    or has_no_room_anyway(story, top, swaps, trial)

  claim is_not_squeezed_out(story, page, swaps, trial) and is_spared(story, page, swaps, trial)

  if not page.any(other => other.id == story.id) {
    if story.bar < lowest {
      clear_winners_do_not_intrude(story, page, swaps, trial)
    } else {
      more_rivals_leave_no_more_room(story, top, page, swaps, trial)
    }
  }

  rightful_rivals_are_fair(story, page, swaps, trial)
}

proof fn checking_the_top_is_enough(
  lowest: Score,
  top: [Contender],
  page: [Contender],
  swaps: Swaps,
  trial: Contest,
) {
  require every story in page { trial.is_current(story) }
  require every story: Contender {
    if trial.is_current(story) { is_settled(story, page, trial.limits) }
  }

  require top.all_distinct(story => story.id), every story in top { page.has(story) }
  require has_no_fault(top, swaps, trial), score_at_least(lowest, swaps, trial)
  require every id, _ in trial.pins.slots { page.any(story => story.id == id) }
  require every story: Contender {
    if trial.is_current(story) and story.standing() >= (false, lowest, false) {
      is_settled(story, top, trial.limits)
    }
  }

  claim are_harmless(swaps, page, trial) and has_no_fault(page, swaps, trial)

  prove every story: Contender {
    if trial.is_current(story) and trial.last_page.has(story.id) and trial.places.has(story.id) {
      is_not_squeezed_out(story, page, swaps, trial) and is_spared(story, page, swaps, trial)
    }
  } by {
    a_story_keeps_its_room(story, lowest, top, page, swaps, trial)
  }
}

proof fn close_rivals_are_at_the_top(
  lowest: Score,
  top: [Contender],
  page: [Contender],
  swaps: Swaps,
  trial: Contest,
) {
  require page.all_distinct(story => story.id)
  require every story: Contender {
    if trial.is_current(story) { is_settled(story, page, trial.limits) }
  }

  require has_no_fault(page, swaps, trial), score_at_least(lowest, swaps, trial)
  require every id, _ in swaps { trial.places.has(id) }
  require every story in top { page.has(story) }
  require every story in page {
    trial.is_current(story) and if story.standing() >= (false, lowest, false) { top.has(story) }
  }

  claim spares_close_rivals(top, swaps, trial)

  prove every story in page { story.bar >= story.score }
  prove every story: Contender {
    if story.standing() >= (false, lowest, false)
        and has_no_room_anyway(story, page, swaps, trial) {
      has_no_room_anyway(story, top, swaps, trial)
    }
  } by {
    more_rivals_leave_no_more_room(story, page, top, swaps, trial)
  }
}

// The intruder kept the group's limit, so without it there's room.
proof fn an_intruder_took_the_room(
  story: Contender,
  group: Group,
  page: [Contender],
  swaps: Swaps,
  trial: Contest,
) {
  spec ahead = page.filter(other => story.shares(group, other) and other.turn() >= story.turn())

  require holds_swaps_to_limits(page, swaps, trial.limits)
  require not ahead.all(rival => not is_intruder(rival, story, group, swaps, trial))

  claim rightful_rivals(story, group, page, swaps, trial).size < story.limit(group, trial.limits)

  if ahead.first_where(rival => is_intruder(rival, story, group, swaps, trial)) is some(intruder) {
    prove page.has(intruder) and intruder.pin is none and story.shares(group, intruder)
    prove intruder.limit(group, trial.limits) == story.limit(group, trial.limits)
    prove rightful_rivals(story, group, page, swaps, trial).size
      < page.count(other => intruder.shares(group, other))
  }
}

proof fn a_swap_changes_no_earlier_turn(
  story: Contender,
  other: Contender,
  due: Swaps,
  terms: Terms,
  contest: Contest,
  trial: Contest,
) {
  spec place = contest.places.get(other.id)

  require contest.has_terms(terms), trial.has_terms(terms)
  require are_sound(due, terms), trial.is_current(story), other.outranks(story)
  require due.get(story.id) is some(seat)
    and story.place == seat.slot
    and if other.id == story.id {
      place is none or place == terms.last_page.get(other.id)
    } else if other.id == seat.story and not due.has(other.id) {
      trial.places.get(other.id) is none
        and (place is none or place == terms.last_page.get(other.id))
    } else {
      trial.places.get(other.id) == place
    }

  claim contest.is_current(other) == trial.is_current(other)
}

proof fn a_late_swap_cannot_join(
  story: Contender,
  top: [Contender],
  swaps: Swaps,
  due: Swaps,
  terms: Terms,
  contest: Contest,
) {
  require every id, _ in terms.pins.slots { terms.ranking.stories.has(id) }
  require are_sound(due, terms), are_among(swaps, due), due.has(story.id), not swaps.has(story.id)
  require contest.has_terms(terms), are_places_after(contest.places, swaps, terms.last_page)
  require contest.is_current(Contender { ..story, place: contest.places.get(story.id) })
  require story.place == due[story.id].slot
  require contest.could_start_with(top), comes_too_late(story, top, terms.limits)

  claim cannot_join(story.id, due[story.id], swaps, terms)

  if with_swap(swaps, story.id, due[story.id]) returns more
      and contest_after(more, terms) returns trial
      and trial.next_page() returns page {
    prove more.get(story.id) == due[story.id]
    prove every id, seat in swaps { more.get(id) == seat }
    prove trial.is_current(story)
    prove every other: Contender {
      if other.outranks(story) { contest.is_current(other) == trial.is_current(other) }
    } by {
      prove more.any((_, seat) => seat.story == other.id)
        == (other.id == due[story.id].story or swaps.any((_, seat) => seat.story == other.id))
      a_swap_changes_no_earlier_turn(story, other, due, terms, contest, trial)
    }

    latecomers_are_left_off(story, top, contest, page, trial)
  }
}
