// Why a swap whose story has no room by its turn can't act, and so needs no trial.

part of swaps

proof fn a_swap_changes_no_earlier_turn(
  story: Contender,
  other: Contender,
  due: Swaps,
  terms: Terms,
  contest: Contest,
  trial: Contest,
) {
  spec place = contest.places.get(other.id)

  require contest.has_terms(terms), trial.has_terms(terms)
  require are_sound(due, terms), trial.is_current(story), other.outranks(story)
  require due.get(story.id) is some(seat)
    and story.place == seat.slot
    and if other.id == story.id {
      place is none or place == terms.last_page.get(other.id)
    } else if other.id == seat.story and not due.has(other.id) {
      trial.places.get(other.id) is none
        and (place is none or place == terms.last_page.get(other.id))
    } else {
      trial.places.get(other.id) == place
    }

  claim contest.is_current(other) == trial.is_current(other)
}

proof fn a_late_swap_cannot_join(
  story: Contender,
  top: [Contender],
  swaps: Swaps,
  due: Swaps,
  terms: Terms,
  contest: Contest,
) {
  require every id, _ in terms.pins.slots { terms.ranking.stories.has(id) }
  require are_sound(due, terms), are_among(swaps, due), due.has(story.id), not swaps.has(story.id)
  require contest.has_terms(terms), are_places_after(contest.places, swaps, terms.last_page)
  require contest.is_current(Contender { ..story, place: contest.places.get(story.id) })
  require story.place == due[story.id].slot
  require contest.could_start_with(top), comes_too_late(story, top, terms.limits)

  claim cannot_join(story.id, due[story.id], swaps, terms)

  if with_swap(swaps, story.id, due[story.id]) returns more
      and contest_after(more, terms) returns trial
      and trial.next_page() returns page {
    prove more.get(story.id) == due[story.id]
    prove every id, seat in swaps { more.get(id) == seat }
    prove trial.is_current(story)
    prove every other: Contender {
      if other.outranks(story) { contest.is_current(other) == trial.is_current(other) }
    } by {
      prove more.any((_, seat) => seat.story == other.id)
        == (other.id == due[story.id].story or swaps.any((_, seat) => seat.story == other.id))
      a_swap_changes_no_earlier_turn(story, other, due, terms, contest, trial)
    }

    latecomers_are_left_off(story, top, contest, page, trial)
  }
}
