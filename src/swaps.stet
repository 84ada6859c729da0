// Chooses which of the waiting swaps act on the next page.

part proofs/swaps, proofs/late_swaps

import ./contender { Contender, Group }
import ./contest { Contest, Terms, latecomers_are_left_off, standing_is_fair }
import ./fading { Score, bar_is_exact, is_beyond_margin }
import ./limits { Limits }
import ./lineup { is_settled, keeps_limits }
import ./ranking { Ranking }
import ./rules { covers, may_come_first }
import ./seats { Swaps, are_among, are_places_after, are_sound, contest_after, with_swap }
import ./story { StoryId }
import ./swap_rules {
  cannot_join, could_act_together, harm_no_story, has_no_room_anyway, is_intruder, is_unharmed,
  lets_swaps_act, may_take_publisher_room, may_take_topic_room, none_lapses_needlessly,
  rightful_rivals, shows_all,
}
import ./waiting { Waiting, are_due, are_vacant, due_swaps, has_one_per_event }

// What comes of the waiting swaps at one refresh.
pub data Outcome {
  due: Swaps,        // Those that weren't dropped.
  acting: Swaps,     // Those of them that didn't lapse.
  contest: Contest,  // The contest for the page, once they're made.
}

pub fn make_swaps(waiting: Waiting, terms: Terms) -> Outcome {
  from terms
  proved require every id, _ in terms.pins.slots { terms.ranking.stories.has(id) }
  proved require has_one_per_event(waiting, terms.ranking)
  proved require are_vacant(waiting, terms.ranking, terms.last_page)

  // The claims on a refresh call this too, so these are what tie them to the claims on each step.
  claim identical(result.due, due_swaps(waiting, terms))
  claim identical(result.acting, acting_swaps(result.due, terms))
  claim identical(result.contest, contest_after(result.acting, terms))

  claim result.contest.has_terms(terms) and are_due(result.acting, waiting, terms)
  claim every id, _ in result.acting {
    any story in result.contest.next_page() { story.id == id and story.pin is none }
  }

  due = due_swaps(waiting, terms)
  acting = acting_swaps(due, terms)
  contest = contest_after(acting, terms)
  Outcome { due, acting, contest }
}

// Returns the swaps that act on the next page. They're tried together, since one may make room for
// another. If one lapses, the story that it would have replaced is back, so the rest are tried
// again. One that lapsed may only have had another such swap in its way, so each gets another try.
fn acting_swaps(due: Swaps, terms: Terms) -> Swaps {
  spec trial = contest_after(due, terms)
  spec all_fit = trial.next_page() returns _ and shows_all(trial.next_page(), trial)

  proved require every id, _ in terms.pins.slots { terms.ranking.stories.has(id) }
  proved require are_sound(due, terms)

  claim never panics
  claim are_among(result, due) and none_lapses_needlessly(result, due, terms)
  claim if due.is_empty() { result.is_empty() }
  claim {
    contest = contest_after(result, terms)
    harm_no_story(result, contest.next_page(), contest)
  }

  // None lapses if they can all be made with no story losing its place.
  claim if all_fit { identical(result, due) }

  var swaps = copy due
  loop {
    invariant are_among(swaps, due)
    invariant if all_fit { identical(swaps, due) }

    story = first_to_lapse(swaps, terms) else break
    swaps.swap_remove(story)
  }

  loop {
    invariant are_among(swaps, due)
    invariant if all_fit { identical(swaps, due) }
    invariant if contest_after(swaps, terms) returns trying {
      if trying.next_page() returns page { harm_no_story(swaps, page, trying) }
    }

    swaps = with_one_more(swaps, due, terms) else return swaps
  }
}

// Adds the highest of the other swaps that could act with these, or returns none if none could.
fn with_one_more(swaps: Swaps, due: Swaps, terms: Terms) -> Swaps? {
  proved require every id, _ in terms.pins.slots { terms.ranking.stories.has(id) }
  proved require are_sound(due, terms) and are_among(swaps, due)

  claim never panics
  claim if result is some(more) {
    trial = contest_after(more, terms)
    harm_no_story(more, trial.next_page(), trial)
  } else {
    none_lapses_needlessly(swaps, due, terms)
  }

  claim if result is some(more) { are_among(more, due) }
  claim if identical(swaps, due) { result is none }

  var others = due.keys().filter(story => not swaps.has(story))
  others.sort_by(story => precedence(story, due, terms.ranking))
  lowest = terms.ranking.stories[try others.first()].score
  contest = contest_after(swaps, terms)
  top = contest.shown_down_to(lowest)
  prove every id: StoryId { others.has(id) == (due.has(id) and not swaps.has(id)) }
  for at, story in reverse others {
    invariant every id in others[at..] { cannot_join(id, due[id], swaps, terms) }

    // A swap changes nothing before its story's turn, so one with no room by then needs no trial.
    seated = Contender { ..contest.contender(story), place: due[story].slot }
    if comes_too_late(seated, top, terms.limits) {
      proof a_late_swap_cannot_join(seated, top, swaps, due, terms, contest)
      continue
    }

    more = with_swap(swaps, story, due[story])
    if first_to_lapse(more, terms) is none { return more }
  }

  none
}

fn comes_too_late(story: Contender, page: [Contender], limits: Limits) -> Bool {
  Group.all.any(
    group => page.count(other => other.outranks(story) and story.shares(group, other))
      >= story.limit(group, limits)
  )
}

// The highest score goes first, and then the higher place on the last page.
fn precedence(story: StoryId, swaps: Swaps, ranking: Ranking) -> (Score, Int) {
  proved require swaps.has(story) and ranking.stories.has(story)

  (ranking.stories[story].score, -swaps[story].slot)
}

// A swap lapses if its story wouldn't be shown, or would squeeze out a story from the last page.
// Returns the story of the highest such swap, since it may be what's in the way of the others.
fn first_to_lapse(swaps: Swaps, terms: Terms) -> StoryId? {
  spec after = contest_after(swaps, terms)

  proved require every id, _ in terms.pins.slots { terms.ranking.stories.has(id) }
  proved require every id, _ in swaps {
    terms.ranking.stories.has(id) and not terms.pins.slots.has(id)
  }

  claim never panics
  claim if result is some(story) { swaps.has(story) }
  claim (result is none)
    == (swaps.is_empty() or could_act_together(swaps, after.next_page(), after))
  claim if shows_all(after.next_page(), after) { result is none }
  claim if result is none { harm_no_story(swaps, after.next_page(), after) }

  stories = terms.ranking.stories
  lowest = try swaps.keys().map(story => stories[story].score).min()
  trial = contest_after(swaps, terms)
  top = trial.shown_down_to(lowest)
  lapsing = swaps_at_fault(top, swaps, trial)
  prove if lapsing.is_empty() and trial.next_page() returns page {
    harm_no_story(swaps, page, trial) and could_act_together(swaps, page, trial)
  } by {
    checking_the_top_is_enough(lowest, top, trial.next_page(), swaps, trial)
  }

  prove if trial.next_page() returns page and could_act_together(swaps, page, trial) {
    lapsing.is_empty()
  } by {
    close_rivals_are_at_the_top(lowest, top, trial.next_page(), swaps, trial)
  }

  lapsing.max_by(story => precedence(story, swaps, terms.ranking))
}

// Returns the swapped-in stories that this page doesn't show, and those that squeeze another out.
fn swaps_at_fault(page: [Contender], swaps: Swaps, trial: Contest) -> List<StoryId> {
  proved require holds_swaps_to_limits(page, swaps, trial.limits)

  claim every id in result { swaps.has(id) }
  claim if result.is_empty() { could_act_together(swaps, page, trial) }
  claim if top_passes_check(page, swaps, trial) { result.is_empty() }

  shown = Set.of(page.map(story => story.id))
  prove every id: StoryId { shown.has(id) == page.any(story => story.id == id) }
  var at_fault = swaps.keys().filter(story => not shown.has(story))
  incumbents = trial.unpinned_incumbents()
  for at, story in incumbents {
    invariant if top_passes_check(page, swaps, trial) { at_fault.is_empty() }
    invariant if at_fault.is_empty() {
      every id, _ in swaps { shown.has(id) }
        and every other in incumbents[..at] { lets_swaps_act(other, page, swaps, trial) }
    }

    if trial.last_page.has(story.id) and not shown.has(story.id) {
      at_fault.extend(squeezing_out(story, page, swaps, trial))
    }
  }

  at_fault
}

// Returns the intruders that keep this story off the page, or none if it would have no room anyway.
fn squeezing_out(
  story: Contender,
  page: [Contender],
  swaps: Swaps,
  trial: Contest,
) -> List<StoryId> {
  proved require holds_swaps_to_limits(page, swaps, trial.limits)

  claim every id in result { swaps.has(id) }
  claim if has_no_room_anyway(story, page, swaps, trial) { result.is_empty() }
  claim result.is_empty() or page.any(rival => swaps.has(rival.id) and not rival.beats(story))
  claim if result.is_empty() and is_settled(story, page, trial.limits) {
    page.any(other => other.id == story.id) or has_no_room_anyway(story, page, swaps, trial)
  }

  var intruders = List<StoryId>()
  for at, group in Group.all {
    invariant every id in intruders { swaps.has(id) }
    invariant every done in Group.all[..at] {
      rightful_rivals(story, done, page, swaps, trial).size < story.limit(done, trial.limits)
    }

    invariant if intruders.is_empty() {
      every done in Group.all[..at] {
        page.count(other => story.shares(done, other) and other.turn() >= story.turn())
          < story.limit(done, trial.limits)
      }
    }

    ahead = page.filter(other => story.shares(group, other) and other.turn() >= story.turn())
    if ahead.size < story.limit(group, trial.limits) { continue }

    in_group = intruders_among(ahead, story, group, swaps, trial)
    if in_group.is_empty() {
      proof a_group_is_rightly_full(story, group, page, swaps, trial)
      return []
    }

    proof an_intruder_took_the_room(story, group, page, swaps, trial)
    intruders.extend(in_group)
  }

  prove every group: Group { Group.all.has(group) }
  intruders
}

// An intruder is a rival that a swap has brought onto the page, and that doesn't beat the story, in
// a group where the one that it replaces had no room to hand over.
fn intruders_among(
  rivals: [Contender],
  story: Contender,
  group: Group,
  swaps: Swaps,
  trial: Contest,
) -> List<StoryId> {
  claim every id in result { swaps.has(id) }
  claim result.is_empty() == rivals.all(rival => not is_intruder(rival, story, group, swaps, trial))

  var intruders = List<StoryId>()
  for rival in rivals {
    seat = swaps.get(rival.id) else continue
    if trial.last_page.has(rival.id) or rival.beats(story) { continue }
    if not seat.brings_room_in(group, story) { intruders.push(rival.id) }
  }

  intruders
}
