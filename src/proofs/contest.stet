// What `Contest.winners` keeps true as it goes, and why that meets the rules.

part of contest

type Ranks = [sorted.Entry<Rank, ()>]

// The incumbents before `next`, and the newcomers in the ranks before `seen`, have had their turn.
spec fn Contest.is_under_way(
  self,
  chosen: [Contender],
  incumbents: [Contender],
  next: Int,
  ranks: Ranks,
  seen: Int,
) -> Bool {
  0 <= next <= incumbents.size
    and 0 <= seen <= ranks.size
    and @has_started(chosen)
    and @has_served_incumbents(chosen, incumbents, next)
    and @has_served_newcomers(chosen, ranks, seen)
}

spec fn Contest.has_started(self, chosen: [Contender]) -> Bool {
  chosen.all_distinct(story => story.id)
    and every story in chosen { @is_current(story) }
    and every id, _ in @pins.slots {
      any story in chosen { story.id == id }
    }
}

spec fn Contest.has_served_incumbents(
  self,
  chosen: [Contender],
  incumbents: [Contender],
  next: Int,
) -> Bool {
  every at, incumbent in incumbents {
    if at < next {
      is_settled(incumbent, chosen, @limits)
    } else {
      every story in chosen {
        story.id != incumbent.id and story.turn() >= incumbent.turn()
      }
    }
  }
}

spec fn Contest.has_served_newcomers(self, chosen: [Contender], ranks: Ranks, seen: Int) -> Bool {
  every story in chosen {
    every at in seen..ranks.size {
      ((score, own_score), id) = ranks[at].key
      story.turn() >= ((false, score, false), 0, own_score, id)
        and (story.id != id or not story.is_newcomer())
    }
  }
    and every story: Contender {
      if @is_current(story)
          and story.is_newcomer()
          and every at in seen..ranks.size { ranks[at].key.1 != story.id } {
        is_settled(story, chosen, @limits)
      }
    }
}

// Each story that the goal needs is settled, unless what remains of it still does.
spec fn Contest.has_settled_the_rest(
  self,
  remaining: Goal,
  goal: Goal,
  chosen: [Contender],
) -> Bool {
  every story: Contender {
    if @is_current(story) and goal.needs(story) and not remaining.needs(story) {
      is_settled(story, chosen, @limits)
    }
  }
}

// No story was chosen until all of those before it were settled.
spec fn Contest.skips_no_turn(self, chosen: [Contender]) -> Bool {
  every story: Contender {
    if @is_current(story)
        and chosen.any(other => other.pin is none and story.turn() >= other.turn()) {
      is_settled(story, chosen, @limits)
    }
  }
}

spec fn Contest.could_choose(self, chosen: [Contender]) -> Bool {
  @has_started(chosen) and keeps_limits(chosen, @limits)
}

pub spec fn Contest.could_start_with(self, chosen: [Contender]) -> Bool {
  opaque

  @could_choose(chosen) and @skips_no_turn(chosen)
}

spec fn first_in_turn(stories: [Contender]) -> Contender {
  require stories.size > 0

  claim stories.has(result) and every story in stories { result.turn() >= story.turn() }

  last = stories[stories.size - 1]
  if stories.size == 1 { return last }
  other = first_in_turn(stories[..stories.size - 1])
  if other.turn() > last.turn() { other } else { last }
}

// A lineup that stopped early agrees with the whole page on each story that it settled. If they
// differed, they'd differ first on some story, and the same stories would be in its way in both.
proof fn stopping_changes_nothing(
  contest: Contest,
  asked: [Contender],
  chosen: [Contender],
  page: [Contender],
) {
  require contest.could_choose(chosen), contest.could_choose(page), contest.skips_no_turn(chosen)
  require every story in asked {
    contest.is_current(story) and is_settled(story, chosen, contest.limits)
  }

  require every story: Contender {
    if contest.is_current(story) { is_settled(story, page, contest.limits) }
  }

  claim every story in asked {
    chosen.any(other => other.id == story.id) == page.any(other => other.id == story.id)
  }

  spec differences = chosen.filter(story => not page.has(story))
    + page.filter(story => not chosen.has(story) and is_settled(story, chosen, contest.limits))
  if differences.size > 0 {
    spec first = first_in_turn(differences)

    // Whichever of the two has it, the other has it too.
    if chosen.has(first) {
      prove first.pin is none
      the_same_stories_leave_room(contest, first, chosen, page)
    } else {
      the_same_stories_leave_room(contest, first, page, chosen)
    }
  }
}

// One lineup has the story, and all that could be in its way in the other. So the other has it too.
proof fn the_same_stories_leave_room(
  contest: Contest,
  story: Contender,
  one: [Contender],
  another: [Contender],
) {
  require contest.could_choose(one), contest.could_choose(another)
  require one.has(story), is_settled(story, another, contest.limits)
  require every other in another {
    if other.turn() > story.turn() { one.has(other) }
  }

  claim another.has(story)

  if not another.has(story) {
    prove not another.any(other => other.id == story.id)
    prove every group: Group {
      another.count(other => story.shares(group, other) and other.turn() >= story.turn())
          < one.count(other => story.shares(group, other))
        or group is :event and story.event is none
    } by {
      spec in_its_way =
        another.filter(other => story.shares(group, other) and other.turn() >= story.turn())
      if story.shares(group, story) {
        pigeonhole(
          in_its_way + [story],
          other => other,
          one.filter(other => story.shares(group, other)),
        )
      }
    }
  }
}

// Two contests that agree on all that outranks a story give out the same room before its turn.
pub proof fn latecomers_are_left_off(
  story: Contender,
  top: [Contender],
  contest: Contest,
  page: [Contender],
  trial: Contest,
) {
  require identical(trial, Contest { ..contest, places: trial.places })
  require every other: Contender {
    if other.outranks(story) { contest.is_current(other) == trial.is_current(other) }
  }

  require contest.could_start_with(top),
    keeps_limits(page, trial.limits),
    page.all_distinct(other => other.id)
  require every other in page { trial.is_current(other) }
  require every id, _ in trial.pins.slots {
    any other in page { other.id == id }
  }

  require every other: Contender {
    if trial.is_current(other) { is_settled(other, page, trial.limits) }
  }

  require trial.is_current(story), story.pin is none
  require any group: Group {
    top.count(other => other.outranks(story) and story.shares(group, other))
      >= story.limit(group, contest.limits)
  }

  claim not page.any(other => other.id == story.id)

  spec ahead = top.filter(other => other.outranks(story))
  prove contest.could_choose(top) and contest.skips_no_turn(top)
  prove trial.has_started(ahead)
  those_ahead_keep_limits(story, top, trial.limits)
  prove every other: Contender {
    if trial.is_current(other)
        and ahead.any(later => later.pin is none and other.turn() >= later.turn()) {
      is_settled(other, ahead, trial.limits)
    }
  } by {
    prove other.outranks(story)
    prove is_settled(other, top, trial.limits)
    later_turns_settle_nothing(other, story, top, trial.limits)
  }

  prove every group: Group {
    ahead.count(other => story.shares(group, other) and other.turn() >= story.turn())
      == top.count(other => other.outranks(story) and story.shares(group, other))
  }

  prove is_settled(story, ahead, trial.limits)
  stopping_changes_nothing(trial, [story], ahead, page)
}

proof fn those_ahead_keep_limits(story: Contender, top: [Contender], limits: Limits) {
  require keeps_limits(top, limits)

  claim keeps_limits(top.filter(other => other.outranks(story)), limits)
}

proof fn later_turns_settle_nothing(
  story: Contender,
  later: Contender,
  top: [Contender],
  limits: Limits,
) {
  spec ahead = top.filter(other => other.outranks(later))

  require story.outranks(later), is_settled(story, top, limits)
  require every other in top { other.id != story.id or other.outranks(later) }

  claim is_settled(story, ahead, limits)

  prove every group: Group {
    ahead.count(other => story.shares(group, other) and other.turn() >= story.turn())
      == top.count(other => story.shares(group, other) and other.turn() >= story.turn())
  }
}

proof fn limits_agree(page: [Contender], limits: Limits) {
  require keeps_limits(page, limits)

  claim is_within_limits(page, limits)
}

proof fn passes_are_fair(contest: Contest, page: [Contender]) {
  require has_no_unfair_pass(page), every story in page { contest.is_current(story) }

  claim is_fairly_ordered(page, contest.margin)

  prove every lower in page {
    every upper in page {
      upper.beats(lower) == is_beyond_margin(upper.score, lower.score, contest.margin)
    }
  } by {
    bar_is_exact(upper.score, lower.score, contest.margin)
  }
}

proof fn bars_are_above_scores(contest: Contest, stories: [Contender]) {
  require every story in stories { contest.is_current(story) }

  claim has_sound_bars(stories)
}

proof fn climbs_are_complete(contest: Contest, page: [Contender]) {
  spec unpinned = page.filter(story => story.pin is none)

  require has_climbed(unpinned), every story in page { contest.is_current(story) }

  claim has_no_story_held_back(page, contest.margin)

  prove every at in 1..unpinned.size {
    not is_beyond_margin(unpinned[at].score, unpinned[at - 1].score, contest.margin)
  } by {
    bar_is_exact(unpinned[at].score, unpinned[at - 1].score, contest.margin)
  }
}

pub proof fn standing_is_fair(contest: Contest, other: Contender, story: Contender) {
  require contest.is_current(other), contest.is_current(story)

  claim if other.standing() >= story.standing() { may_come_first(other, story, contest.margin) }

  bar_is_exact(other.score, story.score, contest.margin)
  bar_is_exact(story.score, other.score, contest.margin)
  order_is_exact(story.score, other.score)
}

proof fn holders_come_first(contest: Contest, story: Contender, page: [Contender], group: Group) {
  require contest.is_current(story), every other in page { contest.is_current(other) }

  spec ahead = page.filter(other => may_come_first(other, story, contest.margin))

  claim page.count(other => story.shares(group, other) and other.turn() >= story.turn())
    <= ahead.count(other => story.shares(group, other))

  prove every other in page {
    if other.turn() >= story.turn() { may_come_first(other, story, contest.margin) }
  } by {
    standing_is_fair(contest, other, story)
  }
}

proof fn settling_is_fair(contest: Contest, story: Contender, page: [Contender]) {
  require contest.is_current(story), every other in page { contest.is_current(other) }
  require is_settled(story, page, contest.limits)

  claim is_shown_or_fairly_left_off(story, page, contest.limits, contest.margin)

  holders_come_first(contest, story, page, :page)
  holders_come_first(contest, story, page, :publisher)
  holders_come_first(contest, story, page, :topic)
  holders_come_first(contest, story, page, :event)
}
