// Why a reason is always found, and why it's true.

part of reasons

spec fn leave_no_room(story: Contender, group: Group, others: [Contender], limits: Limits) -> Bool {
  match group {
    :page => others.size >= limits.slots
    :publisher => publisher_room(story, others, limits) <= 0
    :topic => topic_room(story, others, limits) <= 0
    :event => story.event is some(name) and others.any(other => other.event == name)
  }
}

proof fn room_agrees(story: Contender, group: Group, others: [Contender], limits: Limits) {
  claim leave_no_room(story, group, others, limits)
    == (others.count(other => story.shares(group, other)) >= story.limit(group, limits))
}

// The code's comparisons of scores agree with their exact values.
proof fn scores_agree(story: Contender, page: [Contender]) {
  claim page.count(other => other.score >= story.score) == scoring_as_much(story, page).size

  prove every other in page {
    (other.score >= story.score) == (other.score.value() >= story.score.value())
  } by {
    order_is_exact(story.score, other.score)
  }
}

proof fn groups_agree(story: Contender, page: [Contender], group: Group) {
  decreases page.size

  claim page.count(
    other => story.shares(group, other) and (other.pin is not none or other.score >= story.score)
  ) == ahead_of(story, page).count(other => story.shares(group, other))

  if page.last() is some(last) {
    groups_agree(story, page[..page.size - 1], group)
    order_is_exact(story.score, last.score)
  }
}

// A group that's full, but not of pins and higher scores, has a holder that's neither.
proof fn a_holder_is_outscored(story: Contender, page: [Contender], group: Group) {
  spec holders =
    page.filter(other => story.shares(group, other) and other.standing() >= story.standing())

  claim holders.size <= page.count(other => story.shares(group, other))
  claim if holders.size > page.count(
    other => story.shares(group, other) and (other.pin is not none or other.score >= story.score)
  ) {
    any holder in holders { holder.pin is none and holder.score < story.score }
  }
}

proof fn the_margin_protects(contest: Contest, holder: Contender, story: Contender) {
  require contest.is_current(holder), contest.is_current(story)
  require holder.pin is none, holder.score < story.score, holder.standing() >= story.standing()

  claim is_within_margin(story, holder, contest.margin)

  bar_is_exact(story.score, story.score, contest.margin)
  bar_is_exact(story.score, holder.score, contest.margin)
  order_is_exact(story.score, holder.score)
}

// The stories in one of this story's groups that were given room before it.
spec fn rivals_in(group: Group, story: Contender, page: [Contender]) -> [Contender] {
  page.filter(other => story.shares(group, other) and other.standing() >= story.standing())
}

proof fn a_group_is_full(story: Contender, page: [Contender], limits: Limits) {
  require is_settled(story, page, limits), every other in page { other.id != story.id }

  claim any group: Group {
    rivals_in(group, story, page).size >= story.limit(group, limits)
  }

  prove every group: Group {
    rivals_in(group, story, page).size
      >= page.count(other => story.shares(group, other) and other.turn() >= story.turn())
  }
}

// The margin protects the holder, which fills this group along with the stories ahead of it.
spec fn holds(
  holder: Contender,
  group: Group,
  story: Contender,
  page: [Contender],
  contest: Contest,
) -> Bool {
  page.has(holder)
    and story.shares(group, holder)
    and holder.standing() >= story.standing()
    and is_within_margin(story, holder, contest.margin)
    and leave_no_room(story, group, ahead_of(holder, page), contest.limits)
}

// The story's rivals that are pinned or outscore the holder don't fill this group.
spec fn is_passed_with(
  holder: Contender,
  group: Group,
  story: Contender,
  page: [Contender],
  limits: Limits,
) -> Bool {
  page.count(
    other => story.shares(group, other)
      and other.standing() >= story.standing()
      and (other.pin is not none or other.score > holder.score)
  ) < story.limit(group, limits)
}

proof fn the_weakest_holds(
  weakest: Contender,
  group: Group,
  story: Contender,
  page: [Contender],
  contest: Contest,
) {
  spec rivals = rivals_in(group, story, page)

  require is_left_off(story, page, contest), rivals.size >= story.limit(group, contest.limits)
  require rivals.has(weakest), weakest.pin is none, weakest.score < story.score
  require every other in rivals { other.pin is not none or other.score >= weakest.score }

  claim holds(weakest, group, story, page, contest)
  claim is_passed_with(weakest, group, story, page, contest.limits)

  the_margin_protects(contest, weakest, story)
  prove page.count(other => story.shares(group, other)) <= story.limit(group, contest.limits) by {
    cases group
  }

  prove rivals.size <= page.count(
    other => story.shares(group, other) and (other.pin is not none or other.score >= weakest.score)
  )
  prove page.count(
    other => story.shares(group, other) and (other.pin is not none or other.score >= weakest.score)
  )
    == page.count(
      other => weakest.shares(group, other)
        and (other.pin is not none or other.score >= weakest.score)
    )
  groups_agree(weakest, page, group)
  room_agrees(weakest, group, ahead_of(weakest, page), contest.limits)
}

proof fn a_stronger_holder_passes(
  weakest: Contender?,
  holder: Contender,
  group: Group,
  story: Contender,
  page: [Contender],
  limits: Limits,
) {
  require if weakest is some(other) {
    other.score <= holder.score and is_passed_with(other, group, story, page, limits)
  } else {
    rivals_in(group, story, page).size < story.limit(group, limits)
  }

  claim is_passed_with(holder, group, story, page, limits)
}

proof fn the_holder_is_right(
  holder: Contender,
  story: Contender,
  page: [Contender],
  contest: Contest,
) {
  require is_left_off(story, page, contest)
  require not page.any(other => covers(other, story))
  require any group: Group { holds(holder, group, story, page, contest) }
  require every group: Group { is_passed_with(holder, group, story, page, contest.limits) }

  claim page.has(holder) and is_within_margin(story, holder, contest.margin)
  claim has_its_place(holder, story, ahead_of(holder, page), contest.limits)
  claim is_enough_to_beat(holder, story, page, contest)

  // The story needs room in all of its groups, and no story of its event is shown.
  passing_leaves_room(holder, :page, story, page, contest)
  passing_leaves_room(holder, :publisher, story, page, contest)
  passing_leaves_room(holder, :topic, story, page, contest)
}

proof fn passing_leaves_room(
  holder: Contender,
  group: Group,
  story: Contender,
  page: [Contender],
  contest: Contest,
) {
  spec rest = page.filter(other => stays_ahead(other, holder, story, contest.margin))

  require is_left_off(story, page, contest), page.has(holder)
  require holder.pin is none, holder.standing() >= story.standing()
  require is_passed_with(holder, group, story, page, contest.limits)

  claim not leave_no_room(story, group, rest, contest.limits)

  prove every other in page {
    if stays_ahead(other, holder, story, contest.margin) {
      other.standing() >= story.standing() and (other.pin is not none or other.score > holder.score)
    }
  } by {
    those_ahead_are_rivals(other, holder, story, contest)
  }

  room_agrees(story, group, rest, contest.limits)
}

proof fn those_ahead_are_rivals(
  other: Contender,
  holder: Contender,
  story: Contender,
  contest: Contest,
) {
  require contest.is_current(other), contest.is_current(holder), contest.is_current(story)
  require holder.pin is none, holder.standing() >= story.standing()
  require stays_ahead(other, holder, story, contest.margin)

  claim other.standing() >= story.standing()
  claim other.pin is not none or other.score > holder.score

  order_is_exact(other.score, holder.score)
  order_is_exact(story.score, other.score)
  bar_is_exact(other.score, story.score, contest.margin)
  bar_is_exact(holder.bar, other.score, contest.margin)
  bar_is_exact(holder.bar, holder.score, contest.margin)
  prove if other.score > holder.score { other.bar >= holder.bar }
}
