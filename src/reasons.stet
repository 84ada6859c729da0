// Why a story isn't on the page.

part proofs/reasons

import ./contender { Contender, Group }
import ./contest { Contest }
import ./fading { Margin, Score, bar_is_exact, is_beyond_margin, order_is_exact }
import ./limits { Limits }
import ./lineup { is_settled }
import ./rules { covers, is_within_limits, may_come_first, publisher_room, topic_room }
import ./story { StoryId }

// `covered_by` is given whenever it's true, and is only listed last so that the others keep the
// numbers that hosts know them by. If several others are true, the first is given.
//
// The plain page is the one that this refresh would give with no pins and no margin. A story that
// would be `crowded_by_pins`, but isn't on the plain page, is `outscored` instead, since stories
// that score at least as much would take its room anyway, on the page or under a limit.
pub type Reason =
  | outscored               // Stories that score at least as much fill every slot.
  | publisher_limit         // Such stories and pinned ones use up its publisher's limit.
  | topic_limit             // They use up its topic's limit.
  | crowded_by_pins         // They fill every slot, and it's on the plain page.
  | within_margin(StoryId)  // It outscores this story, which has its place, but not by enough.
  | covered_by(StoryId)     // This story of its event is shown, and none of them is above it.

// The reason is true of this page, and no prior one is. Like rules.stet, this calls none of the
// code that it judges.
pub spec fn is_first_true_reason(
  reason: Reason,
  story: Contender,
  page: [Contender],
  contest: Contest,
  is_on_plain_page: Bool,
) -> Bool {
  opaque

  if page.any(other => covers(other, story)) {
    return reason is :covered_by(id) and any at, shown in page {
      shown.id == id and covers(shown, story) and not page[..at].any(other => covers(other, story))
    }
  }

  limits = contest.limits
  ahead = ahead_of(story, page)
  if scoring_as_much(story, page).size >= limits.slots { return reason is :outscored }
  if publisher_room(story, ahead, limits) <= 0 { return reason is :publisher_limit }
  if topic_room(story, ahead, limits) <= 0 { return reason is :topic_limit }
  if ahead.size >= limits.slots {
    return if is_on_plain_page { reason is :crowded_by_pins } else { reason is :outscored }
  }

  reason is :within_margin(id) and any holder in page {
    holder.id == id
      and is_within_margin(story, holder, contest.margin)
      and has_its_place(holder, story, ahead_of(holder, page), limits)
      and is_enough_to_beat(holder, story, page, contest)
  }
}

spec fn scoring_as_much(story: Contender, page: [Contender]) -> [Contender] {
  page.filter(other => other.score.value() >= story.score.value())
}

spec fn ahead_of(story: Contender, page: [Contender]) -> [Contender] {
  page.filter(other => other.pin is not none or other.score.value() >= story.score.value())
}

// The holder was on the last page and isn't pinned, and the story outscores it, but not by enough.
spec fn is_within_margin(story: Contender, holder: Contender, margin: Margin) -> Bool {
  holder.place is not none
    and holder.pin is none
    and story.score.value() > holder.score.value()
    and not is_beyond_margin(story.score, holder.score, margin)
}

// The two compete for room that these stories use up, on the page or under a limit.
spec fn has_its_place(
  holder: Contender,
  story: Contender,
  others: [Contender],
  limits: Limits,
) -> Bool {
  others.size >= limits.slots
    or holder.publisher == story.publisher and publisher_room(story, others, limits) <= 0
    or holder.topic == story.topic and topic_room(story, others, limits) <= 0
}

// Beating the holder would get the story past all that score no more, and the rest leave it room.
spec fn is_enough_to_beat(
  holder: Contender,
  story: Contender,
  page: [Contender],
  contest: Contest,
) -> Bool {
  rest = page.filter(other => stays_ahead(other, holder, story, contest.margin))
  rest.size < contest.limits.slots
    and publisher_room(story, rest, contest.limits) > 0
    and topic_room(story, rest, contest.limits) > 0
}

spec fn stays_ahead(other: Contender, holder: Contender, story: Contender, margin: Margin) -> Bool {
  other.pin is not none
    or other.score.value() > holder.score.value() and may_come_first(other, story, margin)
}

// The story competed for this page, and lost.
pub spec fn is_left_off(story: Contender, page: [Contender], contest: Contest) -> Bool {
  contest.is_current(story)
    and is_settled(story, page, contest.limits)
    and is_within_limits(page, contest.limits)
    and every other in page { contest.is_current(other) and other.id != story.id }
}

// Returns the reason for each of these stories. `plain` is the contest for the plain page.
pub fn why_left_off(
  stories: [Contender],
  page: [Contender],
  contest: Contest,
  plain: Contest,
) -> List<Reason> {
  spec plain_page = plain.next_page()

  proved require identical(plain.ranking, contest.ranking) and plain.pins.slots.is_empty()
  proved require every story in stories { is_left_off(story, page, contest) }

  claim result.size == stories.size
  claim every at, story in stories {
    is_first_true_reason(
      result[at],
      story,
      page,
      contest,
      is_on_plain_page: plain_page.any(other => other.id == story.id),
    )
  }

  var reasons = stories.map(story => reason_from_page(story, page, contest))
  spec from_page = reasons

  // The plain page is only filled as far as these stories need, and not at all if there are none.
  var crowded = List<StoryId>()
  for at, reason in reasons {
    invariant every i in 0..at {
      if reasons[i] is :crowded_by_pins { crowded.has(stories[i].id) }
    }

    if reason is :crowded_by_pins { crowded.push(stories[at].id) }
  }

  on_plain_page = plain.shown_among(crowded)
  for at, edit reason in reasons {
    invariant every i, first in from_page {
      is_changed = i < at and first is :crowded_by_pins and not on_plain_page.has(stories[i].id)
      reasons[i] == if is_changed { :outscored } else { first }
    }

    if reason is :crowded_by_pins and not on_plain_page.has(stories[at].id) { reason = :outscored }
  }

  reasons
}

// Returns the story's reason, supposing that it's on the plain page.
fn reason_from_page(story: Contender, page: [Contender], contest: Contest) -> Reason {
  proved require is_left_off(story, page, contest)

  claim is_first_true_reason(result, story, page, contest, is_on_plain_page: true)
  claim never panics

  if page.first_where(other => story.shares(:event, other)) is some(shown) {
    return :covered_by(shown.id)
  }

  proof scores_agree(story, page)
  limits = contest.limits
  if page.count(other => other.score >= story.score) >= limits.slots { return :outscored }
  if is_shut_out(story, :publisher, page, limits) { return :publisher_limit }
  if is_shut_out(story, :topic, page, limits) { return :topic_limit }
  if is_shut_out(story, :page, page, limits) { return :crowded_by_pins }

  // Scores and pins leave room for it, so some group is only full because of the margin. It needs
  // room in all of them, so what keeps it off is the hardest of their holders to beat.
  proof a_group_is_full(story, page, limits)
  holders = Group.all.filter_map(group => holder_in(group, story, page, contest))
  holder = holders.max_by(staying_power)
    else panic("a story is only left off when one of its groups is full")
  prove any group in Group.all { holder_in(group, story, page, contest) == holder }
  prove any group: Group { holds(holder, group, story, page, contest) }
  prove every group: Group { is_passed_with(holder, group, story, page, contest.limits) } by {
    prove Group.all.has(group)
    spec weakest = holder_in(group, story, page, contest)
    prove if weakest is some(other) { holders.has(other) }
    prove if weakest is some(other) { other.score <= holder.score }
    a_stronger_holder_passes(weakest, holder, group, story, page, contest.limits)
  }

  proof the_holder_is_right(holder, story, page, contest)
  :within_margin(holder.id)
}

// Returns the story that would go to make room in this group, or none if there's room already.
fn holder_in(group: Group, story: Contender, page: [Contender], contest: Contest) -> Contender? {
  from page
  proved require is_left_off(story, page, contest)
  proved require not leave_no_room(story, group, ahead_of(story, page), contest.limits)

  claim (result is none)
    == (rivals_in(group, story, page).size < story.limit(group, contest.limits))
  claim if result is some(holder) {
    holds(holder, group, story, page, contest)
      and is_passed_with(holder, group, story, page, contest.limits)
  }

  rivals = page.filter(other => story.shares(group, other) and other.standing() >= story.standing())
  if rivals.size < story.limit(group, contest.limits) { return none }

  proof groups_agree(story, page, group)
  proof room_agrees(story, group, ahead_of(story, page), contest.limits)
  proof a_holder_is_outscored(story, page, group)
  weakest = try rivals.min_by(staying_power)
  proof the_weakest_holds(weakest, group, story, page, contest)
  weakest
}

// The story with the least of this is the first to go. Of two that tie, that's the lower one.
fn staying_power(story: Contender) -> (Bool, Score, Int) {
  (story.pin is not none, story.score, -(story.place else 0))
}

// Returns true if the group would have no room for the story even without a margin.
fn is_shut_out(story: Contender, group: Group, page: [Contender], limits: Limits) -> Bool {
  claim result == leave_no_room(story, group, ahead_of(story, page), limits)

  proof groups_agree(story, page, group)
  proof room_agrees(story, group, ahead_of(story, page), limits)
  ahead = page.count(
    other => story.shares(group, other) and (other.pin is not none or other.score >= story.score)
  )
  ahead >= story.limit(group, limits)
}
