// Why a reason is always found, and why it's true.

part of reasons

spec fn leave_no_room(story: Contender, group: Group, others: [Contender], limits: Limits) -> Bool {
  match group {
    :page => others.size >= limits.slots
    :publisher => publisher_room(story, others, limits) <= 0
    :topic => topic_room(story, others, limits) <= 0
  }
}

proof fn room_agrees(story: Contender, group: Group, others: [Contender], limits: Limits) {
  claim leave_no_room(story, group, others, limits)
    == (others.count(other => story.shares(group, other)) >= story.limit(group, limits))
}

// The code's comparisons of scores agree with their exact values.
proof fn scores_agree(story: Contender, page: [Contender]) {
  claim page.count(other => other.score >= story.score) == scoring_as_much(story, page).size

  prove every other in page {
    (other.score >= story.score) == (other.score.value() >= story.score.value())
  } by {
    order_is_exact(story.score, other.score)
  }
}

proof fn groups_agree(story: Contender, page: [Contender], group: Group) {
  decreases page.size

  claim page.count(
    other => story.shares(group, other) and (other.pin is not none or other.score >= story.score)
  ) == ahead_of(story, page).count(other => story.shares(group, other))

  if page.last() is some(last) {
    groups_agree(story, page[..page.size - 1], group)
    order_is_exact(story.score, last.score)
  }
}

// A group that's full, but not of pins and higher scores, has a holder that's neither.
proof fn a_holder_is_outscored(story: Contender, page: [Contender], group: Group) {
  spec holders =
    page.filter(other => story.shares(group, other) and other.standing() >= story.standing())

  claim holders.size <= page.count(other => story.shares(group, other))
  claim if holders.size > page.count(
    other => story.shares(group, other) and (other.pin is not none or other.score >= story.score)
  ) {
    any holder in holders { holder.pin is none and holder.score < story.score }
  }
}

proof fn the_margin_protects(contest: Contest, holder: Contender, story: Contender) {
  require contest.is_current(holder), contest.is_current(story)
  require holder.pin is none, holder.score < story.score, holder.standing() >= story.standing()

  claim is_within_margin(story, holder, contest.margin)

  bar_is_exact(story.score, story.score, contest.margin)
  bar_is_exact(story.score, holder.score, contest.margin)
  order_is_exact(story.score, holder.score)
}
