// Why a story isn't on the page.

import ./contender { Contender, Group }
import ./limits { Limits }
import ./ranking { StoryId }

// If several of these are true, the first is given.
pub type Reason =
  | outscored               // Every slot has a story that scores at least as much.
  | publisher_limit         // Such stories and pinned ones use up its publisher's limit.
  | topic_limit             // They use up its topic's limit.
  | crowded_by_pins         // They fill every slot.
  | within_margin(StoryId)  // It outscores this story, which has its place, but not by enough.

pub fn why_left_off(story: Contender, page: [Contender], limits: Limits) -> Reason {
  if page.count(other => other.score >= story.score) >= limits.slots { return :outscored }
  if is_shut_out(story, :publisher, page, limits) { return :publisher_limit }
  if is_shut_out(story, :topic, page, limits) { return :topic_limit }
  if is_shut_out(story, :page, page, limits) { return :crowded_by_pins }

  // Scores and pins leave room for it, so some group is only full because of the margin.
  for group in Group.all {
    holders =
      page.filter(other => story.shares(group, other) and other.standing() >= story.standing())
    if holders.size < story.limit(group, limits) { continue }
    weakest = holders.min_by(holder => (holder.pin is not none, holder.score)) else continue
    return :within_margin(weakest.id)
  }

  panic("a story is only left off when one of its groups is full")
}

// Returns true if the group would have no room for the story even without a margin.
fn is_shut_out(story: Contender, group: Group, page: [Contender], limits: Limits) -> Bool {
  ahead = page.count(
    other => story.shares(group, other) and (other.pin is not none or other.score >= story.score)
  )
  ahead >= story.limit(group, limits)
}
