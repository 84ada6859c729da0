// Which swaps lapsed, and why.

import ./contender { Contender, Group }
import ./contest { Contest }
import ./limits { Limits }
import ./rules { covers, publisher_room, topic_room }
import ./seats { Swaps }
import ./slots { Slots }
import ./story { StoryId }

// The first of these that's true of the new page is given.
pub type LapseReason =
  | event_off_page     // No story of its event is shown.
  | publisher_full     // Its publisher has no room, not counting its own event's entry.
  | topic_full         // Its topic has no room, counted likewise.
  | keeps_another_off  // It would have kept another story off.

pub data Lapse { story: StoryId, reason: LapseReason }

// The list has just the swaps that were due and whose stories aren't shown, by their seats.
pub spec fn lists_lapses(lapsed: [Lapse], due: Swaps, new_page: Slots) -> Bool {
  every id: StoryId {
    lapsed.any(swap => swap.story == id) == (due.has(id) and not new_page.has(id))
  }
    and lapsed.all_distinct(swap => swap.story)
    and every j, lower in lapsed {
      every upper in lapsed[..j] { due[upper.story].slot <= due[lower.story].slot }
    }
}

// Each reason is true of this page, and no prior one is.
pub spec fn explains_lapses(lapsed: [Lapse], page: [Contender], contest: Contest) -> Bool {
  every swap in lapsed {
    every story: Contender {
      if story.id == swap.story and contest.is_current(story) {
        swap.reason == first_true_reason(story, page, contest.limits)
      }
    }
  }
}

// Like rules.stet, this calls none of the code that it judges.
spec fn first_true_reason(story: Contender, page: [Contender], limits: Limits) -> LapseReason {
  others = page.filter(other => not covers(other, story))
  if not page.any(other => covers(other, story)) { return :event_off_page }
  if publisher_room(story, others, limits) <= 0 { return :publisher_full }
  if topic_room(story, others, limits) <= 0 { return :topic_full }
  :keeps_another_off
}

// A swap that acts has its story shown, so any other that was due has lapsed.
pub fn lapsed_swaps(
  due: Swaps,
  new_page: Slots,
  page: [Contender],
  contest: Contest,
) -> List<Lapse> {
  proved require every id, _ in due { contest.ranking.stories.has(id) }
  proved require every story in page { new_page.has(story.id) }

  claim never panics
  claim lists_lapses(result, due, new_page) and explains_lapses(result, page, contest)

  stories = due.keys().filter(story => not new_page.has(story)).sorted_by(story => due[story].slot)
  prove stories.all_distinct(story => story)
  prove every id: StoryId { stories.has(id) == (due.has(id) and not new_page.has(id)) }
  stories.map(story => Lapse {
    story,
    reason: why_lapsed(contest.contender(story), page, contest.limits),
  })
}

fn why_lapsed(story: Contender, page: [Contender], limits: Limits) -> LapseReason {
  claim if page.all(other => other.id != story.id) {
    result == first_true_reason(story, page, limits)
  }

  if not page.any(other => story.shares(:event, other)) { return :event_off_page }
  if is_filled_by_other_events(story, :publisher, page, limits) { return :publisher_full }
  if is_filled_by_other_events(story, :topic, page, limits) { return :topic_full }
  :keeps_another_off
}

fn is_filled_by_other_events(
  story: Contender,
  group: Group,
  page: [Contender],
  limits: Limits,
) -> Bool {
  page.count(other => story.shares(group, other) and not story.shares(:event, other))
    >= story.limit(group, limits)
}
