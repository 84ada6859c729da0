// Stories that report the same thing, and editors' swaps among them.

import random

import ../front_page { FrontPage, Page, Place, Settings }
import ../src/lapses { LapseReason }
import ../src/moves { Move }
import ../src/reasons { Reason }

const noon = Moment.from_seconds(1_800_000_000)

const wide = Settings {
  half_life: 1h,
  slots: 3,
  per_publisher: 60,
  per_topic: 60,
  margin: 10_00,
  explain_top: 60,
}

// Returns a front page whose stories, from 1 up, have these votes and nothing in common.
fn site(votes: [Int], settings: Settings) -> FrontPage {
  var front = FrontPage.new(settings)
  for at, count in votes {
    front.put_story(at + 1, "publisher {at + 1}", "topic {at + 1}")
    front.raise(at + 1, count)
  }

  front
}

fn reader_of(story: Int, number: Int) -> Int { 1000 * story + number }

// Brings a story up to this many votes, from readers who vote for nothing else.
fn FrontPage.raise(edit self, story: Int, votes: Int) {
  for number in 0..votes { _ = @vote(story, reader_of(story, number), noon, noon) }
}

fn FrontPage.group(edit self, stories: [Int], event: Str = "storm") {
  for story in stories { @put_in_event(story, event) }
}

fn Page.ids(self) -> List<Int> { @entries.map(entry => entry.story) }
fn Page.scores(self) -> List<(Int, F64)> { @entries.map(entry => (entry.story, entry.score)) }
fn Page.reasons(self) -> List<(Int, Reason)> { @left_off.map(off => (off.story, off.reason)) }
fn Page.lapses(self) -> List<(Int, LapseReason)> { @lapsed.map(swap => (swap.story, swap.reason)) }

fn Page.own_scores(self) -> List<F64> { @entries.map(entry => entry.own_score) }

fn Page.listed(self, slot: Int) -> List<(Int, F64)> {
  @entries[slot].more_coverage.map(listed => (listed.story, listed.own_score))
}

fn two_events(explain_top: Int) -> FrontPage {
  var front = site([50, 40, 30, 20, 15, 12, 25], Settings { ..wide, explain_top })
  front.group([1, 2])
  front.group([4, 5, 6], "budget")
  front
}

test "an event is shown once, with all of its readers behind it" {
  var front = two_events(60)
  page = front.refresh(noon)
  expect page.scores() == [(1, 90.0), (4, 47.0), (3, 30.0)]
  expect page.own_scores() == [50.0, 20.0, 30.0]
  expect page.listed(0) == [(2, 40.0)] and page.listed(1) == [(5, 15.0), (6, 12.0)]
  expect page.listed(2).is_empty()
  expect page.reasons()
    == [(2, :covered_by(1)), (5, :covered_by(4)), (6, :covered_by(4)), (7, :outscored)]
}

fn reasons_for_top(top: Int) -> List<(Int, Reason)> {
  var front = two_events(top)
  front.refresh(noon).reasons()
}

test "an event counts once among the highest scorers, and brings in all of its stories" {
  expect reasons_for_top(4) == reasons_for_top(60)
  expect reasons_for_top(3) == [(2, :covered_by(1)), (5, :covered_by(4)), (6, :covered_by(4))]
  expect reasons_for_top(1) == [(2, :covered_by(1))]
  expect reasons_for_top(0).is_empty()
}

test "an entry lists the rest of its event, however few get a reason" {
  var few = two_events(each(0, 1)), all = two_events(60)
  expect few.refresh(noon).entries == all.refresh(noon).entries
}

test "listed stories go by their true own scores, even if those are too large to report" {
  var front = site([9, 2, 3, 2, 0], wide)
  front.group([1, 2, 3, 4, 5])
  expect front.refresh(noon).listed(0) == [(3, 3.0), (4, 2.0), (2, 2.0), (5, 0.0)]

  most = F64.max_value()
  early = front.refresh(noon - 1024h)
  expect early.scores() == [(1, most)] and early.own_scores() == [most]
  expect early.listed(0) == [(3, most), (4, most), (2, most), (5, 0.0)]
}

test "of two events that tie, the one with the best story is counted first" {
  explain_top = each(2, 3)
  var front = site([30, 10, 20, 20, 100], Settings { ..wide, slots: 1, explain_top })
  front.group([1, 2])
  front.group([3, 4], "budget")
  expected: List<Int> = if explain_top == 2 { [1, 2] } else { [1, 4, 3, 2] }
  expect front.refresh(noon).left_off.map(off => off.story) == expected
}

test "a story that drops off gets a reason, and doesn't bring in the rest of its event" {
  var front = site([20, 10, 0], Settings { ..wide, slots: 1, explain_top: 1 })
  front.group([1, 2])
  expect front.refresh(noon).ids() == [1]
  front.raise(3, 100)
  expect front.refresh(noon).reasons() == [(1, :outscored)]
}

test "a reader's latest standing vote is the one that counts toward an event" {
  (ann, bob) = (1, 2)
  var front = site([0, 0], Settings { ..wide, slots: 2 })
  front.group([1, 2])
  expect front.vote(1, ann, noon - 2h, noon) and front.vote(2, ann, noon - 1h, noon)
  expect front.vote(1, bob, noon, noon)
  page = front.refresh(noon)
  expect page.scores() == [(1, 1.5)] and page.own_scores() == [1.25]
  expect page.listed(0) == [(2, 0.5)]

  expect front.retract(2, ann)
  expect front.refresh(noon).scores() == [(1, 1.25)]

  expect front.vote(2, ann, noon - 1h, noon) and front.retract(1, ann)
  resent = front.refresh(noon)
  expect resent.scores() == [(1, 1.5)] and resent.own_scores() == [1.0]

  expect front.take_out_of_event(2)
  expect front.refresh(noon).scores() == [(1, 1.0), (2, 0.5)]

  front.group([2])
  expect front.remove_story(1)
  expect front.refresh(noon).scores() == [(2, 0.5)]
}

test "if an event's best story has no room, the next one that has is shown" {
  var front = site([100, 30, 10, 35], Settings { ..wide, slots: 2, per_publisher: 1 })
  for story in 1..=2 { front.put_story(story, "Post", "topic {story}") }
  front.group([2, 3])
  first = front.refresh(noon)
  expect first.scores() == [(1, 100.0), (3, 40.0)]
  expect first.reasons() == [(2, :covered_by(3)), (4, :outscored)]

  front.put_story(3, "Post", "topic 3")
  page = front.refresh(noon)
  expect page.ids() == [1, 4]
  expect page.left_off.map(off => (off.story, off.score, off.reason))
    == [(2, 40.0, :publisher_limit), (3, 40.0, :publisher_limit)]
}

test "the story that's shown keeps its place, however many votes the others get" {
  settings = Settings { ..wide, slots: 2 }
  var front = site([50, 40, 30], settings)
  expect front.refresh(noon).ids() == [1, 2]

  front.group([1, 2])
  merged = front.refresh(noon)
  expect merged.ids() == [1, 3]
  expect merged.moves
    == [Move { story: 3, from: none, to: 1 }, Move { story: 2, from: 1, to: none }]
  expect merged.reasons() == [(2, :covered_by(1))]

  front.raise(2, 140)
  page = front.refresh(noon)
  expect page.moves.is_empty() and page.scores() == [(1, 190.0), (3, 30.0)]
  expect page.listed(0) == [(2, 140.0)]

  // After a restart, the events may come before the votes or after them.
  var restarted = site(each([50, 140, 30], [0, 0, 0]), settings)
  restarted.group([2, 1])
  for at, votes in [50, 140, 30] { restarted.raise(at + 1, votes) }
  restarted.restore(page.entries.map(entry => Place { slot: entry.slot, story: entry.story }))
  expect restarted.refresh(noon) == page

  expect front.take_out_of_event(2)
  split = front.refresh(noon)
  expect split.scores() == [(2, 140.0), (1, 50.0)] and split.reasons() == [(3, :outscored)]
}

test "editors may pin several stories of an event, and then no other is shown" {
  var front = site([50, 40, 5, 30, 20], wide)
  front.group([1, 2, 3])
  front.pin(3, 2)
  one = front.refresh(noon)
  expect one.ids() == [4, 5, 3] and one.reasons() == [(1, :covered_by(3)), (2, :covered_by(3))]

  front.pin(2, 0)
  two = front.refresh(noon)
  expect two.scores() == [(2, 95.0), (4, 30.0), (3, 95.0)]
  expect two.listed(0) == [(1, 50.0)] and two.listed(2) == [(1, 50.0)]
  expect two.reasons() == [(1, :covered_by(2)), (5, :outscored)]

  expect front.unpin(2) and front.unpin(3)
  page = front.refresh(noon)
  expect page.ids() == [2, 4, 5] and page.reasons() == [(1, :covered_by(2)), (3, :covered_by(2))]
}

test "an event has to beat the margin, and a reader's second story doesn't help it" {
  var front = site([100, 60, 45], Settings { ..wide, slots: 1 })
  expect front.refresh(noon).ids() == [1]

  front.group([2, 3])
  close = front.refresh(noon)
  expect close.ids() == [1]
  expect close.left_off.map(off => (off.story, off.score, off.reason))
    == [(2, 105.0, :within_margin(1)), (3, 105.0, :within_margin(1))]

  for number in 0..10 { expect front.vote(3, reader_of(2, number), noon, noon) }
  expect front.refresh(noon) == close

  front.raise(3, 51)
  page = front.refresh(noon)
  expect page.scores() == [(3, 111.0)] and page.own_scores() == [61.0]
  expect page.reasons() == [(2, :covered_by(3)), (1, :outscored)]
}

test "the plain page has the same events, and an unknown story can't be in one" {
  var front = site([50, 20, 20, 0], Settings { ..wide, slots: 2 })
  front.group([2, 3])
  front.pin(4, 0)
  page = front.refresh(noon)
  expect page.ids() == [4, 1] and page.reasons() == [(3, :crowded_by_pins), (2, :outscored)]

  expect front.put_in_event(9, "storm") fails :unknown_story
  expect front.take_out_of_event(9) fails :unknown_story
  expect front.refresh(noon) == Page { ..page, moves: [] }
}

test "if the story that was shown goes, the rest of its event compete as newcomers" {
  var front = site([0, 100, 0], Settings { ..wide, slots: 1 })
  front.group([1, 2])
  front.restore([Place { slot: 0, story: 1 }])
  front.raise(3, 105)
  expect front.refresh(noon).ids() == [1]
  expect front.remove_story(1)
  expect front.refresh(noon).ids() == [3]
}

test "repeating a call changes nothing, and the empty name is an event like any other" {
  var front = site([50, 40, 30], wide)
  front.group([1, 2], "")
  page = front.refresh(noon)
  expect page.scores() == [(1, 90.0), (3, 30.0)]

  front.group([2, 1], "")
  expect not front.take_out_of_event(3)
  expect front.refresh(noon) == Page { ..page, moves: [] }
}

test "a story that's removed and put back is in no event" {
  var front = site([50, 40], wide)
  front.group([1, 2])
  expect front.remove_story(2)
  front.put_story(2, "publisher 2", "topic 2")
  expect front.refresh(noon).scores() == [(1, 50.0), (2, 0.0)]
}

fn FrontPage.ids(edit self) -> List<Int> { @refresh(noon).ids() }

test "a story that's swapped in takes over its event's place, and keeps it" {
  var front = site([100, 40, 15, 5, 30], wide)
  front.group([2, 3, 4])
  var restarted = copy front
  expect front.ids() == [1, 2, 5]

  front.swap_in(4)
  page = front.refresh(noon)
  expect page.scores() == [(1, 100.0), (4, 60.0), (5, 30.0)]
  expect page.entries[1].own_score == 5.0 and not page.entries[1].is_pinned
  expect page.listed(1) == [(2, 40.0), (3, 15.0)]
  expect page.reasons() == [(2, :covered_by(4)), (3, :covered_by(4))]
  expect page.moves == [Move { story: 4, from: none, to: 1 }, Move { story: 2, from: 1, to: none }]
  expect front.refresh(noon) == Page { ..page, moves: [] }

  restarted.restore(page.entries.map(entry => Place { slot: entry.slot, story: entry.story }))
  expect restarted.refresh(noon) == Page { ..page, moves: [] }
}

test "the margin protects a story as soon as it's swapped in" {
  var front = site([60, 40, 70, 0], Settings { ..wide, slots: 2 })
  front.group([1, 2])
  expect front.ids() == [1, 3]

  front.raise(3, 108)
  front.raise(4, 105)
  close = front.refresh(noon)
  expect close.ids() == [1, 3] and close.reasons() == [(4, :within_margin(1)), (2, :covered_by(1))]

  front.swap_in(2)
  page = front.refresh(noon)
  expect page.ids() == [2, 3] and page.reasons() == [(4, :within_margin(2)), (1, :covered_by(2))]

  front.raise(4, 111)
  beaten = front.refresh(noon)
  expect beaten.ids() == [3, 4] and beaten.reasons() == [(1, :outscored), (2, :outscored)]
}

test "a story that's swapped in can climb or drop off at once, and the swap is used up" {
  var front = site([80, 40, 10, 0, 0], Settings { ..wide, slots: 2 })
  front.group([2, 3])
  expect front.ids() == [1, 2]

  front.swap_in(3)
  front.raise(3, 60)
  climbed = front.refresh(noon)
  expect climbed.ids() == [3, 1]
  expect climbed.moves == [
    Move { story: 3, from: none, to: 0 },
    Move { story: 1, from: 0, to: 1 },
    Move { story: 2, from: 1, to: none },
  ]

  front.swap_in(2)
  front.raise(4, 200)
  front.raise(5, 150)
  dropped = front.refresh(noon)
  expect dropped.ids() == [4, 5] and dropped.moves.map(move => move.story) == [4, 5, 3, 1]

  for number in 0..200 { expect front.retract(4, reader_of(4, number)) }
  for number in 0..150 { expect front.retract(5, reader_of(5, number)) }
  expect front.ids() == [3, 1]
}

test "the later of two swaps counts, and swapping in the story that's shown cancels one" {
  var front = site([30, 20, 10], Settings { ..wide, slots: 1, explain_top: 0 })
  front.group([1, 2, 3])
  expect front.ids() == [1]

  front.swap_in(2)
  front.swap_in(3)
  page = front.refresh(noon)
  expect page.ids() == [3] and page.reasons() == [(1, :covered_by(3))]

  front.swap_in(1)
  front.swap_in(3)
  same = front.refresh(noon)
  expect same.ids() == [3] and same.moves.is_empty()
}

test "a swap replaces the highest of its event's stories on the last page" {
  var front = site([100, 40, 30, 20], wide)
  expect front.ids() == [1, 2, 3]

  front.group([2, 3])
  front.swap_in(3)
  page = front.refresh(noon)
  expect page.ids() == [1, 3, 4]
  expect page.moves == [
    Move { story: 3, from: 2, to: 1 },
    Move { story: 4, from: none, to: 2 },
    Move { story: 2, from: 1, to: none },
  ]
}

test "a swap is refused if its story is unknown, or its event wasn't shown or is pinned" {
  var front = site([50, 40, 10, 5], Settings { ..wide, slots: 1 })
  front.group([1, 2])
  front.group([3, 4], "budget")
  expect front.swap_in(2) fails :event_not_shown
  expect front.ids() == [1]
  expect front.swap_in(9) fails :unknown_story
  expect front.swap_in(4) fails :event_not_shown

  front.pin(1, 0)
  expect front.swap_in(2) fails :event_pinned
  expect front.unpin(1)
  page = front.refresh(noon)
  expect page.ids() == [1] and page.moves.is_empty()
}

// Story 1 has the only slot, and story 2 is waiting to be swapped in.
fn with_waiting_swap() -> FrontPage {
  var front = site([50, 40], Settings { ..wide, slots: 1 })
  front.group([1, 2])
  expect front.ids() == [1]
  front.swap_in(2)
  front
}

test "a waiting swap is dropped by a pin, by leaving the event and by a restore" {
  var front = with_waiting_swap()
  front.pin(1, 0)
  expect front.ids() == [1]
  expect front.unpin(1)
  expect front.ids() == [1]

  front.swap_in(2)
  expect front.take_out_of_event(2)
  front.group([2])
  expect front.ids() == [1]

  front.swap_in(2)
  front.restore([Place { slot: 0, story: 1 }])
  expect front.ids() == [1]

  front.swap_in(2)
  front.group([2])
  expect front.ids() == [2]
}

test "a waiting swap is dropped if its story is removed or moved, even if it comes back" {
  var front = with_waiting_swap()
  if each(true, false) { expect front.remove_story(2) } else { front.group([2], "budget") }
  front.put_story(2, "publisher 2", "topic 2")
  front.group([2])
  expect front.ids() == [1]
}

test "a waiting swap is dropped if the story that it would replace has left the event" {
  var front = with_waiting_swap()
  expect front.take_out_of_event(1)
  front.raise(2, 52)
  expect front.ids() == [1]
}

test "a waiting swap outlasts refused calls, and a pin that's taken off in time" {
  var front = with_waiting_swap()
  expect front.restore([Place { slot: -1, story: 1 }]) fails :no_such_slot
  front.pin(1, 0)
  expect front.swap_in(1) fails :event_pinned
  expect front.unpin(1)
  expect front.ids() == [2]
}

test "swapping in the story that's shown leaves no swap waiting" {
  var front = site([50, 40], wide)
  if each(true, false) { front.group([2]) }
  expect front.ids() == [1, 2]
  front.swap_in(2)
  front.group([1, 2])
  expect front.ids() == [1]
}

type Limit = publisher | topic

const narrow = Settings { ..wide, per_publisher: 1, per_topic: 1 }

// Gives a story the publisher or the topic that another one started with.
fn FrontPage.share(edit self, limit: Limit, story: Int, other: Int) {
  match limit {
    :publisher => @put_story(story, "publisher {other}", "topic {story}")
    :topic => @put_story(story, "publisher {story}", "topic {other}")
  }
}

test "a swap with no room lapses, and the story that was shown keeps the margin" {
  var front = site([100, 40, 20, 0], Settings { ..narrow, slots: 2 })
  front.group([2, 3])
  front.share(each(Limit.all), 3, 1)
  expect front.ids() == [1, 2]

  front.raise(4, 63)
  front.swap_in(3)
  page = front.refresh(noon)
  expect page.moves.is_empty() and page.reasons() == [(4, :within_margin(2)), (3, :covered_by(2))]

  front.put_story(3, "publisher 3", "topic 3")
  expect front.ids() == [1, 2]
}

test "a swap only pushes a third story off the page by beating it by more than the margin" {
  (votes, expected) = each((48, [1, 3]), (50, [1, 3]), (55, [1, 3]), (56, [2, 4]))
  var front = site([votes, 0, 50, 1], Settings { ..narrow, slots: 2 })
  front.group([1, 2])
  front.share(each(Limit.all), 2, 3)
  front.restore([Place { slot: 0, story: 1 }, Place { slot: 1, story: 3 }])
  front.swap_in(2)
  expect front.ids() == expected
}

test "a swap acts if the story in its way is leaving the page anyway" {
  var front = site([52, 0, 50, 0], Settings { ..narrow, slots: 2 })
  front.group([1, 2])
  front.share(each(Limit.all), 2, 3)
  expect front.ids() == [1, 3]

  front.raise(4, 56)
  front.swap_in(2)
  expect front.ids() == [2, 4]
}

test "a swap takes over the room that the replaced story had, even under a lowered limit" {
  var front = site([52, 0, 50], wide)
  front.group([1, 2])
  for story in 1..=2 { front.share(:publisher, story, 3) }
  expect front.ids() == [1, 3]

  front.limit_publisher("publisher 3", 1)
  front.swap_in(2)
  expect front.ids() == [2]
}

// Stories 1, 3 and 5 are shown, and 2 and 4 are waiting to replace the first two.
fn with_two_swaps() -> FrontPage {
  var front = site([52, 0, 51, 0, 50], narrow)
  front.group([1, 2])
  front.group([3, 4], "budget")
  expect front.ids() == [1, 3, 5]
  for story in each([2, 4], [4, 2]) { front.swap_in(story) }
  front
}

test "two events can trade publishers or topics in one refresh" {
  var front = with_two_swaps()
  limit = each(Limit.all)
  front.share(limit, 2, 3)
  front.share(limit, 4, 1)
  expect front.ids() == [2, 4, 5]
}

test "of two swaps that need the same room, the higher acts" {
  var front = with_two_swaps()
  front.share(each(Limit.all), 2, 4)
  expect front.ids() == [2, 3, 5]
}

test "two swaps can't squeeze a story out between them" {
  var front = with_two_swaps()
  front.share(:publisher, 2, 5)
  front.share(:topic, 4, 5)
  expect front.ids() == [1, 3, 5]
}

test "a swap lapses with the one that would have made room for it" {
  var front = with_two_swaps()
  front.share(:publisher, 2, 3)
  front.limit_publisher("publisher 4", 0)
  expect front.ids() == [1, 3, 5]
}

test "pins are blamed for the story that a swap would have shown without them" {
  var front = site([100, 40, 20, 0], Settings { ..wide, slots: 2 })
  front.group([2, 3])
  expect front.ids() == [1, 2]

  front.swap_in(3)
  front.pin(4, 0)
  page = front.refresh(noon)
  expect page.ids() == [4, 1] and page.reasons() == [(2, :outscored), (3, :crowded_by_pins)]
}

// Stories 1 and 4 were shown. Story 3 is waiting to replace 1, which has since been removed.
fn with_wrong_report_removed() -> FrontPage {
  var front = site([30, 20, 10, 32], Settings { ..wide, slots: 2 })
  front.group([1, 2, 3])
  expect front.ids() == [1, 4]
  front.swap_in(3)
  expect front.remove_story(1)
  front
}

test "a swap replaces a story that was removed while it waited, and a new swap can't" {
  var front = with_wrong_report_removed()
  expect front.swap_in(each(2, 3)) fails :event_not_shown
  page = front.refresh(noon)
  expect page.scores() == [(3, 30.0), (4, 32.0)] and page.listed(0) == [(2, 20.0)]
  expect page.lapsed.is_empty()
  expect page.moves == [Move { story: 3, from: none, to: 0 }, Move { story: 1, from: 0, to: none }]
  expect front.refresh(noon) == Page { ..page, moves: [] }
}

test "a removed story that's put back has no place to hand over" {
  var front = with_wrong_report_removed()
  front.put_story(1, "publisher 1", "topic 1")
  if each(false, true) { expect front.remove_story(1) }
  page = front.refresh(noon)
  expect page.ids() == [4, 2] and page.lapsed.is_empty()
}

test "if a swap lapses, the removed story's place goes to nobody" {
  var front = with_wrong_report_removed()
  front.limit_publisher("publisher 3", 0)
  page = front.refresh(noon)
  expect page.ids() == [4, 2] and page.lapses() == [(3, :publisher_full)]
}

test "a removed story hands over its room under its publisher and its topic" {
  var front = site([5, 52, 50], wide)
  front.group([1, 2])
  limit = each(Limit.all)
  for story in 1..=2 { front.share(limit, story, 3) }
  front.restore([Place { slot: 0, story: 1 }, Place { slot: 1, story: 3 }])

  front.limit_publisher("publisher 3", 1)
  front.limit_topic("topic 3", 1)
  front.swap_in(2)
  expect front.remove_story(1)
  expect front.ids() == [2]
}

test "a removed story's place is only kept for the swap that was waiting" {
  var front = site([32, 31, 30, 0, 0], wide)
  expect front.ids() == [1, 2, 3]
  front.group([1, 3, 4, 5])
  front.swap_in(4)
  expect front.remove_story(1)
  var later = copy front
  expect front.ids() == [4, 2]

  story = each(3, 4, 5)
  later.swap_in(story)
  expect later.ids() == [2, story]
}

fn FrontPage.give_to_post(edit self, stories: [Int]) {
  for story in stories { @put_story(story, "Post", "topic {story}") }
}

test "a swap isn't lost because of one that took its room and then lapsed" {
  var front = site([52, 0, 50, 0], Settings { ..wide, slots: 2, per_publisher: 1 })
  front.give_to_post([2, 3, 4])
  front.group([1, 2])
  front.group([3, 4], "budget")
  expect front.ids() == [1, 3]

  for story in each([2, 4], [4, 2]) { front.swap_in(story) }
  page = front.refresh(noon)
  expect page.ids() == [1, 4] and page.lapses() == [(2, :publisher_full)]
  expect page.moves == [Move { story: 4, from: none, to: 1 }, Move { story: 3, from: 1, to: none }]
  expect front.refresh(noon) == Page { ..page, moves: [], lapsed: [] }
}

test "a swap isn't lost because it only squeezed a story out with one that lapsed" {
  var front = site([53, 0, 52, 0, 50, 49], Settings { ..narrow, slots: 4, per_publisher: 2 })
  front.give_to_post([2, 5])
  front.put_story(4, "Post", "sport")
  front.put_story(6, "Sun", "sport")
  front.group([1, 2])
  front.group([3, 4], "budget")
  expect front.ids() == [1, 3, 5, 6]

  front.swap_in(4)
  alone = front.refresh(noon)
  expect alone.ids() == [1, 3, 5, 6] and alone.lapses() == [(4, :topic_full)]

  for story in each([2, 4], [4, 2]) { front.swap_in(story) }
  page = front.refresh(noon)
  expect page.ids() == [2, 3, 5, 6] and page.lapses() == [(4, :publisher_full)]
}

// Returns those of these stories that would be shown if they were all swapped in.
fn FrontPage.shown_by_swapping(self, stories: [Int]) -> List<Int> {
  var front = copy self
  for story in stories { front.swap_in(story) }
  shown = front.ids()
  stories.filter(story => shown.has(story))
}

// This only asks the library, so it shares no rule with the model. All the scores are within the
// margin, so a story is shown just when its swap acts.
test "a swap never lapses if it could act together with those that do" {
  var rng = random.new(each(0..1000))
  var front = site(List.filled_by(12, at => if at < 6 { 20 + rng.below(3) } else { 0 }), Settings {
    ..wide,
    slots: 6,
    per_publisher: 1 + rng.below(2),
    per_topic: 1 + rng.below(2),
  })

  for story in 1..=12 {
    front.put_story(story, "{rng.below(6)}", "{rng.below(6)}")
    front.put_in_event(story, "{story % 6}")
  }

  wanted = front.refresh(noon).entries
    .map(entry => entry.more_coverage[0].story)
    .filter(_ => rng.below(4) > 0)
  acting = front.shown_by_swapping(wanted)
  for story in wanted {
    if not acting.has(story) {
      expect front.shown_by_swapping(acting + [story]) != acting + [story]
    }
  }
}

test "a swap lapses if its page would drop a story and show nothing that beats it" {
  var front = site([52, 0, 50, 0, 10], Settings { ..wide, slots: 2, per_publisher: 1 })
  front.give_to_post([2, 3, 4])
  front.group([1, 2])
  expect front.ids() == [1, 3]

  front.raise(4, 56)
  front.swap_in(2)
  page = front.refresh(noon)
  expect page.ids() == [1, 4] and page.lapses() == [(2, :publisher_full)]
}

test "lapsed swaps are listed by the places that they'd have taken, however few get a reason" {
  var front = site([50, 0, 40, 0, 0, 0], Settings { ..wide, slots: 2, explain_top: 0 })
  front.group([1, 2])
  front.group([3, 4], "budget")
  expect front.ids() == [1, 3]

  for story in [4, 2] { front.swap_in(story) }
  front.raise(3, each(40, 60))
  front.raise(5, 100)
  front.raise(6, 90)
  page = front.refresh(noon)
  expect page.ids() == [5, 6] and page.lapses() == [(2, :event_off_page), (4, :event_off_page)]
}

test "a swap whose story has room on the page lapsed since it would have kept another off" {
  var front = site([52, 0, 50, 0], Settings { ..narrow, per_publisher: 2 })
  front.give_to_post([2, 3])
  front.put_story(1, "Times", "sport")
  front.put_story(4, "Post", "sport")
  front.group([1, 2])
  expect front.ids() == [1, 3]

  front.raise(4, 56)
  front.swap_in(2)
  page = front.refresh(noon)
  expect page.ids() == [1, 3] and page.lapses() == [(2, :keeps_another_off)]
}

test "swaps that only work together may be lost beside one that lapses" {
  var front = site([52, 0, 51, 0, 50, 0, 49], Settings { ..narrow, slots: 4, per_topic: 2 })
  for story in 1..=6 { front.group([story], "{(story + 1) / 2}") }
  front.put_story(2, "publisher 3", "topic 7")
  front.share(:publisher, 4, 1)
  front.put_story(6, "publisher 7", "topic 7")
  expect front.ids() == [1, 3, 5, 7]
  expect front.shown_by_swapping([2, 4]) == [2, 4]

  for story in [2, 4, 6] { front.swap_in(story) }
  expect front.refresh(noon).lapses()
    == [(2, :publisher_full), (4, :publisher_full), (6, :publisher_full)]
}
