// Editors' swaps among the stories of an event.

import random

import ../front_page { FrontPage, Place, Settings }
import ../src/lapses { LapseReason }
import ../src/moves { Move }
import ../src/page { Page }
import ./helpers {
  group, ids, listed, next_ids, noon, raise, reader_of, reasons, scores, unrelated, wide,
}

fn lapses(page: Page) -> List<(Int, LapseReason)> {
  page.lapsed.map(swap => (swap.story, swap.reason))
}

test "a story that's swapped in takes over its event's place, and keeps it" {
  var front = unrelated([100, 40, 15, 5, 30], wide)
  group(edit front, [2, 3, 4])
  var restarted = copy front
  expect next_ids(edit front) == [1, 2, 5]

  front.swap_in(4)
  page = front.refresh(noon)
  expect scores(page) == [(1, 100.0), (4, 60.0), (5, 30.0)]
  expect page.entries[1].own_score == 5.0 and not page.entries[1].is_pinned
  expect listed(page, 1) == [(2, 40.0), (3, 15.0)]
  expect reasons(page) == [(2, :covered_by(4)), (3, :covered_by(4))]
  expect page.moves == [Move { story: 4, from: none, to: 1 }, Move { story: 2, from: 1, to: none }]
  expect front.refresh(noon) == Page { ..page, moves: [] }

  restarted.restore(page.entries.map(entry => Place { slot: entry.slot, story: entry.story }))
  expect restarted.refresh(noon) == Page { ..page, moves: [] }
}

test "the margin protects a story as soon as it's swapped in" {
  var front = unrelated([60, 40, 70, 0], Settings { ..wide, slots: 2 })
  group(edit front, [1, 2])
  expect next_ids(edit front) == [1, 3]

  raise(edit front, 3, 108)
  raise(edit front, 4, 105)
  close = front.refresh(noon)
  expect ids(close) == [1, 3] and reasons(close) == [(4, :within_margin(1)), (2, :covered_by(1))]

  front.swap_in(2)
  page = front.refresh(noon)
  expect ids(page) == [2, 3] and reasons(page) == [(4, :within_margin(2)), (1, :covered_by(2))]

  raise(edit front, 4, 111)
  beaten = front.refresh(noon)
  expect ids(beaten) == [3, 4] and reasons(beaten) == [(1, :outscored), (2, :outscored)]
}

test "a story that's swapped in can climb or drop off at once, and the swap is used up" {
  var front = unrelated([80, 40, 10, 0, 0], Settings { ..wide, slots: 2 })
  group(edit front, [2, 3])
  expect next_ids(edit front) == [1, 2]

  front.swap_in(3)
  raise(edit front, 3, 60)
  climbed = front.refresh(noon)
  expect ids(climbed) == [3, 1]
  expect climbed.moves == [
    Move { story: 3, from: none, to: 0 },
    Move { story: 1, from: 0, to: 1 },
    Move { story: 2, from: 1, to: none },
  ]

  front.swap_in(2)
  raise(edit front, 4, 200)
  raise(edit front, 5, 150)
  dropped = front.refresh(noon)
  expect ids(dropped) == [4, 5] and dropped.moves.map(move => move.story) == [4, 5, 3, 1]

  for number in 0..200 { expect front.retract(4, reader_of(4, number)) }
  for number in 0..150 { expect front.retract(5, reader_of(5, number)) }
  expect next_ids(edit front) == [3, 1]
}

test "the later of two swaps counts, and swapping in the story that's shown cancels one" {
  var front = unrelated([30, 20, 10], Settings { ..wide, slots: 1, explain_top: 0 })
  group(edit front, [1, 2, 3])
  expect next_ids(edit front) == [1]

  front.swap_in(2)
  front.swap_in(3)
  page = front.refresh(noon)
  expect ids(page) == [3] and reasons(page) == [(1, :covered_by(3))]

  front.swap_in(1)
  front.swap_in(3)
  same = front.refresh(noon)
  expect ids(same) == [3] and same.moves.is_empty()
}

test "a swap replaces the highest of its event's stories on the last page" {
  var front = unrelated([100, 40, 30, 20], wide)
  expect next_ids(edit front) == [1, 2, 3]

  group(edit front, [2, 3])
  front.swap_in(3)
  page = front.refresh(noon)
  expect ids(page) == [1, 3, 4]
  expect page.moves == [
    Move { story: 3, from: 2, to: 1 },
    Move { story: 4, from: none, to: 2 },
    Move { story: 2, from: 1, to: none },
  ]
}

test "a swap is refused if its story is unknown, or its event wasn't shown or is pinned" {
  var front = unrelated([50, 40, 10, 5], Settings { ..wide, slots: 1 })
  group(edit front, [1, 2])
  group(edit front, [3, 4], "budget")
  expect front.swap_in(2) fails :event_not_shown
  expect next_ids(edit front) == [1]
  expect front.swap_in(9) fails :unknown_story
  expect front.swap_in(4) fails :event_not_shown

  front.pin(1, 0)
  expect front.swap_in(2) fails :event_pinned
  expect front.unpin(1)
  page = front.refresh(noon)
  expect ids(page) == [1] and page.moves.is_empty()
}

// Story 1 has the only slot, and story 2 is waiting to be swapped in.
fn with_waiting_swap() -> FrontPage {
  var front = unrelated([50, 40], Settings { ..wide, slots: 1 })
  group(edit front, [1, 2])
  expect next_ids(edit front) == [1]
  front.swap_in(2)
  front
}

test "a waiting swap is dropped by a pin, by leaving the event and by a restore" {
  var front = with_waiting_swap()
  front.pin(1, 0)
  expect next_ids(edit front) == [1]
  expect front.unpin(1)
  expect next_ids(edit front) == [1]

  front.swap_in(2)
  expect front.take_out_of_event(2)
  group(edit front, [2])
  expect next_ids(edit front) == [1]

  front.swap_in(2)
  front.restore([Place { slot: 0, story: 1 }])
  expect next_ids(edit front) == [1]

  front.swap_in(2)
  group(edit front, [2])
  expect next_ids(edit front) == [2]
}

test "a waiting swap is dropped if its story is removed or moved, even if it comes back" {
  var front = with_waiting_swap()
  if each(true, false) { expect front.remove_story(2) } else { group(edit front, [2], "budget") }
  front.put_story(2, "publisher 2", "topic 2")
  group(edit front, [2])
  expect next_ids(edit front) == [1]
}

test "a waiting swap is dropped if the story that it would replace has left the event" {
  var front = with_waiting_swap()
  expect front.take_out_of_event(1)
  raise(edit front, 2, 52)
  expect next_ids(edit front) == [1]
}

test "a swap whose story has itself become the one to replace isn't listed as lapsed" {
  var front = unrelated([50, 40, 0, 0], Settings { ..wide, slots: 2 })
  expect next_ids(edit front) == [1, 2]
  group(edit front, [1, 2])
  front.swap_in(2)
  expect front.take_out_of_event(1)

  raise(edit front, 3, 100)
  raise(edit front, 4, 90)
  page = front.refresh(noon)
  expect ids(page) == [3, 4] and reasons(page) == [(1, :outscored), (2, :outscored)]
  expect page.lapsed.is_empty()
}

test "a waiting swap outlasts refused calls, and a pin that's taken off in time" {
  var front = with_waiting_swap()
  expect front.restore([Place { slot: -1, story: 1 }]) fails :no_such_slot
  front.pin(1, 0)
  expect front.swap_in(1) fails :event_pinned
  expect front.unpin(1)
  expect next_ids(edit front) == [2]
}

test "swapping in the story that's shown leaves no swap waiting" {
  var front = unrelated([50, 40], wide)
  if each(true, false) { group(edit front, [2]) }
  expect next_ids(edit front) == [1, 2]
  front.swap_in(2)
  group(edit front, [1, 2])
  expect next_ids(edit front) == [1]
}

type Limit = publisher | topic

const narrow = Settings { ..wide, per_publisher: 1, per_topic: 1 }

// Gives a story the publisher or the topic that another one started with.
fn share(edit front: FrontPage, limit: Limit, story: Int, other: Int) {
  match limit {
    :publisher => front.put_story(story, "publisher {other}", "topic {story}")
    :topic => front.put_story(story, "publisher {story}", "topic {other}")
  }
}

test "a swap with no room lapses, and the story that was shown keeps the margin" {
  var front = unrelated([100, 40, 20, 0], Settings { ..narrow, slots: 2 })
  group(edit front, [2, 3])
  share(edit front, each(Limit.all), 3, 1)
  expect next_ids(edit front) == [1, 2]

  raise(edit front, 4, 63)
  front.swap_in(3)
  page = front.refresh(noon)
  expect page.moves.is_empty() and reasons(page) == [(4, :within_margin(2)), (3, :covered_by(2))]

  front.put_story(3, "publisher 3", "topic 3")
  expect next_ids(edit front) == [1, 2]
}

test "a swap only pushes a third story off the page by beating it by more than the margin" {
  (votes, expected) = each((48, [1, 3]), (50, [1, 3]), (55, [1, 3]), (56, [2, 4]))
  var front = unrelated([votes, 0, 50, 1], Settings { ..narrow, slots: 2 })
  group(edit front, [1, 2])
  share(edit front, each(Limit.all), 2, 3)
  front.restore([Place { slot: 0, story: 1 }, Place { slot: 1, story: 3 }])
  front.swap_in(2)
  expect next_ids(edit front) == expected
}

test "a swap acts if the story in its way is leaving the page anyway" {
  var front = unrelated([52, 0, 50, 0], Settings { ..narrow, slots: 2 })
  group(edit front, [1, 2])
  share(edit front, each(Limit.all), 2, 3)
  expect next_ids(edit front) == [1, 3]

  raise(edit front, 4, 56)
  front.swap_in(2)
  expect next_ids(edit front) == [2, 4]
}

test "a swap takes over the room that the replaced story had, even under a lowered limit" {
  var front = unrelated([52, 0, 50], wide)
  group(edit front, [1, 2])
  for story in 1..=2 { share(edit front, :publisher, story, 3) }
  expect next_ids(edit front) == [1, 3]

  front.limit_publisher("publisher 3", 1)
  front.swap_in(2)
  expect next_ids(edit front) == [2]
}

// Stories 1, 3 and 5 are shown, and 2 and 4 are waiting to replace the first two.
fn with_two_swaps() -> FrontPage {
  var front = unrelated([52, 0, 51, 0, 50], narrow)
  group(edit front, [1, 2])
  group(edit front, [3, 4], "budget")
  expect next_ids(edit front) == [1, 3, 5]
  for story in each([2, 4], [4, 2]) { front.swap_in(story) }
  front
}

test "two events can trade publishers or topics in one refresh" {
  var front = with_two_swaps()
  limit = each(Limit.all)
  share(edit front, limit, 2, 3)
  share(edit front, limit, 4, 1)
  expect next_ids(edit front) == [2, 4, 5]
}

test "of two swaps that need the same room, the higher acts" {
  var front = with_two_swaps()
  share(edit front, each(Limit.all), 2, 4)
  expect next_ids(edit front) == [2, 3, 5]
}

test "two swaps can't squeeze a story out between them" {
  var front = with_two_swaps()
  share(edit front, :publisher, 2, 5)
  share(edit front, :topic, 4, 5)
  expect next_ids(edit front) == [1, 3, 5]
}

test "a swap lapses with the one that would have made room for it" {
  var front = with_two_swaps()
  share(edit front, :publisher, 2, 3)
  front.limit_publisher("publisher 4", 0)
  expect next_ids(edit front) == [1, 3, 5]
}

test "pins are blamed for the story that a swap would have shown without them" {
  var front = unrelated([100, 40, 20, 0], Settings { ..wide, slots: 2 })
  group(edit front, [2, 3])
  expect next_ids(edit front) == [1, 2]

  front.swap_in(3)
  front.pin(4, 0)
  page = front.refresh(noon)
  expect ids(page) == [4, 1] and reasons(page) == [(2, :outscored), (3, :crowded_by_pins)]
}

test "a swap can change which story a pin pushes off" {
  var front = unrelated([52, 0, 50, 0], Settings { ..wide, slots: 2, per_publisher: 1 })
  share(edit front, :publisher, 4, 1)
  group(edit front, [1, 2])
  expect next_ids(edit front) == [1, 3]

  front.pin(4, 0)
  var unswapped = copy front
  expect next_ids(edit unswapped) == [4, 3]

  front.swap_in(2)
  page = front.refresh(noon)
  expect ids(page) == [4, 2] and reasons(page) == [(1, :covered_by(2)), (3, :crowded_by_pins)]
  expect page.lapsed.is_empty()
}

// Stories 1 and 4 were shown. Story 3 is waiting to replace 1, which has since been removed.
fn with_wrong_report_removed() -> FrontPage {
  var front = unrelated([30, 20, 10, 32], Settings { ..wide, slots: 2 })
  group(edit front, [1, 2, 3])
  expect next_ids(edit front) == [1, 4]
  front.swap_in(3)
  expect front.remove_story(1)
  front
}

test "a swap replaces a story that was removed while it waited, and a new swap can't" {
  var front = with_wrong_report_removed()
  expect front.swap_in(each(2, 3)) fails :event_not_shown
  page = front.refresh(noon)
  expect scores(page) == [(3, 30.0), (4, 32.0)] and listed(page, 0) == [(2, 20.0)]
  expect page.lapsed.is_empty()
  expect page.moves == [Move { story: 3, from: none, to: 0 }, Move { story: 1, from: 0, to: none }]
  expect front.refresh(noon) == Page { ..page, moves: [] }
}

test "a removed story that's put back has no place to hand over" {
  var front = with_wrong_report_removed()
  front.put_story(1, "publisher 1", "topic 1")
  if each(false, true) { expect front.remove_story(1) }
  page = front.refresh(noon)
  expect ids(page) == [4, 2] and page.lapsed.is_empty()
}

test "if a swap lapses, the removed story's place goes to nobody" {
  var front = with_wrong_report_removed()
  front.limit_publisher("publisher 3", 0)
  page = front.refresh(noon)
  expect ids(page) == [4, 2] and lapses(page) == [(3, :publisher_full)]
}

test "a removed story hands over its room under its publisher and its topic" {
  var front = unrelated([5, 52, 50], wide)
  group(edit front, [1, 2])
  limit = each(Limit.all)
  for story in 1..=2 { share(edit front, limit, story, 3) }
  front.restore([Place { slot: 0, story: 1 }, Place { slot: 1, story: 3 }])

  front.limit_publisher("publisher 3", 1)
  front.limit_topic("topic 3", 1)
  front.swap_in(2)
  expect front.remove_story(1)
  expect next_ids(edit front) == [2]
}

test "a removed story's place is only kept for the swap that was waiting" {
  var front = unrelated([32, 31, 30, 0, 0], wide)
  expect next_ids(edit front) == [1, 2, 3]
  group(edit front, [1, 3, 4, 5])
  front.swap_in(4)
  expect front.remove_story(1)
  var later = copy front
  expect next_ids(edit front) == [4, 2]

  story = each(3, 4, 5)
  later.swap_in(story)
  expect next_ids(edit later) == [2, story]
}

fn give_to_post(edit front: FrontPage, stories: [Int]) {
  for story in stories { front.put_story(story, "Post", "topic {story}") }
}

test "a swap isn't lost because of one that took its room and then lapsed" {
  var front = unrelated([52, 0, 50, 0], Settings { ..wide, slots: 2, per_publisher: 1 })
  give_to_post(edit front, [2, 3, 4])
  group(edit front, [1, 2])
  group(edit front, [3, 4], "budget")
  expect next_ids(edit front) == [1, 3]

  for story in each([2, 4], [4, 2]) { front.swap_in(story) }
  page = front.refresh(noon)
  expect ids(page) == [1, 4] and lapses(page) == [(2, :publisher_full)]
  expect page.moves == [Move { story: 4, from: none, to: 1 }, Move { story: 3, from: 1, to: none }]
  expect front.refresh(noon) == Page { ..page, moves: [], lapsed: [] }
}

test "a swap isn't lost because it only squeezed a story out with one that lapsed" {
  var front = unrelated([53, 0, 52, 0, 50, 49], Settings { ..narrow, slots: 4, per_publisher: 2 })
  give_to_post(edit front, [2, 5])
  front.put_story(4, "Post", "sport")
  front.put_story(6, "Sun", "sport")
  group(edit front, [1, 2])
  group(edit front, [3, 4], "budget")
  expect next_ids(edit front) == [1, 3, 5, 6]

  front.swap_in(4)
  alone = front.refresh(noon)
  expect ids(alone) == [1, 3, 5, 6] and lapses(alone) == [(4, :topic_full)]

  for story in each([2, 4], [4, 2]) { front.swap_in(story) }
  page = front.refresh(noon)
  expect ids(page) == [2, 3, 5, 6] and lapses(page) == [(4, :publisher_full)]
}

// Returns those of these stories that would be shown if they were all swapped in.
fn shown_by_swapping(take front: FrontPage, stories: [Int]) -> List<Int> {
  for story in stories { front.swap_in(story) }
  shown = next_ids(edit front)
  stories.filter(story => shown.has(story))
}

// This only asks the library, so it shares no rule with the model. All the scores are within the
// margin, so a story is shown just when its swap acts.
test "a swap never lapses if it could act together with those that do" {
  var rng = random.new(each(0..1000))
  var front = unrelated(
    List.filled_by(12, at => if at < 6 { 20 + rng.below(3) } else { 0 }),
    Settings { ..wide, slots: 6, per_publisher: 1 + rng.below(2), per_topic: 1 + rng.below(2) },
  )

  for story in 1..=12 {
    front.put_story(story, "{rng.below(6)}", "{rng.below(6)}")
    front.put_in_event(story, "{story % 6}")
  }

  wanted = front.refresh(noon).entries
    .map(entry => entry.more_coverage[0].story)
    .filter(_ => rng.below(4) > 0)
  acting = shown_by_swapping(front, wanted)
  for story in wanted {
    if not acting.has(story) {
      expect shown_by_swapping(front, acting + [story]) != acting + [story]
    }
  }
}

test "a swap lapses if its page would drop a story and show nothing that beats it" {
  var front = unrelated([52, 0, 50, 0, 10], Settings { ..wide, slots: 2, per_publisher: 1 })
  give_to_post(edit front, [2, 3, 4])
  group(edit front, [1, 2])
  expect next_ids(edit front) == [1, 3]

  raise(edit front, 4, 56)
  front.swap_in(2)
  page = front.refresh(noon)
  expect ids(page) == [1, 4] and lapses(page) == [(2, :publisher_full)]
}

test "lapsed swaps are listed by the places that they'd have taken, however few get a reason" {
  var front = unrelated([50, 0, 40, 0, 0, 0], Settings { ..wide, slots: 2, explain_top: 0 })
  group(edit front, [1, 2])
  group(edit front, [3, 4], "budget")
  expect next_ids(edit front) == [1, 3]

  for story in [4, 2] { front.swap_in(story) }
  raise(edit front, 3, each(40, 60))
  raise(edit front, 5, 100)
  raise(edit front, 6, 90)
  page = front.refresh(noon)
  expect ids(page) == [5, 6] and lapses(page) == [(2, :event_off_page), (4, :event_off_page)]
}

test "a swap whose story has room on the page lapsed since it would have kept another off" {
  var front = unrelated([52, 0, 50, 0], Settings { ..narrow, per_publisher: 2 })
  give_to_post(edit front, [2, 3])
  front.put_story(1, "Times", "sport")
  front.put_story(4, "Post", "sport")
  group(edit front, [1, 2])
  expect next_ids(edit front) == [1, 3]

  raise(edit front, 4, 56)
  front.swap_in(2)
  page = front.refresh(noon)
  expect ids(page) == [1, 3] and lapses(page) == [(2, :keeps_another_off)]
}

test "swaps that only work together may be lost beside one that lapses" {
  var front = unrelated([52, 0, 51, 0, 50, 0, 49], Settings { ..narrow, slots: 4, per_topic: 2 })
  for story in 1..=6 { group(edit front, [story], "{(story + 1) / 2}") }
  front.put_story(2, "publisher 3", "topic 7")
  share(edit front, :publisher, 4, 1)
  front.put_story(6, "publisher 7", "topic 7")
  expect next_ids(edit front) == [1, 3, 5, 7]
  expect shown_by_swapping(front, [2, 4]) == [2, 4]

  for story in [2, 4, 6] { front.swap_in(story) }
  expect lapses(front.refresh(noon))
    == [(2, :publisher_full), (4, :publisher_full), (6, :publisher_full)]
}
