// Stories that report the same thing.

import ../front_page { FrontPage, Place, Settings }
import ../src/moves { Move }
import ../src/page { Page }
import ./helpers {
  group, ids, listed, next_ids, noon, raise, reader_of, reasons, scores, unrelated, wide,
}

fn own_scores(page: Page) -> List<F64> { page.entries.map(entry => entry.own_score) }

fn two_events(explain_top: Int) -> FrontPage {
  var front = unrelated([50, 40, 30, 20, 15, 12, 25], Settings { ..wide, explain_top })
  group(edit front, [1, 2])
  group(edit front, [4, 5, 6], "budget")
  front
}

test "an event is shown once, with all of its readers behind it" {
  var front = two_events(60)
  page = front.refresh(noon)
  expect scores(page) == [(1, 90.0), (4, 47.0), (3, 30.0)]
  expect own_scores(page) == [50.0, 20.0, 30.0]
  expect listed(page, 0) == [(2, 40.0)] and listed(page, 1) == [(5, 15.0), (6, 12.0)]
  expect listed(page, 2).is_empty()
  expect reasons(page)
    == [(2, :covered_by(1)), (5, :covered_by(4)), (6, :covered_by(4)), (7, :outscored)]
}

fn page_explaining(top: Int) -> Page {
  var front = two_events(top)
  front.refresh(noon)
}

test "an event counts once among the highest scorers, and brings in all of its stories" {
  expect reasons(page_explaining(4)) == reasons(page_explaining(60))
  expect reasons(page_explaining(3))
    == [(2, :covered_by(1)), (5, :covered_by(4)), (6, :covered_by(4))]
  expect reasons(page_explaining(1)) == [(2, :covered_by(1))]
  expect reasons(page_explaining(0)).is_empty()
}

test "an entry lists the rest of its event, however few get a reason" {
  var few = two_events(each(0, 1)), all = two_events(60)
  expect few.refresh(noon).entries == all.refresh(noon).entries
}

test "listed stories go by their true own scores, even if those are too large to report" {
  var front = unrelated([9, 2, 3, 2, 0], wide)
  group(edit front, [1, 2, 3, 4, 5])
  expect listed(front.refresh(noon), 0) == [(3, 3.0), (4, 2.0), (2, 2.0), (5, 0.0)]

  most = F64.max_value()
  early = front.refresh(noon - 1024h)
  expect scores(early) == [(1, most)] and own_scores(early) == [most]
  expect listed(early, 0) == [(3, most), (4, most), (2, most), (5, 0.0)]
}

test "of two events that tie, the one with the best story is counted first" {
  explain_top = each(2, 3)
  var front = unrelated([30, 10, 20, 20, 100], Settings { ..wide, slots: 1, explain_top })
  group(edit front, [1, 2])
  group(edit front, [3, 4], "budget")
  expected: List<Int> = if explain_top == 2 { [1, 2] } else { [1, 4, 3, 2] }
  expect front.refresh(noon).left_off.map(off => off.story) == expected
}

test "a story that drops off gets a reason, and doesn't bring in the rest of its event" {
  var front = unrelated([20, 10, 0], Settings { ..wide, slots: 1, explain_top: 1 })
  group(edit front, [1, 2])
  expect next_ids(edit front) == [1]
  raise(edit front, 3, 100)
  expect reasons(front.refresh(noon)) == [(1, :outscored)]
}

test "a reader's latest standing vote is the one that counts toward an event" {
  (ann, bob) = (1, 2)
  var front = unrelated([0, 0], Settings { ..wide, slots: 2 })
  group(edit front, [1, 2])
  expect front.vote(1, ann, noon - 2h, noon) and front.vote(2, ann, noon - 1h, noon)
  expect front.vote(1, bob, noon, noon)
  page = front.refresh(noon)
  expect scores(page) == [(1, 1.5)] and own_scores(page) == [1.25]
  expect listed(page, 0) == [(2, 0.5)]

  expect front.retract(2, ann)
  expect scores(front.refresh(noon)) == [(1, 1.25)]

  expect front.vote(2, ann, noon - 1h, noon) and front.retract(1, ann)
  resent = front.refresh(noon)
  expect scores(resent) == [(1, 1.5)] and own_scores(resent) == [1.0]

  expect front.take_out_of_event(2)
  expect scores(front.refresh(noon)) == [(1, 1.0), (2, 0.5)]

  group(edit front, [2])
  expect front.remove_story(1)
  expect scores(front.refresh(noon)) == [(2, 0.5)]
}

test "if an event's best story has no room, the next one that has is shown" {
  var front = unrelated([100, 30, 10, 35], Settings { ..wide, slots: 2, per_publisher: 1 })
  for story in 1..=2 { front.put_story(story, "Post", "topic {story}") }
  group(edit front, [2, 3])
  first = front.refresh(noon)
  expect scores(first) == [(1, 100.0), (3, 40.0)]
  expect reasons(first) == [(2, :covered_by(3)), (4, :outscored)]

  front.put_story(3, "Post", "topic 3")
  page = front.refresh(noon)
  expect ids(page) == [1, 4]
  expect page.left_off.map(off => (off.story, off.score, off.reason))
    == [(2, 40.0, :publisher_limit), (3, 40.0, :publisher_limit)]
}

test "a story whose publisher has a limit of 0 is still listed, and lends its votes" {
  var front = unrelated([100, 1, 50], Settings { ..wide, slots: 2 })
  front.put_story(1, "Spam", "topic 1")
  front.limit_publisher("Spam", 0)
  group(edit front, [1, 2])
  page = front.refresh(noon)
  expect scores(page) == [(2, 101.0), (3, 50.0)] and own_scores(page) == [1.0, 50.0]
  expect listed(page, 0) == [(1, 100.0)] and reasons(page) == [(1, :covered_by(2))]
}

test "the story that's shown keeps its place, however many votes the others get" {
  settings = Settings { ..wide, slots: 2 }
  var front = unrelated([50, 40, 30], settings)
  expect next_ids(edit front) == [1, 2]

  group(edit front, [1, 2])
  merged = front.refresh(noon)
  expect ids(merged) == [1, 3]
  expect merged.moves
    == [Move { story: 3, from: none, to: 1 }, Move { story: 2, from: 1, to: none }]
  expect reasons(merged) == [(2, :covered_by(1))]

  raise(edit front, 2, 140)
  page = front.refresh(noon)
  expect page.moves.is_empty() and scores(page) == [(1, 190.0), (3, 30.0)]
  expect listed(page, 0) == [(2, 140.0)]

  // After a restart, the events may come before the votes or after them.
  var restarted = unrelated(each([50, 140, 30], [0, 0, 0]), settings)
  group(edit restarted, [2, 1])
  for at, votes in [50, 140, 30] { raise(edit restarted, at + 1, votes) }
  restarted.restore(page.entries.map(entry => Place { slot: entry.slot, story: entry.story }))
  expect restarted.refresh(noon) == page

  expect front.take_out_of_event(2)
  split = front.refresh(noon)
  expect scores(split) == [(2, 140.0), (1, 50.0)] and reasons(split) == [(3, :outscored)]
}

test "editors may pin several stories of an event, and then no other is shown" {
  var front = unrelated([50, 40, 5, 30, 20], wide)
  group(edit front, [1, 2, 3])
  front.pin(3, 2)
  one = front.refresh(noon)
  expect ids(one) == [4, 5, 3] and reasons(one) == [(1, :covered_by(3)), (2, :covered_by(3))]

  front.pin(2, 0)
  two = front.refresh(noon)
  expect scores(two) == [(2, 95.0), (4, 30.0), (3, 95.0)]
  expect listed(two, 0) == [(1, 50.0)] and listed(two, 2) == [(1, 50.0)]
  expect reasons(two) == [(1, :covered_by(2)), (5, :outscored)]

  expect front.unpin(2) and front.unpin(3)
  page = front.refresh(noon)
  expect ids(page) == [2, 4, 5] and reasons(page) == [(1, :covered_by(2)), (3, :covered_by(2))]
}

test "an event has to beat the margin, and a reader's second story doesn't help it" {
  var front = unrelated([100, 60, 45], Settings { ..wide, slots: 1 })
  expect next_ids(edit front) == [1]

  group(edit front, [2, 3])
  close = front.refresh(noon)
  expect ids(close) == [1]
  expect close.left_off.map(off => (off.story, off.score, off.reason))
    == [(2, 105.0, :within_margin(1)), (3, 105.0, :within_margin(1))]

  for number in 0..10 { expect front.vote(3, reader_of(2, number), noon, noon) }
  expect front.refresh(noon) == close

  raise(edit front, 3, 51)
  page = front.refresh(noon)
  expect scores(page) == [(3, 111.0)] and own_scores(page) == [61.0]
  expect reasons(page) == [(2, :covered_by(3)), (1, :outscored)]
}

test "the plain page has the same events, and an unknown story can't be in one" {
  var front = unrelated([50, 20, 20, 0], Settings { ..wide, slots: 2 })
  group(edit front, [2, 3])
  front.pin(4, 0)
  page = front.refresh(noon)
  expect ids(page) == [4, 1] and reasons(page) == [(3, :crowded_by_pins), (2, :outscored)]

  expect front.put_in_event(9, "storm") fails :unknown_story
  expect front.take_out_of_event(9) fails :unknown_story
  expect front.refresh(noon) == Page { ..page, moves: [] }
}

test "if the story that was shown goes, the rest of its event compete as newcomers" {
  var front = unrelated([0, 100, 0], Settings { ..wide, slots: 1 })
  group(edit front, [1, 2])
  front.restore([Place { slot: 0, story: 1 }])
  raise(edit front, 3, 105)
  expect next_ids(edit front) == [1]
  expect front.remove_story(1)
  expect next_ids(edit front) == [3]
}

test "repeating a call changes nothing, and the empty name is an event like any other" {
  var front = unrelated([50, 40, 30], wide)
  group(edit front, [1, 2], "")
  page = front.refresh(noon)
  expect scores(page) == [(1, 90.0), (3, 30.0)]

  group(edit front, [2, 1], "")
  expect not front.take_out_of_event(3)
  expect front.refresh(noon) == Page { ..page, moves: [] }
}

test "a story that's removed and put back is in no event" {
  var front = unrelated([50, 40], wide)
  group(edit front, [1, 2])
  expect front.remove_story(2)
  front.put_story(2, "publisher 2", "topic 2")
  expect scores(front.refresh(noon)) == [(1, 50.0), (2, 0.0)]
}
