import random

import ./src/page { Entry, LeftOff }
import ./tests/helpers { add, ids, next_ids, noon, raise, reasons, scores, unrelated, usual, wide }

const explained = Settings { ..wide, per_publisher: 1, per_topic: 2 }

test "the page has the best stories, with their scores as of now" {
  var front = unrelated([2, 8, 1, 4])
  entries = front.refresh(noon + 6h).entries
  expect entries.map(entry => (entry.slot, entry.story, entry.score))
    == [(0, 2, 4.0), (1, 4, 2.0), (2, 1, 1.0)]
  expect entries[0].publisher == "publisher 2" and entries[0].topic == "topic 2"
}

test "a vote counts once, and can be retracted" {
  var front = unrelated([1, 1])
  expect front.vote(1, 50, noon, noon) and not front.vote(1, 50, noon, noon)
  expect next_ids(edit front) == [1, 2]
  expect front.retract(1, 50) and not front.retract(1, 50)
  expect front.refresh(noon).entries.map(entry => entry.score) == [1.0, 1.0]
}

test "a vote from the future, or for an unknown story, is refused" {
  var front = unrelated([0])
  expect front.vote(1, 50, noon + 1us, noon) fails :vote_in_future
  expect front.vote(2, 50, noon, noon) fails :unknown_story
  expect front.retract(2, 50) fails :unknown_story
  expect front.refresh(noon).entries[0].score == 0.0
}

test "a vote that's cast while the clock is ahead keeps its extra weight until it's retracted" {
  var front = unrelated([0, 1000], Settings { ..wide, slots: 1 })
  expect front.vote(1, 50, noon + 24h, noon + 24h)
  expect scores(front.refresh(noon)) == [(1, 16_777_216.0)]
  expect front.retract(1, 50)
  expect scores(front.refresh(noon)) == [(2, 1000.0)]
}

test "settings that make no sense are refused" {
  expect FrontPage.new(Settings { ..usual, half_life: 0s }) fails :half_life_not_positive
  expect FrontPage.new(Settings { ..usual, slots: -1 }) fails :negative_setting
  expect FrontPage.new(Settings { ..usual, per_publisher: -1 }) fails :negative_setting
  expect FrontPage.new(Settings { ..usual, per_topic: -1 }) fails :negative_setting
  expect FrontPage.new(Settings { ..usual, margin: -1 }) fails :negative_setting
  expect FrontPage.new(Settings { ..usual, explain_top: -1 }) fails :negative_setting

  var front = FrontPage.new(usual)
  expect front.limit_publisher("post", -1) fails :negative_setting
  expect front.limit_topic("news", -1) fails :negative_setting
}

test "a story is skipped once its publisher or its topic is full" {
  var front = FrontPage.new(Settings { ..usual, slots: 5 })
  add(edit front, 1, "post", "news", 60)
  add(edit front, 2, "post", "sport", 50)
  add(edit front, 3, "post", "arts", 40)
  add(edit front, 4, "times", "news", 30)
  add(edit front, 5, "herald", "news", 20)
  add(edit front, 6, "herald", "arts", 10)

  // A slot stays empty rather than break a limit.
  expect next_ids(edit front) == [1, 2, 4, 6]
}

test "a publisher or a topic can have a limit of its own" {
  var front = FrontPage.new(usual)
  add(edit front, 1, "post", "news", 30)
  add(edit front, 2, "post", "sport", 20)
  add(edit front, 3, "post", "arts", 10)
  front.limit_publisher("post", 3)
  expect next_ids(edit front) == [1, 2, 3]
  front.limit_topic("sport", 0)
  expect next_ids(edit front) == [1, 3]
}

test "publishers are compared byte for byte" {
  var front = FrontPage.new(Settings { ..wide, per_publisher: 1 })
  add(edit front, 1, "Post", "news", 30)
  add(edit front, 2, "post", "sport", 20)
  add(edit front, 3, "Post", "arts", 10)
  page = front.refresh(noon)
  expect page.entries.map(entry => (entry.slot, entry.story)) == [(0, 1), (1, 2)]
  expect reasons(page) == [(3, :publisher_limit)]
}

test "a story that's removed leaves the page" {
  var front = unrelated([40, 30, 20, 10])
  expect front.remove_story(1) and not front.remove_story(1)
  expect next_ids(edit front) == [2, 3, 4]
}

test "a page may have no slots, or more than could ever be filled" {
  var none_wanted = unrelated([2, 1], Settings { ..usual, slots: 0 })
  var all_wanted = unrelated([2, 1], Settings { ..usual, slots: Int.max_value() })
  expect next_ids(edit none_wanted).is_empty() and next_ids(edit all_wanted) == [1, 2]
}

test "a pinned story holds its slot with no votes, and the others go around it" {
  var front = unrelated([40, 30, 20, 0])
  front.pin(4, 1)
  expect front.refresh(noon).entries.map(entry => (entry.slot, entry.story, entry.is_pinned))
    == [(0, 1, false), (1, 4, true), (2, 2, false)]

  front.pin(4, 0)
  expect next_ids(edit front) == [4, 1, 2]
  expect front.unpin(4) and not front.unpin(4)
  expect next_ids(edit front) == [1, 2, 3]
}

test "a pin holds its slot when there are too few stories to fill those above it" {
  var front = unrelated([40, 30, 20], Settings { ..usual, slots: 9 })
  front.pin(1, 8)
  front.pin(2, 4)
  expect front.refresh(noon).entries.map(entry => (entry.slot, entry.story))
    == [(0, 3), (4, 2), (8, 1)]
}

test "pins may go over a limit, and then nothing else joins them" {
  var front = FrontPage.new(Settings { ..usual, slots: 5, per_publisher: 1, per_topic: 5 })
  for story in 1..=3 { add(edit front, story, "post", "news", 10 * story) }
  add(edit front, 4, "times", "news", 1)
  front.pin(1, 0)
  expect next_ids(edit front) == [1, 4]
  front.pin(2, 1)
  expect next_ids(edit front) == [1, 2, 4]
}

test "a pin needs a known story and a free slot on the page" {
  var front = unrelated([20, 10])
  front.pin(2, 0)
  front.pin(2, 0)
  expect front.pin(1, 0) fails :slot_taken
  expect front.pin(2, each(-1, 3)) fails :no_such_slot
  expect front.pin(9, 1) fails :unknown_story
  expect next_ids(edit front) == [2, 1]
}

test "removing a pinned story frees its slot" {
  var front = unrelated([20, 10, 5])
  front.pin(2, 0)
  expect front.remove_story(2)
  front.pin(3, 0)
  expect next_ids(edit front) == [3, 1]
}

test "a rival takes the last slot beyond the margin, and not at it" {
  var front = unrelated([300, 200, 100, 99])
  expect next_ids(edit front) == [1, 2, 3]
  raise(edit front, 4, 110)
  expect next_ids(edit front) == [1, 2, 3]
  raise(edit front, 4, 111)
  expect next_ids(edit front) == [1, 2, 4]

  // Now the margin protects the new holder.
  raise(edit front, 3, 122)
  expect next_ids(edit front) == [1, 2, 4]
}

test "a story passes the one above it beyond the margin, and not at it" {
  var front = unrelated([200, 100, 90])
  expect next_ids(edit front) == [1, 2, 3]
  raise(edit front, 3, 110)
  expect next_ids(edit front) == [1, 2, 3]
  raise(edit front, 3, 220)
  expect next_ids(edit front) == [1, 3, 2]
  raise(edit front, 3, 221)
  expect next_ids(edit front) == [3, 1, 2]
}

test "the margin protects a place under a publisher's or a topic's limit" {
  var front = FrontPage.new(Settings { ..usual, per_publisher: 1, per_topic: 1 })
  (publisher, topic) = each(("post", "sport"), ("times", "news"))
  add(edit front, 1, "post", "news", 100)
  expect next_ids(edit front) == [1]
  add(edit front, 2, publisher, topic, 110)
  expect next_ids(edit front) == [1]
  raise(edit front, 2, 111)
  expect next_ids(edit front) == [2]
}

test "a story doesn't pass one that it fails to beat, even to reach one that it beats" {
  var front = unrelated([100, 90, 80])
  expect next_ids(edit front) == [1, 2, 3]
  raise(edit front, 2, 106)
  raise(edit front, 3, 112)
  expect next_ids(edit front) == [1, 2, 3]
}

test "with no margin, a tie still leaves the page alone" {
  var front = unrelated([5, 4, 3, 2], Settings { ..usual, margin: 0 })
  expect next_ids(edit front) == [1, 2, 3]
  for story in 1..=4 { raise(edit front, story, 5) }
  expect next_ids(edit front) == [1, 2, 3]
  raise(edit front, 4, 6)
  expect next_ids(edit front) == [4, 1, 2]
}

test "a story that's unpinned keeps its place until it's beaten" {
  var front = unrelated([105, 104, 103, 100])
  front.pin(4, 0)
  expect next_ids(edit front) == [4, 1, 2]
  expect front.unpin(4)
  expect next_ids(edit front) == [4, 1, 2]
}

test "a story that's removed and put back before a refresh keeps its place" {
  var front = unrelated([50, 0], Settings { ..wide, slots: 1 })
  expect next_ids(edit front) == [1]
  raise(edit front, 2, 52)
  expect front.remove_story(1)
  add(edit front, 1, "publisher 1", "topic 1", 50)
  page = front.refresh(noon)
  expect ids(page) == [1] and page.moves.is_empty() and reasons(page) == [(2, :within_margin(1))]
}

test "time alone changes nothing but the scores" {
  var front = unrelated([100, 90, 80, 70])
  expect next_ids(edit front) == [1, 2, 3]
  raise(edit front, 4, 88)
  later = noon + each(-1h, 1s, 6h, 24h * 365_000)
  expect front.refresh(later).entries.map(entry => entry.story) == [1, 2, 3]
}

test "a score that's too large to report is the largest finite number" {
  var front = unrelated([3, 2, 1, 0], Settings { ..explained, slots: 2 })
  most = 1.7976931348623157e308
  early = front.refresh(noon - 1024h)
  expect early.entries.map(entry => (entry.story, entry.score)) == [(1, most), (2, most)]
  expect early.left_off == [
    LeftOff { story: 3, score: most, reason: :outscored },
    LeftOff { story: 4, score: 0.0, reason: :outscored },
  ]

  page = front.refresh(noon)
  expect page.entries.map(entry => entry.score) == [3.0, 2.0]
  expect page.left_off.map(off => off.score) == [1.0, 0.0] and page.moves.is_empty()
}

fn moved(page: Page) -> List<(StoryId, Slot?, Slot?)> {
  page.moves.map(move => (move.story, move.from, move.to))
}

test "a page says what joined, moved and left" {
  var front = unrelated([40, 30, 20, 10])
  expect moved(front.refresh(noon)) == [(1, none, 0), (2, none, 1), (3, none, 2)]
  expect moved(front.refresh(noon)).is_empty()

  raise(edit front, 4, 35)
  page = front.refresh(noon)
  expect moved(page) == [(4, none, 1), (2, 1, 2), (3, 2, none)]
  expect page.left_off == [LeftOff { story: 3, score: 20.0, reason: :outscored }]
}

test "a story that was removed has a move, and needs no reason" {
  var front = unrelated([40, 30])
  expect next_ids(edit front) == [1, 2] and front.remove_story(2)
  page = front.refresh(noon)
  expect moved(page) == [(2, 1, none)] and page.left_off.is_empty()
}

test "a high scorer is told which limit kept it off" {
  var front = FrontPage.new(Settings { ..usual, per_publisher: 1, per_topic: 1 })
  add(edit front, 1, "post", "news", 40)
  add(edit front, 2, "post", "sport", 30)
  add(edit front, 3, "times", "news", 20)
  add(edit front, 4, "post", "news", 10)
  expect reasons(front.refresh(noon)) == [(2, :publisher_limit), (3, :topic_limit)]
}

test "a pin is only blamed for the story whose slot it took" {
  var front = unrelated([50, 40, 30, 20, 10, 0], explained)
  front.pin(6, 0)
  page = front.refresh(noon)
  expect ids(page) == [6, 1, 2]
  expect reasons(page) == [(3, :crowded_by_pins), (4, :outscored), (5, :outscored)]
}

test "a story that a pin pushes off is outscored if a close rival would have its slot" {
  var front = unrelated([100, 50, 0, 0], Settings { ..wide, slots: 2 })
  expect next_ids(edit front) == [1, 2]
  raise(edit front, 3, 52)
  front.pin(4, 0)
  page = front.refresh(noon)
  expect ids(page) == [4, 1] and reasons(page) == [(3, :crowded_by_pins), (2, :outscored)]

  expect front.unpin(4)
  expect next_ids(edit front) == [1, 3]
}

test "pins aren't blamed for a story whose publisher would be full without them" {
  var front = unrelated([50, 40, 30, 20, 10, 0, 0], explained)
  front.put_story(2, "post", "news")
  front.put_story(3, "post", "sport")
  front.pin(6, 0)
  front.pin(7, 1)
  page = front.refresh(noon)
  expect ids(page) == [6, 7, 1]
  expect reasons(page)
    == [(2, :crowded_by_pins), (3, :outscored), (4, :crowded_by_pins), (5, :outscored)]
}

test "a pin that takes its publisher's place crowds out nothing else" {
  var front = unrelated([50, 40, 30, 20, 10, 0], explained)
  front.put_story(1, "post", "news")
  front.put_story(6, "post", "sport")
  front.pin(6, 0)
  page = front.refresh(noon)
  expect ids(page) == [6, 2, 3]
  expect reasons(page) == [(1, :publisher_limit), (4, :outscored), (5, :outscored)]
}

test "the plain page has no margin, and isn't remembered" {
  var front = unrelated([100, 105, 102], Settings { ..explained, slots: 1 })
  front.pin(1, 0)
  first = front.refresh(noon)
  expect ids(first) == [1] and reasons(first) == [(2, :crowded_by_pins), (3, :outscored)]
  expect front.refresh(noon) == Page { ..first, moves: [] }

  expect front.unpin(1)
  page = front.refresh(noon)
  expect ids(page) == [1] and reasons(page) == [(2, :within_margin(1)), (3, :within_margin(1))]
}

test "the plain page breaks ties from the real last page" {
  var front = unrelated([50, 50, 50, 0], Settings { ..explained, slots: 2 })
  front.pin(4, 0)
  front.restore(places([(0, 4), (1, 1)]))
  page = front.refresh(noon)
  expect ids(page) == [4, 1] and reasons(page) == [(3, :crowded_by_pins), (2, :outscored)]
}

test "a pin isn't blamed for a story that a limit would keep off anyway" {
  var front = FrontPage.new(Settings { ..usual, slots: 2, per_publisher: 1 })
  add(edit front, 1, "post", "news", 40)
  add(edit front, 2, "post", "sport", 30)
  add(edit front, 3, "times", "arts", 0)
  front.pin(3, 0)
  expect reasons(front.refresh(noon)) == [(2, :publisher_limit)]
}

test "a high scorer is told which story the margin protects" {
  var front = unrelated([104, 102, 100, 0])
  expect next_ids(edit front) == [1, 2, 3]
  raise(edit front, 4, 110)
  expect reasons(front.refresh(noon)) == [(4, :within_margin(3))]
}

test "under a limit, the story that the margin protects is the one in the same group" {
  var front = FrontPage.new(Settings { ..usual, slots: 2, per_publisher: 1 })
  add(edit front, 1, "post", "news", 100)
  add(edit front, 2, "times", "news", 10)
  expect next_ids(edit front) == [1, 2]
  add(edit front, 3, "post", "sport", 105)
  expect reasons(front.refresh(noon)) == [(3, :within_margin(1))]
}

test "a story that only took a spare slot isn't named as the holder" {
  var front = FrontPage.new(Settings { ..usual, slots: 2, per_publisher: 1 })
  add(edit front, 1, "post", "news", 100)
  add(edit front, 2, "times", "arts", 97)
  expect next_ids(edit front) == [1, 2]
  add(edit front, 3, "post", "sport", 105)
  expect reasons(front.refresh(noon)) == [(3, :within_margin(1))]
}

test "under two limits, the holder is the story that's harder to beat" {
  var front = FrontPage.new(Settings { ..usual, per_topic: 1 })
  add(edit front, 1, "post", "news", 100)
  add(edit front, 2, "post", "sport", 104)
  expect next_ids(edit front) == [2, 1]
  add(edit front, 3, "post", "sport", 105)
  expect reasons(front.refresh(noon)) == [(3, :within_margin(2))]
}

test "of two stories that tie, the holder is the lower one, which would go" {
  var front = unrelated([200, 100, 100, 0])
  expect next_ids(edit front) == [1, 3, 2]
  raise(edit front, 4, 105)
  expect reasons(front.refresh(noon)) == [(4, :within_margin(2))]
}

test "beating the holder isn't enough if a story that has just joined is also in the way" {
  var front = FrontPage.new(Settings { ..wide, slots: 2, per_publisher: 1, per_topic: 1 })
  add(edit front, 1, "Post", "news", 50)
  expect next_ids(edit front) == [1]
  add(edit front, 2, "Times", "sport", 52)
  add(edit front, 3, "Post", "sport", 54)
  first = front.refresh(noon)
  expect ids(first) == [1, 2] and reasons(first) == [(3, :within_margin(1))]

  raise(edit front, 3, 56)
  page = front.refresh(noon)
  expect ids(page) == [1, 2] and reasons(page) == [(3, :within_margin(2))]
}

// Gives a story one vote after another. It has to get on just when it's beyond the holder's margin,
// and the holder has to be what makes way.
fn expect_to_displace(front: FrontPage, story: StoryId, holder: Entry) {
  for votes in 1..=100 {
    var trial = copy front
    raise(edit trial, story, votes)
    shown = next_ids(edit trial)
    expect shown.has(story) == (F64(votes) > holder.score * 1.5)
    if shown.has(story) {
      expect not shown.has(holder.story)
      return
    }
  }

  panic("no holder has so many votes")
}

test "beating the holder gets a story on the page, in the holder's place" {
  var rng = random.new(each(0..300))
  var front = FrontPage.new(Settings {
    ..usual,
    slots: 2 + rng.below(4),
    per_publisher: 1 + rng.below(3),
    per_topic: 1 + rng.below(3),
    margin: 50_00,
    explain_top: 9,
  })

  // The scores are close and often tie, and the later stories tend to have more.
  for story in 0..9 {
    add(edit front, story, "{rng.below(3)}", "{rng.below(3)}", 8 + story / 3 + rng.below(4))
    if story == 0 and rng.below(3) == 0 { front.pin(story, rng.below(2)) }
    _ = next_ids(edit front)
  }

  page = front.refresh(noon)
  for off in page.left_off {
    :within_margin(id) = off.reason else continue
    holder = page.entries.first_where(entry => entry.story == id) else panic("it's on the page")
    expect_to_displace(front, off.story, holder)
  }
}

fn places(pairs: [(Int, StoryId)]) -> List<Place> {
  pairs.map(((slot, story)) => Place { slot, story })
}

test "a restart needn't reshuffle the page" {
  var front = unrelated([100, 102, 104, 106])
  front.restore(places([(2, 3), (0, 1), (1, 2)]))
  page = front.refresh(noon)
  expect page.entries.map(entry => entry.story) == [1, 2, 3] and page.moves.is_empty()
}

test "a restored page may be longer than this one, or have stories that are gone" {
  var front = unrelated([100, 100, 100, 100])
  front.restore(places([(0, 99), (1, 1), (2, 2), (3, 3), (4, 4)]))
  expect moved(front.refresh(noon))
    == [(1, 1, 0), (2, 2, 1), (3, 3, 2), (99, 0, none), (4, 4, none)]
}

test "a page that can't have been shown isn't restored" {
  var front = unrelated([20, 10])
  expect next_ids(edit front) == [1, 2]
  expect front.restore(places([(-1, 1)])) fails :no_such_slot
  expect front.restore(places([(0, 2), (1, 2)])) fails :story_repeated
  expect front.restore(places([(0, 2), (0, 1)])) fails :slot_repeated
  expect front.restore(places([(1, 2), (0, 1), (1, 99)])) fails :slot_repeated
  expect front.refresh(noon).moves.is_empty()
}
