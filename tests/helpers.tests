// Builds front pages for the tests, and reads their answers.

import ../front_page { FrontPage, Settings }
import ../src/page { Page }
import ../src/reasons { Reason }

pub const noon = Moment.from_seconds(1_800_000_000)

pub const usual = Settings {
  half_life: 6h,
  slots: 3,
  per_publisher: 2,
  per_topic: 2,
  margin: 10_00,
  explain_top: 3,
}

// These limits keep no story off, and each story that's left off gets a reason.
pub const wide = Settings {
  ..usual,
  half_life: 1h,
  per_publisher: 60,
  per_topic: 60,
  explain_top: 60,
}

// Returns a front page whose stories, from 1 up, have these votes and nothing in common.
pub fn unrelated(votes: [Int], settings: Settings = usual) -> FrontPage {
  var front = FrontPage.new(settings)
  for at, count in votes {
    add(edit front, at + 1, "publisher {at + 1}", "topic {at + 1}", count)
  }

  front
}

// Adds a story, with this many votes that were cast at noon.
pub fn add(edit front: FrontPage, story: Int, publisher: Str, topic: Str, votes: Int) {
  front.put_story(story, publisher, topic)
  raise(edit front, story, votes)
}

// Brings a story up to this many votes. Its readers vote for nothing else, so an event's score is
// the sum of its stories' own.
pub fn raise(edit front: FrontPage, story: Int, votes: Int) {
  for number in 0..votes { _ = front.vote(story, reader_of(story, number), noon, noon) }
}

pub fn reader_of(story: Int, number: Int) -> Int { 1_000_000 * story + number }

pub fn group(edit front: FrontPage, stories: [Int], event: Str = "storm") {
  for story in stories { front.put_in_event(story, event) }
}

// Refreshes the page, and returns its stories from the top down.
pub fn next_ids(edit front: FrontPage) -> List<Int> { ids(front.refresh(noon)) }

pub fn ids(page: Page) -> List<Int> { page.entries.map(entry => entry.story) }

pub fn scores(page: Page) -> List<(Int, F64)> {
  page.entries.map(entry => (entry.story, entry.score))
}

pub fn reasons(page: Page) -> List<(Int, Reason)> {
  page.left_off.map(off => (off.story, off.reason))
}

// Returns the more coverage of the entry at this position.
pub fn listed(page: Page, at: Int) -> List<(Int, F64)> {
  page.entries[at].more_coverage.map(item => (item.story, item.own_score))
}
