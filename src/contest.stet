// Decides which stories are on the page.

import ./contender { Contender }
import ./fading { Margin }
import ./limits { Limits, Natural }
import ./lineup { Lineup }
import ./pins { Pins, Slot }
import ./ranking { Ranking, StoryId }

// All that the next page depends on.
pub data Contest {
  ranking: Ranking,
  limits: Limits,
  margin: Margin,
  pins: Pins,
  previous: Map<StoryId, Slot> = Map(),  // The last page, from the top down.
}

pub fn Contest.contender(self, id: StoryId) -> Contender {
  story = @ranking.stories[id]
  Contender {
    id,
    publisher: story.publisher,
    topic: story.topic,
    score: story.score,
    bar: story.score.plus_margin(@margin),
    pin: @pins.slots.get(id),
    previous_slot: @previous.get(id),
  }
}

// Takes the pinned stories, and then each other story that there's room for, in order of standing.
// The ranking already has the newcomers in that order, so only the incumbents are sorted.
pub fn Contest.winners(self) -> List<Contender> {
  var lineup = Lineup.new(@pins.slots.keys().map(id => @contender(id)))
  incumbents = @unpinned_incumbents()
  var next = 0
  for entry in @ranking.best_first() {
    if lineup.is_full(@limits) { break }
    story = @contender(entry.key.1)
    if story.pin is not none or story.previous_slot is not none { continue }

    while next < incumbents.size and not story.beats(incumbents[next]) {
      lineup.offer(incumbents[next], @limits)
      next += 1
    }

    lineup.offer(story, @limits)
  }

  for story in incumbents[next..] { lineup.offer(story, @limits) }
  lineup.chosen
}

// Returns them with the best first. Of two that tie, the one that was higher on the page is first.
fn Contest.unpinned_incumbents(self) -> List<Contender> {
  ids = @previous.keys().filter(id => @ranking.stories.has(id) and not @pins.slots.has(id))
  var stories = ids.map(id => @contender(id))
  stories.sort_with((a, b) => a.bar > b.bar)
  stories
}

// Returns the stories that are owed a reason for not being on this page, with the best first.
// They're those among the `top` highest scores, and those that have just lost their place.
pub fn Contest.passed_over(self, page: Map<StoryId, Slot>, top: Natural) -> List<Contender> {
  var ids = Set<StoryId>()
  for entry in @ranking.best_first() {
    if ids.size >= top { break }
    ids.add(entry.key.1)
  }

  ids.extend(@previous.keys().filter(id => @ranking.stories.has(id)))
  var stories = ids.keys().filter(id => not page.has(id)).map(id => @contender(id))
  stories.sort_with((a, b) => (a.score, a.id) > (b.score, b.id))
  stories
}
