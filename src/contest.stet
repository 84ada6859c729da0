// Decides which stories are on the page.

import ./contender { Contender }
import ./limits { Limits }
import ./lineup { Lineup }
import ./pins { Pins }
import ./ranking { Ranking, StoryId }

// All that the next page depends on.
pub data Contest { ranking: Ranking, limits: Limits, pins: Pins }

pub fn Contest.contender(self, id: StoryId) -> Contender {
  story = @ranking.stories[id]
  Contender {
    id,
    publisher: story.publisher,
    topic: story.topic,
    score: story.score,
    pin: @pins.slots.get(id),
  }
}

// Takes the pinned stories, and then each story down the ranking that there's room for.
pub fn Contest.winners(self) -> List<Contender> {
  var lineup = Lineup.new(@pins.slots.keys().map(id => @contender(id)))
  for entry in @ranking.best_first() {
    if lineup.is_full(@limits) { break }
    story = @contender(entry.key.1)
    if story.pin is none { lineup.offer(story, @limits) }
  }

  lineup.chosen
}
