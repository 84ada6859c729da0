// Decides which stories are on the page.

import ./contender { Contender }
import ./limits { Limits }
import ./lineup { Lineup }
import ./ranking { Ranking, StoryId }

// All that the next page depends on.
pub data Contest { ranking: Ranking, limits: Limits }

pub fn Contest.contender(self, id: StoryId) -> Contender {
  story = @ranking.stories[id]
  Contender { id, publisher: story.publisher, topic: story.topic, score: story.score }
}

// Goes down the ranking until the page is full, and takes each story that there's room for.
pub fn Contest.winners(self) -> List<Contender> {
  var lineup = Lineup.new()
  for entry in @ranking.best_first() {
    if lineup.is_full(@limits) { break }
    lineup.offer(@contender(entry.key.1), @limits)
  }

  lineup.chosen
}
