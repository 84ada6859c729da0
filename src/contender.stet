// A story as it competes for a place on one page.

import ./fading { Score }
import ./limits { Limits, Natural }
import ./pins { Slot }
import ./ranking { StoryId }

pub data Contender { id: StoryId, publisher: Str, topic: Str, score: Score, pin: Slot? }

// A story competes for room in three groups: the whole page, its publisher and its topic.
pub type Group = page | publisher | topic

pub fn Contender.shares(self, group: Group, other: Contender) -> Bool {
  match group {
    :page => true
    :publisher => @publisher == other.publisher
    :topic => @topic == other.topic
  }
}

pub fn Contender.limit(self, group: Group, limits: Limits) -> Natural {
  match group {
    :page => limits.slots
    :publisher => limits.publishers.of(@publisher)
    :topic => limits.topics.of(@topic)
  }
}
