// A story as it competes for a place on one page.

import ./fading { Score }
import ./limits { Limits, Natural }
import ./slots { Slot }
import ./story { StoryId }

pub data Contender {
  id: StoryId,
  publisher: Str,
  topic: Str,
  event: Str?,
  score: Score,
  own_score: Score,
  bar: Score,  // Its score plus the margin.
  pin: Slot?,
  // Its place on the last page, or the one that a swap gave it. A story with one is an incumbent.
  place: Slot?,
}

pub type Standing = (Bool, Score, Bool)

pub fn Contender.is_newcomer(self) -> Bool { @pin is none and @place is none }

// Returns true if this story is ahead of the other by more than the margin.
pub fn Contender.beats(self, other: Contender) -> Bool { @score > other.bar }

// Room goes to the stories with the greatest standing. Pins come first. An incumbent counts with
// the margin added, and wins a tie, so a newcomer only comes before one that it beats.
pub fn Contender.standing(self) -> Standing {
  is_incumbent = @place is not none
  (@pin is not none, if is_incumbent { @bar } else { @score }, is_incumbent)
}

// Of two stories with the same standing, the one with the higher place has priority. A story that's
// swapped in gets just the priority of the one that it replaces, since they share a score.
pub fn Contender.priority(self) -> (Standing, Int) { (@standing(), -(@place else 0)) }

// The greatest goes first, and no two stories tie. Of two with the same priority, the higher own
// score goes first, or else the greater id.
pub fn Contender.turn(self) -> (Standing, Int, Score, StoryId) {
  (standing, height) = @priority()
  (standing, height, @own_score, @id)  // A flat tuple is quicker to compare than a nested one.
}

// Returns true if this story's turn comes first, whatever their own scores and ids are. This finds
// what's ahead of a swap before it's made, where `turn` might count the story that it replaces.
pub fn Contender.outranks(self, other: Contender) -> Bool { @priority() > other.priority() }

// A story competes for room in four groups: the whole page, its publisher, its topic and its event.
pub type Group = page | publisher | topic | event

pub fn Contender.shares(self, group: Group, other: Contender) -> Bool {
  match group {
    :page => true
    :publisher => @publisher == other.publisher
    :topic => @topic == other.topic
    :event => @event is not none and @event == other.event
  }
}

pub fn Contender.limit(self, group: Group, limits: Limits) -> Natural {
  match group {
    :page => limits.slots
    :publisher => limits.publishers.of(@publisher)
    :topic => limits.topics.of(@topic)
    :event => 1
  }
}
