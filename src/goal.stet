// How much of a page has to be filled. Filling the rest could mean reading the whole ranking.

import ./contender { Contender }
import ./fading { Score }
import ./lineup { Lineup, is_settled }

pub type Goal =
  | whole_page
  | down_to(Score)         // As far as the turns of all the stories that score this much.
  | deciding([Contender])  // Until each of these has had its turn, or has no room left.

// The goal isn't met until this story is settled.
pub spec fn Goal.needs(self, story: Contender) -> Bool {
  match self {
    :whole_page => true
    :down_to(lowest) => story.standing() >= (false, lowest, false)
    :deciding(stories) => stories.has(story)
  }
}

// Returns true if the lineup can stop, now that this newcomer has had its turn. The stories that
// are decided are dropped from the goal, so that they aren't checked again.
pub fn Goal.advance(edit self, latest: Contender, lineup: Lineup) -> Bool {
  proved require latest.is_newcomer()
  proved require every other in lineup.chosen { other.turn() >= latest.turn() }

  claim every story: Contender {
    if (old self).needs(story) and (result or not @needs(story)) {
      story.turn() >= latest.turn() or is_settled(story, lineup.chosen, lineup.limits)
    }
  }

  match self {
    :whole_page => false
    :down_to(lowest) => latest.score < lowest
    :deciding(stories) => {
      first = stories.find_where(
        story => story.turn() < latest.turn() and lineup.has_room_for(story)
      ) else return true
      self = :deciding(stories[first..])
      false
    }
  }
}
