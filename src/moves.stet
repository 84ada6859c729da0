// What changed between two pages.

import ./pins { Slot }
import ./ranking { StoryId }

// A story that joined the page has no `from`, and one that left it has no `to`.
pub data Move { story: StoryId, from: Slot?, to: Slot? }

// Returns a move for each story whose slot changed. Those that left the page come last.
pub fn between(before: Map<StoryId, Slot>, after: Map<StoryId, Slot>) -> List<Move> {
  var moves = List<Move>()
  for story, slot in after {
    if before.get(story) != slot {
      moves.push(Move { story, from: before.get(story), to: slot })
    }
  }

  for story, slot in before {
    if not after.has(story) { moves.push(Move { story, from: slot, to: none }) }
  }

  moves
}
