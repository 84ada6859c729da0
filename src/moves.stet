// What changed between two pages.

import ./pins { Slot }
import ./story { StoryId }

// A story that joined the page has no `from`, and one that left it has no `to`.
pub data Move { story: StoryId, from: Slot?, to: Slot? }

// The slot of each story on a page.
pub type Slots = Map<StoryId, Slot>

// Each move is a real change of slot, and each change has a move.
pub spec fn lists_changes(moves: [Move], before: Slots, after: Slots) -> Bool {
  moves.all(move => is_real(move, before, after))
    and every story: StoryId { is_accounted_for(story, moves, before, after) }
}

spec fn is_real(move: Move, before: Slots, after: Slots) -> Bool {
  move.from == before.get(move.story) and move.to == after.get(move.story) and move.from != move.to
}

spec fn is_accounted_for(story: StoryId, moves: [Move], before: Slots, after: Slots) -> Bool {
  before.get(story) == after.get(story) or any move in moves { move.story == story }
}

// Returns a move for each story whose slot changed. Those that left the page come last.
pub fn between(before: Slots, after: Slots) -> List<Move> {
  claim lists_changes(result, before, after)

  var moves = List<Move>()
  for story, slot in after {
    invariant every id, _ in after { _rest.has(id) or is_accounted_for(id, moves, before, after) }

    if before.get(story) != slot {
      moves.push(Move { story, from: before.get(story), to: slot })
    }
  }

  for story, slot in before {
    invariant every move in moves { is_real(move, before, after) }
    invariant every id, _ in after { is_accounted_for(id, moves, before, after) }

    if not after.has(story) { moves.push(Move { story, from: slot, to: none }) }
  }

  moves
}
