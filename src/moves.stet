// What changed between two pages.

import ./slots { Slot, Slots }
import ./story { StoryId }

// A story that joined the page has no `from`, and one that left it has no `to`.
pub data Move { story: StoryId, from: Slot?, to: Slot? }

// Each move is a real change of slot, and each change has a move.
pub spec fn lists_changes(moves: [Move], last_page: Slots, new_page: Slots) -> Bool {
  moves.all(move => is_real(move, last_page, new_page))
    and every story: StoryId { is_accounted_for(story, moves, last_page, new_page) }
}

spec fn is_real(move: Move, last_page: Slots, new_page: Slots) -> Bool {
  move.from == last_page.get(move.story)
    and move.to == new_page.get(move.story)
    and move.from != move.to
}

spec fn is_accounted_for(story: StoryId, moves: [Move], last_page: Slots, new_page: Slots) -> Bool {
  last_page.get(story) == new_page.get(story) or any move in moves { move.story == story }
}

// Returns a move for each story whose slot changed. Those that left the page come last.
pub fn between(last_page: Slots, new_page: Slots) -> List<Move> {
  claim lists_changes(result, last_page, new_page)

  var moves = List<Move>()
  for story, slot in new_page {
    invariant every id, _ in new_page {
      _rest.has(id) or is_accounted_for(id, moves, last_page, new_page)
    }

    if last_page.get(story) != slot {
      moves.push(Move { story, from: last_page.get(story), to: slot })
    }
  }

  for story, slot in last_page {
    invariant every move in moves { is_real(move, last_page, new_page) }
    invariant every id, _ in new_page { is_accounted_for(id, moves, last_page, new_page) }

    if not new_page.has(story) { moves.push(Move { story, from: slot, to: none }) }
  }

  moves
}
