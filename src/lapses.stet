// Which swaps lapsed, and why.

import ./ranking { StoryId }

// The first of these that's true of the new page is given.
pub type LapseReason =
  | event_off_page     // No story of its event is shown.
  | publisher_full     // Its publisher has no room, not counting its own event's entry.
  | topic_full         // Its topic has no room, counted likewise.
  | keeps_another_off  // It would have kept another story off.

pub data Lapse { story: StoryId, reason: LapseReason }
