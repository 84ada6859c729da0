// Where stories are on a page.

import ./limits { Natural }
import ./story { StoryId }

// A position on the page. The top one is 0.
pub type Slot = Natural

// The slot of each of some stories. A refresh has three of these, and each goes by one name:
// - `last_page` is what was really shown or restored.
// - `places` is what the margin protects, which is the last page once the swaps have been made.
// - `new_page` is what the refresh shows.
pub type Slots = Map<StoryId, Slot>
