// Why a call was refused. A call that's refused changes nothing.
pub type Problem =
  | half_life_not_positive
  | negative_setting
  | unknown_story
  | vote_in_future
  | no_such_slot
  | slot_taken
  | story_repeated
  | slot_repeated
  | event_not_shown
  | event_pinned
