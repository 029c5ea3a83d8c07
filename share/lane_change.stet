// When a load may change lane. The plan has one lane for each load, so the move of one that has
// rolled in is entered when it happens, or afterwards. The form asks this too, so it weighs only
// the lanes that the server would accept.

pub type MoveRefusal = for_later | needs_later_arrival

// Why a load that's planned to arrive at `was` can't enter another lane at `wanted`, if it can't.
pub fn move_refusal(was: Moment, wanted: Moment, now: Moment) -> MoveRefusal? {
  if now < was { return none }
  this_minute = now.round_down(1m)
  if wanted > this_minute { return :for_later }

  // With its old arrival, the plan would put it behind loads that it's really blocking. In the
  // minute that it rolled in there are none, so a wrong lane can be put right at once.
  if wanted <= was and wanted != this_minute { :needs_later_arrival } else { none }
}
