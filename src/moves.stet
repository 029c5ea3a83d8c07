// Moving several loads at once. A lane may overflow partway, as when two loads change places, so
// the room is only measured at the end.
part of state

// A load as it stood when the move was proposed, and the lane that it's to enter.
pub data Move { id: Text, was: Placement, lane_id: Text }

fn Move.wanted(self) -> Placement { Placement { ..@was, lane_id: @lane_id } }

pub fn plan_has_changed() -> calls.CallError {
  calls.invalid("The plan has changed, so nothing was moved.")
}

// Returns how far the whole store's count of trolleys to pull aside has fallen.
pub fn State.make_moves(edit self, moves: [Move], manager_id: Str, now: Moment) -> Int {
  has_repeats = Set.of(moves.map(it => it.id)).size < moves.size
  if has_repeats or moves.any(it => it.lane_id == it.was.lane_id) {
    fail calls.invalid("A replan moves each of its loads once, to another lane.")
  }

  var saving = 0
  for move in moves { saving += @make_move(move, manager_id, now) }

  // A lane that has been removed has no room either.
  if not moves.all(it => @fits(it.wanted())) { fail plan_has_changed() }
  saving
}

fn State.make_move(edit self, move: Move, manager_id: Str, now: Moment) -> Int {
  load = @loads.get(move.id) else fail plan_has_changed()
  if load.placement != move.was or load.is_locked or move.was.stay.has_begun(now) {
    fail plan_has_changed()
  }

  // Both lanes are weighed while the load is in neither.
  @loads.remove(move.id)
  saving = @pulls_added_by(move.was) - @pulls_added_by(move.wanted())
  last_change = LastChange { kind: :moved, user_id: manager_id, at: now }
  replanned = Replanned { from_lane: @lane_name_of(load), manager_id }
  @loads.put(move.id, Load { ..load, placement: move.wanted(), last_change, replanned })
  saving
}

fn State.pulls_added_by(self, placement: Placement) -> Int {
  pulls_caused_by(placement, @placements_in(placement.lane_id, placement.stay)).total()
}
