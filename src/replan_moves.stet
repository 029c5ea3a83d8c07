// Moving several loads at once. A lane may overflow partway, as when two loads change places, so
// the room is only measured at the end.
part of state

// A load as it stood when the move was proposed, and the lane that it's to enter.
pub data Move { id: Text, was: Placement, lane_id: Text }

fn Move.wanted(self) -> Placement { Placement { ..@was, lane_id: @lane_id } }

pub fn plan_has_changed() -> calls.CallError {
  calls.invalid("The plan has changed, so nothing was moved.")
}

// Whether the load was as the move says, unlocked and still to come, and now has its new lane.
// Nothing else about it has changed, but that it says who moved it and from where.
pub spec fn Move.is_made(self, before: State, after: State, manager_id: Text, now: Moment) -> Bool {
  before.load_row(@id) is some(load)
    and load.placement == @was
    and not load.is_locked
    and now < @was.stay.arrives
    and @lane_id != @was.lane_id
    and before.lane_row(@was.lane_id) is some(lane)
    and after.load_row(@id) == Load {
      ..load,
      placement: Placement { ..@was, lane_id: @lane_id },
      last_change: LastChange { kind: :moved, user_id: manager_id, at: now },
      replanned: Replanned { from_lane: lane.name, manager_id },
      departure_at_entry: none,
    }
}

pub spec fn State.differs_only_by(self, before: State, moves: [Move]) -> Bool {
  every id: Text {
    @load_row(id) == before.load_row(id) or any move in moves { move.id == id }
  }
}

// Returns how far the whole store's count of trolleys to pull aside has fallen.
pub fn State.make_moves(edit self, moves: [Move], manager_id: Str, now: Moment) -> Int {
  claim if succeeds {
    @differs_only_by(old self, moves)
      and every move in moves { move.is_made(old self, self, manager_id, now) }
  }

  claim if succeeds {
    result == total_pulls((old self).occupants()) - total_pulls(@occupants())
  }

  claim if succeeds and (old self).is_valid() { @is_valid() }
  claim identical(self, State { ..old self, loads: @loads })

  has_repeats = Set.of(moves.map(it => it.id)).size < moves.size
  if has_repeats or moves.any(it => it.lane_id == it.was.lane_id) {
    fail calls.invalid("A replan moves each of its loads once, to another lane.")
  }

  prove moves.all_distinct(it => it.id)
  var saving = 0
  for done, move in moves {
    invariant @differs_only_by(old self, moves[..done])
    invariant every made in moves[..done] { made.is_made(old self, self, manager_id, now) }

    // Each move is weighed against the plan that the last one left, so their savings add up.
    invariant saving == total_pulls((old self).occupants()) - total_pulls(@occupants())

    saving -= @make_move(move, manager_id, now)
  }

  // A lane that has been removed has no room either.
  if not moves.all(it => @fits(it.wanted())) { fail plan_has_changed() }
  prove @has_room_for_new_loads(old self)
  proof stays_valid(old self, self)
  saving
}

// Returns how far the count has risen, as `replace_load` does.
fn State.make_move(edit self, move: Move, manager_id: Str, now: Moment) -> Int {
  proved require move.lane_id != move.was.lane_id
  claim if succeeds { move.is_made(old self, self, manager_id, now) }
  claim if succeeds {
    result == total_pulls(@occupants()) - total_pulls((old self).occupants())
  }

  claim @loads.differs_only_at(old @loads, move.id)
  claim identical(self, State { ..old self, loads: @loads })

  load = @loads.get(move.id) else fail plan_has_changed()
  if load.placement != move.was or load.is_locked or move.was.stay.has_begun(now) {
    fail plan_has_changed()
  }

  last_change = LastChange { kind: :moved, user_id: manager_id, at: now }
  replanned = Replanned { from_lane: @lane_name_of(load), manager_id }
  @replace_load(move.id, Load { ..load.with_placement(move.wanted(), now), last_change, replanned })
}
