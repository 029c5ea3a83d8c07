// A better lane for a load that's already planned.
import ../share/advice { Prospect }
import ../share/pull_count { added_pulls }
import ./plan { Plan }
import ./state { Load, State }

// `saves` is how many fewer trolleys are pulled aside after the move.
pub data Suggestion { lane: Text, prospect: Prospect, saves: Int }

// Whether the load that has this id would fit in that lane for its whole stay.
spec fn would_fit(db: State, id: Str, load: Load, lane_id: Text) -> Bool {
  db.lane_row(lane_id) is some(lane)
    and advice.has_room(load.occupant(id).in_lane(lane_id), lane.lengths, db.others_than(id))
}

// How far the whole store's count of trolleys to pull aside would fall, if it moved there.
pub spec fn would_save(db: State, id: Str, load: Load, lane_id: Text) -> Int {
  added_pulls(load.occupant(id), db.others_than(id))
    - added_pulls(load.occupant(id).in_lane(lane_id), db.others_than(id))
}

// A load that's unlocked and still to come gets the lane with room that saves most, if any saves.
pub spec fn is_best_advice(
  suggestion: Suggestion?,
  db: State,
  id: Str,
  load: Load,
  now: Moment,
) -> Bool {
  opaque

  if load.is_locked or load.placement.stay.arrives <= now { return suggestion is none }
  none_saves_more = every lane_id: Text {
    if would_fit(db, id, load, lane_id) {
      would_save(db, id, load, lane_id) <= (suggestion?.saves else 0)
    }
  }

  better = suggestion else return none_saves_more
  none_saves_more
    and would_fit(db, id, load, better.prospect.lane_id)
    and better.saves == would_save(db, id, load, better.prospect.lane_id)
    and better.saves > 0
    and db.lane_row(better.prospect.lane_id) is some(lane)
    and lane.name == better.lane
}

pub fn suggestion_for(plan: Plan, id: Str, load: Load, now: Moment) -> Suggestion? {
  proved require plan.span.covers(load.placement.stay)
  claim is_best_advice(result, plan.db, id, load, now)

  if load.is_locked or load.placement.stay.has_begun(now) { return none }
  occupant = load.occupant(id)
  here = plan.pulls(occupant)
  if here.total() == 0 { return none }

  prospects = plan.offers(occupant).map(it => it.prospect)
  prove every it in prospects {
    (it.spare >= 0) == would_fit(plan.db, id, load, it.lane_id)
      and here.own + here.others - it.pulls.own - it.pulls.others
        == would_save(plan.db, id, load, it.lane_id)
  }

  prove every lane_id: Text {
    if would_fit(plan.db, id, load, lane_id) {
      any it in prospects { it.lane_id == lane_id }
    }
  }

  better = try advice.better_than(here, prospects)
  Suggestion {
    lane: plan.lanes[better.lane_id].name,
    prospect: better,
    saves: here.total() - better.pulls.total(),
  }
}
